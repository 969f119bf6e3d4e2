{
  "title": "A glancing crash",
  "grip": "0.75 +- 0.08",
  "impact": { "x_m": "0.2 +- 0.3", "y_m": "0 +- 0.3", "direction_deg": "183 +- 10" },
  "cars": [
    {
      "name": "A", "mass_kg": "2380 +- 70", "length_m": 5.5, "width_m": 2,
      "locked_wheels": [],
      "heading_deg": "121 +- 3",
      "contact": { "forward_m": "2.2 +- 0.1", "left_m": "-0.35 +- 0.08" },
      "rest": { "x_m": "16.4 +- 1", "y_m": "119.8 +- 1", "heading_deg": "82 +- 15" }
    },
    {
      "name": "B", "mass_kg": "1370 +- 40", "length_m": 4.5, "width_m": 1.8,
      "locked_wheels": ["front_left", "front_right", "rear_left", "rear_right"],
      "heading_deg": "304 +- 3",
      "contact": { "forward_m": "1.3 +- 0.1", "left_m": "0.75 +- 0.07" },
      "rest": { "x_m": "-1.8 +- 1", "y_m": "0 +- 1", "heading_deg": "303 +- 15" }
    }
  ]
}
