{
  "title": "Rear-end",
  "grip": "0.8 +- 0.08",
  "impact": { "x_m": "0 +- 0.3", "y_m": "0 +- 0.3", "direction_deg": "0 +- 10" },
  "cars": [
    {
      "name": "Van",
      "mass_kg": "1900 +- 40",
      "length_m": 4.9,
      "width_m": 1.9,
      "locked_wheels": ["front_left", "front_right", "rear_left", "rear_right"],
      "speed_kmh": "0 to 150",
      "heading_deg": "0 +- 3",
      "contact": { "forward_m": "2.3 +- 0.1", "left_m": "-0.3 +- 0.1" },
      "rest": { "x_m": "15.7 +- 0.1", "y_m": "0.9 +- 0.1", "heading_deg": "-20.8 +- 3" }
    },
    {
      "name": "Hatchback",
      "mass_kg": "1100 +- 40",
      "length_m": 3.9,
      "width_m": 1.7,
      "locked_wheels": ["rear_left", "rear_right"],
      "speed_kmh": "0 to 150",
      "heading_deg": "2 +- 3",
      "contact": { "forward_m": "-1.8 +- 0.1", "left_m": "0.25 +- 0.1" },
      "rest": { "x_m": "34.9 +- 0.1", "y_m": "3.3 +- 0.1", "heading_deg": "172.3 +- 3" }
    }
  ]
}
