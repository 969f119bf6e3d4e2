{
  "title": "Offset head-on",
  "grip": "0.6 +- 0.08",
  "impact": { "x_m": "0 +- 0.3", "y_m": "0 +- 0.3", "direction_deg": "0 +- 10" },
  "cars": [
    {
      "name": "Sedan",
      "mass_kg": "1400 +- 40",
      "length_m": 4.5,
      "width_m": 1.8,
      "locked_wheels": ["front_left"],
      "speed_kmh": "0 to 150",
      "heading_deg": "0 +- 3",
      "contact": { "forward_m": "2.05 +- 0.1", "left_m": "0.5 +- 0.1" },
      "rest": { "x_m": "-0.2 +- 0.25", "y_m": "-1.7 +- 0.25", "heading_deg": "82.6 +- 5" }
    },
    {
      "name": "SUV",
      "mass_kg": "2000 +- 40",
      "length_m": 4.8,
      "width_m": 1.9,
      "locked_wheels": ["front_left", "front_right"],
      "speed_kmh": "0 to 150",
      "heading_deg": "178 +- 3",
      "contact": { "forward_m": "2.2 +- 0.1", "left_m": "0.55 +- 0.1" },
      "rest": { "x_m": "7.3 +- 0.25", "y_m": "2.0 +- 0.25", "heading_deg": "-166.9 +- 5" }
    }
  ]
}
