{
  "title": "Straight head-on",
  "grip": "0.7 +- 0.08",
  "impact": { "x_m": "0 +- 0.3", "y_m": 0, "direction_deg": 0 },
  "cars": [
    { "name": "Sedan", "mass_kg": "1500 +- 40", "length_m": 4.6, "width_m": 1.8,
      "locked_wheels": ["front_left", "front_right", "rear_left", "rear_right"],
      "speed_kmh": "0 to 150", "heading_deg": 0, "contact": { "forward_m": 2, "left_m": 0 },
      "rest": { "x_m": "-0.5 +- 0.5", "y_m": "0 +- 0.5", "heading_deg": "0 +- 10" } },
    { "name": "Van", "mass_kg": "1900 +- 40", "length_m": 4.9, "width_m": 1.9,
      "locked_wheels": ["front_left", "front_right", "rear_left", "rear_right"],
      "speed_kmh": "0 to 150", "heading_deg": 180, "contact": { "forward_m": 2.2, "left_m": 0 },
      "rest": { "x_m": "6 +- 0.5", "y_m": "0 +- 0.5", "heading_deg": "180 +- 10" } }
  ]
}
