{
  "title": "Left turn across traffic",
  "grip": "0.5 +- 0.08",
  "impact": { "x_m": "0 +- 0.3", "y_m": "0 +- 0.3", "direction_deg": "-15 +- 10" },
  "cars": [
    {
      "name": "Wagon",
      "mass_kg": "1550 +- 40",
      "length_m": 4.7,
      "width_m": 1.8,
      "locked_wheels": ["front_left", "front_right", "rear_right"],
      "speed_kmh": "0 to 150",
      "heading_deg": "0 +- 3",
      "contact": { "forward_m": "2.15 +- 0.1", "left_m": "-0.3 +- 0.1" },
      "rest": { "x_m": "18.4 +- 0.5", "y_m": "4.6 +- 0.5", "heading_deg": "3.0 +- 10" }
    },
    {
      "name": "Coupe",
      "mass_kg": "1200 +- 40",
      "length_m": 4.3,
      "width_m": 1.75,
      "locked_wheels": ["front_right"],
      "speed_kmh": "0 to 150",
      "heading_deg": "125 +- 3",
      "contact": { "forward_m": "1.2 +- 0.1", "left_m": "-0.72 +- 0.1" },
      "rest": { "x_m": "13.1 +- 0.5", "y_m": "3.4 +- 0.5", "heading_deg": "-37.5 +- 10" }
    }
  ]
}
