{
  "title": "Side impact",
  "grip": "0.7 +- 0.08",
  "impact": { "x_m": "0 +- 0.3", "y_m": "0 +- 0.3", "direction_deg": "0 +- 10" },
  "cars": [
    {
      "name": "Sedan",
      "mass_kg": "1600 +- 40",
      "length_m": 4.7,
      "width_m": 1.8,
      "locked_wheels": ["front_left", "front_right"],
      "speed_kmh": "0 to 150",
      "heading_deg": "0 +- 3",
      "contact": { "forward_m": "2.15 +- 0.1", "left_m": "0.1 +- 0.1" },
      "rest": { "x_m": "6.5 +- 0.3", "y_m": "3.7 +- 0.3", "heading_deg": "78.1 +- 6" }
    },
    {
      "name": "Hatchback",
      "mass_kg": "1250 +- 40",
      "length_m": 4.2,
      "width_m": 1.75,
      "locked_wheels": ["rear_left"],
      "speed_kmh": "0 to 150",
      "heading_deg": "90 +- 3",
      "contact": { "forward_m": "-0.4 +- 0.1", "left_m": "0.72 +- 0.1" },
      "rest": { "x_m": "11.9 +- 0.3", "y_m": "12.2 +- 0.3", "heading_deg": "-43.1 +- 6" }
    }
  ]
}
