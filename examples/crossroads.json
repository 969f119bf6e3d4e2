{
  "title": "Crossroads: a sedan hits the side of a hatchback",
  "grip": "0.7 +- 0.08",
  "impact": {
    "x_m": "0 +- 0.3",
    "y_m": "0 +- 0.3",
    "direction_deg": "0 +- 10"
  },
  "cars": [
    {
      "name": "Sedan",
      "mass_kg": "1520 +- 40",
      "length_m": 4.7,
      "width_m": 1.8,
      "locked_wheels": ["front_left", "front_right"],
      "speed_kmh": "20 to 110",
      "heading_deg": "0 +- 3",
      "contact": { "forward_m": "2.1 +- 0.1", "left_m": "0 +- 0.2" },
      "rest": { "x_m": "13.6 +- 0.5", "y_m": "5.5 +- 0.5", "heading_deg": "25 +- 10" }
    },
    {
      "name": "Hatchback",
      "mass_kg": "1180 +- 40",
      "length_m": 4.1,
      "width_m": 1.75,
      "locked_wheels": ["rear_left"],
      "speed_kmh": "0 to 90",
      "heading_deg": "90 +- 3",
      "contact": { "forward_m": "-0.8 +- 0.15", "left_m": "0.7 +- 0.1" },
      "rest": { "x_m": "13 +- 0.5", "y_m": "12.2 +- 0.5", "heading_deg": "193 +- 10" }
    }
  ]
}
