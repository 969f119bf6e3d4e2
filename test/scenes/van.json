{
  "title": "A van runs into a slow coupe",
  "grip": "0.7 +- 0.05",
  "impact": { "x_m": "0 +- 0.3", "y_m": 0, "direction_deg": 0 },
  "cars": [
    {
      "name": "Van", "mass_kg": "2000 +- 50", "length_m": 5, "width_m": 2,
      "locked_wheels": ["front_left", "front_right", "rear_left", "rear_right"],
      "speed_kmh": "30 to 120", "heading_deg": 0,
      "contact": { "forward_m": 2.3, "left_m": "0 +- 0.6" },
      "rest": { "x_m": "12 +- 2", "y_m": "0 +- 3", "heading_deg": "0 to 360" }
    },
    {
      "name": "Coupe", "mass_kg": "1200 +- 50", "length_m": 4.2, "width_m": 1.7,
      "locked_wheels": ["front_left", "front_right", "rear_left", "rear_right"],
      "speed_kmh": "0 to 60", "heading_deg": 0,
      "contact": { "forward_m": -1.8, "left_m": "0 +- 0.6" },
      "rest": { "x_m": "20 +- 2", "y_m": "0 +- 3", "heading_deg": "0 to 360" }
    }
  ]
}
