{
  "title": "A taxi runs into a parked van",
  "grip": 0.5,
  "impact": { "x_m": 0, "y_m": 0, "direction_deg": 0, "bounce": 0 },
  "cars": [
    {
      "name": "Taxi", "mass_kg": 1500, "length_m": 4.6, "width_m": 1.8,
      "locked_wheels": ["front_left", "front_right", "rear_left", "rear_right"],
      "speed_kmh": "40 to 60", "skid_m": "10 +- 1", "heading_deg": 0,
      "contact": { "forward_m": 2, "left_m": 0 },
      "rest": { "x_m": "3 +- 1", "y_m": "0 +- 0.5", "heading_deg": "0 +- 5" }
    },
    {
      "name": "Van", "mass_kg": 1500, "length_m": 4.8, "width_m": 1.9,
      "locked_wheels": ["front_left", "front_right", "rear_left", "rear_right"],
      "speed_kmh": 0, "heading_deg": 0,
      "contact": { "forward_m": -2, "left_m": 0 },
      "rest": { "x_m": "7 +- 1.5", "y_m": "0 +- 0.5", "heading_deg": "0 +- 5" }
    }
  ]
}
