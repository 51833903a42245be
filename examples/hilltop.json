{
  "max_order": 5,
  "antennas": [
    {
      "name": "top", "height_m": 40, "pattern": "collinear", "null_depth_db": 45,
      "receivers": [
        {"name": "fire", "low_hz": 153993750, "high_hz": 154006250, "rejection_db": 25}
      ]
    },
    {
      "name": "side", "height_m": 30, "east_m": 1.2, "pattern": "dipole", "null_depth_db": 40,
      "transmitters": [
        {"name": "police", "frequency_hz": 155000000, "power_dbm": 47},
        {"name": "roads", "frequency_hz": 156000000, "power_dbm": 44}
      ]
    },
    {
      "name": "link", "height_m": 34, "north_m": -2, "azimuth_deg": 200, "downtilt_deg": 5,
      "pattern": "yagi", "null_depth_db": 30,
      "transmitters": [{"name": "pager", "frequency_hz": 153000000, "power_dbm": 50}]
    }
  ]
}
