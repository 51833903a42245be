{
  "max_order": 3,
  "antennas": [
    {
      "name": "repeater", "height_m": 30, "east_m": 1.5, "pattern": "dipole", "null_depth_db": 30,
      "transmitters": [{"name": "fire-tx", "frequency_hz": 460100000, "power_dbm": 47}],
      "receivers": [
        {"name": "fire-rx", "low_hz": 465093750, "high_hz": 465106250, "duplexer_db": 80,
         "limit_dbm": -119}
      ]
    },
    {
      "name": "west", "height_m": 30, "east_m": -1.5, "pattern": "dipole", "null_depth_db": 30,
      "transmitters": [
        {"name": "taxi", "frequency_hz": 464100000, "power_dbm": 44},
        {"name": "bus", "frequency_hz": 463100000, "power_dbm": 44},
        {"name": "roads", "frequency_hz": 461100000, "power_dbm": 41}
      ]
    }
  ],
  "measured": [{"between": ["repeater", "west"], "isolation_db": 47.5}]
}
