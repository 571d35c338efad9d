{
  "section_m": 3.048,
  "mast_prices": [1000, 2200, 3600],
  "radios": {
    "dish": {"frequency_mhz": 5800, "power_dbm": 20, "antenna_gain_dbi": 23, "cable_loss_db": 1, "sensitivity_dbm": -80},
    "panel": {"frequency_mhz": 5800.0, "power_dbm": 17, "antenna_gain_dbi": 13, "sensitivity_dbm": -75}
  },
  "sites": [
    {"name": "School", "ground_m": 120, "max_mast_m": 9.144},
    {"name": "Town", "role": "source", "ground_m": 100, "roof_m": 6.5, "max_mast_m": 12, "setup_cost": 70}
  ],
  "links": [
    {"from": "Town", "to": "School", "radio": "dish", "to_radio": "panel", "profile": [
      {"at_m": 0, "ground_m": 100},
      {"at_m": 10, "ground_m": 110.123456, "trees_m": 12, "name": "Teak"},
      {"at_m": 20, "ground_m": 121}
    ]}
  ]
}
