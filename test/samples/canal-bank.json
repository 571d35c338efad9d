{
  "section_m": 3,
  "mast_prices": [3500, 7500, 12000, 18000],
  "radios": {
    "dish": {"frequency_mhz": 5800, "power_dbm": 20, "antenna_gain_dbi": 23, "sensitivity_dbm": -83}
  },
  "sites": [
    {"name": "Town", "role": "source", "ground_m": 100, "roof_m": 2, "max_mast_m": 0},
    {"name": "Akkare LPS", "role": "school", "ground_m": 100, "roof_m": 2, "max_mast_m": 0}
  ],
  "links": [
    {"from": "Town", "to": "Akkare LPS", "radio": "dish", "profile": [
      {"at_m": 0, "ground_m": 100},
      {"at_m": 190, "ground_m": 100},
      {"at_m": 210, "ground_m": 100.9, "name": "canal bank"},
      {"at_m": 230, "ground_m": 100},
      {"at_m": 4000, "ground_m": 100}]}
  ]
}
