{
  "section_m": 3,
  "mast_prices": [3500, 7500, 12000],
  "radios": {
    "dish": {"frequency_mhz": 5800, "power_dbm": 17, "antenna_gain_dbi": 19, "sensitivity_dbm": -83}
  },
  "sites": [
    {"name": "Hill", "role": "source", "ground_m": 905, "max_mast_m": 0, "roof_m": 7},
    {"name": "School", "ground_m": 800, "roof_m": 7, "max_mast_m": 9}
  ],
  "links": [
    {"from": "School", "to": "Hill", "radio": "dish", "profile": [
      {"at_m": 0, "ground_m": 800}, {"at_m": 1500, "ground_m": 820}, {"at_m": 2000, "ground_m": 904, "trees_m": 7.5}]}
  ]
}
