{
  "section_m": 3,
  "mast_prices": [3500, 7500, 12000, 18000],
  "radios": {
    "dish": {"frequency_mhz": 5800, "power_dbm": 20, "antenna_gain_dbi": 23, "sensitivity_dbm": -83}
  },
  "sites": [
    {"name": "Town", "role": "source", "ground_m": 100, "roof_m": 7, "max_mast_m": 12},
    {"name": "Aalur LPS", "role": "school", "ground_m": 100, "roof_m": 7, "max_mast_m": 12, "standing_sections": 2},
    {"name": "Chola UPS", "role": "school", "ground_m": 100, "roof_m": 7, "max_mast_m": 12}
  ],
  "links": [
    {"from": "Town", "to": "Aalur LPS", "radio": "dish", "profile": [
      {"at_m": 0, "ground_m": 100}, {"at_m": 500, "ground_m": 100, "trees_m": 3}, {"at_m": 1000, "ground_m": 100}]},
    {"from": "Aalur LPS", "to": "Chola UPS", "radio": "dish", "profile": [
      {"at_m": 0, "ground_m": 100}, {"at_m": 200, "ground_m": 100, "trees_m": 12.5}, {"at_m": 1000, "ground_m": 100}]}
  ]
}
