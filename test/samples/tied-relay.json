{
  "section_m": 3,
  "mast_prices": [3500, 7500, 12000, 18000],
  "radios": {
    "dish": {"frequency_mhz": 5800, "power_dbm": 20, "antenna_gain_dbi": 23, "sensitivity_dbm": -83}
  },
  "sites": [
    {"name": "Town", "role": "source", "ground_m": 100, "roof_m": 4, "max_mast_m": 0},
    {"name": "Kaadu LPS", "role": "school", "ground_m": 100, "roof_m": 4, "max_mast_m": 12},
    {"name": "Hill", "role": "relay", "ground_m": 100, "roof_m": 4, "max_mast_m": 0, "setup_cost": 7500}
  ],
  "links": [
    {"from": "Town", "to": "Kaadu LPS", "radio": "dish", "profile": [
      {"at_m": 0, "ground_m": 100},
      {"at_m": 500, "ground_m": 100, "trees_m": 4},
      {"at_m": 1000, "ground_m": 100}]},
    {"from": "Town", "to": "Hill", "radio": "dish", "profile": [
      {"at_m": 0, "ground_m": 100},
      {"at_m": 500, "ground_m": 100, "trees_m": 1},
      {"at_m": 1000, "ground_m": 100}]},
    {"from": "Hill", "to": "Kaadu LPS", "radio": "dish", "profile": [
      {"at_m": 0, "ground_m": 100},
      {"at_m": 500, "ground_m": 100, "trees_m": 1},
      {"at_m": 1000, "ground_m": 100}]}
  ]
}
