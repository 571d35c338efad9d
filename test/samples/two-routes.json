{
  "section_m": 3,
  "mast_prices": [3500, 7500, 12000, 18000],
  "radios": {
    "dish": {"frequency_mhz": 5800, "power_dbm": 20, "antenna_gain_dbi": 23, "sensitivity_dbm": -83}
  },
  "sites": [
    {"name": "Town", "role": "source", "ground_m": 100, "roof_m": 4, "max_mast_m": 0},
    {"name": "East hill", "role": "relay", "ground_m": 100, "roof_m": 4, "max_mast_m": 0, "setup_cost": 5000},
    {"name": "West hill", "role": "relay", "ground_m": 100, "roof_m": 4, "max_mast_m": 0, "setup_cost": 5000},
    {"name": "Church", "role": "relay", "ground_m": 100, "roof_m": 4, "max_mast_m": 0, "setup_cost": 10000},
    {"name": "Kaadu LPS", "role": "school", "ground_m": 100, "roof_m": 4, "max_mast_m": 0}
  ],
  "links": [
    {"from": "Town", "to": "East hill", "radio": "dish", "profile": [
      {"at_m": 0, "ground_m": 100},
      {"at_m": 500, "ground_m": 100, "trees_m": 1},
      {"at_m": 1000, "ground_m": 100}]},
    {"from": "East hill", "to": "West hill", "radio": "dish", "profile": [
      {"at_m": 0, "ground_m": 100},
      {"at_m": 500, "ground_m": 100, "trees_m": 1},
      {"at_m": 1000, "ground_m": 100}]},
    {"from": "West hill", "to": "Kaadu LPS", "radio": "dish", "profile": [
      {"at_m": 0, "ground_m": 100},
      {"at_m": 500, "ground_m": 100, "trees_m": 1},
      {"at_m": 1000, "ground_m": 100}]},
    {"from": "Town", "to": "Church", "radio": "dish", "profile": [
      {"at_m": 0, "ground_m": 100},
      {"at_m": 500, "ground_m": 100, "trees_m": 1},
      {"at_m": 1000, "ground_m": 100}]},
    {"from": "Church", "to": "Kaadu LPS", "radio": "dish", "profile": [
      {"at_m": 0, "ground_m": 100},
      {"at_m": 500, "ground_m": 100, "trees_m": 1},
      {"at_m": 1000, "ground_m": 100}]}
  ]
}
