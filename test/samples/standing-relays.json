{
  "section_m": 3,
  "mast_prices": [3500, 7500, 12000, 18000],
  "radios": {
    "dish": {"frequency_mhz": 5800, "power_dbm": 20, "antenna_gain_dbi": 23, "sensitivity_dbm": -83}
  },
  "sites": [
    {"name": "Town", "role": "source", "ground_m": 100, "roof_m": 7, "max_mast_m": 12},
    {"name": "Kaadu LPS", "role": "school", "ground_m": 100, "roof_m": 7, "max_mast_m": 12},
    {"name": "East Hill", "role": "relay", "ground_m": 100, "roof_m": 7, "max_mast_m": 12, "setup_cost": 1000},
    {"name": "West Hill", "role": "relay", "ground_m": 100, "roof_m": 7, "max_mast_m": 12, "setup_cost": 2000, "standing_sections": 3},
    {"name": "Old Tower", "role": "relay", "ground_m": 100, "roof_m": 7, "max_mast_m": 12, "standing_sections": 4}
  ],
  "links": [
    {"from": "Town", "to": "East Hill", "radio": "dish", "profile": [
      {"at_m": 0, "ground_m": 100}, {"at_m": 500, "ground_m": 100, "trees_m": 4}, {"at_m": 1000, "ground_m": 100}]},
    {"from": "East Hill", "to": "Kaadu LPS", "radio": "dish", "profile": [
      {"at_m": 0, "ground_m": 100}, {"at_m": 300, "ground_m": 100, "trees_m": 6}, {"at_m": 1000, "ground_m": 100}]},
    {"from": "Town", "to": "West Hill", "radio": "dish", "profile": [
      {"at_m": 0, "ground_m": 100}, {"at_m": 500, "ground_m": 100, "trees_m": 8}, {"at_m": 1000, "ground_m": 100}]},
    {"from": "West Hill", "to": "Kaadu LPS", "radio": "dish", "profile": [
      {"at_m": 0, "ground_m": 100}, {"at_m": 500, "ground_m": 100, "trees_m": 9}, {"at_m": 1000, "ground_m": 100}]},
    {"from": "Town", "to": "Old Tower", "radio": "dish", "profile": [
      {"at_m": 0, "ground_m": 100}, {"at_m": 500, "ground_m": 100, "trees_m": 4}, {"at_m": 1000, "ground_m": 100}]}
  ]
}
