{
  "section_m": 3,
  "mast_prices": [3500, 7500, 12000, 18000],
  "max_hops": 2,
  "radios": {
    "dish": {"frequency_mhz": 5800, "power_dbm": 20, "antenna_gain_dbi": 23, "sensitivity_dbm": -83}
  },
  "sites": [
    {"name": "Town", "role": "source", "ground_m": 100, "roof_m": 7, "max_mast_m": 0},
    {"name": "Aalur LPS", "role": "school", "ground_m": 100, "roof_m": 7, "max_mast_m": 0},
    {"name": "Chola UPS", "role": "school", "ground_m": 100, "roof_m": 7, "max_mast_m": 0},
    {"name": "Kaadu LPS", "role": "school", "ground_m": 100, "roof_m": 7, "max_mast_m": 0},
    {"name": "Mala HS", "role": "school", "ground_m": 100, "roof_m": 7, "max_mast_m": 0},
    {"name": "Hill", "role": "relay", "ground_m": 100, "roof_m": 7, "max_mast_m": 0},
    {"name": "Akkare LPS", "role": "school", "ground_m": 100, "roof_m": 7, "max_mast_m": 0}
  ],
  "links": [
    {"from": "Town", "to": "Aalur LPS", "radio": "dish", "profile": [
      {"at_m": 0, "ground_m": 100}, {"at_m": 500, "ground_m": 100, "trees_m": 4}, {"at_m": 1000, "ground_m": 100}]},
    {"from": "Aalur LPS", "to": "Chola UPS", "radio": "dish", "profile": [
      {"at_m": 0, "ground_m": 100}, {"at_m": 500, "ground_m": 100, "trees_m": 4}, {"at_m": 1000, "ground_m": 100}]},
    {"from": "Chola UPS", "to": "Kaadu LPS", "radio": "dish", "profile": [
      {"at_m": 0, "ground_m": 100}, {"at_m": 500, "ground_m": 100, "trees_m": 4}, {"at_m": 1000, "ground_m": 100}]},
    {"from": "Kaadu LPS", "to": "Mala HS", "radio": "dish", "profile": [
      {"at_m": 0, "ground_m": 100}, {"at_m": 500, "ground_m": 100, "trees_m": 4}, {"at_m": 1000, "ground_m": 100}]},
    {"from": "Mala HS", "to": "Hill", "radio": "dish", "profile": [
      {"at_m": 0, "ground_m": 100}, {"at_m": 500, "ground_m": 100, "trees_m": 4}, {"at_m": 1000, "ground_m": 100}]},
    {"from": "Town", "to": "Akkare LPS", "radio": "dish", "profile": [
      {"at_m": 0, "ground_m": 100}, {"at_m": 1000, "ground_m": 100, "trees_m": 20}, {"at_m": 2000, "ground_m": 100}]}
  ]
}
