{
  "section_m": 3,
  "mast_prices": [3500, 7500, 12000, 18000],
  "radios": {
    "dish": {"frequency_mhz": 5800, "power_dbm": 20, "antenna_gain_dbi": 23, "sensitivity_dbm": -83}
  },
  "sites": [
    {"name": "Town", "role": "source", "ground_m": 300, "roof_m": 4, "max_mast_m": 0},
    {"name": "Kaadu LPS", "role": "school", "ground_m": 300, "roof_m": 4, "max_mast_m": 0},
    {"name": "Thottam UPS", "role": "school", "ground_m": 300, "roof_m": 4, "max_mast_m": 0},
    {"name": "Kunnil HS", "role": "school", "ground_m": 300, "roof_m": 4, "max_mast_m": 0}
  ],
  "links": [
    {"from": "Town", "to": "Kaadu LPS", "radio": "dish", "profile": [
      {"at_m": 0, "ground_m": 300},
      {"at_m": 200, "ground_m": 240},
      {"at_m": 700, "ground_m": 293, "name": "Pulimedu"},
      {"at_m": 1000, "ground_m": 230},
      {"at_m": 1410, "ground_m": 270, "trees_m": 26, "name": "jackfruit tree"},
      {"at_m": 1700, "ground_m": 250},
      {"at_m": 2000, "ground_m": 300}]},
    {"from": "Town", "to": "Thottam UPS", "radio": "dish", "profile": [
      {"at_m": 0, "ground_m": 300},
      {"at_m": 200, "ground_m": 240},
      {"at_m": 720, "ground_m": 296},
      {"at_m": 1000, "ground_m": 230},
      {"at_m": 1500, "ground_m": 270, "trees_m": 18, "name": "mango tree"},
      {"at_m": 1700, "ground_m": 250},
      {"at_m": 2000, "ground_m": 300}]},
    {"from": "Town", "to": "Kunnil HS", "radio": "dish", "profile": [
      {"at_m": 0, "ground_m": 300},
      {"at_m": 500, "ground_m": 200, "name": "river"},
      {"at_m": 2000, "ground_m": 300}]}
  ]
}
