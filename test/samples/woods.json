{
  "section_m": 3,
  "mast_prices": [3500, 7500, 12000, 18000],
  "radios": {
    "dish": {"frequency_mhz": 5800, "power_dbm": 20, "antenna_gain_dbi": 23, "sensitivity_dbm": -83}
  },
  "sites": [
    {"name": "Town", "role": "source", "ground_m": 100, "roof_m": 16, "max_mast_m": 0},
    {"name": "Kaadu LPS", "role": "school", "ground_m": 100, "roof_m": 16, "max_mast_m": 0},
    {"name": "Thottam UPS", "role": "school", "ground_m": 100, "roof_m": 16, "max_mast_m": 0},
    {"name": "Kunnil HS", "role": "school", "ground_m": 100, "roof_m": 16, "max_mast_m": 0},
    {"name": "Akkare LPS", "role": "school", "ground_m": 100, "roof_m": 16, "max_mast_m": 0}
  ],
  "links": [
    {"from": "Town", "to": "Kaadu LPS", "radio": "dish", "profile": [
      {"at_m": 0, "ground_m": 100},
      {"at_m": 400, "ground_m": 100, "trees_m": 12, "name": "rubber estate"},
      {"at_m": 1600, "ground_m": 100, "trees_m": 12, "name": "rubber estate"},
      {"at_m": 2000, "ground_m": 100}]},
    {"from": "Town", "to": "Thottam UPS", "radio": "dish", "profile": [
      {"at_m": 0, "ground_m": 100},
      {"at_m": 200, "ground_m": 100, "trees_m": 12, "name": "teak"},
      {"at_m": 1300, "ground_m": 100, "trees_m": 12, "name": "silver oaks"},
      {"at_m": 2000, "ground_m": 100}]},
    {"from": "Town", "to": "Kunnil HS", "radio": "dish", "profile": [
      {"at_m": 0, "ground_m": 100},
      {"at_m": 800, "ground_m": 100, "trees_m": 12},
      {"at_m": 1800, "ground_m": 100, "trees_m": 12, "name": "coconut grove"},
      {"at_m": 2000, "ground_m": 100}]},
    {"from": "Town", "to": "Akkare LPS", "radio": "dish", "profile": [
      {"at_m": 0, "ground_m": 100},
      {"at_m": 100, "ground_m": 100, "trees_m": 5, "name": "mango tree"},
      {"at_m": 400, "ground_m": 100, "trees_m": 12},
      {"at_m": 1600, "ground_m": 100, "trees_m": 12},
      {"at_m": 2000, "ground_m": 100}]}
  ]
}
