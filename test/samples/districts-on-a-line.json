{
  "section_m": 3,
  "mast_prices": [3500, 7500, 12000, 18000],
  "radios": {
    "dish": {"frequency_mhz": 5800, "power_dbm": 20, "antenna_gain_dbi": 23, "sensitivity_dbm": -83}
  },
  "sites": [
    {"name": "Exchange", "role": "source", "ground_m": 100, "roof_m": 7, "max_mast_m": 12},
    {"name": "Kurisumala", "role": "relay", "ground_m": 100, "roof_m": 7, "max_mast_m": 12, "setup_cost": 5000},
    {"name": "Kavala HS", "ground_m": 100, "roof_m": 7, "max_mast_m": 12},
    {"name": "East 1", "ground_m": 100, "roof_m": 7, "max_mast_m": 12, "standing_sections": 2},
    {"name": "East 2", "ground_m": 100, "roof_m": 7, "max_mast_m": 12},
    {"name": "West 1", "ground_m": 100, "roof_m": 7, "max_mast_m": 12},
    {"name": "West 2", "ground_m": 100, "roof_m": 7, "max_mast_m": 12},
    {"name": "Attam LPS", "ground_m": 100, "roof_m": 7, "max_mast_m": 12}
  ],
  "links": [
    {"from": "Exchange", "to": "Kurisumala", "radio": "dish", "profile": [
      {"at_m": 0, "ground_m": 100}, {"at_m": 600, "ground_m": 100, "trees_m": 4}, {"at_m": 2000, "ground_m": 100}]},
    {"from": "Kurisumala", "to": "Kavala HS", "radio": "dish", "profile": [
      {"at_m": 0, "ground_m": 100}, {"at_m": 600, "ground_m": 100, "trees_m": 5}, {"at_m": 2000, "ground_m": 100}]},
    {"from": "Kavala HS", "to": "East 1", "radio": "dish", "profile": [
      {"at_m": 0, "ground_m": 100}, {"at_m": 1400, "ground_m": 100, "trees_m": 6}, {"at_m": 2000, "ground_m": 100}]},
    {"from": "East 1", "to": "East 2", "radio": "dish", "profile": [
      {"at_m": 0, "ground_m": 100}, {"at_m": 1400, "ground_m": 100, "trees_m": 6}, {"at_m": 2000, "ground_m": 100}]},
    {"from": "Kavala HS", "to": "East 2", "radio": "dish", "profile": [
      {"at_m": 0, "ground_m": 100}, {"at_m": 600, "ground_m": 100, "trees_m": 10}, {"at_m": 2000, "ground_m": 100}]},
    {"from": "Kavala HS", "to": "West 1", "radio": "dish", "profile": [
      {"at_m": 0, "ground_m": 100}, {"at_m": 600, "ground_m": 100, "trees_m": 6}, {"at_m": 2000, "ground_m": 100}]},
    {"from": "West 1", "to": "West 2", "radio": "dish", "profile": [
      {"at_m": 0, "ground_m": 100}, {"at_m": 1400, "ground_m": 100, "trees_m": 9}, {"at_m": 2000, "ground_m": 100}]},
    {"from": "Kavala HS", "to": "West 2", "radio": "dish", "profile": [
      {"at_m": 0, "ground_m": 100}, {"at_m": 600, "ground_m": 100, "trees_m": 12}, {"at_m": 2000, "ground_m": 100}]},
    {"from": "West 2", "to": "Attam LPS", "radio": "dish", "profile": [
      {"at_m": 0, "ground_m": 100}, {"at_m": 1400, "ground_m": 100, "trees_m": 8}, {"at_m": 2000, "ground_m": 100}]}
  ]
}
