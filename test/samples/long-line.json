{
  "section_m": 3,
  "mast_prices": [3500, 7600, 12300, 18100, 26700, 36200, 50900, 68400],
  "radios": {
    "dish": {"frequency_mhz": 5800, "power_dbm": 20, "antenna_gain_dbi": 23, "sensitivity_dbm": -83}
  },
  "sites": [
    {"name": "Exchange", "role": "source", "ground_m": 100, "roof_m": 4, "max_mast_m": 24},
    {"name": "Line 1", "ground_m": 100, "roof_m": 4, "max_mast_m": 24},
    {"name": "Line 2", "ground_m": 100, "roof_m": 4, "max_mast_m": 24},
    {"name": "Line 3", "ground_m": 100, "roof_m": 4, "max_mast_m": 24},
    {"name": "Line 4", "ground_m": 100, "roof_m": 4, "max_mast_m": 24},
    {"name": "Line 5", "ground_m": 100, "roof_m": 4, "max_mast_m": 24},
    {"name": "Line 6", "ground_m": 100, "roof_m": 4, "max_mast_m": 24},
    {"name": "Line 7", "ground_m": 100, "roof_m": 4, "max_mast_m": 24},
    {"name": "Line 8", "ground_m": 100, "roof_m": 4, "max_mast_m": 24},
    {"name": "Line 9", "ground_m": 100, "roof_m": 4, "max_mast_m": 24},
    {"name": "Line 10", "ground_m": 100, "roof_m": 4, "max_mast_m": 24},
    {"name": "Line 11", "ground_m": 100, "roof_m": 4, "max_mast_m": 24},
    {"name": "Line 12", "ground_m": 100, "roof_m": 4, "max_mast_m": 24},
    {"name": "Line 13", "ground_m": 100, "roof_m": 4, "max_mast_m": 24},
    {"name": "Line 14", "ground_m": 100, "roof_m": 4, "max_mast_m": 24},
    {"name": "Line 15", "ground_m": 100, "roof_m": 4, "max_mast_m": 24},
    {"name": "Line 16", "ground_m": 100, "roof_m": 4, "max_mast_m": 24},
    {"name": "Line 17", "ground_m": 100, "roof_m": 4, "max_mast_m": 24},
    {"name": "Line 18", "ground_m": 100, "roof_m": 4, "max_mast_m": 24},
    {"name": "Line 19", "ground_m": 100, "roof_m": 4, "max_mast_m": 24},
    {"name": "Line 20", "ground_m": 100, "roof_m": 4, "max_mast_m": 24},
    {"name": "Line 21", "ground_m": 100, "roof_m": 4, "max_mast_m": 24},
    {"name": "Line 22", "ground_m": 100, "roof_m": 4, "max_mast_m": 24},
    {"name": "Line 23", "ground_m": 100, "roof_m": 4, "max_mast_m": 24},
    {"name": "Line 24", "ground_m": 100, "roof_m": 4, "max_mast_m": 24},
    {"name": "Line 25", "ground_m": 100, "roof_m": 4, "max_mast_m": 24},
    {"name": "Line 26", "ground_m": 100, "roof_m": 4, "max_mast_m": 24},
    {"name": "Line 27", "ground_m": 100, "roof_m": 4, "max_mast_m": 24},
    {"name": "Line 28", "ground_m": 100, "roof_m": 4, "max_mast_m": 24},
    {"name": "Line 29", "ground_m": 100, "roof_m": 4, "max_mast_m": 24},
    {"name": "Line 30", "ground_m": 100, "roof_m": 4, "max_mast_m": 24},
    {"name": "Line 31", "ground_m": 100, "roof_m": 4, "max_mast_m": 24},
    {"name": "Line 32", "ground_m": 100, "roof_m": 4, "max_mast_m": 24},
    {"name": "Line 33", "ground_m": 100, "roof_m": 4, "max_mast_m": 24},
    {"name": "Line 34", "ground_m": 100, "roof_m": 4, "max_mast_m": 24},
    {"name": "Line 35", "ground_m": 100, "roof_m": 4, "max_mast_m": 24},
    {"name": "Line 36", "ground_m": 100, "roof_m": 4, "max_mast_m": 24},
    {"name": "Line 37", "ground_m": 100, "roof_m": 4, "max_mast_m": 24},
    {"name": "Line 38", "ground_m": 100, "roof_m": 4, "max_mast_m": 24},
    {"name": "Line 39", "ground_m": 100, "roof_m": 4, "max_mast_m": 24},
    {"name": "Line 40", "ground_m": 100, "roof_m": 4, "max_mast_m": 24},
    {"name": "Line 41", "ground_m": 100, "roof_m": 4, "max_mast_m": 24},
    {"name": "Line 42", "ground_m": 100, "roof_m": 4, "max_mast_m": 24},
    {"name": "Line 43", "ground_m": 100, "roof_m": 4, "max_mast_m": 24},
    {"name": "Line 44", "ground_m": 100, "roof_m": 4, "max_mast_m": 24},
    {"name": "Line 45", "ground_m": 100, "roof_m": 4, "max_mast_m": 24},
    {"name": "Line 46", "ground_m": 100, "roof_m": 4, "max_mast_m": 24},
    {"name": "Line 47", "ground_m": 100, "roof_m": 4, "max_mast_m": 24},
    {"name": "Line 48", "ground_m": 100, "roof_m": 4, "max_mast_m": 24},
    {"name": "Line 49", "ground_m": 100, "roof_m": 4, "max_mast_m": 24},
    {"name": "Line 50", "ground_m": 100, "roof_m": 4, "max_mast_m": 24},
    {"name": "East", "ground_m": 100, "roof_m": 4, "max_mast_m": 24},
    {"name": "North", "ground_m": 100, "roof_m": 4, "max_mast_m": 24},
    {"name": "West", "ground_m": 100, "roof_m": 4, "max_mast_m": 24}
  ],
  "links": [
    {"from": "Exchange", "to": "Line 1", "radio": "dish", "profile": [
      {"at_m": 0, "ground_m": 100}, {"at_m": 1200, "ground_m": 100, "trees_m": 13}, {"at_m": 2000, "ground_m": 100}]},
    {"from": "Line 1", "to": "Line 2", "radio": "dish", "profile": [
      {"at_m": 0, "ground_m": 100}, {"at_m": 900, "ground_m": 100, "trees_m": 15}, {"at_m": 2000, "ground_m": 100}]},
    {"from": "Line 2", "to": "Line 3", "radio": "dish", "profile": [
      {"at_m": 0, "ground_m": 100}, {"at_m": 800, "ground_m": 100, "trees_m": 14}, {"at_m": 2000, "ground_m": 100}]},
    {"from": "Line 3", "to": "Line 4", "radio": "dish", "profile": [
      {"at_m": 0, "ground_m": 100}, {"at_m": 500, "ground_m": 100, "trees_m": 15}, {"at_m": 2000, "ground_m": 100}]},
    {"from": "Line 4", "to": "Line 5", "radio": "dish", "profile": [
      {"at_m": 0, "ground_m": 100}, {"at_m": 1500, "ground_m": 100, "trees_m": 14}, {"at_m": 2000, "ground_m": 100}]},
    {"from": "Line 5", "to": "Line 6", "radio": "dish", "profile": [
      {"at_m": 0, "ground_m": 100}, {"at_m": 900, "ground_m": 100, "trees_m": 19}, {"at_m": 2000, "ground_m": 100}]},
    {"from": "Line 6", "to": "Line 7", "radio": "dish", "profile": [
      {"at_m": 0, "ground_m": 100}, {"at_m": 1500, "ground_m": 100, "trees_m": 11}, {"at_m": 2000, "ground_m": 100}]},
    {"from": "Line 7", "to": "Line 8", "radio": "dish", "profile": [
      {"at_m": 0, "ground_m": 100}, {"at_m": 500, "ground_m": 100, "trees_m": 11}, {"at_m": 2000, "ground_m": 100}]},
    {"from": "Line 8", "to": "Line 9", "radio": "dish", "profile": [
      {"at_m": 0, "ground_m": 100}, {"at_m": 900, "ground_m": 100, "trees_m": 12}, {"at_m": 2000, "ground_m": 100}]},
    {"from": "Line 9", "to": "Line 10", "radio": "dish", "profile": [
      {"at_m": 0, "ground_m": 100}, {"at_m": 1500, "ground_m": 100, "trees_m": 13}, {"at_m": 2000, "ground_m": 100}]},
    {"from": "Line 10", "to": "Line 11", "radio": "dish", "profile": [
      {"at_m": 0, "ground_m": 100}, {"at_m": 1400, "ground_m": 100, "trees_m": 10}, {"at_m": 2000, "ground_m": 100}]},
    {"from": "Line 11", "to": "Line 12", "radio": "dish", "profile": [
      {"at_m": 0, "ground_m": 100}, {"at_m": 500, "ground_m": 100, "trees_m": 12}, {"at_m": 2000, "ground_m": 100}]},
    {"from": "Line 12", "to": "Line 13", "radio": "dish", "profile": [
      {"at_m": 0, "ground_m": 100}, {"at_m": 800, "ground_m": 100, "trees_m": 20}, {"at_m": 2000, "ground_m": 100}]},
    {"from": "Line 13", "to": "Line 14", "radio": "dish", "profile": [
      {"at_m": 0, "ground_m": 100}, {"at_m": 900, "ground_m": 100, "trees_m": 17}, {"at_m": 2000, "ground_m": 100}]},
    {"from": "Line 14", "to": "Line 15", "radio": "dish", "profile": [
      {"at_m": 0, "ground_m": 100}, {"at_m": 700, "ground_m": 100, "trees_m": 8}, {"at_m": 2000, "ground_m": 100}]},
    {"from": "Line 15", "to": "Line 16", "radio": "dish", "profile": [
      {"at_m": 0, "ground_m": 100}, {"at_m": 1400, "ground_m": 100, "trees_m": 20}, {"at_m": 2000, "ground_m": 100}]},
    {"from": "Line 16", "to": "Line 17", "radio": "dish", "profile": [
      {"at_m": 0, "ground_m": 100}, {"at_m": 1500, "ground_m": 100, "trees_m": 18}, {"at_m": 2000, "ground_m": 100}]},
    {"from": "Line 17", "to": "Line 18", "radio": "dish", "profile": [
      {"at_m": 0, "ground_m": 100}, {"at_m": 1200, "ground_m": 100, "trees_m": 8}, {"at_m": 2000, "ground_m": 100}]},
    {"from": "Line 18", "to": "Line 19", "radio": "dish", "profile": [
      {"at_m": 0, "ground_m": 100}, {"at_m": 1400, "ground_m": 100, "trees_m": 15}, {"at_m": 2000, "ground_m": 100}]},
    {"from": "Line 19", "to": "Line 20", "radio": "dish", "profile": [
      {"at_m": 0, "ground_m": 100}, {"at_m": 900, "ground_m": 100, "trees_m": 18}, {"at_m": 2000, "ground_m": 100}]},
    {"from": "Line 20", "to": "Line 21", "radio": "dish", "profile": [
      {"at_m": 0, "ground_m": 100}, {"at_m": 900, "ground_m": 100, "trees_m": 11}, {"at_m": 2000, "ground_m": 100}]},
    {"from": "Line 21", "to": "Line 22", "radio": "dish", "profile": [
      {"at_m": 0, "ground_m": 100}, {"at_m": 900, "ground_m": 100, "trees_m": 13}, {"at_m": 2000, "ground_m": 100}]},
    {"from": "Line 22", "to": "Line 23", "radio": "dish", "profile": [
      {"at_m": 0, "ground_m": 100}, {"at_m": 600, "ground_m": 100, "trees_m": 14}, {"at_m": 2000, "ground_m": 100}]},
    {"from": "Line 23", "to": "Line 24", "radio": "dish", "profile": [
      {"at_m": 0, "ground_m": 100}, {"at_m": 1200, "ground_m": 100, "trees_m": 13}, {"at_m": 2000, "ground_m": 100}]},
    {"from": "Line 24", "to": "Line 25", "radio": "dish", "profile": [
      {"at_m": 0, "ground_m": 100}, {"at_m": 1300, "ground_m": 100, "trees_m": 14}, {"at_m": 2000, "ground_m": 100}]},
    {"from": "Line 25", "to": "Line 26", "radio": "dish", "profile": [
      {"at_m": 0, "ground_m": 100}, {"at_m": 700, "ground_m": 100, "trees_m": 18}, {"at_m": 2000, "ground_m": 100}]},
    {"from": "Line 26", "to": "Line 27", "radio": "dish", "profile": [
      {"at_m": 0, "ground_m": 100}, {"at_m": 900, "ground_m": 100, "trees_m": 17}, {"at_m": 2000, "ground_m": 100}]},
    {"from": "Line 27", "to": "Line 28", "radio": "dish", "profile": [
      {"at_m": 0, "ground_m": 100}, {"at_m": 500, "ground_m": 100, "trees_m": 17}, {"at_m": 2000, "ground_m": 100}]},
    {"from": "Line 28", "to": "Line 29", "radio": "dish", "profile": [
      {"at_m": 0, "ground_m": 100}, {"at_m": 600, "ground_m": 100, "trees_m": 12}, {"at_m": 2000, "ground_m": 100}]},
    {"from": "Line 29", "to": "Line 30", "radio": "dish", "profile": [
      {"at_m": 0, "ground_m": 100}, {"at_m": 500, "ground_m": 100, "trees_m": 20}, {"at_m": 2000, "ground_m": 100}]},
    {"from": "Line 30", "to": "Line 31", "radio": "dish", "profile": [
      {"at_m": 0, "ground_m": 100}, {"at_m": 1000, "ground_m": 100, "trees_m": 16}, {"at_m": 2000, "ground_m": 100}]},
    {"from": "Line 31", "to": "Line 32", "radio": "dish", "profile": [
      {"at_m": 0, "ground_m": 100}, {"at_m": 1200, "ground_m": 100, "trees_m": 11}, {"at_m": 2000, "ground_m": 100}]},
    {"from": "Line 32", "to": "Line 33", "radio": "dish", "profile": [
      {"at_m": 0, "ground_m": 100}, {"at_m": 900, "ground_m": 100, "trees_m": 10}, {"at_m": 2000, "ground_m": 100}]},
    {"from": "Line 33", "to": "Line 34", "radio": "dish", "profile": [
      {"at_m": 0, "ground_m": 100}, {"at_m": 1000, "ground_m": 100, "trees_m": 12}, {"at_m": 2000, "ground_m": 100}]},
    {"from": "Line 34", "to": "Line 35", "radio": "dish", "profile": [
      {"at_m": 0, "ground_m": 100}, {"at_m": 1200, "ground_m": 100, "trees_m": 15}, {"at_m": 2000, "ground_m": 100}]},
    {"from": "Line 35", "to": "Line 36", "radio": "dish", "profile": [
      {"at_m": 0, "ground_m": 100}, {"at_m": 700, "ground_m": 100, "trees_m": 9}, {"at_m": 2000, "ground_m": 100}]},
    {"from": "Line 36", "to": "Line 37", "radio": "dish", "profile": [
      {"at_m": 0, "ground_m": 100}, {"at_m": 1200, "ground_m": 100, "trees_m": 19}, {"at_m": 2000, "ground_m": 100}]},
    {"from": "Line 37", "to": "Line 38", "radio": "dish", "profile": [
      {"at_m": 0, "ground_m": 100}, {"at_m": 500, "ground_m": 100, "trees_m": 19}, {"at_m": 2000, "ground_m": 100}]},
    {"from": "Line 38", "to": "Line 39", "radio": "dish", "profile": [
      {"at_m": 0, "ground_m": 100}, {"at_m": 1200, "ground_m": 100, "trees_m": 15}, {"at_m": 2000, "ground_m": 100}]},
    {"from": "Line 39", "to": "Line 40", "radio": "dish", "profile": [
      {"at_m": 0, "ground_m": 100}, {"at_m": 1200, "ground_m": 100, "trees_m": 8}, {"at_m": 2000, "ground_m": 100}]},
    {"from": "Line 40", "to": "Line 41", "radio": "dish", "profile": [
      {"at_m": 0, "ground_m": 100}, {"at_m": 600, "ground_m": 100, "trees_m": 19}, {"at_m": 2000, "ground_m": 100}]},
    {"from": "Line 41", "to": "Line 42", "radio": "dish", "profile": [
      {"at_m": 0, "ground_m": 100}, {"at_m": 1400, "ground_m": 100, "trees_m": 15}, {"at_m": 2000, "ground_m": 100}]},
    {"from": "Line 42", "to": "Line 43", "radio": "dish", "profile": [
      {"at_m": 0, "ground_m": 100}, {"at_m": 1200, "ground_m": 100, "trees_m": 9}, {"at_m": 2000, "ground_m": 100}]},
    {"from": "Line 43", "to": "Line 44", "radio": "dish", "profile": [
      {"at_m": 0, "ground_m": 100}, {"at_m": 500, "ground_m": 100, "trees_m": 18}, {"at_m": 2000, "ground_m": 100}]},
    {"from": "Line 44", "to": "Line 45", "radio": "dish", "profile": [
      {"at_m": 0, "ground_m": 100}, {"at_m": 800, "ground_m": 100, "trees_m": 10}, {"at_m": 2000, "ground_m": 100}]},
    {"from": "Line 45", "to": "Line 46", "radio": "dish", "profile": [
      {"at_m": 0, "ground_m": 100}, {"at_m": 1000, "ground_m": 100, "trees_m": 14}, {"at_m": 2000, "ground_m": 100}]},
    {"from": "Line 46", "to": "Line 47", "radio": "dish", "profile": [
      {"at_m": 0, "ground_m": 100}, {"at_m": 1300, "ground_m": 100, "trees_m": 8}, {"at_m": 2000, "ground_m": 100}]},
    {"from": "Line 47", "to": "Line 48", "radio": "dish", "profile": [
      {"at_m": 0, "ground_m": 100}, {"at_m": 1500, "ground_m": 100, "trees_m": 8}, {"at_m": 2000, "ground_m": 100}]},
    {"from": "Line 48", "to": "Line 49", "radio": "dish", "profile": [
      {"at_m": 0, "ground_m": 100}, {"at_m": 1100, "ground_m": 100, "trees_m": 18}, {"at_m": 2000, "ground_m": 100}]},
    {"from": "Line 49", "to": "Line 50", "radio": "dish", "profile": [
      {"at_m": 0, "ground_m": 100}, {"at_m": 1000, "ground_m": 100, "trees_m": 17}, {"at_m": 2000, "ground_m": 100}]},
    {"from": "Line 50", "to": "East", "radio": "dish", "profile": [
      {"at_m": 0, "ground_m": 100}, {"at_m": 1300, "ground_m": 100, "trees_m": 15}, {"at_m": 2000, "ground_m": 100}]},
    {"from": "Line 50", "to": "North", "radio": "dish", "profile": [
      {"at_m": 0, "ground_m": 100}, {"at_m": 1500, "ground_m": 100, "trees_m": 18}, {"at_m": 2000, "ground_m": 100}]},
    {"from": "Line 50", "to": "West", "radio": "dish", "profile": [
      {"at_m": 0, "ground_m": 100}, {"at_m": 600, "ground_m": 100, "trees_m": 18}, {"at_m": 2000, "ground_m": 100}]},
    {"from": "East", "to": "North", "radio": "dish", "profile": [
      {"at_m": 0, "ground_m": 100}, {"at_m": 1000, "ground_m": 100, "trees_m": 11}, {"at_m": 2000, "ground_m": 100}]},
    {"from": "East", "to": "West", "radio": "dish", "profile": [
      {"at_m": 0, "ground_m": 100}, {"at_m": 600, "ground_m": 100, "trees_m": 9}, {"at_m": 2000, "ground_m": 100}]},
    {"from": "North", "to": "West", "radio": "dish", "profile": [
      {"at_m": 0, "ground_m": 100}, {"at_m": 600, "ground_m": 100, "trees_m": 16}, {"at_m": 2000, "ground_m": 100}]}
  ]
}
