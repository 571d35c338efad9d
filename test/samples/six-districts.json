{
  "section_m": 3,
  "mast_prices": [3500, 7600, 12300, 18100, 26700, 36200, 50900, 68400],
  "radios": {
    "dish": {"frequency_mhz": 5800, "power_dbm": 20, "antenna_gain_dbi": 23, "sensitivity_dbm": -83}
  },
  "sites": [
    {"name": "Exchange", "role": "source", "ground_m": 100, "roof_m": 4, "max_mast_m": 24},
    {"name": "A1", "ground_m": 100, "roof_m": 4, "max_mast_m": 24},
    {"name": "A2", "ground_m": 100, "roof_m": 4, "max_mast_m": 24},
    {"name": "A3", "ground_m": 100, "roof_m": 4, "max_mast_m": 24},
    {"name": "A4", "ground_m": 100, "roof_m": 4, "max_mast_m": 24},
    {"name": "A5", "ground_m": 100, "roof_m": 4, "max_mast_m": 24},
    {"name": "A6", "ground_m": 100, "roof_m": 4, "max_mast_m": 24},
    {"name": "A7", "ground_m": 100, "roof_m": 4, "max_mast_m": 24},
    {"name": "A8", "ground_m": 100, "roof_m": 4, "max_mast_m": 24},
    {"name": "A9", "ground_m": 100, "roof_m": 4, "max_mast_m": 24},
    {"name": "A10", "ground_m": 100, "roof_m": 4, "max_mast_m": 24},
    {"name": "B1", "ground_m": 100, "roof_m": 4, "max_mast_m": 24},
    {"name": "B2", "ground_m": 100, "roof_m": 4, "max_mast_m": 24},
    {"name": "B3", "ground_m": 100, "roof_m": 4, "max_mast_m": 24},
    {"name": "B4", "ground_m": 100, "roof_m": 4, "max_mast_m": 24},
    {"name": "B5", "ground_m": 100, "roof_m": 4, "max_mast_m": 24},
    {"name": "B6", "ground_m": 100, "roof_m": 4, "max_mast_m": 24},
    {"name": "B7", "ground_m": 100, "roof_m": 4, "max_mast_m": 24},
    {"name": "B8", "ground_m": 100, "roof_m": 4, "max_mast_m": 24},
    {"name": "B9", "ground_m": 100, "roof_m": 4, "max_mast_m": 24},
    {"name": "B10", "ground_m": 100, "roof_m": 4, "max_mast_m": 24},
    {"name": "C1", "ground_m": 100, "roof_m": 4, "max_mast_m": 24},
    {"name": "C2", "ground_m": 100, "roof_m": 4, "max_mast_m": 24},
    {"name": "C3", "ground_m": 100, "roof_m": 4, "max_mast_m": 24},
    {"name": "C4", "ground_m": 100, "roof_m": 4, "max_mast_m": 24},
    {"name": "C5", "ground_m": 100, "roof_m": 4, "max_mast_m": 24},
    {"name": "C6", "ground_m": 100, "roof_m": 4, "max_mast_m": 24},
    {"name": "C7", "ground_m": 100, "roof_m": 4, "max_mast_m": 24},
    {"name": "C8", "ground_m": 100, "roof_m": 4, "max_mast_m": 24},
    {"name": "C9", "ground_m": 100, "roof_m": 4, "max_mast_m": 24},
    {"name": "C10", "ground_m": 100, "roof_m": 4, "max_mast_m": 24},
    {"name": "D1", "ground_m": 100, "roof_m": 4, "max_mast_m": 24},
    {"name": "D2", "ground_m": 100, "roof_m": 4, "max_mast_m": 24},
    {"name": "D3", "ground_m": 100, "roof_m": 4, "max_mast_m": 24},
    {"name": "D4", "ground_m": 100, "roof_m": 4, "max_mast_m": 24},
    {"name": "D5", "ground_m": 100, "roof_m": 4, "max_mast_m": 24},
    {"name": "D6", "ground_m": 100, "roof_m": 4, "max_mast_m": 24},
    {"name": "D7", "ground_m": 100, "roof_m": 4, "max_mast_m": 24},
    {"name": "D8", "ground_m": 100, "roof_m": 4, "max_mast_m": 24},
    {"name": "D9", "ground_m": 100, "roof_m": 4, "max_mast_m": 24},
    {"name": "D10", "ground_m": 100, "roof_m": 4, "max_mast_m": 24},
    {"name": "E1", "ground_m": 100, "roof_m": 4, "max_mast_m": 24},
    {"name": "E2", "ground_m": 100, "roof_m": 4, "max_mast_m": 24},
    {"name": "E3", "ground_m": 100, "roof_m": 4, "max_mast_m": 24},
    {"name": "E4", "ground_m": 100, "roof_m": 4, "max_mast_m": 24},
    {"name": "E5", "ground_m": 100, "roof_m": 4, "max_mast_m": 24},
    {"name": "E6", "ground_m": 100, "roof_m": 4, "max_mast_m": 24},
    {"name": "E7", "ground_m": 100, "roof_m": 4, "max_mast_m": 24},
    {"name": "E8", "ground_m": 100, "roof_m": 4, "max_mast_m": 24},
    {"name": "E9", "ground_m": 100, "roof_m": 4, "max_mast_m": 24},
    {"name": "E10", "ground_m": 100, "roof_m": 4, "max_mast_m": 24},
    {"name": "F1", "ground_m": 100, "roof_m": 4, "max_mast_m": 24},
    {"name": "F2", "ground_m": 100, "roof_m": 4, "max_mast_m": 24},
    {"name": "F3", "ground_m": 100, "roof_m": 4, "max_mast_m": 24},
    {"name": "F4", "ground_m": 100, "roof_m": 4, "max_mast_m": 24},
    {"name": "F5", "ground_m": 100, "roof_m": 4, "max_mast_m": 24},
    {"name": "F6", "ground_m": 100, "roof_m": 4, "max_mast_m": 24},
    {"name": "F7", "ground_m": 100, "roof_m": 4, "max_mast_m": 24},
    {"name": "F8", "ground_m": 100, "roof_m": 4, "max_mast_m": 24},
    {"name": "F9", "ground_m": 100, "roof_m": 4, "max_mast_m": 24},
    {"name": "F10", "ground_m": 100, "roof_m": 4, "max_mast_m": 24}
  ],
  "links": [
    {"from": "Exchange", "to": "A1", "radio": "dish", "profile": [
      {"at_m": 0, "ground_m": 100}, {"at_m": 600, "ground_m": 100, "trees_m": 8}, {"at_m": 2000, "ground_m": 100}]},
    {"from": "A1", "to": "A2", "radio": "dish", "profile": [
      {"at_m": 0, "ground_m": 100}, {"at_m": 1000, "ground_m": 100, "trees_m": 9}, {"at_m": 2000, "ground_m": 100}]},
    {"from": "A2", "to": "A3", "radio": "dish", "profile": [
      {"at_m": 0, "ground_m": 100}, {"at_m": 1500, "ground_m": 100, "trees_m": 10}, {"at_m": 2000, "ground_m": 100}]},
    {"from": "A3", "to": "A4", "radio": "dish", "profile": [
      {"at_m": 0, "ground_m": 100}, {"at_m": 900, "ground_m": 100, "trees_m": 12}, {"at_m": 2000, "ground_m": 100}]},
    {"from": "A4", "to": "A5", "radio": "dish", "profile": [
      {"at_m": 0, "ground_m": 100}, {"at_m": 800, "ground_m": 100, "trees_m": 17}, {"at_m": 2000, "ground_m": 100}]},
    {"from": "A5", "to": "A6", "radio": "dish", "profile": [
      {"at_m": 0, "ground_m": 100}, {"at_m": 500, "ground_m": 100, "trees_m": 17}, {"at_m": 2000, "ground_m": 100}]},
    {"from": "A6", "to": "A7", "radio": "dish", "profile": [
      {"at_m": 0, "ground_m": 100}, {"at_m": 1500, "ground_m": 100, "trees_m": 17}, {"at_m": 2000, "ground_m": 100}]},
    {"from": "A7", "to": "A8", "radio": "dish", "profile": [
      {"at_m": 0, "ground_m": 100}, {"at_m": 1100, "ground_m": 100, "trees_m": 10}, {"at_m": 2000, "ground_m": 100}]},
    {"from": "A8", "to": "A9", "radio": "dish", "profile": [
      {"at_m": 0, "ground_m": 100}, {"at_m": 1100, "ground_m": 100, "trees_m": 18}, {"at_m": 2000, "ground_m": 100}]},
    {"from": "A9", "to": "A10", "radio": "dish", "profile": [
      {"at_m": 0, "ground_m": 100}, {"at_m": 1300, "ground_m": 100, "trees_m": 20}, {"at_m": 2000, "ground_m": 100}]},
    {"from": "A10", "to": "Exchange", "radio": "dish", "profile": [
      {"at_m": 0, "ground_m": 100}, {"at_m": 1300, "ground_m": 100, "trees_m": 13}, {"at_m": 2000, "ground_m": 100}]},
    {"from": "Exchange", "to": "B1", "radio": "dish", "profile": [
      {"at_m": 0, "ground_m": 100}, {"at_m": 1400, "ground_m": 100, "trees_m": 11}, {"at_m": 2000, "ground_m": 100}]},
    {"from": "B1", "to": "B2", "radio": "dish", "profile": [
      {"at_m": 0, "ground_m": 100}, {"at_m": 700, "ground_m": 100, "trees_m": 16}, {"at_m": 2000, "ground_m": 100}]},
    {"from": "B2", "to": "B3", "radio": "dish", "profile": [
      {"at_m": 0, "ground_m": 100}, {"at_m": 1400, "ground_m": 100, "trees_m": 13}, {"at_m": 2000, "ground_m": 100}]},
    {"from": "B3", "to": "B4", "radio": "dish", "profile": [
      {"at_m": 0, "ground_m": 100}, {"at_m": 1500, "ground_m": 100, "trees_m": 15}, {"at_m": 2000, "ground_m": 100}]},
    {"from": "B4", "to": "B5", "radio": "dish", "profile": [
      {"at_m": 0, "ground_m": 100}, {"at_m": 600, "ground_m": 100, "trees_m": 17}, {"at_m": 2000, "ground_m": 100}]},
    {"from": "B5", "to": "B6", "radio": "dish", "profile": [
      {"at_m": 0, "ground_m": 100}, {"at_m": 500, "ground_m": 100, "trees_m": 17}, {"at_m": 2000, "ground_m": 100}]},
    {"from": "B6", "to": "B7", "radio": "dish", "profile": [
      {"at_m": 0, "ground_m": 100}, {"at_m": 900, "ground_m": 100, "trees_m": 15}, {"at_m": 2000, "ground_m": 100}]},
    {"from": "B7", "to": "B8", "radio": "dish", "profile": [
      {"at_m": 0, "ground_m": 100}, {"at_m": 800, "ground_m": 100, "trees_m": 16}, {"at_m": 2000, "ground_m": 100}]},
    {"from": "B8", "to": "B9", "radio": "dish", "profile": [
      {"at_m": 0, "ground_m": 100}, {"at_m": 1200, "ground_m": 100, "trees_m": 11}, {"at_m": 2000, "ground_m": 100}]},
    {"from": "B9", "to": "B10", "radio": "dish", "profile": [
      {"at_m": 0, "ground_m": 100}, {"at_m": 1300, "ground_m": 100, "trees_m": 16}, {"at_m": 2000, "ground_m": 100}]},
    {"from": "B10", "to": "Exchange", "radio": "dish", "profile": [
      {"at_m": 0, "ground_m": 100}, {"at_m": 1100, "ground_m": 100, "trees_m": 15}, {"at_m": 2000, "ground_m": 100}]},
    {"from": "Exchange", "to": "C1", "radio": "dish", "profile": [
      {"at_m": 0, "ground_m": 100}, {"at_m": 900, "ground_m": 100, "trees_m": 11}, {"at_m": 2000, "ground_m": 100}]},
    {"from": "C1", "to": "C2", "radio": "dish", "profile": [
      {"at_m": 0, "ground_m": 100}, {"at_m": 1100, "ground_m": 100, "trees_m": 9}, {"at_m": 2000, "ground_m": 100}]},
    {"from": "C2", "to": "C3", "radio": "dish", "profile": [
      {"at_m": 0, "ground_m": 100}, {"at_m": 700, "ground_m": 100, "trees_m": 15}, {"at_m": 2000, "ground_m": 100}]},
    {"from": "C3", "to": "C4", "radio": "dish", "profile": [
      {"at_m": 0, "ground_m": 100}, {"at_m": 600, "ground_m": 100, "trees_m": 9}, {"at_m": 2000, "ground_m": 100}]},
    {"from": "C4", "to": "C5", "radio": "dish", "profile": [
      {"at_m": 0, "ground_m": 100}, {"at_m": 1100, "ground_m": 100, "trees_m": 8}, {"at_m": 2000, "ground_m": 100}]},
    {"from": "C5", "to": "C6", "radio": "dish", "profile": [
      {"at_m": 0, "ground_m": 100}, {"at_m": 900, "ground_m": 100, "trees_m": 16}, {"at_m": 2000, "ground_m": 100}]},
    {"from": "C6", "to": "C7", "radio": "dish", "profile": [
      {"at_m": 0, "ground_m": 100}, {"at_m": 500, "ground_m": 100, "trees_m": 20}, {"at_m": 2000, "ground_m": 100}]},
    {"from": "C7", "to": "C8", "radio": "dish", "profile": [
      {"at_m": 0, "ground_m": 100}, {"at_m": 1300, "ground_m": 100, "trees_m": 11}, {"at_m": 2000, "ground_m": 100}]},
    {"from": "C8", "to": "C9", "radio": "dish", "profile": [
      {"at_m": 0, "ground_m": 100}, {"at_m": 1000, "ground_m": 100, "trees_m": 16}, {"at_m": 2000, "ground_m": 100}]},
    {"from": "C9", "to": "C10", "radio": "dish", "profile": [
      {"at_m": 0, "ground_m": 100}, {"at_m": 700, "ground_m": 100, "trees_m": 12}, {"at_m": 2000, "ground_m": 100}]},
    {"from": "C10", "to": "Exchange", "radio": "dish", "profile": [
      {"at_m": 0, "ground_m": 100}, {"at_m": 900, "ground_m": 100, "trees_m": 9}, {"at_m": 2000, "ground_m": 100}]},
    {"from": "Exchange", "to": "D1", "radio": "dish", "profile": [
      {"at_m": 0, "ground_m": 100}, {"at_m": 900, "ground_m": 100, "trees_m": 17}, {"at_m": 2000, "ground_m": 100}]},
    {"from": "D1", "to": "D2", "radio": "dish", "profile": [
      {"at_m": 0, "ground_m": 100}, {"at_m": 1000, "ground_m": 100, "trees_m": 19}, {"at_m": 2000, "ground_m": 100}]},
    {"from": "D2", "to": "D3", "radio": "dish", "profile": [
      {"at_m": 0, "ground_m": 100}, {"at_m": 1500, "ground_m": 100, "trees_m": 20}, {"at_m": 2000, "ground_m": 100}]},
    {"from": "D3", "to": "D4", "radio": "dish", "profile": [
      {"at_m": 0, "ground_m": 100}, {"at_m": 500, "ground_m": 100, "trees_m": 16}, {"at_m": 2000, "ground_m": 100}]},
    {"from": "D4", "to": "D5", "radio": "dish", "profile": [
      {"at_m": 0, "ground_m": 100}, {"at_m": 800, "ground_m": 100, "trees_m": 15}, {"at_m": 2000, "ground_m": 100}]},
    {"from": "D5", "to": "D6", "radio": "dish", "profile": [
      {"at_m": 0, "ground_m": 100}, {"at_m": 500, "ground_m": 100, "trees_m": 18}, {"at_m": 2000, "ground_m": 100}]},
    {"from": "D6", "to": "D7", "radio": "dish", "profile": [
      {"at_m": 0, "ground_m": 100}, {"at_m": 600, "ground_m": 100, "trees_m": 10}, {"at_m": 2000, "ground_m": 100}]},
    {"from": "D7", "to": "D8", "radio": "dish", "profile": [
      {"at_m": 0, "ground_m": 100}, {"at_m": 1200, "ground_m": 100, "trees_m": 13}, {"at_m": 2000, "ground_m": 100}]},
    {"from": "D8", "to": "D9", "radio": "dish", "profile": [
      {"at_m": 0, "ground_m": 100}, {"at_m": 1100, "ground_m": 100, "trees_m": 11}, {"at_m": 2000, "ground_m": 100}]},
    {"from": "D9", "to": "D10", "radio": "dish", "profile": [
      {"at_m": 0, "ground_m": 100}, {"at_m": 600, "ground_m": 100, "trees_m": 16}, {"at_m": 2000, "ground_m": 100}]},
    {"from": "D10", "to": "Exchange", "radio": "dish", "profile": [
      {"at_m": 0, "ground_m": 100}, {"at_m": 800, "ground_m": 100, "trees_m": 17}, {"at_m": 2000, "ground_m": 100}]},
    {"from": "Exchange", "to": "E1", "radio": "dish", "profile": [
      {"at_m": 0, "ground_m": 100}, {"at_m": 1400, "ground_m": 100, "trees_m": 20}, {"at_m": 2000, "ground_m": 100}]},
    {"from": "E1", "to": "E2", "radio": "dish", "profile": [
      {"at_m": 0, "ground_m": 100}, {"at_m": 1200, "ground_m": 100, "trees_m": 9}, {"at_m": 2000, "ground_m": 100}]},
    {"from": "E2", "to": "E3", "radio": "dish", "profile": [
      {"at_m": 0, "ground_m": 100}, {"at_m": 900, "ground_m": 100, "trees_m": 20}, {"at_m": 2000, "ground_m": 100}]},
    {"from": "E3", "to": "E4", "radio": "dish", "profile": [
      {"at_m": 0, "ground_m": 100}, {"at_m": 500, "ground_m": 100, "trees_m": 8}, {"at_m": 2000, "ground_m": 100}]},
    {"from": "E4", "to": "E5", "radio": "dish", "profile": [
      {"at_m": 0, "ground_m": 100}, {"at_m": 1500, "ground_m": 100, "trees_m": 10}, {"at_m": 2000, "ground_m": 100}]},
    {"from": "E5", "to": "E6", "radio": "dish", "profile": [
      {"at_m": 0, "ground_m": 100}, {"at_m": 1200, "ground_m": 100, "trees_m": 17}, {"at_m": 2000, "ground_m": 100}]},
    {"from": "E6", "to": "E7", "radio": "dish", "profile": [
      {"at_m": 0, "ground_m": 100}, {"at_m": 1000, "ground_m": 100, "trees_m": 20}, {"at_m": 2000, "ground_m": 100}]},
    {"from": "E7", "to": "E8", "radio": "dish", "profile": [
      {"at_m": 0, "ground_m": 100}, {"at_m": 500, "ground_m": 100, "trees_m": 13}, {"at_m": 2000, "ground_m": 100}]},
    {"from": "E8", "to": "E9", "radio": "dish", "profile": [
      {"at_m": 0, "ground_m": 100}, {"at_m": 1200, "ground_m": 100, "trees_m": 12}, {"at_m": 2000, "ground_m": 100}]},
    {"from": "E9", "to": "E10", "radio": "dish", "profile": [
      {"at_m": 0, "ground_m": 100}, {"at_m": 800, "ground_m": 100, "trees_m": 20}, {"at_m": 2000, "ground_m": 100}]},
    {"from": "E10", "to": "Exchange", "radio": "dish", "profile": [
      {"at_m": 0, "ground_m": 100}, {"at_m": 1100, "ground_m": 100, "trees_m": 19}, {"at_m": 2000, "ground_m": 100}]},
    {"from": "Exchange", "to": "F1", "radio": "dish", "profile": [
      {"at_m": 0, "ground_m": 100}, {"at_m": 1400, "ground_m": 100, "trees_m": 15}, {"at_m": 2000, "ground_m": 100}]},
    {"from": "F1", "to": "F2", "radio": "dish", "profile": [
      {"at_m": 0, "ground_m": 100}, {"at_m": 900, "ground_m": 100, "trees_m": 13}, {"at_m": 2000, "ground_m": 100}]},
    {"from": "F2", "to": "F3", "radio": "dish", "profile": [
      {"at_m": 0, "ground_m": 100}, {"at_m": 700, "ground_m": 100, "trees_m": 10}, {"at_m": 2000, "ground_m": 100}]},
    {"from": "F3", "to": "F4", "radio": "dish", "profile": [
      {"at_m": 0, "ground_m": 100}, {"at_m": 500, "ground_m": 100, "trees_m": 18}, {"at_m": 2000, "ground_m": 100}]},
    {"from": "F4", "to": "F5", "radio": "dish", "profile": [
      {"at_m": 0, "ground_m": 100}, {"at_m": 1300, "ground_m": 100, "trees_m": 13}, {"at_m": 2000, "ground_m": 100}]},
    {"from": "F5", "to": "F6", "radio": "dish", "profile": [
      {"at_m": 0, "ground_m": 100}, {"at_m": 1400, "ground_m": 100, "trees_m": 15}, {"at_m": 2000, "ground_m": 100}]},
    {"from": "F6", "to": "F7", "radio": "dish", "profile": [
      {"at_m": 0, "ground_m": 100}, {"at_m": 1000, "ground_m": 100, "trees_m": 9}, {"at_m": 2000, "ground_m": 100}]},
    {"from": "F7", "to": "F8", "radio": "dish", "profile": [
      {"at_m": 0, "ground_m": 100}, {"at_m": 1400, "ground_m": 100, "trees_m": 16}, {"at_m": 2000, "ground_m": 100}]},
    {"from": "F8", "to": "F9", "radio": "dish", "profile": [
      {"at_m": 0, "ground_m": 100}, {"at_m": 500, "ground_m": 100, "trees_m": 19}, {"at_m": 2000, "ground_m": 100}]},
    {"from": "F9", "to": "F10", "radio": "dish", "profile": [
      {"at_m": 0, "ground_m": 100}, {"at_m": 1100, "ground_m": 100, "trees_m": 19}, {"at_m": 2000, "ground_m": 100}]},
    {"from": "F10", "to": "Exchange", "radio": "dish", "profile": [
      {"at_m": 0, "ground_m": 100}, {"at_m": 1200, "ground_m": 100, "trees_m": 10}, {"at_m": 2000, "ground_m": 100}]}
  ]
}
