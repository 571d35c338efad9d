{
  "section_m": 6,
  "mast_prices": [4000, 8000, 12000, 16000, 20000, 24000, 28000, 32000, 36000, 40000],
  "radios": {
    "small": {"frequency_mhz": 5800, "power_dbm": 10, "antenna_gain_dbi": 8, "sensitivity_dbm": -83}
  },
  "sites": [
    {"name": "Exchange", "role": "source", "ground_m": 100, "roof_m": 7, "max_mast_m": 60, "standing_sections": 10},
    {"name": "Town LPS", "ground_m": 100, "roof_m": 7, "max_mast_m": 0},
    {"name": "Water tank", "role": "relay", "ground_m": 100, "roof_m": 7, "max_mast_m": 0}
  ],
  "links": [
    {"from": "Town LPS", "to": "Exchange", "radio": "small", "profile": [
      {"at_m": 0, "ground_m": 100}, {"at_m": 200, "ground_m": 100}]},
    {"from": "Exchange", "to": "Water tank", "radio": "small", "profile": [
      {"at_m": 0, "ground_m": 100}, {"at_m": 203, "ground_m": 100}]}
  ]
}
