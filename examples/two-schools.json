{
  "section_m": 3,
  "mast_prices": [3500, 7500, 12000, 18000],
  "radios": {
    "dish": {"frequency_mhz": 5800, "power_dbm": 17, "antenna_gain_dbi": 19, "sensitivity_dbm": -83}
  },
  "sites": [
    {"name": "Exchange", "role": "source", "ground_m": 780, "roof_m": 7, "max_mast_m": 12},
    {"name": "Kunnil HS", "ground_m": 800, "roof_m": 7, "max_mast_m": 12},
    {"name": "Thottam UPS", "ground_m": 770, "roof_m": 4, "max_mast_m": 12}
  ],
  "links": [
    {"from": "Exchange", "to": "Kunnil HS", "radio": "dish", "profile": [
      {"at_m": 0, "ground_m": 780},
      {"at_m": 1500, "ground_m": 797, "name": "Aanappara"},
      {"at_m": 3000, "ground_m": 800}]},
    {"from": "Exchange", "to": "Thottam UPS", "radio": "dish", "profile": [
      {"at_m": 0, "ground_m": 780},
      {"at_m": 1000, "ground_m": 764, "trees_m": 17, "name": "rubber estate"},
      {"at_m": 2000, "ground_m": 770}]}
  ]
}
