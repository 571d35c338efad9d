{
  "section_m": 3,
  "mast_prices": [3500, 7500, 12000, 18000],
  "radios": {
    "dish": {"frequency_mhz": 5800, "power_dbm": 20, "antenna_gain_dbi": 23, "sensitivity_dbm": -83},
    "panel": {"frequency_mhz": 2437, "power_dbm": 17, "antenna_gain_dbi": 16, "cable_loss_db": 1.5, "sensitivity_dbm": -80}
  },
  "sites": [
    {"name": "Exchange", "role": "source", "ground_m": 100, "roof_m": 7, "max_mast_m": 12},
    {"name": "Kunnil HS", "ground_m": 100, "roof_m": 7, "max_mast_m": 12}
  ],
  "links": [
    {"from": "Exchange", "to": "Kunnil HS", "radio": "dish", "to_radio": "panel", "profile": [
      {"at_m": 0, "ground_m": 100}, {"at_m": 1000, "ground_m": 100, "trees_m": 5}, {"at_m": 2000, "ground_m": 100}]}
  ]
}
