{
  "section_m": 3,
  "mast_prices": [3500, 7500, 12000, 18000],
  "radios": {
    "panel": {"frequency_mhz": 5800, "power_dbm": 17, "antenna_gain_dbi": 16, "cable_loss_db": 1.5, "sensitivity_dbm": -80}
  },
  "sites": [
    {"name": "Exchange", "role": "source", "ground_m": 100, "roof_m": 7, "max_mast_m": 12},
    {"name": "Akkare LPS", "ground_m": 100, "roof_m": 7, "max_mast_m": 12},
    {"name": "Dooram UPS", "ground_m": 100, "roof_m": 7, "max_mast_m": 12},
    {"name": "Kaadu LPS", "ground_m": 100, "roof_m": 7, "max_mast_m": 12},
    {"name": "Kurisumala", "role": "relay", "ground_m": 100, "roof_m": 7, "max_mast_m": 12}
  ],
  "links": [
    {"from": "Exchange", "to": "Dooram UPS", "radio": "panel", "profile": [
      {"at_m": 0, "ground_m": 100}, {"at_m": 3000, "ground_m": 102, "name": "Pulimedu"}, {"at_m": 6000, "ground_m": 100}]},
    {"from": "Exchange", "to": "Kaadu LPS", "radio": "panel", "profile": [
      {"at_m": 0, "ground_m": 100}, {"at_m": 2000, "ground_m": 130, "name": "Karimala"}, {"at_m": 6000, "ground_m": 100}]}
  ]
}
