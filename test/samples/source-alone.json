{
  "section_m": 3,
  "mast_prices": [],
  "radios": {
    "dish": {"frequency_mhz": 5800, "power_dbm": 20, "antenna_gain_dbi": 23, "sensitivity_dbm": -83}
  },
  "sites": [
    {"name": "Exchange", "role": "source", "ground_m": 100, "roof_m": 7, "max_mast_m": 2, "setup_cost": 2500}
  ],
  "links": []
}
