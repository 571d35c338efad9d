{
  "section_m": 6,
  "mast_prices": [1000, 2000, 3000, 4000, 5000, 6000, 7000, 8000, 9000, 10000],
  "radios": {
    "small": {"frequency_mhz": 5800, "power_dbm": 10, "antenna_gain_dbi": 8, "sensitivity_dbm": -83},
    "dish": {"frequency_mhz": 5800, "power_dbm": 20, "antenna_gain_dbi": 23, "sensitivity_dbm": -83}
  },
  "sites": [
    {"name": "Town", "role": "source", "ground_m": 100, "roof_m": 8, "max_mast_m": 60},
    {"name": "Next door", "ground_m": 100, "roof_m": 8, "max_mast_m": 3},
    {"name": "Far", "ground_m": 100, "roof_m": 8, "max_mast_m": 3}
  ],
  "links": [
    {"from": "Town", "to": "Next door", "radio": "small", "profile": [
      {"at_m": 0, "ground_m": 100},
      {"at_m": 200, "ground_m": 100}
    ]},
    {"from": "Town", "to": "Far", "radio": "dish", "profile": [
      {"at_m": 0, "ground_m": 100},
      {"at_m": 1000, "ground_m": 133},
      {"at_m": 2000, "ground_m": 100}
    ]}
  ]
}
