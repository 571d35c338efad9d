{
  "section_m": 3,
  "mast_prices": [1000],
  "k_factor": 0.6666666666666666,
  "radios": {
    "dish": {"frequency_mhz": 5800, "power_dbm": 27, "antenna_gain_dbi": 30, "sensitivity_dbm": -90}
  },
  "sites": [
    {"name": "East", "role": "source", "ground_m": 900, "roof_m": 4, "max_mast_m": 0},
    {"name": "West", "ground_m": 900, "roof_m": 4, "max_mast_m": 0}
  ],
  "links": [
    {"from": "East", "to": "West", "radio": "dish", "profile": [
      {"at_m": 0, "ground_m": 900},
      {"at_m": 500, "ground_m": 300},
      {"at_m": 19000, "ground_m": 300},
      {"at_m": 20000, "ground_m": 843.285},
      {"at_m": 21000, "ground_m": 300},
      {"at_m": 39500, "ground_m": 300},
      {"at_m": 40000, "ground_m": 900}
    ]}
  ]
}
