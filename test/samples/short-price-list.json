{
  "section_m": 3,
  "mast_prices": [3500, 7500, 12000, 18000],
  "required_margin_db": 15,
  "radios": {
    "dish": {"frequency_mhz": 5800, "power_dbm": 14, "antenna_gain_dbi": 23, "cable_loss_db": 1, "sensitivity_dbm": -83},
    "panel": {"frequency_mhz": 5800, "power_dbm": 17, "antenna_gain_dbi": 16, "sensitivity_dbm": -83}
  },
  "sites": [
    {"name": "Exchange", "role": "source", "ground_m": 780, "roof_m": 10, "max_mast_m": 20},
    {"name": "Puzhayoram LPS", "ground_m": 760, "roof_m": 4, "max_mast_m": 15},
    {"name": "Thottam UPS", "ground_m": 800, "roof_m": 7, "max_mast_m": 18},
    {"name": "Kunnil HS", "ground_m": 830, "roof_m": 7, "max_mast_m": 18},
    {"name": "Kaadu LPS", "ground_m": 810, "roof_m": 4, "max_mast_m": 10},
    {"name": "Kurisumala", "role": "relay", "ground_m": 905, "max_mast_m": 12, "setup_cost": 30000}
  ],
  "links": [
    {"from": "Exchange", "to": "Puzhayoram LPS", "radio": "dish", "to_radio": "panel", "profile": [
      {"at_m": 0, "ground_m": 780}, {"at_m": 900, "ground_m": 768, "trees_m": 20, "name": "coconut grove"}, {"at_m": 2400, "ground_m": 760}]},
    {"from": "Exchange", "to": "Thottam UPS", "radio": "dish", "profile": [
      {"at_m": 0, "ground_m": 780}, {"at_m": 1500, "ground_m": 779, "trees_m": 22, "name": "rubber estate"}, {"at_m": 1900, "ground_m": 776, "trees_m": 20}, {"at_m": 3800, "ground_m": 800}]},
    {"from": "Exchange", "to": "Kunnil HS", "radio": "dish", "profile": [
      {"at_m": 0, "ground_m": 780}, {"at_m": 1200, "ground_m": 765}, {"at_m": 2200, "ground_m": 816, "name": "Aanappara"}, {"at_m": 3400, "ground_m": 790}, {"at_m": 4600, "ground_m": 830}]},
    {"from": "Puzhayoram LPS", "to": "Thottam UPS", "radio": "panel", "profile": [
      {"at_m": 0, "ground_m": 760}, {"at_m": 2000, "ground_m": 762, "trees_m": 15}, {"at_m": 4100, "ground_m": 800}]},
    {"from": "Kunnil HS", "to": "Kaadu LPS", "radio": "dish", "profile": [
      {"at_m": 0, "ground_m": 830}, {"at_m": 1400, "ground_m": 868, "name": "Pulimedu"}, {"at_m": 3000, "ground_m": 810}]},
    {"from": "Kunnil HS", "to": "Kurisumala", "radio": "panel", "profile": [
      {"at_m": 0, "ground_m": 830}, {"at_m": 1500, "ground_m": 884, "trees_m": 14, "name": "silver oaks"}, {"at_m": 1700, "ground_m": 905}]},
    {"from": "Kurisumala", "to": "Kaadu LPS", "radio": "panel", "profile": [
      {"at_m": 0, "ground_m": 905}, {"at_m": 1000, "ground_m": 830}, {"at_m": 1840, "ground_m": 809, "trees_m": 12, "name": "jackfruit tree"}, {"at_m": 1900, "ground_m": 810}]}
  ]
}
