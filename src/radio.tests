const ten_km = 10_000_000.0

const dish = Radio {
  power_dbm: 20.0,
  antenna_gain_dbi: 23.0,
  cable_loss_db: 1.0,
  sensitivity_dbm: -80.0,
}

test "free space takes the losses that the usual tables give" {
  expect free_space_loss_db(1_000_000.0, 2_400_000).to_fixed(2) == "100.05"
  expect free_space_loss_db(ten_km, 5_800_000).to_fixed(2) == "127.72"
}

test "a margin is rounded down" {
  // 20 + 22 + 22 - 127.72 + 80 = 16.28
  expect margin(dish, dish, ten_km, 5_800_000) == 16.2
}

test "the weaker direction sets the margin" {
  weak = each(
    Radio { ..dish, power_dbm: 14.0 },
    Radio { ..dish, sensitivity_dbm: -74.0 },
    Radio { ..dish, cable_loss_db: 7.0 },
  )
  expect margin(dish, weak, ten_km, 5_800_000) == 10.2
  expect margin(weak, dish, ten_km, 5_800_000) == 10.2
}
