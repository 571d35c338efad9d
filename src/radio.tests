import math { pi }

const ten_km = 10_000_000.0

const dish = Radio {
  power_dbm: 20.0,
  antenna_gain_dbi: 23.0,
  cable_loss_db: 1.0,
  sensitivity_dbm: -80.0,
}

test "free space takes the losses that the usual tables give" {
  expect free_space_loss_db(1_000_000.0, 2_400_000).to_fixed(2) == "100.05"
  expect free_space_loss_db(ten_km, 5_800_000).to_fixed(2) == "127.72"
}

test "a margin is rounded down" {
  // 20 + 22 + 22 - 127.72 + 80 = 16.28
  expect margin(dish, dish, ten_km, 5_800_000) == 16.2
}

test "the weaker direction sets the margin" {
  weak = each(
    Radio { ..dish, power_dbm: 14.0 },
    Radio { ..dish, sensitivity_dbm: -74.0 },
    Radio { ..dish, cable_loss_db: 7.0 },
  )
  expect margin(dish, weak, ten_km, 5_800_000) == 10.2
  expect margin(weak, dish, ten_km, 5_800_000) == 10.2
}

fn ratio(db: F64) -> F64 { F64(10).pow(db / 10.0) }

// How many times the power that it needs reaches the receiver, by Friis's equation.
fn friis_surplus(sender: Radio, receiver: Radio, wavelengths: F64) -> F64 {
  gains = ratio(sender.antenna_gain_dbi) * ratio(receiver.antenna_gain_dbi)
  cables = ratio(sender.cable_loss_db) * ratio(receiver.cable_loss_db)
  milliwatts = ratio(sender.power_dbm) * gains / cables / (4.0 * pi * wavelengths).powi(2)
  milliwatts / ratio(receiver.sensitivity_dbm)
}

test "both ends get the margin by Friis's equation, and one gets less than 0.1 dB more" (
  near: Radio,
  far: Radio,
  length: beam.Distance,
  frequency: Kilohertz,
) {
  distance_mm = F64(length + 1)
  wavelengths = distance_mm * F64(frequency) / 299_792_458.0
  weaker = min(friis_surplus(near, far, wavelengths), friis_surplus(far, near, wavelengths))
  found_db = F64(margin(near, far, distance_mm, frequency).units) / 10.0

  // The loss's constant is rounded up, by less than 0.0001 dB.
  expect ratio(found_db) <= weaker < ratio(found_db + 0.1001)
}
