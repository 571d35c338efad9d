// A link's budget: how much stronger the signal arrives than the receiver needs it to be.
import ./beam { Kilohertz }

pub type Decibels = Decimal(1)

pub type Gain = F64 where -200.0 <= it <= 200.0
pub type Loss = F64 where 0.0 <= it <= 200.0
pub type Power = F64 where -200.0 <= it <= 200.0
pub type Sensitivity = F64 where -200.0 <= it <= 0.0

pub data Radio {
  power_dbm: Power,
  antenna_gain_dbi: Gain,
  cable_loss_db: Loss,
  sensitivity_dbm: Sensitivity,
}

fn Radio.net_gain_db(self) -> F64 { @antenna_gain_dbi - @cable_loss_db }

// 20 log(4π d f / c), with d in km and f in MHz. It only holds for a beam that has its clear space.
fn free_space_loss_db(distance_mm: F64, frequency: Kilohertz) -> F64 {
  (km, megahertz) = (distance_mm / 1_000_000.0, F64(frequency) / 1000.0)
  20.0 * (km * megahertz).log10() + 32.4478
}

// The most that a path may lose before one end can't hear the other.
fn budget_db(near: Radio, far: Radio) -> F64 {
  claim result <= one_way_db(near, far) + 1e-9 and result <= one_way_db(far, near) + 1e-9
  claim result >= one_way_db(near, far) - 1e-9 or result >= one_way_db(far, near) - 1e-9

  gain = near.net_gain_db() + far.net_gain_db()
  outward = near.power_dbm + gain - far.sensitivity_dbm
  back = far.power_dbm + gain - near.sensitivity_dbm
  min(outward, back)
}

spec fn one_way_db(sender: Radio, receiver: Radio) -> F64 {
  radiated = sender.power_dbm - sender.cable_loss_db + sender.antenna_gain_dbi
  radiated + receiver.antenna_gain_dbi - receiver.cable_loss_db - receiver.sensitivity_dbm
}

pub fn spare_db(near: Radio, far: Radio, distance_mm: F64, frequency: Kilohertz) -> F64 {
  budget_db(near, far) - free_space_loss_db(distance_mm, frequency)
}

// The margin in the weaker direction, rounded down.
pub fn margin(near: Radio, far: Radio, distance_mm: F64, frequency: Kilohertz) -> Decibels {
  Decibels.from_float(spare_db(near, far, distance_mm, frequency), :floor)
    else panic("a radio's figures are in range")
}
