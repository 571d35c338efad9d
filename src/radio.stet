// A link's budget: how much stronger the signal arrives than the receiver needs it to be.
import ./beam { Kilohertz }

pub type Decibels = Decimal(1)

pub type Gain = F64 where -200.0 <= it <= 200.0
pub type Loss = F64 where 0.0 <= it <= 200.0
pub type Power = F64 where -200.0 <= it <= 200.0
pub type Sensitivity = F64 where -200.0 <= it <= 0.0

pub data Radio {
  power_dbm: Power,
  antenna_gain_dbi: Gain,
  cable_loss_db: Loss,
  sensitivity_dbm: Sensitivity,
}

fn Radio.net_gain_db(self) -> F64 { @antenna_gain_dbi - @cable_loss_db }

// 20 log(4π d f / c), with d in km and f in MHz. It only holds for a beam that has its clear space.
fn free_space_loss_db(distance_mm: F64, frequency: Kilohertz) -> F64 {
  (km, megahertz) = (distance_mm / 1_000_000.0, F64(frequency) / 1000.0)
  20.0 * (km * megahertz).log10() + 32.4478
}

// The margin in the weaker direction, rounded down.
pub fn margin(near: Radio, far: Radio, distance_mm: F64, frequency: Kilohertz) -> Decibels {
  gain = near.net_gain_db() + far.net_gain_db() - free_space_loss_db(distance_mm, frequency)
  outward = near.power_dbm + gain - far.sensitivity_dbm
  back = far.power_dbm + gain - near.sensitivity_dbm
  Decibels.from_float(min(outward, back), :floor) else panic("a radio's figures are in range")
}
