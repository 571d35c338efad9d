// Small surveys for the tests of several modules.
import ./beam { Allowances, Obstacle, RadioPath }
import ./radio { Radio }
import ./survey { Link, Role, Site, Survey }

pub fn sample_site(name: Str, role: Role, limit_m: Int = 12, setup_cost: Int = 0) -> Site {
  Site { name, role, mast_base: 100_000, mast_limit: limit_m * 1000, setup_cost }
}

// A 10 km link over one ridge. If that's halfway, the masts have to average just under `needs_m`.
// At full power its margin is 16.2 dB.
pub fn sample_link(
  near: Size,
  far: Size,
  needs_m: Int,
  ridge_km: Int = 5,
  power_dbm: F64 = 20.0,
) -> Link {
  dish = Radio { power_dbm, antenna_gain_dbi: 23.0, cable_loss_db: 1.0, sensitivity_dbm: -80.0 }
  path = RadioPath {
    length: 10_000_000,
    frequency: 5_800_000,
    allowances: Allowances { k_thousandths: 1333, fresnel_percent: 60 },
    obstacles: [
      Obstacle { at: ridge_km * 1_000_000, top: 91_700 + needs_m * 1000, feature: :ridge },
    ],
  }

  Link { near, far, near_radio: dish, far_radio: dish, path }
}

// The first site is the source.
pub fn sample_survey(take sites: List<Site>, take links: List<Link>) -> Survey {
  Survey {
    sites,
    source: 0,
    links,
    section_height: 3000,
    mast_prices: [1000, 2200, 3600, 5200],
    required_margin: 15.0,
  }
}
