// What the technician supplies, and what follows from it for one mast or one link.
import ./beam { Antennas, RadioPath }
import ./radio { Decibels, Radio }

// These two are in millimetres.
pub type Height = Int where 0 <= it <= 10_000_000
pub type BaseElevation = Int where -10_000_000 <= it <= 20_000_000

pub type Rupees = Int where 0 <= it <= 1_000_000_000_000

pub type Role = source | school | relay

pub data Site {
  name: Text,
  role: Role,
  // The elevation of the roof, or of the ground if there's no building.
  mast_base: BaseElevation,
  mast_limit: Height,
  // This is paid if the site is used at all, even with no mast.
  setup_cost: Rupees,
}

// `near` and `far` are positions in the survey's sites.
pub data Link { near: Size, far: Size, near_radio: Radio, far_radio: Radio, path: RadioPath }

pub data Survey {
  sites: List<Site>,
  source: Size,
  links: List<Link>,
  section_height: Height,
  // The prices of whole masts of one section, two sections and so on.
  mast_prices: List<Rupees>,
  required_margin: Decibels,
}
  where section_height > 0,
    source < sites.size,
    every link in links { link.near < sites.size and link.far < sites.size }

pub fn Survey.most_sections(self, site: Size) -> Size {
  require site < @sites.size
  claim result * @section_height <= @sites[site].mast_limit and result <= @mast_prices.size
  claim result == @mast_prices.size or (result + 1) * @section_height > @sites[site].mast_limit

  min(@sites[site].mast_limit / @section_height, @mast_prices.size)
}

pub fn Survey.site_cost(self, site: Size, sections: Size) -> Int {
  @sites[site].setup_cost + if sections == 0 { 0 } else { @mast_prices[sections - 1] }
}

pub fn Survey.antennas(self, link: Link, near_sections: Size, far_sections: Size) -> Antennas {
  Antennas {
    near: @sites[link.near].mast_base + near_sections * @section_height,
    far: @sites[link.far].mast_base + far_sections * @section_height,
  }
}

// The margin over the steepest, and so the longest, beam that the sites' masts could give. It holds
// whichever masts are built, so raising a mast never costs a link its signal.
pub fn Survey.margin(self, link: Link) -> Decibels {
  uphill = @antennas(link, 0, @most_sections(link.far))
  downhill = @antennas(link, @most_sections(link.near), 0)
  rise = max(uphill.far - uphill.near, downhill.near - downhill.far)
  distance = F64(link.path.length).hypot(F64(rise))
  radio.margin(link.near_radio, link.far_radio, distance, link.path.frequency)
}

pub fn Survey.has_signal(self, link: Link) -> Bool { @margin(link) >= @required_margin }

pub fn Survey.link_works(self, link: Link, near_sections: Size, far_sections: Size) -> Bool {
  @has_signal(link) and link.path.is_clear(@antennas(link, near_sections, far_sections))
}

// Whether any masts within the limits make the link work.
pub fn Survey.link_can_work(self, link: Link) -> Bool {
  @link_works(link, @most_sections(link.near), @most_sections(link.far))
}

pub proof fn tallest_masts_do_best(survey: Survey, link: Link, near: Size, far: Size) {
  require link.near < survey.sites.size, link.far < survey.sites.size
  require near <= survey.most_sections(link.near), far <= survey.most_sections(link.far)
  claim if survey.link_works(link, near, far) { survey.link_can_work(link) }

  tallest = survey.antennas(link, survey.most_sections(link.near), survey.most_sections(link.far))
  beam.raising_never_blocks(link.path, survey.antennas(link, near, far), tallest)
}
