// What the technician supplies, and what follows from it for one mast or one link.
import ./beam { Antennas, RadioPath }
import ./radio { Decibels, Radio }

// These two are in millimetres.
pub type Height = Int where 0 <= it <= 10_000_000
pub type BaseElevation = Int where -10_000_000 <= it <= 20_000_000

pub type Rupees = Int where 0 <= it <= 1_000_000_000_000

pub type Role = source | school | relay

pub data Site {
  name: Text,
  role: Role,
  // The elevation of the roof, or of the ground if there's no building.
  mast_base: BaseElevation,
  mast_limit: Height,
  // This is paid if the site is used at all, even with no mast.
  setup_cost: Rupees,
}

// `near` and `far` are positions in the survey's sites.
pub data Link { near: Size, far: Size, near_radio: Radio, far_radio: Radio, path: RadioPath }

// How many sections up its mast each of a link's antennas is.
pub data Mounts { near: Size, far: Size }

pub data Survey {
  sites: List<Site>,
  source: Size,
  links: List<Link>,
  section_height: Height,
  // The prices of whole masts of one section, two sections and so on.
  mast_prices: List<Rupees>,
  required_margin: Decibels,
}
  where section_height > 0,
    source < sites.size,
    every link in links { link.near < sites.size and link.far < sites.size }

pub fn Survey.most_sections(self, site: Size) -> Size {
  require site < @sites.size
  claim result * @section_height <= @sites[site].mast_limit and result <= @mast_prices.size
  claim result == @mast_prices.size or (result + 1) * @section_height > @sites[site].mast_limit

  min(@sites[site].mast_limit / @section_height, @mast_prices.size)
}

pub fn Survey.site_cost(self, site: Size, sections: Size) -> Int {
  @sites[site].setup_cost + if sections == 0 { 0 } else { @mast_prices[sections - 1] }
}

pub fn Survey.antennas(self, link: Link, near_sections: Size, far_sections: Size) -> Antennas {
  Antennas {
    near: @sites[link.near].mast_base + near_sections * @section_height,
    far: @sites[link.far].mast_base + far_sections * @section_height,
  }
}

// A steep beam is longer than the map says, so raising an antenna can weaken its link.
fn Link.margin(self, rise: Int) -> Decibels {
  radio.margin(@near_radio, @far_radio, F64(@path.length).hypot(F64(rise)), @path.frequency)
}

pub fn Survey.margin(self, link: Link, near_mount: Size, far_mount: Size) -> Decibels {
  antennas = @antennas(link, near_mount, far_mount)
  link.margin(antennas.far - antennas.near)
}

pub fn Survey.has_signal(self, link: Link, near_mount: Size, far_mount: Size) -> Bool {
  @margin(link, near_mount, far_mount) >= @required_margin
}

// Whether any masts within the limits would give the link its margin, if it were clear.
pub fn Survey.can_have_signal(self, link: Link) -> Bool {
  for mount in 0..=@most_sections(link.near) {
    if @has_signal(link, mount, 0) { return true }
  }

  for mount in 1..=@most_sections(link.far) {
    if @has_signal(link, 0, mount) { return true }
  }

  false
}

pub fn Survey.beam_works(self, link: Link, near_mount: Size, far_mount: Size) -> Bool {
  @has_signal(link, near_mount, far_mount)
    and link.path.is_clear(@antennas(link, near_mount, far_mount))
}

// Where the antennas go on these masts, or none if the link can't work on them. They go at the
// top, unless that beam is too steep to have its margin. Then one comes down as little as it can.
pub fn Survey.mounts(self, link: Link, near_sections: Size, far_sections: Size) -> Mounts? {
  if not link.path.is_clear(@antennas(link, near_sections, far_sections)) { return none }
  tops = Mounts { near: near_sections, far: far_sections }
  if @has_signal(link, tops.near, tops.far) { return tops }

  // Lowering both would only lose clearance, since the margin depends on their difference.
  for drop in 1..=max(tops.near, tops.far) {
    if drop <= tops.near and @beam_works(link, tops.near - drop, tops.far) {
      return Mounts { ..tops, near: tops.near - drop }
    }

    if drop <= tops.far and @beam_works(link, tops.near, tops.far - drop) {
      return Mounts { ..tops, far: tops.far - drop }
    }
  }

  none
}

pub fn Survey.link_works(self, link: Link, near_sections: Size, far_sections: Size) -> Bool {
  @mounts(link, near_sections, far_sections) is not none
}

// Whether any masts within the limits make the link work.
pub fn Survey.link_can_work(self, link: Link) -> Bool {
  @link_works(link, @most_sections(link.near), @most_sections(link.far))
}

pub proof fn tallest_masts_do_best(survey: Survey, link: Link, near: Size, far: Size) {
  require link.near < survey.sites.size, link.far < survey.sites.size
  require near <= survey.most_sections(link.near), far <= survey.most_sections(link.far)
  claim if survey.link_works(link, near, far) { survey.link_can_work(link) }

  tallest = survey.antennas(link, survey.most_sections(link.near), survey.most_sections(link.far))
  beam.raising_never_blocks(link.path, survey.antennas(link, near, far), tallest)
}
