// What the technician supplies, and what follows from it for one mast or one link.
part proofs/survey

import ./beam { Antennas, RadioPath }
import ./radio { Decibels, Radio }

// These two are in millimetres.
pub type Height = Int where 0 <= it <= 10_000_000
pub type BaseElevation = Int where -10_000_000 <= it <= 20_000_000

pub type Rupees = Int where 0 <= it <= 1_000_000_000_000

pub type HopLimit = Int where 1 <= it <= 10_000

pub type Role = source | school | relay

pub data Site {
  name: Text,
  role: Role,
  // The elevation of the roof, or of the ground if there's no building.
  mast_base: BaseElevation,
  mast_limit: Height,
  // These are neither taken down nor paid for again.
  standing_sections: Size = 0,
  // This is paid if the site is used at all, even with no mast.
  setup_cost: Rupees,
  // The most links that there may be between a school and the source.
  max_hops: HopLimit? = none,
}

// `near` and `far` are positions in the survey's sites.
pub data Link { near: Size, far: Size, near_radio: Radio, far_radio: Radio, path: RadioPath }

// How many sections up its mast each of a link's antennas is.
pub data Mounts { near: Size, far: Size }

pub data Survey {
  sites: List<Site>,
  source: Size,
  links: List<Link>,
  section_height: Height,
  // The prices of whole masts of one section, two sections and so on.
  mast_prices: List<Rupees>,
  required_margin: Decibels,
}
  where section_height > 0,
    mast_prices.is_sorted(),
    source < sites.size,
    every index, site in sites { (site.role is :source) == (index == source) },
    every site in sites { site.max_hops is none or site.role is :school },
    every site in sites {
      site.standing_sections <= mast_prices.size
        and site.standing_sections * section_height <= site.mast_limit
    },
    every link in links { link.near < sites.size and link.far < sites.size }

// The claims measure the code against these spec functions, so the code mustn't share them.
pub spec fn Survey.allows(self, site: Int, sections: Int) -> Bool {
  @sites[site].standing_sections <= sections <= @mast_prices.size
    and sections * @section_height <= @sites[site].mast_limit
}

pub spec fn Survey.allows_hops(self, site: Int, hops: Int) -> Bool {
  if @sites.get(site) is some(found) and found.max_hops is some(limit) {
    hops <= limit
  } else {
    true
  }
}

pub spec fn Survey.bill_at(self, site: Int, mast: Size?) -> Int {
  (some(built), some(sections)) = (@sites.get(site), mast) else return 0
  built.setup_cost
    + (@mast_prices.get(sections - 1) else 0)
    - (@mast_prices.get(built.standing_sections - 1) else 0)
}

// What one more section adds to the price of a mast that has `below` of them.
pub spec fn Survey.next_section_price(self, below: Int) -> Int {
  (@mast_prices.get(below) else 0) - (@mast_prices.get(below - 1) else 0)
}

pub spec fn Survey.bill(self, masts: [Size?]) -> Int {
  range_list(0, masts.size).sum(site => @bill_at(site, masts.get(site) else none))
}

pub spec fn Survey.relays_at(self, site: Int, mast: Size?) -> Int {
  if mast is not none and @sites.get(site) is some(built) and built.role is :relay { 1 } else { 0 }
}

pub spec fn Survey.relays_built(self, masts: [Size?]) -> Int {
  range_list(0, masts.size).sum(site => @relays_at(site, masts.get(site) else none))
}

// This is none if the elevations are out of range.
pub spec fn Survey.elevations(self, link: Link, near_mount: Int, far_mount: Int) -> Antennas? {
  near = (try @sites.get(link.near)).mast_base + near_mount * @section_height
  far = (try @sites.get(link.far)).mast_base + far_mount * @section_height
  if min(near, far) < -100_000_000 or max(near, far) > 100_000_000 { return none }
  Antennas { near, far }
}

pub spec fn Link.margin_over(self, rise: Int) -> Decibels? {
  opaque

  if not (-200_000_000 <= rise <= 200_000_000) { return none }
  distance = F64(@path.length).hypot(F64(rise))
  Decibels.from_float(radio.spare_db(@near_radio, @far_radio, distance, @path.frequency), :floor)
}

pub spec fn Survey.is_working_beam(self, link: Link, near_mount: Int, far_mount: Int) -> Bool {
  opaque

  antennas = @elevations(link, near_mount, far_mount) else return false
  margin = link.margin_over(antennas.far - antennas.near) else return false
  margin >= @required_margin and link.path.is_clear(antennas)
}

// Whether the link has clearance and margin with its antennas anywhere on these masts' joints.
pub spec fn Survey.can_carry(self, link: Link, near_sections: Int, far_sections: Int) -> Bool {
  any near in 0..=near_sections {
    any far in 0..=far_sections { @is_working_beam(link, near, far) }
  }
}

pub fn Survey.most_sections(self, site: Size) -> Size {
  require site < @sites.size
  claim result * @section_height <= @sites[site].mast_limit and result <= @mast_prices.size
  claim result == @mast_prices.size or (result + 1) * @section_height > @sites[site].mast_limit
  claim @sites[site].standing_sections <= result
  claim every sections: Size {
    @allows(site, sections) == (@sites[site].standing_sections <= sections <= result)
  }

  min(@sites[site].mast_limit / @section_height, @mast_prices.size)
}

pub fn Survey.most_new_sections(self, site: Size) -> Size {
  require site < @sites.size

  @most_sections(site) - @sites[site].standing_sections
}

fn Survey.mast_price(self, sections: Size) -> Rupees {
  if sections == 0 { 0 } else { @mast_prices[sections - 1] }
}

// `sections` is the whole mast, including any that stand.
pub fn Survey.site_cost(self, site: Size, sections: Size) -> Int {
  claim result == @bill_at(site, sections)

  // No section that stands is paid for again, and none earns a refund.
  claim if @allows(site, sections) {
    standing = @sites[site].standing_sections
    result
        == @sites[site].setup_cost
          + range_list(standing, sections).sum(below => @next_section_price(below))
      and result >= @sites[site].setup_cost
  } by {
    section_prices_add_up(self, @sites[site].standing_sections, sections)
  }

  @sites[site].setup_cost + @mast_price(sections) - @mast_price(@sites[site].standing_sections)
}

pub fn Survey.total_cost(self, masts: [Size?]) -> Int {
  claim result == @bill(masts)

  var total = 0
  for site, mast in masts {
    if mast is some(sections) { total += @site_cost(site, sections) }
  }

  total
}

pub fn Survey.relay_count(self, masts: [Size?]) -> Int {
  claim result == @relays_built(masts)

  var count = 0
  for site, mast in masts {
    if mast is not none and @sites[site].role is :relay { count += 1 }
  }

  count
}

pub fn Survey.antennas(self, link: Link, near_sections: Size, far_sections: Size) -> Antennas {
  claim result == @elevations(link, near_sections, far_sections)

  Antennas {
    near: @sites[link.near].mast_base + near_sections * @section_height,
    far: @sites[link.far].mast_base + far_sections * @section_height,
  }
}

// A steep beam is longer than the map says, so raising an antenna can weaken its link.
fn Link.margin(self, rise: Int) -> Decibels {
  claim if -200_000_000 <= rise <= 200_000_000 { result == @margin_over(rise) }

  radio.margin(@near_radio, @far_radio, F64(@path.length).hypot(F64(rise)), @path.frequency)
}

pub fn Survey.margin(self, link: Link, near_mount: Size, far_mount: Size) -> Decibels {
  claim @elevations(link, near_mount, far_mount) is some(ends)
    and result == link.margin_over(ends.far - ends.near)

  antennas = @antennas(link, near_mount, far_mount)
  link.margin(antennas.far - antennas.near)
}

fn Survey.has_signal(self, link: Link, near_mount: Size, far_mount: Size) -> Bool {
  @margin(link, near_mount, far_mount) >= @required_margin
}

// Whether any masts within the limits would give the link its margin, if it were clear.
pub fn Survey.can_have_signal(self, link: Link) -> Bool {
  for mount in 0..=@most_sections(link.near) {
    if @has_signal(link, mount, 0) { return true }
  }

  for mount in 1..=@most_sections(link.far) {
    if @has_signal(link, 0, mount) { return true }
  }

  false
}

fn Survey.beam_works(self, link: Link, near_mount: Size, far_mount: Size) -> Bool {
  claim result == @is_working_beam(link, near_mount, far_mount)

  @has_signal(link, near_mount, far_mount)
    and link.path.is_clear(@antennas(link, near_mount, far_mount))
}

// Where the antennas go on these masts, or none if the link can't work on them. They go at the
// top, unless that beam is too steep to have its margin. Then one comes down as little as it can.
pub fn Survey.mounts(self, link: Link, near_sections: Size, far_sections: Size) -> Mounts? {
  claim if result is some(found) {
    found.near <= near_sections
      and found.far <= far_sections
      and @is_working_beam(link, found.near, found.far)
  }

  claim if @is_working_beam(link, near_sections, far_sections) {
    result == Mounts { near: near_sections, far: far_sections }
  }

  claim if result is none { not @can_carry(link, near_sections, far_sections) } by {
    one_antenna_stays_on_top(self, link, near_sections, far_sections)
  }

  if not link.path.is_clear(@antennas(link, near_sections, far_sections)) { return none }
  tops = Mounts { near: near_sections, far: far_sections }
  if @has_signal(link, tops.near, tops.far) { return tops }

  // Lowering both would only lose clearance, since the margin depends on their difference.
  for drop in 1..max(tops.near, tops.far) + 1 {
    invariant every near in max(tops.near - drop + 1, 0)..=tops.near {
      not @is_working_beam(link, near, tops.far)
    }

    invariant every far in max(tops.far - drop + 1, 0)..=tops.far {
      not @is_working_beam(link, tops.near, far)
    }

    if drop <= tops.near and @beam_works(link, tops.near - drop, tops.far) {
      return Mounts { ..tops, near: tops.near - drop }
    }

    if drop <= tops.far and @beam_works(link, tops.near, tops.far - drop) {
      return Mounts { ..tops, far: tops.far - drop }
    }
  }

  none
}

pub fn Survey.link_works(self, link: Link, near_sections: Size, far_sections: Size) -> Bool {
  claim result == @can_carry(link, near_sections, far_sections)

  @mounts(link, near_sections, far_sections) is not none
}

// Whether any masts within the limits make the link work.
pub fn Survey.link_can_work(self, link: Link) -> Bool {
  claim result == @can_carry(link, @most_sections(link.near), @most_sections(link.far))

  @link_works(link, @most_sections(link.near), @most_sections(link.far))
}

pub proof fn tallest_masts_do_best(survey: Survey, link: Link, near: Size, far: Size) {
  require link.near < survey.sites.size, link.far < survey.sites.size
  require survey.allows(link.near, near), survey.allows(link.far, far)
  claim if survey.can_carry(link, near, far) {
    survey.can_carry(link, survey.most_sections(link.near), survey.most_sections(link.far))
  }
}
