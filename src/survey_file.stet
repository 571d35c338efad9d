// Reads a survey from JSON, and refuses one that doesn't make sense.
import json { Json }
import scan
import ./beam { Allowances, Antennas }
import ./profile { Point }
import ./radio { Decibels, Radio }
import ./survey { HopLimit, Link, Role, Rupees, Site, Survey }

pub data Invalid { message: Text }

// Ends that disagree by more than this suggest a profile that's reversed, or is another link's.
const end_tolerance_mm = 1000

type Name = Text where not it.is_blank(), "can't be blank"
type GroundMetres = F64 where -10_000.0 <= it <= 10_000.0
type HeightMetres = F64 where 0.0 <= it <= 10_000.0
type DistanceMetres = F64 where 0.0 <= it <= 1_000_000.0

// These are exact, so that rounding can't let a mast past its limit.
type Metres = Decimal(3)
type SectionMetres = Metres where 0 < it <= 10_000
type LimitMetres = Metres where 0 <= it <= 10_000

type SectionCount = Int where it >= 0, "can't be negative"

type Megahertz = F64 where 30.0 <= it <= 300_000.0
type Margin = Decibels where 0 <= it <= 200
type KFactor = F64 where 0.1 <= it <= 100.0
type Millionths = Decimal(6)

// With less than 60% of the zone clear, the signal would be weaker than free space makes it.
type FresnelPercent = Int where 60 <= it <= 100

data SurveyEntry {
  section_m: SectionMetres,
  mast_prices: List<Rupees>,
  required_margin_db: Margin = 15.0,
  k_factor: KFactor = 1.333,
  fresnel_percent: FresnelPercent = 60,
  max_hops: HopLimit?,
  radios: Map<Text, RadioEntry>,
  sites: List<SiteEntry>,
  links: List<LinkEntry>,
}

// A null `max_hops` is refused, since it could mean either no limit or the usual one.
SurveyEntry is Json { null_is_none = false }
SiteEntry is Json { null_is_none = false }

data RadioEntry {
  frequency_mhz: Megahertz,
  power_dbm: radio.Power,
  antenna_gain_dbi: radio.Gain,
  cable_loss_db: radio.Loss = 0.0,
  sensitivity_dbm: radio.Sensitivity,
}

data SiteEntry {
  name: Name,
  role: Role = :school,
  ground_m: GroundMetres,
  roof_m: HeightMetres = 0.0,
  max_mast_m: LimitMetres,
  standing_sections: SectionCount = 0,
  setup_cost: Rupees = 0,
  max_hops: HopLimit?,
}

data LinkEntry { from: Text, to: Text, radio: Text, to_radio: Text?, profile: List<PointEntry> }

data PointEntry {
  at_m: DistanceMetres,
  ground_m: GroundMetres,
  trees_m: HeightMetres = 0.0,
  name: Name?,
}

// `max_hops` replaces the survey's own figure.
pub fn parse(bytes: [u8], max_hops: HopLimit? = none) -> Survey {
  text = bytes.utf8() else fail Invalid { message: "the survey isn't UTF-8 text" }
  entry = json.decode_strict<SurveyEntry>(text) catch e { fail json_problem(text, e) }
  entry.check_prices()
  for index, site in entry.sites {
    check_hop_limit(site, "sites[{index}].max_hops")
    entry.check_standing_mast(site, "sites[{index}].standing_sections")
  }

  sites = entry.sites.map(site => to_site(site, max_hops else entry.max_hops))
  source = find_source(sites)
  positions = site_positions(sites)
  var links = List<Link>()
  for index, link in entry.links { links.push(entry.to_link(link, positions, "links[{index}]")) }

  Survey {
    sites,
    source,
    links,
    section_height: entry.section_m.units,
    mast_prices: entry.mast_prices,
    required_margin: entry.required_margin_db,
  }
}

fn invalid(place: Str, reason: Str) -> Invalid { Invalid { message: "\"{place}\": {reason}" } }

fn json_problem(text: Str, problem: json.Error) -> Invalid {
  message = json_message(problem)
  line = line_to_add(text, problem) else return Invalid { message }
  Invalid { message: "line {line}: {message}" }
}

// The JSON reader's own message hides a map's keys, which in a survey are the radios' names.
fn json_message(problem: json.Error) -> Text {
  if not problem.path.starts_with("radios.") { return "{problem}" }
  invalid(without_escapes(problem.path), "{problem.reason}").message
}

// The JSON reader's path spells a name as the file does, with any escapes such as \u0d21.
fn without_escapes(path: Str) -> Text { json.unquote("\"{path}\"") else path }

// A complaint gives one line number at most, and some of the JSON reader's reasons have their own.
fn line_to_add(text: Str, problem: json.Error) -> Int? {
  if "{problem.reason}".contains("line ") { return none }
  scan.position(text, try problem.offset).line
}

fn thousandths(number: F64) -> Int {
  (number * 1000.0).round().to_int() else panic("a number's range is checked as it's read")
}

// A smaller factor makes the earth bulge more, so this rounds against the link.
fn millionths_down(k_factor: KFactor) -> Int {
  rounded = Millionths.from_float(k_factor, :floor) else panic("a k factor is at most 100")
  rounded.units
}

fn SurveyEntry.check_prices(self) {
  if not @mast_prices.is_sorted() {
    fail invalid(
      "mast_prices",
      "each is the price of a whole mast, so a taller one can't cost less",
    )
  }
}

fn check_hop_limit(site: SiteEntry, place: Str) {
  if site.max_hops is not none and site.role is not :school {
    fail invalid(place, "only a school can have a limit on hops")
  }
}

fn SurveyEntry.check_standing_mast(self, site: SiteEntry, place: Str) {
  sections = site.standing_sections
  if sections > @mast_prices.size {
    fail invalid(place, "is {sections}, but the price list stops at {@mast_prices.size}")
  }

  // No plan could use such a mast: it can't be taken down, and it can't be over its limit.
  if sections * @section_m.units > site.max_mast_m.units {
    fail invalid(place, "the mast that stands is taller than the site's max_mast_m")
  }
}

fn to_site(site: SiteEntry, usual_max_hops: HopLimit?) -> Site {
  Site {
    name: site.name,
    role: site.role,
    mast_base: thousandths(site.ground_m) + thousandths(site.roof_m),
    mast_limit: site.max_mast_m.units,
    standing_sections: site.standing_sections,
    setup_cost: site.setup_cost,
    max_hops: if site.role is :school { site.max_hops else usual_max_hops } else { none },
  }
}

fn find_source(sites: [Site]) -> Size {
  if sites.count(site => site.role is :source) > 1 {
    fail invalid("sites", "only one site can have the role \"source\"")
  }

  sites.find_where(site => site.role is :source)
    else fail invalid("sites", "one site needs the role \"source\"")
}

fn site_positions(sites: [Site]) -> Map<Text, Size> {
  var positions = Map<Text, Size>()
  for index, site in sites {
    if positions.has(site.name) {
      fail invalid("sites[{index}].name", "another site is named \"{site.name}\"")
    }

    positions[site.name] = index
  }

  positions
}

// Whether an antenna is above the ground and any trees, whichever figure for the ground is right.
spec fn is_above(antenna: Int, end: PointEntry, site: SiteEntry) -> Bool {
  height = antenna - thousandths(end.trees_m)
  height > thousandths(end.ground_m) and height > thousandths(site.ground_m)
}

fn SurveyEntry.to_link(self, link: LinkEntry, positions: Map<Text, Size>, place: Str) -> Link {
  // No beam is clear from an antenna that's on the bare ground, or among the trees at its own end.
  claim every antennas: Antennas {
    if succeeds and result.path.is_clear(antennas) {
      is_above(antennas.near, link.profile[0], @sites[result.near])
        and is_above(antennas.far, link.profile[link.profile.size - 1], @sites[result.far])
    }
  }

  near = find_site(positions, link.from, "{place}.from")
  far = find_site(positions, link.to, "{place}.to")
  if near == far { fail invalid(place, "it joins \"{link.from}\" to itself") }

  near_radio = @find_radio(link.radio, "{place}.radio")
  far_name = link.to_radio else link.radio
  far_radio = @find_radio(far_name, "{place}.to_radio")
  if near_radio.frequency_mhz != far_radio.frequency_mhz {
    fields = "radios.{link.radio}.frequency_mhz and radios.{far_name}.frequency_mhz"
    fail invalid(place, "its two radios are on different frequencies ({fields})")
  }

  points = to_points(link.profile, @sites[near], @sites[far], "{place}.profile")
  allowances = Allowances {
    k_millionths: millionths_down(@k_factor),
    fresnel_percent: @fresnel_percent,
  }

  path = profile.radio_path(points, thousandths(near_radio.frequency_mhz), allowances)
  Link { near, far, near_radio: to_radio(near_radio), far_radio: to_radio(far_radio), path }
}

fn find_site(positions: Map<Text, Size>, name: Str, place: Str) -> Size {
  positions.get(name) else fail invalid(place, "no site is named \"{name}\"")
}

fn SurveyEntry.find_radio(self, name: Str, place: Str) -> RadioEntry {
  @radios.get(name) else fail invalid(place, "no radio is named \"{name}\"")
}

fn to_radio(entry: RadioEntry) -> Radio {
  Radio {
    power_dbm: entry.power_dbm,
    antenna_gain_dbi: entry.antenna_gain_dbi,
    cable_loss_db: entry.cable_loss_db,
    sensitivity_dbm: entry.sensitivity_dbm,
  }
}

fn to_points(entries: [PointEntry], near: SiteEntry, far: SiteEntry, place: Str) -> List<Point> {
  [first, .., last] = entries else fail invalid(place, "it needs a point at each end")
  check_distances(entries, place)
  start = to_end_point(first, near, "{place}[0].ground_m")
  middle = entries[1..entries.size - 1].map(entry => to_point(entry, thousandths(entry.ground_m)))
  end = to_end_point(last, far, "{place}[{entries.size - 1}].ground_m")
  [start] + middle + [end]
}

// Distances are compared to the nearest millimetre, as they'll be used.
fn check_distances(entries: [PointEntry], place: Str) {
  if thousandths(entries[0].at_m) != 0 {
    fail invalid("{place}[0].at_m", "the first point must be at 0")
  }

  for index in 1..entries.size {
    if thousandths(entries[index].at_m) <= thousandths(entries[index - 1].at_m) {
      fail invalid("{place}[{index}].at_m", "must be beyond the point before it")
    }
  }
}

fn to_point(entry: PointEntry, ground: Int) -> Point {
  Point {
    at: thousandths(entry.at_m),
    ground,
    top: ground + thousandths(entry.trees_m),
    name: entry.name,
  }
}

// Nobody can tell which figure for the ground is right, so this takes the one that's safe.
fn to_end_point(point: PointEntry, site: SiteEntry, place: Str) -> Point {
  if thousandths(point.ground_m - site.ground_m).abs() > end_tolerance_mm {
    fail invalid(place, "is {point.ground_m}, but the ground at \"{site.name}\" is {site.ground_m}")
  }

  to_point(point, max(thousandths(point.ground_m), thousandths(site.ground_m)))
}
