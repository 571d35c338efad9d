// The plan as the technician reads it.
import unicode
import ./beam { Obstacle }
import ./plan { CheckedLink, Plan, Verdict }
import ./reachable { fewest_hops_without_limits, hops_with_tallest_masts }
import ./search { Least }
import ./survey { Link, Role, Survey }

type Thousandths = Decimal(3)
type Hundredths = Decimal(2)

table LinkGroup | title: Str {
  in_use        | "Links to build"
  spare         | "Spare links, which also work with these masts"
  dropped       | "Dropped links, which don't work with these masts"
  unbuilt       | "Links to sites that aren't built, tried with the tallest masts at both ends"
}

const tried_lower_title = "Antennas that were only tried lower down, where a site isn't built"

const fix_lower_title =
  "Antennas to fix below the top of the mast, where the signal would be too weak"

// `least` is what the search has shown no plan can beat.
pub fn report(survey: Survey, plan: Plan, least: Least) -> Text {
  var paragraphs: List<Text> = [
    summary(survey, plan, least),
    unreachable_table(survey, plan),
    mast_table(survey, plan),
    unbuilt_relay_table(survey, plan),
  ]

  for group in LinkGroup.all { paragraphs.push(link_table(survey, plan, group)) }
  paragraphs.push(lowered_table(survey, plan, :unbuilt, tried_lower_title))
  paragraphs.push(lowered_table(survey, plan, :kept, fix_lower_title))

  paragraphs.filter(text => not text.is_empty()).join("\n")
}

pub fn unbuilt_sites(survey: Survey, plan: Plan, role: Role) -> List<Size> {
  require plan.masts.size == survey.sites.size
  claim every index, site in survey.sites {
    result.has(index) == (site.role == role and plan.masts[index] is none)
  }

  var found = List<Size>()
  for index, site in survey.sites {
    if site.role == role and plan.masts[index] is none { found.push(index) }
  }

  found
}

// A table with no rows is left out.
fn titled_table(
  title: Str,
  take headings: List<Text>,
  rows: [List<Text>],
  alignments: [unicode.Align],
) -> Text {
  if rows.is_empty() { return "" }
  "{title}\n{"-".repeat(title.size)}\n{unicode.format_table([headings] + rows, alignments)}"
}

fn summary(survey: Survey, plan: Plan, least: Least) -> Text {
  schools = survey.sites.count(site => site.role is :school)
  connected = schools - unbuilt_sites(survey, plan, :school).size
  total = survey.total_cost(plan.masts)
  how_cheap = if total != least.rupees {
    "the cheapest found within the time limit (none can cost less than {rupees(least.rupees)})"
  } else if survey.relay_count(plan.masts) != least.relays {
    "the cheapest possible (the time limit stopped the search for fewer relays)"
  } else {
    "the cheapest possible"
  }

  warning = price_list_warning(survey)
  "Schools connected: {connected} of {schools}\nTotal cost: {rupees(total)}, {how_cheap}\n{warning}"
}

// This is empty if every mast that a site allows has a price.
fn price_list_warning(survey: Survey) -> Text {
  tallest = survey.mast_prices.size * survey.section_height
  if survey.sites.all(site => site.mast_limit < tallest + survey.section_height) { return "" }
  "No mast over {metres(tallest)} was tried: some sites allow more, but the price list stops there.\n"
}

fn unreachable_table(survey: Survey, plan: Plan) -> Text {
  schools = unbuilt_sites(survey, plan, :school)
  if schools.is_empty() { return "" }

  fewest_hops = fewest_hops_without_limits(survey)
  rows: List<List<Text>> = schools.map(site => [
    survey.sites[site].name,
    why_school_is_unreachable(survey, site, fewest_hops[site]),
  ])
  titled_table("Unreachable schools", ["Site", "Why"], rows, [])
}

fn unbuilt_relay_table(survey: Survey, plan: Plan) -> Text {
  possible_hops = hops_with_tallest_masts(survey)
  rows: List<List<Text>> = unbuilt_sites(survey, plan, :relay)
    .map(site => [survey.sites[site].name, why_relay_is_unbuilt(survey, site, possible_hops[site])])
  titled_table("Relays that aren't built", ["Site", "Why"], rows, [])
}

// `fewest_hops` is what the school could have if no school had a limit.
fn why_school_is_unreachable(survey: Survey, site: Size, fewest_hops: Size?) -> Text {
  match (fewest_hops, survey.sites[site].max_hops) {
    (none, _) => fault_in_links(survey, site)
    (some(hops), some(limit)) if hops > limit => "it needs {hops} hops, and its limit is {limit}"
    else => "every route that's short enough passes through an unreachable school"
  }
}

// `possible_hops` is what the relay could have with every school within its limit.
fn why_relay_is_unbuilt(survey: Survey, site: Size, possible_hops: Size?) -> Text {
  if possible_hops is none { fault_in_links(survey, site) } else { "it isn't needed" }
}

// What's wrong with the links of a site that nothing can reach.
fn fault_in_links(survey: Survey, site: Size) -> Str {
  links = survey.links.filter(link => link.near == site or link.far == site)
  if links.is_empty() { return "it has no candidate link" }
  if links.any(link => survey.link_can_work(link)) {
    return "its working links lead only to other unreachable sites"
  }

  if links.any(link => survey.can_have_signal(link)) {
    return "no link with enough signal is clear, even with the tallest masts"
  }

  "none of its links has enough signal"
}

table MastColumn | heading: Str | alignment: unicode.Align {
  site           | "Site"       | :left
  role           | "Role"       | :left
  sections       | "Sections"   | :right
  new_sections   | "New"        | :right
  height         | "Mast"       | :right
  limit          | "Limit"      | :right
  cost           | "Cost"       | :right
  hops           | "Hops"       | :right
  serves         | "Serves"     | :right
  fed_from       | "Fed from"   | :left
}

fn mast_table(survey: Survey, plan: Plan) -> Text {
  has_standing_mast = survey.sites.any(site => site.standing_sections > 0)
  columns = MastColumn.all.filter(column => column is not :new_sections or has_standing_mast)
  served = schools_served(survey, plan)
  var rows = List<List<Text>>()
  for index, site in survey.sites {
    sections = plan.masts[index] else continue
    hops = plan.hops[index] else panic("a site that's built is connected")
    feeder = feeder_of(survey, plan, index)
    rows.push(columns.map(column => match column {
      :site => site.name
      :role => site.role.name
      :sections => "{sections}"
      :new_sections => "{sections - site.standing_sections}"
      :height => metres(sections * survey.section_height)
      :limit => metres(site.mast_limit)
      :cost => rupees(survey.site_cost(index, sections))
      :hops => "{hops}"
      :serves => "{served[index]}"
      :fed_from => if feeder is some(other) { survey.sites[other].name } else { "-" }
    }))
  }

  headings: List<Text> = columns.map(column => column.heading)
  titled_table("Masts", headings, rows, columns.map(column => column.alignment))
}

fn feeder_of(survey: Survey, plan: Plan, site: Size) -> Size? {
  link = survey.links[try plan.feeds[site]]
  if link.far == site { link.near } else { link.far }
}

// For each site, the connected schools whose chain to the source includes it.
fn schools_served(survey: Survey, plan: Plan) -> List<Int> {
  var served = List.filled(survey.sites.size, 0)
  nearest_first =
    List.filled_by(served.size, site => site).sorted_by(site => plan.hops[site] else 0)
  for site in reverse nearest_first {
    feeder = feeder_of(survey, plan, site) else continue
    if survey.sites[site].role is :school { served[site] += 1 }
    served[feeder] += served[site]
  }

  served
}

fn link_table(survey: Survey, plan: Plan, group: LinkGroup) -> Text {
  var rows = List<List<Text>>()
  for index, link in survey.links {
    if group_of(plan, index, link) == group {
      rows.push(link_row(survey, index, plan.links[index]))
    }
  }

  headings: List<Text> = [
    "No.", "From", "To", "Length", "Margin", "Clearance", "Result", "Governed by",
  ]
  titled_table(group.title, headings, rows, [:right, :left, :left, :right, :right, :right])
}

fn group_of(plan: Plan, index: Size, link: Link) -> LinkGroup {
  if plan.masts[link.near] is none or plan.masts[link.far] is none { return :unbuilt }
  if plan.links[index].verdict is not :kept { return :dropped }
  if plan.feeds[link.near] == index or plan.feeds[link.far] == index { :in_use } else { :spare }
}

// Links are numbered, since two may join the same sites with different radios.
fn link_row(survey: Survey, index: Size, checked: CheckedLink) -> List<Text> {
  link = survey.links[index]
  [
    "{index + 1}",
    survey.sites[link.near].name,
    survey.sites[link.far].name,
    kilometres(link.path.length),
    "{checked.margin} dB",
    spare_metres(checked.clearance.spare),
    verdict_text(checked.verdict),
    governed_by(checked),
  ]
}

// The antennas that are below the top of their masts, on the links that have this verdict.
fn lowered_table(survey: Survey, plan: Plan, verdict: Verdict, title: Str) -> Text {
  var rows = List<List<Text>>()
  for index, link in survey.links {
    if plan.links[index].verdict != verdict { continue }
    CheckedLink { tops, mounts, .. } = plan.links[index]
    for (site, mount, top) in [
      (link.near, mounts.near, tops.near),
      (link.far, mounts.far, tops.far),
    ] {
      if mount < top {
        rows.push(["{index + 1}", survey.sites[site].name, metres(mount * survey.section_height)])
      }
    }
  }

  titled_table(title, ["Link", "Site", "Up the mast"], rows, [:right, :left, :right])
}

table verdict_text(verdict: Verdict) -> Str {
  :kept             => "kept"
  :blocked          => "blocked"
  :weak             => "weak"
  :blocked_and_weak => "blocked, weak"
  :unbuilt          => "unused"
}

fn governed_by(checked: CheckedLink) -> Text {
  place = obstacle_text(checked.clearance.obstacle)
  next = checked.ridge_or_tree else return place
  "{place}, then {obstacle_text(next.obstacle)} with {spare_metres(next.spare)}"
}

fn obstacle_text(obstacle: Obstacle) -> Text {
  place = "{obstacle.feature.name} at {kilometres(obstacle.at)}"
  if obstacle.name is some(name) { "{place} ({name})" } else { place }
}

fn metres(millimetres: Int) -> Text {
  "{Thousandths.units(millimetres).text().without_trailing_zeros()} m"
}

// This rounds down, so a beam that's blocked by a millimetre never shows as 0.
fn spare_metres(millimetres: Int) -> Text { "{Hundredths.units(millimetres.floor_div(10))} m" }

fn kilometres(millimetres: Int) -> Text { "{(F64(millimetres) / 1_000_000.0).to_fixed(2)} km" }

// Digits are grouped in the Indian way, in thousands, lakhs and crores.
fn rupees(amount: Int) -> Text {
  var digits = "{amount}"
  var comma_at = digits.size - 3
  while comma_at > 0 {
    digits.insert(comma_at, ",")
    comma_at -= 2
  }

  "Rs {digits}"
}
