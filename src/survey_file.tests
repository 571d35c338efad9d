import random

const low_end: Str = embed "../test/samples/low-end.json"
const sample: Str = embed "../test/samples/one-link.json"
const two_peaks: Str = embed "../test/samples/two-peaks.json"

test "a survey is read into millimetres, with the usual allowances" {
  hills = parse(sample)
  expect hills.source == 1 and hills.section_height == 3048 and hills.required_margin == 15.0
  expect hills.sites == [
    Site { name: "School", role: :school, mast_base: 120_000, mast_limit: 9144, setup_cost: 0 },
    Site { name: "Town", role: :source, mast_base: 106_500, mast_limit: 12_000, setup_cost: 70 },
  ]

  link = hills.links[0]
  expect (link.near, link.far, link.path.length, link.path.frequency) == (1, 0, 20_000, 5_800_000)
  expect link.path.allowances == Allowances { k_millionths: 1_333_000, fresnel_percent: 60 }
  expect link.near_radio
    == Radio { power_dbm: 20.0, antenna_gain_dbi: 23.0, cable_loss_db: 1.0, sensitivity_dbm: -80.0 }
  expect link.far_radio
    == Radio { power_dbm: 17.0, antenna_gain_dbi: 13.0, cable_loss_db: 0.0, sensitivity_dbm: -75.0 }
  expect link.path.obstacles.first_where(found => found.at == 10_000)
    == beam.Obstacle { at: 10_000, top: 122_124, feature: :trees, name: "Teak" }
}

test "the allowances can be set" {
  settings = `"k_factor": 0.67, "fresnel_percent": 100, "required_margin_db": 9.5, "radios"`
  hills = parse(sample.replace(`"radios"`, settings))
  expect hills.required_margin == 9.5
  expect hills.links[0].path.allowances
    == Allowances { k_millionths: 670_000, fresnel_percent: 100 }
}

// The limits of a school that may have its own, the source and a relay.
fn hop_limits(own: Str, usual: Str, option: HopLimit?) -> List<HopLimit?> {
  text = sample
    .replace(`"name": "School"`, "{own}\"name\": \"School\"")
    .replace(`"radios"`, "{usual}\"radios\"")
    .replace(`70}`, `70}, {"name": "Hill", "role": "relay", "ground_m": 0, "max_mast_m": 0}`)
  parse(text, option).sites.map(site => site.max_hops)
}

test hop_limits {
  "", "", none                              => [none, none, none]
  "", `"max_hops": 3,`, none                => [3, none, none]
  "", `"max_hops": 3,`, 5                   => [5, none, none]
  "", "", 5                                 => [5, none, none]
  `"max_hops": 1,`, "", none                => [1, none, none]
  `"max_hops": 1,`, `"max_hops": 3,`, 5     => [1, none, none]
  `"max_hops": 10000,`, `"max_hops": 3,`, 5 => [10_000, none, none]
}

test "a standing mast may be just as tall as its site's limit and the price list" {
  hills = parse(sample.replace("9.144", `9.144, "standing_sections": 3`))
  expect hills.sites.map(site => site.standing_sections) == [3, 0]
}

fn complaint_about(text: Str) -> Text {
  _ = parse(text) catch e { return e.message }
  "accepted"
}

fn refusal(right: Str, wrong: Str) -> Text { complaint_about(sample.replace(right, wrong)) }

test refusal {
  `"roof_m"`, `"roof"`                               => `"sites[1]": line 10: roof isn't allowed here. Did you mean roof_m?`
  `3.048`, `0`                                       => `line 2: "section_m": must be more than 0 and at most 10000`
  `9.144`, `9.1439`                                  => `line 9: "sites[0].max_mast_m": must have at most 3 digits after the point`
  `-80`, `80`                                        => `line 5: "radios.dish.sensitivity_dbm": must be -200.0 to 0.0`
  `"trees_m": 12`, `"trees_m": "NaN"`                => `line 15: "links[0].profile[1].trees_m": must be 0.0 to 10000.0`
  `"radios"`, `"fresnel_percent": 40, "radios"`      => `line 4: "fresnel_percent": must be 60 to 100`
  `"radios"`, `"max_hops": 0, "radios"`              => `line 4: "max_hops": must be 1 to 10000`
  `"radios"`, `"max_hops": 2.5, "radios"`            => `line 4: "max_hops": must be a whole number`
  `"radios"`, `"max_hops": null, "radios"`           => `line 4: "max_hops": is null`
  `9.144`, `9, "max_hops": 10001`                    => `line 9: "sites[0].max_hops": must be 1 to 10000`
  `9.144`, `9, "max_hops": null`                     => `line 9: "sites[0].max_hops": is null`
  `9.144`, `9, "max_hops": 2, "role": "relay"`       => `"sites[0].max_hops": only a school can have a limit on hops`
  `"source"`, `"source", "max_hops": 2`              => `"sites[1].max_hops": only a school can have a limit on hops`
  `9.144`, `9, "standing_sections": -1`              => `line 9: "sites[0].standing_sections": can't be negative`
  `9.144`, `9, "standing_sections": null`            => `line 9: "sites[0].standing_sections": is null`
  `9.144`, `9, "standing_sections": 1.5`             => `line 9: "sites[0].standing_sections": must be a whole number`
  `9.144`, `99, "standing_sections": 4`              => `"sites[0].standing_sections": is 4, but the price list stops at 3`
  `9.144`, `9, "standing_sections": 9223372036854775807` => `"sites[0].standing_sections": is 9223372036854775807, but the price list stops at 3`
  `9.144`, `9.143, "standing_sections": 3`           => `"sites[0].standing_sections": the mast that stands is taller than the site's max_mast_m`
  `70}`, `70}, {"name": "Unlinked", "role": "relay", "ground_m": 0, "max_mast_m": 3, "standing_sections": 1}` => `"sites[2].standing_sections": the mast that stands is taller than the site's max_mast_m`
  `2200`, `900`                                      => `"mast_prices": each is the price of a whole mast, so a taller one can't cost less`
  `"source"`, `"relay"`                              => `"sites": one site needs the role "source"`
  `"name": "School"`, `"name": "School", "role": "source"` => `"sites": only one site can have the role "source"`
  `"name": "Town"`, `"name": "School"`               => `"sites[1].name": another site is named "School"`
  `"to": "School"`, `"to": "Shool"`                  => `"links[0].to": no site is named "Shool"`
  `"to": "School"`, `"to": "Town"`                   => `"links[0]": it joins "Town" to itself`
  `"radio": "dish"`, `"radio": "horn"`               => `"links[0].radio": no radio is named "horn"`
  `5800.0`, `2400`                                   => `"links[0]": its two radios are on different frequencies (radios.dish.frequency_mhz and radios.panel.frequency_mhz)`
  `"at_m": 0`, `"at_m": 5`                           => `"links[0].profile[0].at_m": the first point must be at 0`
  `"at_m": 20`, `"at_m": 10.0001`                    => `"links[0].profile[2].at_m": must be beyond the point before it`
  `"Town", "to": "School"`, `"School", "to": "Town"` => `"links[0].profile[0].ground_m": is 100, but the ground at "School" is 120`
  `121`, `121.5`                                     => `"links[0].profile[2].ground_m": is 121.5, but the ground at "School" is 120`
  `"links": [`, `"links": [{"from": "Town", "to": "School", "radio": "dish", "profile": []},` => `"links[0].profile": it needs a point at each end`
}

test "a byte-order mark is skipped, but UTF-16 is refused" {
  expect parse("\u{feff}{sample}").sites.size == 2
  expect parse([0xff, 0xfe, '{', 0]) fails Invalid { message: "the survey isn't UTF-8 text" }
}

test "with a k factor of two thirds, a 40 km beam that's 14 mm too low doesn't work" {
  hills = parse(two_peaks)
  expect not hills.link_can_work(hills.links[0])
}

test "a clearance is at most 1 cm below the textbook's for the figures as written, and never above it" (
  k_factor: KFactor,
  frequency: beam.Kilohertz,
  fresnel_percent: FresnelPercent,
) {
  megahertz = F64(frequency) / 1000.0
  text = two_peaks
    .replace("0.6666666666666666", "{k_factor}, \"fresnel_percent\": {fresnel_percent}")
    .replace(`"frequency_mhz": 5800`, "\"frequency_mhz\": {megahertz}")
    .replace(`"ground_m": 843.285`, `"ground_m": 950`)
  path = parse(text).links[0].path
  spare_m = F64(path.clearance(Antennas { near: 904_000, far: 904_000 }).spare) / 1000.0

  bulge_m = 20_000.0 * 20_000.0 / (2.0 * k_factor * 6_371_000.0)
  radius_m = (299.792458 / megahertz * 10_000.0).sqrt()
  textbook_m = 904.0 - 950.0 - bulge_m - radius_m * F64(fresnel_percent) / 100.0
  expect textbook_m - 0.01 <= spare_m <= textbook_m
}

// A hill at 905 m, with a link that falls steeply away from it. Only its own end can block that.
fn hill_survey(roof_cm: Int, end_cm: Int, trees_cm: Int, is_reversed: Bool) -> Survey {
  var entry = json.decode<SurveyEntry>(low_end)
  entry.sites[0].roof_m = F64(roof_cm) / 100.0
  edit link = entry.links[0]
  link.profile[0].ground_m = F64(end_cm) / 100.0
  link.profile[0].trees_m = F64(trees_cm) / 100.0
  if is_reversed {
    swap(edit link.from, edit link.to)
    link.profile.reverse()
    for edit point in link.profile { point.at_m = 2000.0 - point.at_m }
  }

  parse(json.encode(entry))
}

test "a link works only from above the trees at its end, whichever figure for the ground is right" (
  seed: u64,
  is_reversed: Bool,
) {
  var rng = random.new(seed)
  end_cm = rng.between(90_400, 90_600)
  trees_cm = each(0, rng.between(1, 1500))
  top_cm = max(end_cm, 90_500) + trees_cm
  roof_cm = each(0, trees_cm, top_cm - 90_500, top_cm - 90_500 + 10, rng.below(2000))
  hills = hill_survey(roof_cm, end_cm, trees_cm, is_reversed)
  spare_cm = 90_500 + roof_cm - top_cm

  // The beam needs a few centimetres of clear space just beyond its antenna.
  works = hills.link_works(hills.links[0], 0, 0)
  expect if works { spare_cm > 0 } else { spare_cm < 10 }
}

// Text in the sample's panel, what it's changed to, and the field that's then to blame.
const radio_mistakes: List<(Text, Text, Text)> = [
  (`"power_dbm": 17, `, "", ".power_dbm"),
  (`17`, `17, "power_dbm": 17`, ".power_dbm"),
  (`17`, `null`, ".power_dbm"),
  (`17`, `"high"`, ".power_dbm"),
  (`17`, `{"a": 1, "a": 2}`, ".power_dbm"),
  (`13`, `1e999`, ".antenna_gain_dbi"),
  (`-75`, `75`, ".sensitivity_dbm"),
  (`-75`, `-75, "cable_loss_db": -1`, ".cable_loss_db"),
  (`5800.0`, `5.8`, ".frequency_mhz"),
  (`5800.0`, `2400`, ".frequency_mhz"),
  (`"power_dbm": 17`, `"powr_dbm": 17`, ".powr_dbm"),
  (`-75`, `-75, "colour": "grey"`, ".colour"),
  (`-75}`, `-75}, "panel": {}`, ""),
  (`"panel": {`, `"panel": 17, "other": {`, ""),
]

test "any complaint about a radio names it, and gives at most one line, outside the quotes" {
  (right, wrong, field) = radio_mistakes[each(0..radio_mistakes.size)]
  (written, name) = each(
    ("panel", "panel"),
    ("5.8 GHz, online", "5.8 GHz, online"),
    (`\u0d21\u0d3f\u0d37\u0d4d`, "ഡിഷ്"),
    ("ഡിഷ്".repeat(10), "ഡിഷ്".repeat(10)),
  )
  lines = sample.replace(right, wrong).replace("panel", written)
  text = each(lines, lines.replace("\n", ""), lines.replace(": ", ":\n"))
  message = complaint_about(text)

  // The JSON reader cuts a long name short. Only the clash of frequencies isn't found by it.
  shown = if name.size > 100 and wrong != "2400" { "{name.first_bytes(100)}..." } else { "{name}" }
  expect message.contains("radios.{shown}{field}")
  expect message.count("line ") <= 1
  for index, piece in message.split('"').list() {
    expect index % 2 == 0 or not piece.contains("line ")
  }
}
