import server/scenarios { CommandResult, run_command, start_command }

with scenarios

const readme: Str = embed "../README.md"
const two_schools: Str = embed "../examples/two-schools.json"
const valley: Str = embed "../examples/valley.json"
const valley_plan: Str = embed "../examples/valley.txt"

// NAME.json is a survey, and NAME.txt is the plan for it, or for one that a test has changed.
const samples: [(Str, Str)] = embed "../test/samples/"

fn sample(file_name: Str) -> Str {
  (samples.first_where(((name, _)) => name == file_name) else panic("there's no such sample")).1
}

fn survey_text(name: Str) -> Text { sample("{name}.json") }

fn with_tool(scene: fn()) {
  scenarios.run(main, autostart: false, files: [("valley.json", valley)], scene)
}

// Runs the command, with a survey on its standard input.
fn masts(input: Str = "", arguments: Str = "-") -> CommandResult {
  var result = CommandResult {}
  with_tool(() => { result = run_command(arguments, input) })
  result
}

fn printed(plan_name: Str, exit_code: Int = 0) -> CommandResult {
  CommandResult { exit_code, stdout: sample("{plan_name}.txt") }
}

fn refused(complaint: Str) -> CommandResult {
  CommandResult { exit_code: 2, stderr: "masts: {complaint}\n" }
}

// The sample survey of this name gives the sample plan of the same name.
fn check_sample(name: Str, exit_code: Int = 0, arguments: Str = "-") {
  expect masts(survey_text(name), arguments) == printed(name, exit_code)
}

// The command line, the streams and the exit codes

test "README.md shows its first survey, and the plan that it gives" {
  run = masts(two_schools)
  expect run.exit_code == 0
  expect readme.contains("```json\n{two_schools}```")
  expect readme.contains("```text\n{run.stdout}```")
}

test "an unreachable school gives exit code 1, with the plan for the rest" {
  expect masts(arguments: "valley.json") == CommandResult { exit_code: 1, stdout: valley_plan }
}

test "a survey on standard input whose schools all connect gives exit code 0" {
  run = masts(survey_text("one-link").replace(`"trees_m": 12`, `"trees_m": 8`))
  expect run.exit_code == 0 and run.stdout.starts_with("Schools connected: 1 of 1\n")
}

test "a survey that's missing or wrong gives exit code 2, and no plan" {
  expect masts(arguments: "none.json") == refused(`"none.json": no such file or folder`)
  expect masts(survey_text("one-link").replace("source", "relay"))
    == refused(`"sites": one site needs the role "source"`)
  expect masts(arguments: "").exit_code == 2
}

test "a complaint about a radio names it" {
  panel = `"panel": {"frequency_mhz": 5800, "antenna_gain_dbi": 16, "sensitivity_dbm": -83}`
  whole = panel.replace(`"antenna`, `"power_dbm": 17, "antenna`)
  (radios, complaint) = each(
    (panel, `line 6: "radios.panel.power_dbm": is needed`),
    ("{whole},\n{whole}", `line 7: "radios.panel": appears twice`),
  )
  expect masts(survey_text("low-end").replace("-83}", "-83},\n{radios}")) == refused(complaint)
}

test "a link between two frequencies is refused, and both radios are named" {
  fields = "radios.dish.frequency_mhz and radios.panel.frequency_mhz"
  expect masts(survey_text("two-frequencies"))
    == refused("\"links[0]\": its two radios are on different frequencies ({fields})")
}

test "a plan that can't be written gives exit code 3" {
  with_tool(() => {
    process = start_command("valley.json")
    process.close_output()
    expect process.wait_for_exit(1m) == 3
  })
}

test "Malayalam names are printed, and control characters aren't" {
  name = "സ്കൂള്\u{200d}"
  run = masts(survey_text("one-link").replace("School", name).replace("Teak", `\u001b[2J`))
  expect run.stdout.contains(name) and not run.stdout.contains("\u{1b}")
}

// Radios and allowances

test "a link goes by the survey's own allowances, and by the radio at each end" {
  check_sample("own-allowances")
}

test "a school is unreachable if it has no link, or none with enough signal" {
  check_sample("no-signal", exit_code: 1)
}

// Antennas below the top of a mast

test "a school that needs no masts is connected, however tall they may be" {
  without_far_school =
    survey_text("next-door").replace(`"name": "Far"`, `"name": "Far", "role": "relay"`)
  limit = each(`"max_mast_m": 6`, `"max_mast_m": 60`)
  run = masts(without_far_school.replace(`"max_mast_m": 60`, limit))
  expect run.stdout.starts_with("Schools connected: 1 of 1\nTotal cost: Rs 0,")
  expect run.stdout.contains("15.2 dB")
}

test "a mast that's tall for one school carries another's antenna lower down" {
  check_sample("next-door")
}

test "no antenna is to be fixed for a relay that isn't built" {
  with_relay = survey_text("next-door")
    .replace(`"name": "Next door"`, `"name": "Next door", "role": "relay"`)
    .replace(`"ground_m": 133`, `"ground_m": 100`)
  run = masts(with_relay)
  expect run.stdout.starts_with("Schools connected: 1 of 1\nTotal cost: Rs 0,")
  expect not run.stdout.contains("Antennas to fix")
}

test "an antenna that was only tried lower down is listed apart from one to fix there" {
  check_sample("two-lowered")
}

// Relays

test "a relay that saves nothing isn't built" { check_sample("tied-relay") }

test "a relay that saves one rupee is built" {
  cheaper = survey_text("tied-relay").replace(`"setup_cost": 7500`, `"setup_cost": 7499`)
  expect masts(cheaper) == printed("cheaper-relay")
}

test "one relay is chosen over two that cost as much together" { check_sample("two-routes") }

// Profiles

test "a wood keeps its name between its surveyed points" { check_sample("woods") }

test "a link that's governed by ground goes on to its tightest ridge or tree" {
  (name, exit_code) = each(("deep-valleys", 0), ("canal-bank", 1))
  check_sample(name, exit_code)
}

test "a bare hilltop needs a mast, even if its profile starts lower down" {
  check_sample("low-end")
}

test "trees at a profile's low end stand on the site's ground" {
  check_sample("low-end-under-trees", exit_code: 1)
}

test "a profile's high end stays where it is, and so does the antenna" {
  expect masts(survey_text("low-end").replace("904.5", "905.5")) == printed("high-end")
}

test "a profile's far end may be 1 m below its site, and its trees stand on the site's ground" {
  check_sample("low-far-end")
}

test "a profile's far end that's more than 1 m from its site's ground is refused" {
  expect masts(survey_text("low-far-end").replace(`"ground_m": 99,`, `"ground_m": 98.99,`))
    == refused(`"links[0].profile[2].ground_m": is 98.99, but the ground at "Thottam UPS" is 100`)
}

// Lines and districts

test "three schools at the end of a long line get the cheapest possible plan" {
  check_sample("long-line")
}

test "six districts that share only the source get the cheapest possible plan" {
  check_sample("six-districts")
}

test "districts at the end of a line keep a limit on hops and a standing mast" {
  check_sample("districts-on-a-line", arguments: "--max-hops 4 -")
}

// Limits on hops

test "with no limit on hops, the cheapest plan is a long chain" { check_sample("chain") }

test "taller masts bring every school within the survey's limit on hops" {
  limited = survey_text("chain").replace(`"radios"`, `"max_hops": 2, "radios"`)
  expect masts(limited) == printed("chain-in-two-hops")
}

test "--max-hops replaces the survey's limit, but not a school's own" {
  limited = survey_text("chain")
    .replace(`"radios"`, `"max_hops": 4, "radios"`)
    .replace(`"name": "Mala HS"`, `"name": "Mala HS", "max_hops": 2`)
  expect masts(limited, "--max-hops 1 -") == printed("chain-in-one-hop")
}

test "a relay is built just to shorten a chain" { check_sample("shortening-relay") }

test "a school that can't be within its limit is unreachable, and carries no other" {
  check_sample(each("too-far", "long-way-round"), exit_code: 1)
}

test "a limit on a relay's hops is refused" {
  expect masts(survey_text("limited-relay"))
    == refused(`"sites[2].max_hops": only a school can have a limit on hops`)
}

test "a survey's limit that's out of range is refused, even if --max-hops replaces it" {
  at_zero = survey_text("limited-relay")
    .replace(`, "max_hops": 2`, "")
    .replace(`"radios"`, `"max_hops": 0, "radios"`)
  expect masts(at_zero, each("-", "--max-hops 3 -"))
    == refused(`line 4: "max_hops": must be 1 to 10000`)
}

test "a --max-hops that's out of range is refused" {
  expect masts(arguments: "--max-hops {each(0, 10_001)} valley.json")
    == refused("--max-hops must be 1 to 10000 (see --help)")
}

// Masts that already stand

test "a standing mast is kept whole, and only its site's setup is paid for" {
  check_sample("standing-source")
}

test "raising a standing mast costs the difference in price" { check_sample("raised-mast") }

test "a relay's standing mast is used only if it helps" { check_sample("standing-relays") }

test "an unreachable school's standing mast costs nothing" {
  check_sample("standing-unreachable", exit_code: 1)
}

test "a plan has no column for new sections if none stand" { check_sample("nothing-standing") }

test "standing masts are raised to keep a limit on hops" {
  check_sample("standing-in-one-hop", arguments: "--max-hops 1 -")
}

test "an antenna may come down below the top of a mast that already stands" {
  standing = survey_text("next-door")
    .replace(`"max_mast_m": 60`, `"max_mast_m": 60, "standing_sections": 10`)
  run = masts(standing)
  expect run.stdout.starts_with("Schools connected: 2 of 2\nTotal cost: Rs 0,")
  expect run.stdout.cut_text("Links to build").1
    == sample("next-door.txt").cut_text("Links to build").1
}

test "a standing mast that can't be gives exit code 2, and says where" {
  (site, complaint) = each(
    (
      `30, "standing_sections": 5`,
      `"sites[1].standing_sections": is 5, but the price list stops at 4`,
    ),
    (`12, "standing_sections": -1`, `line 9: "sites[1].standing_sections": can't be negative`),
    (
      `8, "standing_sections": 3`,
      `"sites[1].standing_sections": the mast that stands is taller than the site's max_mast_m`,
    ),
  )
  wrong = survey_text("standing-source")
    .replace(`, "standing_sections": 3, "setup_cost": 2000`, "")
    .replace("12}\n", "{site}}\n")
  expect masts(wrong) == refused(complaint)
}

// The price list

test "a plan says so if the price list, and not a limit, may have cost a school" {
  run = masts(survey_text("next-door").replace(", 9000, 10000]", "]"))
  expect run.exit_code == 1
  expect run.stdout.lines()[2]
    == "No mast over 48 m was tried: some sites allow more, but the price list stops there."
}

test "a plan says so if the price list stops short, even with every school connected" {
  check_sample("short-price-list")
}

test "a source with no schools, links or prices costs just its setup" {
  check_sample("source-alone")
}
