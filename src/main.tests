import server/scenarios { CommandResult, run_command, start_command }

const valley: Str = embed "../examples/valley.json"
const valley_plan: Str = embed "../examples/valley.txt"
const one_link: Str = embed "../test/one-link.json"
const next_door: Str = embed "../test/next-door.json"
const next_door_plan: Str = embed "../test/next-door.txt"
const tied_relay: Str = embed "../test/tied-relay.json"
const tied_relay_plan: Str = embed "../test/tied-relay.txt"
const cheaper_relay_plan: Str = embed "../test/cheaper-relay.txt"
const two_routes: Str = embed "../test/two-routes.json"
const two_routes_plan: Str = embed "../test/two-routes.txt"
const woods: Str = embed "../test/woods.json"
const woods_plan: Str = embed "../test/woods.txt"
const deep_valleys: Str = embed "../test/deep-valleys.json"
const deep_valleys_plan: Str = embed "../test/deep-valleys.txt"
const canal_bank: Str = embed "../test/canal-bank.json"
const canal_bank_plan: Str = embed "../test/canal-bank.txt"
const chain: Str = embed "../test/chain.json"
const chain_plan: Str = embed "../test/chain.txt"
const chain_in_two_hops_plan: Str = embed "../test/chain-in-two-hops.txt"
const chain_in_one_hop_plan: Str = embed "../test/chain-in-one-hop.txt"
const shortening_relay: Str = embed "../test/shortening-relay.json"
const shortening_relay_plan: Str = embed "../test/shortening-relay.txt"
const too_far: Str = embed "../test/too-far.json"
const too_far_plan: Str = embed "../test/too-far.txt"
const long_way_round: Str = embed "../test/long-way-round.json"
const long_way_round_plan: Str = embed "../test/long-way-round.txt"
const limited_relay: Str = embed "../test/limited-relay.json"
const standing_source: Str = embed "../test/standing-source.json"
const standing_source_plan: Str = embed "../test/standing-source.txt"
const raised_mast: Str = embed "../test/raised-mast.json"
const raised_mast_plan: Str = embed "../test/raised-mast.txt"
const standing_relays: Str = embed "../test/standing-relays.json"
const standing_relays_plan: Str = embed "../test/standing-relays.txt"
const standing_unreachable: Str = embed "../test/standing-unreachable.json"
const standing_unreachable_plan: Str = embed "../test/standing-unreachable.txt"
const nothing_standing: Str = embed "../test/nothing-standing.json"
const nothing_standing_plan: Str = embed "../test/nothing-standing.txt"
const standing_in_one_hop: Str = embed "../test/standing-in-one-hop.json"
const standing_in_one_hop_plan: Str = embed "../test/standing-in-one-hop.txt"
const low_end: Str = embed "../test/low-end.json"
const low_end_plan: Str = embed "../test/low-end.txt"
const high_end_plan: Str = embed "../test/high-end.txt"
const under_trees: Str = embed "../test/low-end-under-trees.json"
const under_trees_plan: Str = embed "../test/low-end-under-trees.txt"
const short_price_list: Str = embed "../test/short-price-list.json"
const short_price_list_plan: Str = embed "../test/short-price-list.txt"
const long_line: Str = embed "../test/long-line.json"
const long_line_plan: Str = embed "../test/long-line.txt"
const six_districts: Str = embed "../test/six-districts.json"
const six_districts_plan: Str = embed "../test/six-districts.txt"

fn with_tool(scene: fn()) {
  scenarios.run(main, autostart: false, files: [("valley.json", valley)], scene)
}

test "an unreachable school gives exit code 1, with the plan for the rest" with scenarios {
  with_tool(() => {
    expect run_command("valley.json") == CommandResult { exit_code: 1, stdout: valley_plan }
  })
}

test "a survey on standard input whose schools all connect gives exit code 0" with scenarios {
  with_tool(() => {
    run = run_command("-", input: one_link.replace(`"trees_m": 12`, `"trees_m": 8`))
    expect run.exit_code == 0 and run.stdout.starts_with("Schools connected: 1 of 1\n")
  })
}

test "a school that needs no masts is connected, however tall they may be" with scenarios {
  with_tool(() => {
    limit = each(`"max_mast_m": 6`, `"max_mast_m": 60`)
    without_far_school = next_door.replace(`"name": "Far"`, `"name": "Far", "role": "relay"`)
    run = run_command("-", input: without_far_school.replace(`"max_mast_m": 60`, limit))
    expect run.stdout.starts_with("Schools connected: 1 of 1\nTotal cost: Rs 0,")
    expect run.stdout.contains("15.2 dB")
  })
}

test "a mast that's tall for one school carries another's antenna lower down" with scenarios {
  with_tool(() => {
    expect run_command("-", input: next_door)
      == CommandResult { exit_code: 0, stdout: next_door_plan }
  })
}

test "no antenna is to be fixed for a relay that isn't built" with scenarios {
  with_tool(() => {
    with_relay = next_door.replace(`"name": "Next door"`, `"name": "Next door", "role": "relay"`)
    run = run_command("-", input: with_relay.replace(`"ground_m": 133`, `"ground_m": 100`))
    expect run.stdout.starts_with("Schools connected: 1 of 1\nTotal cost: Rs 0,")
    expect not run.stdout.contains("Antennas to fix")
  })
}

test "a relay that saves nothing isn't built" with scenarios {
  with_tool(() => {
    expect run_command("-", input: tied_relay)
      == CommandResult { exit_code: 0, stdout: tied_relay_plan }
  })
}

test "a relay that saves one rupee is built" with scenarios {
  with_tool(() => {
    expect run_command("-", input: tied_relay.replace(`"setup_cost": 7500`, `"setup_cost": 7499`))
      == CommandResult { exit_code: 0, stdout: cheaper_relay_plan }
  })
}

test "one relay is chosen over two that cost as much together" with scenarios {
  with_tool(() => {
    expect run_command("-", input: two_routes)
      == CommandResult { exit_code: 0, stdout: two_routes_plan }
  })
}

test "a wood keeps its name between its surveyed points" with scenarios {
  with_tool(() => {
    expect run_command("-", input: woods) == CommandResult { exit_code: 0, stdout: woods_plan }
  })
}

test "a link that's governed by ground goes on to its tightest ridge or tree" with scenarios {
  with_tool(() => {
    expect run_command("-", input: deep_valleys)
      == CommandResult { exit_code: 0, stdout: deep_valleys_plan }
    expect run_command("-", input: canal_bank)
      == CommandResult { exit_code: 1, stdout: canal_bank_plan }
  })
}

test "a bare hilltop needs a mast, even if its profile starts lower down" with scenarios {
  with_tool(() => {
    expect run_command("-", input: low_end) == CommandResult { exit_code: 0, stdout: low_end_plan }
  })
}

test "trees at a profile's low end stand on the site's ground" with scenarios {
  with_tool(() => {
    expect run_command("-", input: under_trees)
      == CommandResult { exit_code: 1, stdout: under_trees_plan }
  })
}

test "a profile's high end stays where it is, and so does the antenna" with scenarios {
  with_tool(() => {
    expect run_command("-", input: low_end.replace("904.5", "905.5"))
      == CommandResult { exit_code: 0, stdout: high_end_plan }
  })
}

test "three schools at the end of a long line get the cheapest possible plan" with scenarios {
  with_tool(() => {
    expect run_command("-", input: long_line)
      == CommandResult { exit_code: 0, stdout: long_line_plan }
  })
}

test "six districts that share only the source get the cheapest possible plan" with scenarios {
  with_tool(() => {
    expect run_command("-", input: six_districts)
      == CommandResult { exit_code: 0, stdout: six_districts_plan }
  })
}

test "with no limit on hops, the cheapest plan is a long chain" with scenarios {
  with_tool(() => {
    expect run_command("-", input: chain) == CommandResult { exit_code: 0, stdout: chain_plan }
  })
}

test "taller masts bring every school within the survey's limit on hops" with scenarios {
  with_tool(() => {
    expect run_command("-", input: chain.replace(`"radios"`, `"max_hops": 2, "radios"`))
      == CommandResult { exit_code: 0, stdout: chain_in_two_hops_plan }
  })
}

test "--max-hops replaces the survey's limit, but not a school's own" with scenarios {
  with_tool(() => {
    limited = chain
      .replace(`"radios"`, `"max_hops": 4, "radios"`)
      .replace(`"name": "Mala HS"`, `"name": "Mala HS", "max_hops": 2`)
    expect run_command("--max-hops 1 -", input: limited)
      == CommandResult { exit_code: 0, stdout: chain_in_one_hop_plan }
  })
}

test "a relay is built just to shorten a chain" with scenarios {
  with_tool(() => {
    expect run_command("-", input: shortening_relay)
      == CommandResult { exit_code: 0, stdout: shortening_relay_plan }
  })
}

test "a school that can't be within its limit is unreachable, and carries no other" with scenarios {
  with_tool(() => {
    expect run_command("-", input: too_far) == CommandResult { exit_code: 1, stdout: too_far_plan }
    expect run_command("-", input: long_way_round)
      == CommandResult { exit_code: 1, stdout: long_way_round_plan }
  })
}

test "a limit that's out of range or on a relay gives exit code 2, and says where" with scenarios {
  with_tool(() => {
    expect run_command("-", input: limited_relay) == CommandResult {
      exit_code: 2,
      stderr: "masts: \"sites[2].max_hops\": only a school can have a limit on hops\n",
    }

    at_zero =
      limited_relay.replace(`, "max_hops": 2`, "").replace(`"radios"`, `"max_hops": 0, "radios"`)
    expect run_command(each("-", "--max-hops 3 -"), input: at_zero)
      == CommandResult { exit_code: 2, stderr: "masts: line 4: \"max_hops\": must be 1 to 10000\n" }
    expect run_command("--max-hops {each(0, 10_001)} valley.json") == CommandResult {
      exit_code: 2,
      stderr: "masts: --max-hops must be 1 to 10000 (see --help)\n",
    }
  })
}

test "a standing mast is kept whole, and only its site's setup is paid for" with scenarios {
  with_tool(() => {
    expect run_command("-", input: standing_source)
      == CommandResult { exit_code: 0, stdout: standing_source_plan }
  })
}

test "raising a standing mast costs the difference in price" with scenarios {
  with_tool(() => {
    expect run_command("-", input: raised_mast)
      == CommandResult { exit_code: 0, stdout: raised_mast_plan }
  })
}

test "a relay's standing mast is used only if it helps" with scenarios {
  with_tool(() => {
    expect run_command("-", input: standing_relays)
      == CommandResult { exit_code: 0, stdout: standing_relays_plan }
  })
}

test "an unreachable school's standing mast costs nothing" with scenarios {
  with_tool(() => {
    expect run_command("-", input: standing_unreachable)
      == CommandResult { exit_code: 1, stdout: standing_unreachable_plan }
  })
}

test "a plan has no column for new sections if none stand" with scenarios {
  with_tool(() => {
    expect run_command("-", input: nothing_standing)
      == CommandResult { exit_code: 0, stdout: nothing_standing_plan }
  })
}

test "standing masts are raised to keep a limit on hops" with scenarios {
  with_tool(() => {
    expect run_command("--max-hops 1 -", input: standing_in_one_hop)
      == CommandResult { exit_code: 0, stdout: standing_in_one_hop_plan }
  })
}

test "an antenna may come down below the top of a mast that already stands" with scenarios {
  with_tool(() => {
    standing = next_door.replace(`"max_mast_m": 60`, `"max_mast_m": 60, "standing_sections": 10`)
    run = run_command("-", input: standing)
    expect run.stdout.starts_with("Schools connected: 2 of 2\nTotal cost: Rs 0,")
    expect run.stdout.cut_text("Links to build").1 == next_door_plan.cut_text("Links to build").1
  })
}

test "a standing mast that can't be gives exit code 2, and says where" with scenarios {
  with_tool(() => {
    (site, complaint) = each(
      (
        `30, "standing_sections": 5`,
        `"sites[1].standing_sections": is 5, but the price list stops at 4`,
      ),
      (`12, "standing_sections": -1`, `line 9: "sites[1].standing_sections": can't be negative`),
      (
        `8, "standing_sections": 3`,
        `"sites[1].standing_sections": the mast that stands is taller than the site's max_mast_m`,
      ),
    )
    wrong = standing_source
      .replace(`, "standing_sections": 3, "setup_cost": 2000`, "")
      .replace("12}\n", "{site}}\n")
    expect run_command("-", input: wrong)
      == CommandResult { exit_code: 2, stderr: "masts: {complaint}\n" }
  })
}

test "a plan says so if the price list, and not a limit, may have cost a school" with scenarios {
  with_tool(() => {
    run = run_command("-", input: next_door.replace(", 9000, 10000]", "]"))
    expect run.exit_code == 1
    expect run.stdout.lines()[2]
      == "No mast over 48 m was tried: some sites allow more, but the price list stops there."
  })
}

test "a plan says so if the price list stops short, even with every school connected"
    with scenarios {
  with_tool(() => {
    expect run_command("-", input: short_price_list)
      == CommandResult { exit_code: 0, stdout: short_price_list_plan }
  })
}

test "Malayalam names are printed, and control characters aren't" with scenarios {
  with_tool(() => {
    name = "സ്കൂള്\u{200d}"
    run = run_command("-", input: one_link.replace("School", name).replace("Teak", `\u001b[2J`))
    expect run.stdout.contains(name) and not run.stdout.contains("\u{1b}")
  })
}

test "a survey that's missing or wrong gives exit code 2, and no plan" with scenarios {
  with_tool(() => {
    expect run_command("none.json")
      == CommandResult { exit_code: 2, stderr: "masts: \"none.json\": no such file or folder\n" }
    expect run_command("-", input: one_link.replace("source", "relay")) == CommandResult {
      exit_code: 2,
      stderr: "masts: \"sites\": one site needs the role \"source\"\n",
    }

    expect run_command("").exit_code == 2
  })
}

test "a complaint about a radio names it" with scenarios {
  with_tool(() => {
    panel = `"panel": {"frequency_mhz": 5800, "antenna_gain_dbi": 16, "sensitivity_dbm": -83}`
    whole = panel.replace(`"antenna`, `"power_dbm": 17, "antenna`)
    (radios, complaint) = each(
      (panel, `line 6: "radios.panel.power_dbm": is needed`),
      ("{whole},\n{whole}", `line 7: "radios.panel": appears twice`),
    )
    expect run_command("-", input: low_end.replace("-83}", "-83},\n{radios}"))
      == CommandResult { exit_code: 2, stderr: "masts: {complaint}\n" }
  })
}

test "a plan that can't be written gives exit code 3" with scenarios {
  with_tool(() => {
    process = start_command("valley.json")
    process.close_output()
    expect process.wait_for_exit(1m) == 3
  })
}
