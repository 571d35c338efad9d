import server/scenarios { CommandResult, run_command, start_command }

const valley: Str = embed "../examples/valley.json"
const valley_plan: Str = embed "../examples/valley.txt"
const one_link: Str = embed "../test/one-link.json"
const next_door: Str = embed "../test/next-door.json"
const next_door_plan: Str = embed "../test/next-door.txt"
const tied_relay: Str = embed "../test/tied-relay.json"
const tied_relay_plan: Str = embed "../test/tied-relay.txt"
const cheaper_relay_plan: Str = embed "../test/cheaper-relay.txt"
const two_routes: Str = embed "../test/two-routes.json"
const two_routes_plan: Str = embed "../test/two-routes.txt"
const woods: Str = embed "../test/woods.json"
const woods_plan: Str = embed "../test/woods.txt"
const deep_valleys: Str = embed "../test/deep-valleys.json"
const deep_valleys_plan: Str = embed "../test/deep-valleys.txt"
const canal_bank: Str = embed "../test/canal-bank.json"
const canal_bank_plan: Str = embed "../test/canal-bank.txt"

fn with_tool(scene: fn()) {
  scenarios.run(main, autostart: false, files: [("valley.json", valley)], scene)
}

test "an unreachable school gives exit code 1, with the plan for the rest" with scenarios {
  with_tool(() => {
    expect run_command("valley.json") == CommandResult { exit_code: 1, stdout: valley_plan }
  })
}

test "a survey on standard input whose schools all connect gives exit code 0" with scenarios {
  with_tool(() => {
    run = run_command("-", input: one_link.replace(`"trees_m": 12`, `"trees_m": 8`))
    expect run.exit_code == 0 and run.stdout.starts_with("Schools connected: 1 of 1\n")
  })
}

test "a school that needs no masts is connected, however tall they may be" with scenarios {
  with_tool(() => {
    limit = each(`"max_mast_m": 6`, `"max_mast_m": 60`)
    without_far_school = next_door.replace(`"name": "Far"`, `"name": "Far", "role": "relay"`)
    run = run_command("-", input: without_far_school.replace(`"max_mast_m": 60`, limit))
    expect run.stdout.starts_with("Schools connected: 1 of 1\nTotal cost: Rs 0,")
    expect run.stdout.contains("15.2 dB")
  })
}

test "a mast that's tall for one school carries another's antenna lower down" with scenarios {
  with_tool(() => {
    expect run_command("-", input: next_door)
      == CommandResult { exit_code: 0, stdout: next_door_plan }
  })
}

test "no antenna is to be fixed for a relay that isn't built" with scenarios {
  with_tool(() => {
    with_relay = next_door.replace(`"name": "Next door"`, `"name": "Next door", "role": "relay"`)
    run = run_command("-", input: with_relay.replace(`"ground_m": 133`, `"ground_m": 100`))
    expect run.stdout.starts_with("Schools connected: 1 of 1\nTotal cost: Rs 0,")
    expect not run.stdout.contains("Antennas to fix")
  })
}

test "a relay that saves nothing isn't built" with scenarios {
  with_tool(() => {
    expect run_command("-", input: tied_relay)
      == CommandResult { exit_code: 0, stdout: tied_relay_plan }
  })
}

test "a relay that saves one rupee is built" with scenarios {
  with_tool(() => {
    expect run_command("-", input: tied_relay.replace(`"setup_cost": 7500`, `"setup_cost": 7499`))
      == CommandResult { exit_code: 0, stdout: cheaper_relay_plan }
  })
}

test "one relay is chosen over two that cost as much together" with scenarios {
  with_tool(() => {
    expect run_command("-", input: two_routes)
      == CommandResult { exit_code: 0, stdout: two_routes_plan }
  })
}

test "a wood keeps its name between its surveyed points" with scenarios {
  with_tool(() => {
    expect run_command("-", input: woods) == CommandResult { exit_code: 0, stdout: woods_plan }
  })
}

test "a link that's governed by ground goes on to its tightest ridge or tree" with scenarios {
  with_tool(() => {
    expect run_command("-", input: deep_valleys)
      == CommandResult { exit_code: 0, stdout: deep_valleys_plan }
    expect run_command("-", input: canal_bank)
      == CommandResult { exit_code: 1, stdout: canal_bank_plan }
  })
}

test "a plan says so if the price list, and not a limit, may have cost a school" with scenarios {
  with_tool(() => {
    run = run_command("-", input: next_door.replace(", 9000, 10000]", "]"))
    expect run.exit_code == 1
    expect run.stdout.lines()[2]
      == "No mast over 48 m was tried: some sites allow more, but the price list stops there."
  })
}

test "Malayalam names are printed, and control characters aren't" with scenarios {
  with_tool(() => {
    name = "സ്കൂള്\u{200d}"
    run = run_command("-", input: one_link.replace("School", name).replace("Teak", `\u001b[2J`))
    expect run.stdout.contains(name) and not run.stdout.contains("\u{1b}")
  })
}

test "a survey that's missing or wrong gives exit code 2, and no plan" with scenarios {
  with_tool(() => {
    expect run_command("none.json")
      == CommandResult { exit_code: 2, stderr: "masts: \"none.json\": no such file or folder\n" }
    expect run_command("-", input: one_link.replace("source", "relay")) == CommandResult {
      exit_code: 2,
      stderr: "masts: \"sites\": one site needs the role \"source\"\n",
    }

    expect run_command("").exit_code == 2
  })
}

test "a plan that can't be written gives exit code 3" with scenarios {
  with_tool(() => {
    process = start_command("valley.json")
    process.close_output()
    expect process.wait_for_exit(1m) == 3
  })
}
