import server/scenarios { CommandResult, run_command, start_command }

const valley: Str = embed "../examples/valley.json"
const valley_plan: Str = embed "../examples/valley.txt"
const one_link: Str = embed "../test/one-link.json"

fn with_tool(scene: fn()) {
  scenarios.run(main, autostart: false, files: [("valley.json", valley)], scene)
}

test "an unreachable school gives exit code 1, with the plan for the rest" with scenarios {
  with_tool(() => {
    expect run_command("valley.json") == CommandResult { exit_code: 1, stdout: valley_plan }
  })
}

test "a survey on standard input whose schools all connect gives exit code 0" with scenarios {
  with_tool(() => {
    run = run_command("-", input: one_link.replace(`"trees_m": 12`, `"trees_m": 8`))
    expect run.exit_code == 0 and run.stdout.starts_with("Schools connected: 1 of 1\n")
  })
}

test "Malayalam names are printed, and control characters aren't" with scenarios {
  with_tool(() => {
    name = "സ്കൂള്\u{200d}"
    run = run_command("-", input: one_link.replace("School", name).replace("Teak", `\u001b[2J`))
    expect run.stdout.contains(name) and not run.stdout.contains("\u{1b}")
  })
}

test "a survey that's missing or wrong gives exit code 2, and no plan" with scenarios {
  with_tool(() => {
    expect run_command("none.json")
      == CommandResult { exit_code: 2, stderr: "masts: \"none.json\": no such file or folder\n" }
    expect run_command("-", input: one_link.replace("source", "relay")) == CommandResult {
      exit_code: 2,
      stderr: "masts: \"sites\": one site needs the role \"source\"\n",
    }

    expect run_command("").exit_code == 2
  })
}

test "a plan that can't be written gives exit code 3" with scenarios {
  with_tool(() => {
    process = start_command("valley.json")
    process.close_output()
    expect process.wait_for_exit(1m) == 3
  })
}
