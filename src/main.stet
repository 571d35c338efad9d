// The command: it reads a survey, finds and rechecks the masts, and prints the plan.
import cli
import io
import system
import ./plan { recheck }
import ./report { report, unbuilt_sites }
import ./search { cheapest_masts }
import ./survey { HopLimit }
import ./survey_file

// Finds the cheapest mast heights that connect a survey's schools to their source.
data Options {
  survey: cli.FileOrDash,     // the survey, as JSON, or - for standard input
  time_limit: Duration = 1m,  // stop searching after this long, and give the best plan so far
  max_hops: HopLimit?,        // the limit on hops for schools that don't have their own
}

Options is cli.Cli { survey as "SURVEY" }

const all_connected: u8 = 0
const some_unreachable: u8 = 1
const bad_input: u8 = 2
const output_lost: u8 = 3

fn complain(exit_code: u8, message: Str) -> u8 {
  io.report(exit_code, "masts: {system.unquoted_line(message)}")
}

fn main() -> u8 {
  options = cli.read<Options>("masts") catch e { return cli.report(e) }
  input = io.reader_or_stdin(options.survey.path()).read_all() catch e {
    return complain(bad_input, "{e}")
  }

  survey = survey_file.parse(input, options.max_hops) catch e {
    return complain(bad_input, e.message)
  }

  start = Clock.monotonic()
  outcome = cheapest_masts(survey, deadline => {
    allowed = if deadline is :halfway { options.time_limit / 2 } else { options.time_limit }
    Clock.monotonic() - start >= allowed
  })

  checked = recheck(survey, outcome.masts) catch flaw {
    panic("the search's masts failed their recheck: {flaw.message}")
  }

  io.write_stdout(report(survey, checked, outcome.least)) catch e {
    return complain(output_lost, "the plan wasn't all written: {e}")
  }

  if unbuilt_sites(survey, checked, :school).is_empty() { all_connected } else { some_unreachable }
}
