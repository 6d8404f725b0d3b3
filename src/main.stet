import cli
import io
import system
import ./farm_file
import ./report
import ./search

const work_per_effort = 1_000_000_000

// Memory grows with effort too, to several gigabytes at this limit.
type Effort = Int where 1 <= it <= 1000

// Plans a herd's daily moves between paddocks.
data Options {
  farm: cli.FileOrDash,  // the farm's description, or - for standard input
  effort: Effort = 1,    // do N times as much work before settling for a short plan
}

Options is cli.Cli { farm as "FARM", effort as "--effort N" }

table Exit    | code: u8 {
  whole_plan  | 0
  short_plan  | 1
  bad_input   | 2
  lost_output | 3
}

fn complain(exit: Exit, message: Str) -> u8 {
  io.report(exit.code, "graze: {system.unquoted_line(message)}")
}

fn main() -> u8 {
  // The search is allowed work in proportion to --effort.
  claim before search.find_plan(_, max_work) {
    any cli.read<Options>(_, _, _, _, _) returned options {
      max_work == options.effort * work_per_effort
    }
  }

  // What's reported is the search's outcome, for the farm that was read.
  claim before search.find_plan(farm, _) {
    any farm_file.parse(_) returned parsed { parsed == farm }
  }

  claim before report.text(reported) {
    any search.find_plan(_, _) returned outcome { outcome == reported }
  }

  // Only a whole plan exits with 0.
  claim if result == 0 {
    any search.find_plan(farm, _) returned outcome { outcome.plan.stays.size == farm.dates.size }
  }

  options = cli.read<Options>("graze") catch e { return cli.report(e) }
  bytes = io.reader_or_stdin(options.farm.path()).read_all() catch e {
    return complain(:bad_input, "{e}")
  }

  text = bytes.utf8() else return complain(:bad_input, "the file isn't UTF-8 text")
  farm = farm_file.parse(text) catch e {
    place = if e.line is some(line) { "line {line}: " } else { "" }
    return complain(:bad_input, "{place}{e.message}")
  }

  outcome = search.find_plan(farm, options.effort * work_per_effort)
  io.with_stdout(add => add(report.text(outcome))) catch e {
    return complain(:lost_output, "the output is incomplete: {e.text()}")
  }

  if outcome.ending is :complete { Exit.whole_plan.code } else { Exit.short_plan.code }
}
