// pinwheel plan [FILE]
//
// Reads a yard's tasks, and prints a rotation that visits each of them in time.
import cli
import io
import system
import ./input { Scenario }
import ./planner { Verdict }
import ./report

// Finds an endless rotation that visits each task at least once in every window of its gap.
data Options {
  effort: Size = 10_000_000,  // how much each search may do: positions times tasks
  command: Command,
}

type Command =
  | plan(file: cli.FileOrDash?)  // print the rotation, its spare slots and any refusals

Options is cli.Cli { effort as "--effort N", command as "COMMAND" }

const bad_input: u8 = 2

table exit_code(verdict: Verdict) -> u8 {
  :impossible => 1
  :undecided  => 3
}

fn read_scenario(file: cli.FileOrDash?) -> Scenario {
  input.parse(io.reader_or_stdin(file?.path()).read_all())
}

fn print_plan(scenario: Scenario, effort: Size) -> u8 {
  planned = planner.plan(scenario.tasks, 0, effort) catch refusal {
    io.write_stdout(report.refused_opening(scenario.tasks.size, refusal))
    return exit_code(refusal.verdict())
  }

  io.write_stdout(report.opening(planned, scenario.names))
  0
}

fn main() -> u8 {
  options = cli.read<Options>("pinwheel") catch e { return cli.report(e) }
  :plan(file) = options.command
  scenario = read_scenario(file) catch e {
    message = match e {
      input.InvalidLine(line) => "line {line.number}: {line.problem.message}"
      io.Error(error) => "{error}"
    }

    return io.report(bad_input, "pinwheel: {system.unquoted_line(message)}")
  }

  print_plan(scenario, options.effort) catch e { io.report(101, "pinwheel: output was lost: {e}") }
}
