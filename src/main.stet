// pinwheel plan [FILE]
// pinwheel run [FILE] --slots N
//
// Reads a yard's tasks, and prints a rotation that visits each of them in time, or its visits.
import cli
import io
import system
import ./dispatcher { Dispatcher }
import ./input { Scenario }
import ./planner { Verdict }
import ./report
import ./task { Slot }
import ./timeline { Timeline }

// Finds an endless rotation that visits each task at least once in every window of its gap.
data Options {
  effort: Size = 10_000_000,  // how much each search may do: positions times tasks
  command: Command,
}

type Command =
  | plan(file: cli.FileOrDash?)      // print the rotation, its spare slots and any refusals
  | run(file: cli.FileOrDash?, Run)  // print the task to visit in each slot

data Run {
  slots: SlotCount,  // how many slots to dispatch
}

type SlotCount = Int where 0 <= it <= task.max_number

Options is cli.Cli { effort as "--effort N", command as "COMMAND" }
Run is cli.Cli { slots as "--slots N" }

const bad_input: u8 = 2
const lost_output: u8 = 101
const closed_pipe: u8 = 141
const chunk_bytes = 1 << 16

table exit_code(verdict: Verdict) -> u8 {
  :impossible => 1
  :undecided  => 3
}

type Unreadable { message: Text }

fn read_scenario(file: cli.FileOrDash?) -> Scenario {
  text = io.reader_or_stdin(file?.path()).read_all() catch e { fail Unreadable { message: "{e}" } }
  input.parse(text) catch line {
    fail Unreadable { message: "line {line.number}: {line.problem.message}" }
  }
}

fn print_plan(scenario: Scenario, effort: Size) -> u8 {
  planned = planner.plan(scenario.tasks, 0, effort) catch refusal {
    io.write_stdout(report.refused_opening(scenario.tasks.size, refusal))
    return exit_code(refusal.verdict())
  }

  io.write_stdout(report.opening(planned, scenario.names))
  0
}

fn dispatch(scenario: Scenario, effort: Size, slots: SlotCount) -> u8 {
  planned = planner.plan(scenario.tasks, 0, effort) catch refusal {
    io.print_error(report.refused_opening(scenario.tasks.size, refusal).trim_end())
    return exit_code(refusal.verdict())
  }

  print_visits(planned.schedule.timeline, slots, scenario.names)
  0
}

// Prints a line for each slot from the timeline's start until just before `end`.
fn print_visits(timeline: Timeline, end: Slot, names: [Text]) {
  var dispatcher = Dispatcher.new(timeline, timeline.start), chunk = List<u8>()
  while dispatcher.slot < end {
    chunk.extend_number(dispatcher.slot, 10)
    chunk.push(' ')
    chunk.extend(report.name_of(dispatcher.next(), names))
    chunk.push('\n')
    if chunk.size >= chunk_bytes or dispatcher.slot == end {
      io.write_stdout(chunk)
      chunk.clear()
    }
  }
}

fn execute(options: Options) -> u8 {
  match options.command {
    :plan(file) => print_plan(read_scenario(file), options.effort)
    :run(file, run) => dispatch(read_scenario(file), options.effort, run.slots)
  }
}

fn main() -> u8 {
  options = cli.read<Options>("pinwheel") catch e { return cli.report(e) }
  execute(options) catch e {
    match e {
      Unreadable(bad) => io.report(bad_input, "pinwheel: {system.unquoted_line(bad.message)}")
      io.Error(error) if error.reason is :closed => closed_pipe
      io.Error(error) => io.report(lost_output, "pinwheel: output was lost: {error}")
    }
  }
}
