// pinwheel plan [FILE]
// pinwheel run [FILE] --slots N
//
// Reads a yard's tasks, arrivals, departures, changes of gap and breaks, and prints the rotations
// that visit each task in time, or the visits themselves.
part proofs/main

import cli
import io
import system
import ./break_planner
import ./breaks { Breaks }
import ./changes { Outcome }
import ./dispatcher { Dispatcher }
import ./input { Event, Scenario }
import ./planner { Refusal }
import ./report
import ./rotation
import ./task { Slot, TaskId }
import ./timeline { Timeline }
import ./yard { Yard }

// Finds an endless rotation that visits each task at least once in every window of its gap.
data Options {
  effort: Size = 10_000_000,  // how much rounding and the search may each do: tries times tasks
  command: Command,
}

type Command =
  | plan(file: cli.FileOrDash?)      // print the rotation, its spare slots and any refusals
  | run(file: cli.FileOrDash?, Run)  // print the task to visit in each slot

data Run {
  slots: SlotCount,  // how many slots to dispatch
}

type SlotCount = Int where 0 <= it <= task.max_number

Options is cli.Cli { effort as "--effort N", command as "COMMAND" }
Run is cli.Cli { slots as "--slots N" }

const chunk_bytes = 1 << 16

table Exit    | code: u8 {
  admitted    | 0
  undecided   | 3
  refused     | 1
  bad_input   | 2
  lost_output | 101
  closed_pipe | 141
}

fn exit_for(refusal: Refusal) -> Exit {
  match refusal.verdict() {
    :impossible => :refused
    :undecided => :undecided
  }
}

// A definite refusal outranks an undecided one, whichever came first.
fn Exit.after(self, outcome: Outcome) -> Exit {
  :refused(objection) = outcome else return self
  match objection {
    :no_room(refusal) if self != :refused => exit_for(refusal)
    :no_room(_) | :already_there => :refused
  }
}

type Unreadable { message: Text }

fn read_scenario(file: cli.FileOrDash?) -> Scenario {
  claim if succeeds { result.is_valid() }

  text = io.reader_or_stdin(file?.path()).read_all() catch e { fail Unreadable { message: "{e}" } }
  input.parse(text) catch line {
    fail Unreadable { message: "line {line.number}: {line.problem.message}" }
  }
}

fn print_plan(scenario: Scenario, effort: Size) -> Exit {
  proved require scenario.is_valid()
  claim before planner.plan(_, _, allowed) { allowed == effort }
  claim before break_planner.plan(_, _, _, allowed) { allowed == effort }

  names = scenario.names
  var (yard, method) = Yard.open(scenario.tasks, effort) catch refusal {
    io.write_stdout(report.refused_opening(scenario.tasks.size, refusal))
    return exit_for(refusal)
  }

  io.write_stdout(report.opening(yard, method, names))
  var exit = Exit.admitted, is_table_current = true
  for at, event in scenario.events {
    // No change comes before the schedule that it's made to.
    invariant yard.schedule.timeline.start <= if at == 0 { 0 } else { scenario.events[at - 1].slot }

    outcome = changes.make(edit yard, event, effort)
    io.write_stdout(report.change(event, outcome, yard, names))
    exit = exit.after(outcome)
    is_table_current = match outcome {
      :replanned(_) => true
      :amended(_) => false
      :refused(_) | :no_such_task(_) | :no_such_break(_) => is_table_current
    }
  }

  if not is_table_current { io.write_stdout(report.closing(yard, names)) }
  exit
}

// Standard output has only the visits, so refusals go to standard error.
fn dispatch(scenario: Scenario, effort: Size, slots: SlotCount) -> Exit {
  proved require scenario.is_valid()
  claim before planner.plan(_, _, allowed) { allowed == effort }
  claim before break_planner.plan(_, _, _, allowed) { allowed == effort }
  claim never uses Stdout except [run_yard]
  claim run_yard.calls.size <= 1 and (Yard.open failed _ or run_yard called)
  claim before run_yard(opened, given, allowed, count) {
    opened.schedule.tasks == scenario.tasks
      and given == scenario
      and allowed == effort
      and count == slots
  }

  claim never panics except [rotation.distance_of, "deep recursion"]

  var (yard, _) = Yard.open(scenario.tasks, effort) catch refusal {
    io.print_error(report.refused_opening(scenario.tasks.size, refusal).trim_end())
    return exit_for(refusal)
  }

  run_yard(edit yard, scenario, effort, slots)
}

// Makes each change in its slot, and prints the visits in between.
fn run_yard(edit yard: Yard, scenario: Scenario, effort: Size, slots: SlotCount) -> Exit {
  proved require scenario.is_valid() and yard.schedule.timeline.start == 0
  proved require every task in yard.schedule.tasks { task.id < scenario.names.size }
  claim never panics except [rotation.distance_of, "deep recursion"]

  // The output is the yard's own history, which is what its claims are about, and nothing else.
  claim if succeeds {
    io.printed() == history_lines(yard, 0, slots, scenario.names)
  }

  // That yard has had each change once, in the file's order, and no other.
  claim if succeeds {
    identical(yard, after_changes(old yard, scenario.events, effort, slots))
  }

  // Said without `after_changes`: no change is left out, and none is made up.
  claim if succeeds {
    every event in scenario.events { event.slot >= slots or was_made(event) }
  }

  claim before Yard.arrive(_, slot, id, gap, _) {
    scenario.events.has(Event { slot, change: :arrive(id, gap) })
  }

  claim before Yard.leave(_, slot, id) { scenario.events.has(Event { slot, change: :leave(id) }) }
  claim before Yard.change_gap(_, slot, id, gap, _) {
    scenario.events.has(Event { slot, change: :change_gap(id, gap) })
  }

  claim before Yard.book(_, slot, span, _) {
    scenario.events.has(Event { slot, change: :book(span) })
  }

  claim before Yard.cancel(_, slot, span) {
    scenario.events.has(Event { slot, change: :cancel(span) })
  }

  names = scenario.names
  var exit = Exit.admitted, now: Slot = 0
  for at, event in scenario.events {
    invariant every task in yard.schedule.tasks { task.id < names.size }
    invariant yard.schedule.timeline.start <= now
    invariant io.printed() == history_lines(yard, 0, now, names)
    invariant every done in scenario.events[..at] { was_made(done) }
    invariant identical(
      after_changes(yard, scenario.events[at..], effort, slots),
      after_changes(old yard, scenario.events, effort, slots),
    )

    if event.slot >= slots { break }
    print_visits(yard.schedule.timeline, yard.breaks, now, event.slot, names)
    proof history_goes_on(yard, now, event.slot, names)
    now = event.slot
    spec before = yard
    outcome = changes.make(edit yard, event, effort)
    exit = exit.after(outcome)
    if outcome is :refused(objection) {
      io.print_error(report.refused_change(event, objection, names).trim_end())
    }

    proof history_is_unchanged(before, yard, now, names)
  }

  print_visits(yard.schedule.timeline, yard.breaks, now, slots, names)
  proof history_goes_on(yard, now, slots, names)
  exit
}

spec fn after_changes(yard: Yard, events: [Event], effort: Size, end: Int) -> Yard {
  decreases events.size

  event = events.first() else return yard
  if not (yard.schedule.timeline.start <= event.slot < end and event.is_in_reach()) { return yard }
  after_changes(after_change(yard, event, effort), events[1..], effort, end)
}

// Only the claims call this. A spec function can't call the yard's methods itself.
fn after_change(yard: Yard, event: Event, effort: Size) -> Yard {
  require event.slot >= yard.schedule.timeline.start
  require event.is_in_reach()

  var next = yard
  match event.change {
    :arrive(id, gap) => _ = next.arrive(event.slot, id, gap, effort)
    :leave(id) => _ = next.leave(event.slot, id)
    :change_gap(id, gap) => _ = next.change_gap(event.slot, id, gap, effort)
    :book(span) => _ = next.book(event.slot, span, effort)
    :cancel(span) => _ = next.cancel(event.slot, span)
  }

  next
}

spec fn was_made(event: Event) -> Bool {
  match event.change {
    :arrive(id, gap) => any Yard.arrive(_, slot, named, asked, _) returned _ {
      slot == event.slot and named == id and asked == gap
    }
    :leave(id) => any Yard.leave(_, slot, named) returned _ { slot == event.slot and named == id }
    :change_gap(id, gap) => any Yard.change_gap(_, slot, named, asked, _) returned _ {
      slot == event.slot and named == id and asked == gap
    }
    :book(span) => any Yard.book(_, slot, asked, _) returned _ {
      slot == event.slot and asked == span
    }
    :cancel(span) => any Yard.cancel(_, slot, asked) returned _ {
      slot == event.slot and asked == span
    }
  }
}

spec fn history_lines(yard: Yard, start: Int, end: Int, names: [Text]) -> [u8] {
  decreases end - start

  if end <= start { return [] }
  history_lines(yard, start, end - 1, names)
    + visit_line(end - 1, yard.owner(end - 1), yard.breaks.has(end - 1), names)
}

spec fn visit_line(slot: Int, visit: TaskId?, is_break: Bool, names: [Text]) -> [u8] {
  name: [u8] = if visit is some(id) and id < names.size {
    names[id].bytes
  } else if is_break {
    "#break".bytes
  } else {
    ['-']
  }

  signed_decimal(slot) + [' '] + name + ['\n']
}

// Prints a line for each slot from `start` until just before `end`.
fn print_visits(timeline: Timeline, booked: Breaks, start: Slot, end: Slot, names: [Text]) {
  proved require booked.start <= timeline.start <= start and end <= task.max_number
  proved require timeline.rotation.origin <= timeline.rotation_start()
  proved require every slot: Int {
    if timeline.owner(slot) is some(id) { id < names.size }
  }

  claim never panics
  claim if succeeds {
    io.printed() == timeline_lines(timeline, booked, start, end, names)
  }

  var dispatcher = Dispatcher.new(timeline, start), chunk = List<u8>()
  while dispatcher.slot < end {
    invariant dispatcher.timeline == timeline and start <= dispatcher.slot <= max(start, end)
    invariant io.printed() is some(out)
      and out + chunk == timeline_lines(timeline, booked, start, dispatcher.slot, names)
    invariant dispatcher.slot < end or chunk.is_empty()

    spec earlier = chunk
    slot = dispatcher.slot
    chunk.extend_number(slot, 10)
    chunk.push(' ')
    chunk.extend(report.name_of(dispatcher.next(), slot, booked, names))
    chunk.push('\n')
    prove chunk == earlier + visit_line(slot, timeline.owner(slot), booked.has(slot), names)
    if chunk.size >= chunk_bytes or dispatcher.slot == end {
      io.write_stdout(chunk)
      chunk.clear()
    }
  }
}

fn execute(options: Options) -> Exit {
  match options.command {
    :plan(file) => print_plan(read_scenario(file), options.effort)
    :run(file, run) => dispatch(read_scenario(file), options.effort, run.slots)
  }
}

fn main() -> u8 {
  options = cli.read<Options>("pinwheel") catch e { return cli.report(e) }
  execute(options).code catch e {
    match e {
      Unreadable(bad) =>
        io.report(Exit.bad_input.code, "pinwheel: {system.unquoted_line(bad.message)}")
      io.Error(error) if error.reason is :closed => Exit.closed_pipe.code
      io.Error(error) => io.report(Exit.lost_output.code, "pinwheel: output was lost: {error}")
    }
  }
}
