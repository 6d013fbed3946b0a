// Reads a yard's description, which has a line for each task that it starts with, and then one for
// each change. A word that begins with # starts a comment.
//
//     NAME GAP
//     at SLOT arrive NAME GAP
//     at SLOT leave NAME
//     at SLOT gap NAME GAP
//     at SLOT break FIRST LAST
//     at SLOT cancel FIRST LAST
import ./breaks { Span }
import ./task { ChangeSlot, Gap, Task, TaskId }

// This stands for a spare slot in the output, so no task can have it as its name.
pub const spare_name = "-"

// A task's id is its index in `names`.
pub data Scenario { names: List<Text> = [], tasks: List<Task> = [], events: List<Event> = [] }

// The starting tasks each have an id of their own, and the events are in order.
pub spec fn Scenario.is_valid(self) -> Bool {
  @tasks.all_distinct(task => task.id)
    and (every task in @tasks {
      task.id < @names.size and task == Task { id: task.id, gap: task.gap }
    })
    and (every event in @events { event.is_valid(@names.size) })
    and every at, event in @events { at == 0 or @events[at - 1].slot <= event.slot }
}

pub data Event { slot: ChangeSlot, change: Change }

pub type Change =
  | arrive(TaskId, Gap)
  | leave(TaskId)
  | change_gap(TaskId, Gap)
  | book(Span)
  | cancel(Span)

pub spec fn Event.is_valid(self, name_count: Int) -> Bool {
  match @change {
    :arrive(id, _) | :leave(id) | :change_gap(id, _) => id < name_count
    :book(_) | :cancel(_) => @is_in_reach()
  }
}

pub fn Event.is_in_reach(self) -> Bool {
  if @change is :book(span) | :cancel(span) { span.is_in_reach(@slot) } else { true }
}

pub table Problem | message: Str {
  not_utf8        | "the line isn't UTF-8"
  odd_line_end    | "a line must end with LF or CR LF"
  unknown_form
    | "expected NAME GAP, or at SLOT arrive NAME GAP, or at SLOT leave NAME, "
      + "or at SLOT gap NAME GAP, or at SLOT break FIRST LAST, or at SLOT cancel FIRST LAST"
  unknown_break   | "expected at SLOT break FIRST LAST, or at SLOT cancel FIRST LAST"
  bad_name        | "a name can't be - or have control characters"
  invisible_name  | "a name can't have an invisible character or a no-break space"
  bad_gap         | "a gap must be a whole number from 1 up, with at most 18 digits"
  bad_slot        | "a slot must be a whole number from 0 up, with at most 18 digits"
  repeated_name   | "this name is already listed"
  unknown_name    | "no earlier line has this name"
  late_task       | "the starting tasks must come before the arrivals and departures"
  out_of_order    | "this slot is earlier than the one before it"
  past_break      | "a break's first slot can't be before the slot of its line"
  reversed_break  | "a break's last slot can't be before its first"
  distant_break   | "a break's last slot can't be more than 20,000 after the slot of its line"
}

pub data InvalidLine { number: Int, problem: Problem }

type Parser { scenario: Scenario = Scenario {}, ids: Map<Text, TaskId> = Map() }
  claim @scenario.is_valid() and every _, id in @ids { id < @scenario.names.size }

pub fn parse(text: [u8]) -> Scenario {
  claim if succeeds { result.is_valid() }

  var parser = Parser {}, number = 0
  for line in text.split('\n') {
    number += 1
    parser.add_line(line) catch problem { fail InvalidLine { number, problem } }
  }

  take parser.scenario
}

fn Parser.add_line(edit self, line: [u8]) {
  // Joining files can leave a byte-order mark at the start of any line.
  text = (line.utf8() else fail Problem.not_utf8).trim_prefix("\u{feff}").trim()

  // What follows such a break looks like a line of its own, but a comment would hide it.
  if text.chars.any(c => is_line_break(c)) { fail Problem.odd_line_end }

  words = text.words().list()
  match words[..words.find_where(word => word.starts_with("#")) else words.size] {
    [] => {}
    [name, gap] => {
      if not @scenario.events.is_empty() { fail Problem.late_task }
      if @ids.has(name) { fail Problem.repeated_name }
      id = @id_of(name)
      @scenario.tasks.push(Task { id, gap: parse_gap(gap) })
    }
    ["at", slot, "arrive", name, gap] => {
      id = @id_of(name)
      change = Change.arrive(id, parse_gap(gap))
      @add_event(Event { slot: parse_slot(slot), change })
    }
    ["at", slot, "leave", name] => {
      id = @known_id(name)
      @add_event(Event { slot: parse_slot(slot), change: :leave(id) })
    }
    ["at", slot, "gap", name, gap] => {
      id = @known_id(name)
      change = Change.change_gap(id, parse_gap(gap))
      @add_event(Event { slot: parse_slot(slot), change })
    }
    ["at", word, "break", first, last] => {
      slot = parse_slot(word)
      @add_event(Event { slot, change: :book(parse_span(first, last, slot)) })
    }
    ["at", word, "cancel", first, last] => {
      slot = parse_slot(word)
      @add_event(Event { slot, change: :cancel(parse_span(first, last, slot)) })
    }
    ["at", _, "break" | "cancel", ..] => fail Problem.unknown_break
    else => fail Problem.unknown_form
  }
}

fn Parser.add_event(edit self, event: Event) {
  proved require event.is_valid(@scenario.names.size)

  if @scenario.events.last() is some(last) and event.slot < last.slot { fail Problem.out_of_order }
  @scenario.events.push(event)
}

// Gives a name the next id if it's new.
fn Parser.id_of(edit self, name: Str) -> TaskId {
  if @ids.get(name) is some(id) { return id }
  if name == spare_name or name.chars.any(c => c.is_unsafe_to_print()) { fail Problem.bad_name }
  if has_invisible(name) { fail Problem.invisible_name }
  id = TaskId(@scenario.names.size)
  @ids[name] = id
  @scenario.names.push(name)
  id
}

fn Parser.known_id(self, name: Str) -> TaskId {
  if @ids.get(name) is some(id) { return id }
  fail if has_invisible(name) { Problem.invisible_name } else { Problem.unknown_name }
}

// With one of these, a name would look like another.
fn has_invisible(name: Str) -> Bool {
  name.chars.any(c => c is '\u{feff}' | '\u{a0}' | '\u{200b}'..='\u{200f}' | '\u{2060}')
}

fn is_line_break(c: Char) -> Bool { c is '\n'..='\r' | '\u{85}' | '\u{2028}' | '\u{2029}' }

fn parse_slot(word: Str) -> ChangeSlot {
  number = word.parse_digits(10) else fail Problem.bad_slot
  ChangeSlot.of(number) else fail Problem.bad_slot
}

fn parse_span(first: Str, last: Str, now: ChangeSlot) -> Span {
  claim if succeeds { result.is_in_reach(now) }

  span = Span { first: parse_slot(first), last: parse_slot(last) }
  if span.first < now { fail Problem.past_break }
  if span.last < span.first { fail Problem.reversed_break }
  if span.last - now > breaks.longest_notice { fail Problem.distant_break }
  span
}

fn parse_gap(word: Str) -> Gap {
  number = word.parse_digits(10) else fail Problem.bad_gap
  Gap.of(number) else fail Problem.bad_gap
}
