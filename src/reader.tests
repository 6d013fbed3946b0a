// Follows a printed plan as a person would, by its words alone, to say what `run` has to print.
// It also checks that the plan agrees with itself.

data Row { name: Text, period: Int, first: Int }

// A container's gap holds from `from` until just before `until`.
pub data Stay { name: Text, gap: Int, from: Int, until: Int }

pub data Reading { visits: List<Text> = [], stays: List<Stay> = [] }

// What the plan says about a rotation, besides its tasks' rows.
data Summary {
  start: Int,
  length: Int,
  spare_count: Int,
  order: List<Text> = [],
  spare_rows: List<Row> = [],
}

type Reader {
  reading: Reading = Reading {},
  rows: List<Row> = [],
  lead_in: Map<Int, Text> = Map(),
  resting: Set<Int> = Set(),
  summary: Summary? = none,
}

fn number(word: Str) -> Int {
  word.trim_chars(ascii_set(":),")).to_int() else panic("not a number")
}

// The word is such as 4-7, or just 4.
fn slots_in(word: Str) -> List<Int> {
  (first, last) = word.cut('-')
  List.filled_by(number(last else first) + 1 - number(first), offset => number(first) + offset)
}

// No event in the plan may come after `end`.
pub fn follow(plan: Str, end: Int) -> Reading {
  var reader = Reader {}, is_opening = true
  for index, line in plan.lines() {
    words = line.words().list()
    if not line.starts_with(" ") { reader.check_summary() }
    if words[0] == "slot" { reader.advance(number(words[1])) }
    if index > 0 and not line.starts_with(" ") { is_opening = false }
    match words[..] {
      ["slot", now, name, "(gap", gap, "admitted,", ..] => {
        reader.reading.stays.push(Stay { name, gap: number(gap), from: number(now), until: end })
        if words[7] == "spare" {
          reader.add_spare_slots(name, words[9..])
        } else {
          reader.forget_table()
        }
      }
      ["slot", now, name, "(gap", gap, "changed,", _, how, ..] => {
        reader.change_gap(name, number(gap), number(now), end)
        if how == "spare" {
          reader.forget_slots(name)
          reader.add_spare_slots(name, words[9..])
        } else if how != "the" {
          reader.forget_table()
        }
      }
      ["slot", now, name, "left,", _, _, spare, _, _, length, ..] => {
        reader.remove(name, number(now))
        reader.check_spare_count(number(spare), number(length))
      }
      ["slot", _, "break", span, "granted,", "in", how, ..] => {
        reader.resting.extend(slots_in(span))
        if how != "spare" { reader.forget_table() }
      }
      ["slot", _, "break", span, "cancelled"] => {
        for slot in slots_in(span) { _ = reader.resting.swap_remove(slot) }
      }
      ["in", "the", "end:", ..] => reader.forget_table()
      ["lead-in", _, _, start, ..] => for offset, name in words[4..] {
        slot = number(start) + offset
        expect (name == "#break") == reader.resting.has(slot)
        if name != "#break" { reader.lead_in[slot] = name }
      }
      ["rotation", _, _, start, spare, _, _, length, ..] => reader.summary = Summary {
        start: number(start),
        length: number(length),
        spare_count: number(spare),
      }
      ["order:", ..] => {
        edit summary = reader.summary else panic("an order without a rotation")
        for name in words[1..] { summary.order.push(name) }
      }
      ["-", period, ..] => {
        edit summary = reader.summary else panic("spare slots without a rotation")
        for span in words[2..] {
          for slot in slots_in(span) {
            summary.spare_rows.push(Row { name: "-", period: number(period), first: slot })
          }
        }
      }
      ["slot" | "task", ..] => {}
      [name, gap, period, ..] => {
        if is_opening {
          reader.reading.stays.push(Stay { name, gap: number(gap), from: 0, until: end })
        }

        for first in words[3..] {
          reader.rows.push(Row { name, period: number(period), first: number(first) })
        }
      }
      else => panic("an unknown line")
    }
  }

  reader.check_summary()
  reader.advance(end)
  take reader.reading
}

// The words are such as "once in 6 9, then every 8 from slots 15 17".
fn Reader.add_spare_slots(edit self, name: Str, words: [Str]) {
  at = words.find("every") else panic("spare slots that don't repeat")
  if at > 0 {
    expect words[..2] == ["once", "in"] and words[at - 1] == "then"
    for slot in words[2..at - 1] { @lead_in[number(slot)] = name }
  }

  firsts = words[at + 4..].map(number)
  expect firsts.is_sorted() and words[at + 3] == if firsts.size == 1 { "slot" } else { "slots" }
  for first in firsts {
    @rows.push(Row { name, period: number(words[at + 1]), first })
  }
}

fn names_in(rows: [Row], slot: Int) -> List<Text> {
  rows
    .filter(row => slot >= row.first and (slot - row.first) % row.period == 0)
    .map(row => row.name)
}

// Each slot is in just one row, a task's or a spare one, and the order says the same.
fn Reader.check_summary(edit self) {
  summary = @summary.take() else return
  @check_spare_count(summary.spare_count, summary.length)
  expect summary.order.size == if summary.length <= 100 { summary.length } else { 0 }
  expect @resting.all(slot => slot < summary.start)
  rows = @rows + summary.spare_rows
  for offset in 0..summary.length {
    names = names_in(rows, summary.start + offset)
    expect names.size == 1
    if summary.order.get(offset) is some(name) { expect name == names[0] }
  }
}

fn Reader.check_spare_count(self, spare_count: Int, length: Int) {
  expect @rows.all(row => length % row.period == 0)
  expect spare_count == length - @rows.sum(row => length / row.period)
}

fn Reader.forget_table(edit self) {
  @rows.clear()
  @lead_in.clear()
}

fn Reader.forget_slots(edit self, name: Str) {
  @rows.retain(row => row.name != name)
  @lead_in.retain((_, visited) => visited != name)
}

// A longer gap takes over a shorter one's windows, even those that have begun. A shorter one only
// adds to what was promised.
fn Reader.change_gap(edit self, name: Str, gap: Int, now: Int, end: Int) {
  var from = now
  for edit stay in @reading.stays {
    if stay.name == name and stay.until == end and stay.gap < gap {
      (from, stay.until) = (min(from, stay.from), now)
    }
  }

  @reading.stays.push(Stay { name, gap, from, until: end })
}

fn Reader.remove(edit self, name: Str, now: Int) {
  @forget_slots(name)
  for edit stay in @reading.stays {
    if stay.name == name { stay.until = min(stay.until, now) }
  }
}

fn Reader.advance(edit self, end: Int) {
  for slot in @reading.visits.size..end {
    var names = names_in(@rows, slot)
    if @lead_in.get(slot) is some(name) and name != "-" { names.push(name) }
    if @resting.has(slot) { names.push("#break") }
    if names.size > 1 { panic("the plan has two visits in one slot") }
    @reading.visits.push(names.first() else "-")
  }
}
