// Follows a printed plan as a person would, by its words alone, to say what `run` has to print.

data Row { name: Text, period: Int, first: Int }

// A container's gap holds from `from` until just before `until`.
pub data Stay { name: Text, gap: Int, from: Int, until: Int }

pub data Reading { visits: List<Text> = [], stays: List<Stay> = [] }

type Reader { reading: Reading = Reading {}, rows: List<Row> = [], lead_in: Map<Int, Text> = Map() }

fn number(word: Str) -> Int {
  word.trim_chars(ascii_set(":)")).to_int() else panic("not a number")
}

// No event in the plan may come after `end`.
pub fn follow(plan: Str, end: Int) -> Reading {
  var reader = Reader {}, is_opening = true
  for index, line in plan.lines() {
    words = line.words().list()
    if words[0] == "slot" { reader.advance(number(words[1])) }
    if index > 0 and not line.starts_with(" ") { is_opening = false }
    match words[..] {
      ["slot", now, name, "(gap", gap, "admitted,", ..] => {
        reader.reading.stays.push(Stay { name, gap: number(gap), from: number(now), until: end })
        if words[6] == "in" {
          reader.rows.push(Row { name, period: number(words[10]), first: number(words[13]) })
        } else {
          reader.forget_table()
        }
      }
      ["slot", now, name, "left,", ..] => reader.remove(name, number(now))
      ["in", "the", "end:", ..] => reader.forget_table()
      ["lead-in", _, _, start, ..] => for offset, name in words[4..] {
        reader.lead_in[number(start) + offset] = name
      }
      ["slot" | "rotation" | "order:" | "task" | "-", ..] => {}
      [name, gap, period, ..] => {
        if is_opening {
          reader.reading.stays.push(Stay { name, gap: number(gap), from: 0, until: end })
        }

        for first in words[3..] {
          reader.rows.push(Row { name, period: number(period), first: number(first) })
        }
      }
      else => panic("an unknown line")
    }
  }

  reader.advance(end)
  take reader.reading
}

fn Reader.forget_table(edit self) {
  @rows.clear()
  @lead_in.clear()
}

fn Reader.remove(edit self, name: Str, now: Int) {
  @rows.retain(row => row.name != name)
  @lead_in.retain((_, visited) => visited != name)
  for edit stay in @reading.stays {
    if stay.name == name { stay.until = min(stay.until, now) }
  }
}

fn Reader.advance(edit self, end: Int) {
  for slot in @reading.visits.size..end {
    var names = @rows
      .filter(row => slot >= row.first and (slot - row.first) % row.period == 0)
      .map(row => row.name)
    if @lead_in.get(slot) is some(name) and name != "-" { names.push(name) }
    if names.size > 1 { panic("the plan has two visits in one slot") }
    @reading.visits.push(names.first() else "-")
  }
}
