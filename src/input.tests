test "comments, blank lines, tabs and Windows line ends are skipped" {
  scenario = parse("\u{feff}# cherries\r\n\r\n  bing\t2 # urgent\r\nbay#3 999999999999999999")
  expect scenario.names == ["bing", "bay#3"]
  expect scenario.tasks == [Task { id: 0, gap: 2 }, Task { id: 1, gap: task.max_number }]
  expect parse("") == Scenario {}
}

test "a bad gap is refused" {
  gap = each("0", "-1", "+1", "2.5", "x", "1000000000000000000", "99999999999999999999999")
  expect parse("a 1\nb {gap}") fails InvalidLine { number: 2, problem: :bad_gap }
}

test "a bad line is refused, with its number" {
  expect parse("\n\na") fails InvalidLine { number: 3, problem: :unknown_form }
  expect parse("a 1 2") fails InvalidLine { number: 1, problem: :unknown_form }
  expect parse("a 2\na 3") fails InvalidLine { number: 2, problem: :repeated_name }
  expect parse("- 2") fails InvalidLine { number: 1, problem: :bad_name }
  expect parse("a\u{1b} 2") fails InvalidLine { number: 1, problem: :bad_name }
  expect parse([0xff, ' ', '2']) fails InvalidLine { number: 1, problem: :not_utf8 }
}

test "arrivals and departures follow the starting tasks" {
  scenario = parse("at 4\nat 0 arrive b 3\nat 7 leave at\nat 7 arrive at 9")
  expect scenario.names == ["at", "b"] and scenario.tasks == [Task { id: 0, gap: 4 }]
  expect scenario.events == [
    Event { slot: 0, change: :arrive(1, 3) },
    Event { slot: 7, change: :leave(0) },
    Event { slot: 7, change: :arrive(0, 9) },
  ]
}

test "a gap can be changed for any name that an earlier line has" {
  expect parse("gap 4\nat 1 leave gap\nat 1 gap gap 9").events[1]
    == Event { slot: 1, change: :change_gap(0, 9) }
}

test "a break may begin at once, and end 20,000 slots later" {
  expect parse("break 4\nat 5 break 5 20005\nat 6 cancel 7 7").events == [
    Event { slot: 5, change: :book(Span { first: 5, last: 20_005 }) },
    Event { slot: 6, change: :cancel(Span { first: 7, last: 7 }) },
  ]
}

fn fault_in(text: Str) -> InvalidLine? {
  _ = parse(text) catch fault { return fault }
  none
}

test "a bad event is refused" {
  (line, problem) = each(
    ("at 4 leave a", Problem.out_of_order),
    ("at -1 leave a", Problem.bad_slot),
    ("at 1000000000000000000 leave a", Problem.bad_slot),
    ("at 5 leave b", Problem.unknown_name),
    ("at 5 leave a\u{200b}", Problem.invisible_name),
    ("at 5 arrive b 0", Problem.bad_gap),
    ("at 5 arrive - 3", Problem.bad_name),
    ("at 5 arrive b", Problem.unknown_form),
    ("at 4 gap a 3", Problem.out_of_order),
    ("at x gap a 3", Problem.bad_slot),
    ("at 5 gap b 3", Problem.unknown_name),
    ("at 5 gap a 0", Problem.bad_gap),
    ("at 5 gap a 1000000000000000000", Problem.bad_gap),
    ("at 5 gap a", Problem.unknown_form),
    ("at 4 break 6 7", Problem.out_of_order),
    ("at 5 break 4 7", Problem.past_break),
    ("at 5 cancel 4 7", Problem.past_break),
    ("at 5 break 7 6", Problem.reversed_break),
    ("at 5 cancel 7 6", Problem.reversed_break),
    ("at 5 break 5 20006", Problem.distant_break),
    ("at 5 cancel 20006 20006", Problem.distant_break),
    ("at 5 break 6 x", Problem.bad_slot),
    ("at 999999999999999999 break 999999999999999999 1000000000000000000", Problem.bad_slot),
    ("at 5 break 6", Problem.unknown_break),
    ("at 5 cancel 6 7 8", Problem.unknown_break),
    ("b 3", Problem.late_task),
  )

  expect fault_in("at 5 arrive a 2\n{line}") == InvalidLine { number: 2, problem }
}

test "a comment doesn't swallow a file whose lines end with CR alone" {
  expect fault_in("# cherries\rbing 2\rrainier 5\r")
    == InvalidLine { number: 1, problem: :odd_line_end }
}

// Unicode ends a line at each of these, so some editor shows it that way.
table LineEnd         | text: Str {
  lf                  | "\n"
  cr_lf               | "\r\n"
  cr                  | "\r"
  vertical_tab        | "\u{b}"
  form_feed           | "\u{c}"
  next_line           | "\u{85}"
  line_separator      | "\u{2028}"
  paragraph_separator | "\u{2029}"
}

data WrittenLine { gap: Gap?, has_comment: Bool, end: LineEnd }
type WrittenLines = List<WrittenLine> where it.size <= 4

test "however its lines end, a file is read in full or else refused" (lines: WrittenLines) {
  var text = ""
  for index, line in lines {
    if line.gap is some(gap) { text.add("c{index} {gap}") }
    if line.has_comment { text.add(" # a note") }
    text.add(line.end.text)
  }

  scenario = parse(text) catch _ {
    expect lines.any(line => line.end is not :lf | :cr_lf)
    return
  }

  expect scenario.tasks.map(task => task.gap) == lines.filter_map(line => line.gap)
}

// The characters that README.md rules out of a name. This list is kept apart from the code's.
const unseen: List<Text> = [
  "\u{feff}",
  "\u{a0}",
  "\u{200b}",
  "\u{200c}",
  "\u{200d}",
  "\u{200e}",
  "\u{200f}",
  "\u{2060}",
]

const every_form: List<Text> = [
  "ab 4", "cd 5 # note", "at 1 arrive ef 6", "at 2 gap ab 3", "at 3 leave cd", "at 4 break 5 6",
  "at 4 cancel 5 5", "# note", "",
]

test "wherever an invisible character falls, it changes nothing or its line is refused" {
  (index, mark) = (each(0..every_form.size), each(unseen))
  line = every_form[index]
  for at in 0..=line.size {
    for count in 1..=2 {
      var lines = copy every_form
      lines[index].insert(at, mark.repeat(count))
      if line[..at].contains("#") or (at == 0 and count == 1 and mark == "\u{feff}") {
        expect parse(lines.join("\n")) == parse(every_form.join("\n"))
      } else {
        expect fault_in(lines.join("\n"))?.number == index + 1
      }
    }
  }
}

test "other names are compared byte for byte" {
  names: List<Text> = [
    "a",
    "A",
    "\u{430}",
    "\u{e9}",
    "e\u{301}",
    "a\u{a1}",
    "a\u{200a}",
    "a\u{2010}",
    "a\u{2061}",
  ]
  expect parse(names.map(name => "{name} 100\n").join("")).names == names
}
