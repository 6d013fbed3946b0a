test "comments, blank lines, tabs and Windows line ends are skipped" {
  scenario = parse("\u{feff}# cherries\r\n\r\n  bing\t2 # urgent\r\nbay#3 999999999999999999")
  expect scenario.names == ["bing", "bay#3"]
  expect scenario.tasks == [Task { id: 0, gap: 2 }, Task { id: 1, gap: task.max_number }]
  expect parse("") == Scenario {}
}

test "a bad gap is refused" {
  gap = each("0", "-1", "+1", "2.5", "x", "1000000000000000000", "99999999999999999999999")
  expect parse("a 1\nb {gap}") fails InvalidLine { number: 2, problem: :bad_gap }
}

test "a bad line is refused, with its number" {
  expect parse("\n\na") fails InvalidLine { number: 3, problem: :unknown_form }
  expect parse("a 1 2") fails InvalidLine { number: 1, problem: :unknown_form }
  expect parse("a 2\na 3") fails InvalidLine { number: 2, problem: :repeated_name }
  expect parse("- 2") fails InvalidLine { number: 1, problem: :bad_name }
  expect parse("a\u{1b} 2") fails InvalidLine { number: 1, problem: :bad_name }
  expect parse([0xff, ' ', '2']) fails InvalidLine { number: 1, problem: :not_utf8 }
}
