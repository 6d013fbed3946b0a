// Its latest visit was in slot 0, so the next is due by slot 100.
fn slow_task() -> Task { Task { id: 0, gap: 100, waiting_since: 1 } }

test "a shorter gap is counted from the change, but doesn't put off the visit that's due" {
  expect slow_task().with_gap(50, 10).deadline() == 60
  expect slow_task().with_gap(95, 10).deadline() == 101
  expect slow_task().with_gap(50, 10).with_gap(55, 9).deadline() == 60
}

test "a longer gap is counted from the latest visit" {
  expect slow_task().with_gap(50, 100).deadline() == 101
  expect slow_task().with_gap(50, 200).deadline() == 201
}

test "shortening a gap and lengthening it again gains no time, and loses none" {
  hurried = slow_task().with_gap(50, 10)
  expect hurried.with_gap(51, 100).deadline() == 101
  expect hurried.with_gap(51, 12).deadline() == 60
  expect Task { ..hurried, waiting_since: 56 }.with_gap(57, 100).deadline() == 156
}

type ShortGap = Int where 1 <= it <= 300

test "the gaps that a slot's last one replaces never put off the visit that's due" (
  earlier: List<ShortGap>,
  last: ShortGap,
) {
  now = each(1, 50, 100)
  var changed = slow_task()
  for gap in earlier { changed = changed.with_gap(now, gap) }
  expect changed.with_gap(now, last).deadline() <= slow_task().with_gap(now, last).deadline()
}
