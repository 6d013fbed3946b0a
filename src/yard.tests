import ./model { fresh_tasks }

fn yard_of(gaps: [Int]) -> Yard { Yard.open(fresh_tasks(gaps), 100_000).0 }

fn Yard.visits(self, from: Slot, count: Size) -> Text {
  List
    .filled_by(count, offset => @schedule.timeline.visit_at(from + offset))
    .map(visit => if visit is some(id) { "{id}" } else { "-" })
    .join("")
}

test "a task that leaves frees its slots, and moves nobody else" {
  var yard = yard_of([2, 4, 8])
  expect yard.visits(5, 11) == "0102010-010"
  expect yard.leave(5, 1)
  expect yard.visits(5, 11) == "0-020-0-0-0"
  expect not yard.leave(6, 1)
  expect yard.leave(6, 0) and yard.leave(6, 2) and yard.visits(6, 4) == "----"
}
