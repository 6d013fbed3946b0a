import ./rotation { Beat }

// From slot 10, task 1 is visited like this: 1 - | 1 - - 1 - | 1 - - 1 - | …
fn sample() -> Timeline {
  beats = [Beat { task: 1, first: 12, period: 5 }, Beat { task: 1, first: 15, period: 5 }]
  Timeline { start: 10, lead_in: [1, none], rotation: Rotation.new(12, 5, beats) }
}

fn route() -> Route { Route { lead_in: [10], visits: [12, 15], period: 5 } }

test "a true route that's always in time is kept" {
  expect sample().keeps(Task { id: 1, gap: 3, waiting_since: 8 }, route())
}

test "a wait that began before the timeline counts" {
  expect not sample().keeps(Task { id: 1, gap: 3, waiting_since: 7 }, route())
}

test "a wait inside the rotation counts" {
  expect not sample().keeps(Task { id: 1, gap: 2, waiting_since: 10 }, route())
}

test "the wait across the rotation's end counts" {
  once = Route { visits: [12], period: 5 }
  expect sample().keeps(Task { id: 1, gap: 5, waiting_since: 10 }, once)
  expect not sample().keeps(Task { id: 1, gap: 4, waiting_since: 10 }, once)
}

test "a route that the timeline doesn't follow is refused" {
  task = Task { id: 1, gap: 9, waiting_since: 9 }
  expect not sample().keeps(Task { ..task, id: 2 }, route())
  expect not sample().keeps(task, Route { ..route(), lead_in: [11] })
  expect not sample().keeps(task, Route { ..route(), lead_in: [9] })
  expect not sample().keeps(task, Route { ..route(), visits: [13] })
  expect not sample().keeps(task, Route { ..route(), visits: [] })
  expect not sample().keeps(task, Route { ..route(), period: 4 })
}

test "a route can't claim a shorter period than its leaf has" {
  rotation = Rotation.new(0, 1, [Beat { task: 1, first: 0, period: 4 }])
  timeline = Timeline { start: 0, lead_in: [], rotation }
  expect timeline.keeps(Task { id: 1, gap: 4 }, Route { visits: [0], period: 4 })
  expect not timeline.keeps(Task { id: 1, gap: 4 }, Route { visits: [0], period: 2 })
}

test "a visit is dropped if its neighbors are within a gap of each other" {
  expect needed_visits(-1, [0, 1, 2, 4, 5, 7], 8, 3) == [2, 5]
  expect needed_visits(-1, [0, 1], 2, 3) == []
}
