import ./rotation { Beat, Rotation }

fn rotation() -> Rotation {
  Rotation.new(10, 3, [
    Beat { task: 1, first: 10, period: 3 },
    Beat { task: 2, first: 14, period: 6 },
  ])
}

fn visits(timeline: Timeline, count: Int) -> List<TaskId?> {
  var dispatcher = Dispatcher.new(timeline, timeline.start), visited = List<TaskId?>()
  for _ in 0..count { visited.push(dispatcher.next()) }
  visited
}

test "the lead-in comes first, and then the rotation" {
  timeline = Timeline { start: 7, lead_in: [2, none, 1], rotation: rotation() }
  expect visits(timeline, 14) == [2, none, 1, 1, none, none, 1, 2, none, 1, none, none, 1, 2]
}

test "it can take up a rotation that's already running" {
  timeline = Timeline { start: 600_000_000_014, lead_in: [], rotation: rotation() }
  expect visits(timeline, 7) == [2, none, 1, none, none, 1, 2]
}
