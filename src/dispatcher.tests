import ./rotation { Beat, Rotation }

fn rotation() -> Rotation {
  Rotation.new(10, 3, [
    Beat { task: 1, first: 10, period: 3 },
    Beat { task: 2, first: 14, period: 6 },
  ])
}

fn visits(timeline: Timeline, count: Int) -> List<TaskId?> {
  var dispatcher = Dispatcher.new(timeline, timeline.start), visited = List<TaskId?>()
  for _ in 0..count { visited.push(dispatcher.next()) }
  visited
}

test "the lead-in comes first, and then the rotation" {
  timeline = Timeline { start: 7, lead_in: [2, none, 1], rotation: rotation() }
  expect visits(timeline, 14) == [2, none, 1, 1, none, none, 1, 2, none, 1, none, none, 1, 2]
}

test "the dispatcher can take up a rotation that's already running" {
  timeline = Timeline { start: 600_000_000_014, lead_in: [], rotation: rotation() }
  expect visits(timeline, 7) == [2, none, 1, none, none, 1, 2]
}

test "the dispatcher finds visits that are far apart, from whichever slot it starts in" {
  sparse = Rotation.new(0, 100, [
    Beat { task: 1, first: 199, period: 200 },
    Beat { task: 2, first: 2, period: 100 },
    Beat { task: 3, first: 60, period: 100 },
  ])

  start = each(0, 2, 3, 59, 60, 61, 99)
  expect visits(Timeline { start, lead_in: [], rotation: sparse }, 400)
    == List.filled_by(400, offset => match (start + offset) % 200 {
      199 => TaskId(1)
      2 | 102 => TaskId(2)
      60 | 160 => TaskId(3)
      else => none
    })
}
