import sim
import tasks

fn two_tasks() -> List<Task> {
  [Task { id: 7, gap: 2, waiting_since: 4 }, Task { id: 8, gap: 5, waiting_since: 3 }]
}

fn two_routes() -> Plan {
  routes: List<Route> = [
    Route { lead_in: [5], visits: [7], period: 2 },
    Route { lead_in: [6], visits: [10], period: 4 },
  ]

  Plan { start: 5, rotation_start: 7, origin: 7, lane_count: 2, routes }
}

test "a plan is laid out as a lead-in and a rotation" {
  schedule = Schedule.checked(two_tasks(), two_routes())
  visits = List.filled_by(10, i => schedule.timeline.visit_at(5 + i))
  expect visits == [7, 8, 7, none, 7, 8, 7, none, 7, 8]
  expect schedule.length() == 4 and schedule.spare_count() == 1
}

test "with no tasks, every slot is spare" {
  schedule = Schedule.checked([], Plan.at_once(0, 1, []))
  expect schedule.length() == 1 and schedule.spare_count() == 1
}

test "a plan that's too slow for one task is never used" {
  sim.allow_panics(1)
  var hurried = two_tasks()
  hurried[1].gap = 3
  expect tasks.isolated(
    () => Schedule.checked(hurried, two_routes()).length()
  ) fails tasks.StopReport { .. }
}

test "a wait begins again after each visit" {
  schedule = Schedule.checked(two_tasks(), two_routes())
  waits = List.filled_by(8, i => schedule.tasks_at(5 + i).map(task => task.waiting_since))
  expect waits == [[4, 3], [6, 3], [6, 7], [8, 7], [8, 7], [10, 7], [10, 11], [12, 11]]
}

test "carrying on from any slot changes no visit" {
  schedule = Schedule.checked(two_tasks(), two_routes())
  now = each(5, 6, 7, 8, 11, 12, task.max_number)
  carried = Schedule.checked(schedule.tasks_at(now), schedule.plan_at(now))
  for slot in now..now + 20 {
    expect carried.timeline.visit_at(slot) == schedule.timeline.visit_at(slot)
  }
}

test "a wait that has begun rules out the spare slots that come too late" {
  schedule = Schedule.checked(two_tasks(), two_routes())
  routes =
    [6, 5, 4].map(waiting_since => schedule.spare_route(6, Task { id: 9, gap: 4, waiting_since }))
  expect routes == [Route { visits: [8], period: 4 }, Route { visits: [8], period: 4 }, none]
}

test "a task can be given several spare slots, and a lead-in's" {
  emptier = Schedule.checked(two_tasks(), two_routes()).without_task(5, 0)
  route = Route { lead_in: [5], visits: [8, 9], period: 4 }
  schedule = emptier.with_task(5, Task.newcomer(9, 3, 5), route)
  visits = List.filled_by(10, i => schedule.timeline.visit_at(5 + i))
  expect visits == [9, 8, none, 9, 9, 8, none, 9, 9, 8]
}

test "a lead-in is lengthened just as far as it's asked to be, and no visit changes" {
  several = Route { lead_in: [5], visits: [8, 9], period: 4 }
  schedule = Schedule.checked(two_tasks(), two_routes())
    .without_task(5, 0)
    .with_task(5, Task.newcomer(9, 3, 5), several)
  now = each(5, 6, 7, 9, 12, task.max_number - 20)
  until = now + each(0..=21)
  carried = schedule.carried_on(now, until)
  expect carried.timeline.start == now and carried.timeline.rotation_start() == max(until, 7)
  for slot in now..now + 40 {
    expect carried.timeline.visit_at(slot) == schedule.timeline.visit_at(slot)
  }
}
