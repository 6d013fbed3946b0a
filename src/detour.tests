import ./model { fresh_tasks }

const third_is_closed: List<Bool> = [false, false, true]

test "a detour says how the tasks stand once the break is over" {
  followed = follow(fresh_tasks([3, 4, 9]), 0, third_is_closed, [1, 0, 3])
  expect followed.map(detour => detour.waiting.map(task => task.waiting_since)) == [2, 1, 0]
}

test "a visit in a break, a late one, and a wait that the break makes too long are all refused" {
  expect follow(fresh_tasks([9]), 0, third_is_closed, [1, 1, 0]) is none
  expect follow(fresh_tasks([2]), 0, [false, false, false, true], [1, 1, 0, 1]) is none
  expect follow(fresh_tasks([2]), 0, third_is_closed, [0, 1, 1]) is none
}

test "the joined plan keeps only the visits that are needed" {
  tasks = fresh_tasks([3])
  followed = follow(tasks, 0, third_is_closed, [0, 0, 1]) else panic("these visits are in time")
  onward = Plan.at_once(3, 3, [Route { visits: [4], period: 3 }])
  plan = followed.join(tasks, onward, proof_only(third_is_closed))
  expect plan.start == 0 and plan.rotation_start == 3
  expect plan.routes == [Route { lead_in: [1], visits: [4], period: 3 }]
}
