import ./model { fresh_tasks }
import ./schedule { Schedule }

fn routes(tasks: [Task], now: Slot, order: Order) -> List<Route> {
  Schedule.checked(copy tasks, plan(tasks, now, order)).routes
}

test "visits that nobody needs become spare" {
  order = Order { lead_in: [], cycle: [0, 1, 0, 2, 0, 1, 0, 2] }
  expect routes(fresh_tasks([5, 4, 20]), 0, order) == [
    Route { visits: [0, 4], period: 8 },
    Route { visits: [1, 5], period: 8 },
    Route { visits: [3], period: 16 },
  ]
}

test "the lead-in is kept only if some task can't wait for the cycle" {
  order = Order { lead_in: [1], cycle: [0, 1] }
  patient: List<Task> = [
    Task { id: 0, gap: 2, waiting_since: 10 },
    Task { id: 1, gap: 3, waiting_since: 9 },
  ]
  expect routes(patient, 10, order)
    == [Route { visits: [10], period: 2 }, Route { visits: [11], period: 2 }]

  due: List<Task> = [patient[0], Task { ..patient[1], waiting_since: 8 }]
  expect routes(due, 10, order)
    == [Route { visits: [11], period: 2 }, Route { lead_in: [10], visits: [12], period: 2 }]
}
