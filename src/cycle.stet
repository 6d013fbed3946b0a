// Turns an order that the search found into a plan. The search fills every slot, so this is where
// the visits that nobody needs become spare slots.
part proofs/cycle

import ./deadlines { are_waiting, gaps_of, position_of }
import ./family { divides, in_family, meet }
import ./rotation
import ./schedule { Plan }
import ./search { Order, comes_within }
import ./task { Gap, PlanSlot, Slot, Task, max_number }
import ./timeline { Route, is_followed, keep_pace, needed_visits, rise_between }

// The order's numbers are indexes of `tasks`. Each slot of its cycle becomes a lane.
pub fn plan(tasks: [Task], now: PlanSlot, order: Order) -> Plan {
  proved require tasks.size > 0 and are_waiting(tasks, now)
  proved require order.is_safe(gaps_of(tasks), position_of(tasks, now))
  claim result.start == now and result.is_sound(tasks)
  claim never panics

  prove every index in 0..tasks.size { order.cycle.has(index) } by {
    cycle_has_task(tasks, now, order, index)
  }

  // The search may have wandered before it came to the cycle.
  lead_in: [Size] = if can_join(tasks, now, order.cycle) { [] } else { order.lead_in }
  rotation_start = now + lead_in.size
  length = order.cycle.size
  early = slots_by_task(lead_in, now, tasks.size)
  repeated = slots_by_task(order.cycle, rotation_start, tasks.size)
  prove every index, task in tasks {
    Route { lead_in: early[index], visits: repeated[index], period: length }.suits(task)
  } by {
    cycle_keeps_pace(tasks, now, order, index, rotation_start, repeated[index])
    lead_in_keeps_pace(tasks, now, order, index, lead_in, early[index], repeated[index])
  }

  routes = List.filled_by(tasks.size, index => {
    thinned(Route { lead_in: early[index], visits: repeated[index], period: length }, tasks[index])
  })

  prove every a, route in routes {
    every b, other in routes { a == b or route.avoids(other) }
  } by {
    if a != b {
      lanes_never_meet(
        lead_in,
        order.cycle,
        now,
        a,
        early[a],
        repeated[a],
        route,
        b,
        early[b],
        repeated[b],
        other,
      )
    }
  }

  Plan { start: now, rotation_start, origin: rotation_start, lane_count: length, routes }
}

// Whether the cycle would be in time for every task if it began now.
fn can_join(tasks: [Task], now: PlanSlot, cycle: [Size]) -> Bool {
  proved require (every index in 0..tasks.size { cycle.has(index) })
    and every index in cycle { index < tasks.size }
  proved require are_waiting(tasks, now)
  claim if result {
    every index, task in tasks { comes_within(cycle, 0, index, task.deadline() - now) }
  }

  for index, slots in slots_by_task(cycle, now, tasks.size) {
    if slots[0] >= tasks[index].deadline() { return false }
  }

  true
}

fn slots_by_task(order: [Size], start: Slot, task_count: Size) -> List<List<Slot>> {
  proved require start <= 2 * max_number and every index in order { index < task_count }
  claim result.size == task_count
  claim every index, slots in result { are_slots_of(slots, order, start, index) }

  var slots = List.filled(task_count, List<Slot>())
  for offset, task in order { slots[task].push(start + offset) }

  slots
}

// Keeps only the visits that the task needs.
fn thinned(take route: Route, task: Task) -> Route {
  proved require route.suits(task) and rise_between(route.visits, 0, 3 * max_number)
  proved require rise_between(route.visits, route.visits[0], route.visits[0] + route.period)
  claim result.suits(task) and is_thinned(old route, result)

  // The first is always kept, since a wait from before the rotation may rely on it.
  (first, length) = (route.visits[0], route.period)
  visits = [first] + needed_visits(first, route.visits[1..], first + length, task.gap)

  // A task that needs just one visit in a pass may not need every pass.
  period = if visits.size == 1 { rotation.round_down(task.gap, length) } else { length }
  Route { lead_in: take route.lead_in, visits, period }
}
