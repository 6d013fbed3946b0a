// Turns an order that the search found into a plan. The search fills every slot, so this is where
// the visits that nobody needs become spare slots.
import ./rotation
import ./schedule { Plan }
import ./search { Order }
import ./task { Gap, Slot, Task }
import ./timeline { Route }

// The order's numbers are indexes of `tasks`. Each slot of its cycle becomes a lane.
pub fn plan(tasks: [Task], now: Slot, order: Order) -> Plan {
  // The search may have wandered before it came to the cycle.
  lead_in: [Size] = if can_join(tasks, now, order.cycle) { [] } else { order.lead_in }
  rotation_start = now + lead_in.size
  length = order.cycle.size
  early = slots_by_task(lead_in, now, tasks.size)
  repeated = slots_by_task(order.cycle, rotation_start, tasks.size)
  routes = List.filled_by(tasks.size, index => {
    gap = tasks[index].gap
    visits = needed_visits(repeated[index], gap, length)

    // A task that needs just one visit in a pass may not need every pass.
    period = if visits.size == 1 { rotation.round_down(gap, length) } else { length }
    Route { lead_in: early[index], visits, period }
  })

  Plan { start: now, rotation_start, origin: rotation_start, lane_count: length, routes }
}

// Whether the cycle would be in time for every task if it began now.
fn can_join(tasks: [Task], now: Slot, cycle: [Size]) -> Bool {
  for index, slots in slots_by_task(cycle, now, tasks.size) {
    if slots[0] >= tasks[index].deadline() { return false }
  }

  true
}

fn slots_by_task(order: [Size], start: Slot, task_count: Size) -> List<List<Slot>> {
  var slots = List.filled(task_count, List<Slot>())
  for offset, task in order { slots[task].push(start + offset) }
  slots
}

// Drops each visit whose neighbors are within a gap of each other. The first is always kept, since
// a wait from before the rotation may rely on it.
fn needed_visits(visits: [Slot], gap: Gap, length: Size) -> List<Slot> {
  var needed: List<Slot> = [visits[0]]
  for at in 1..visits.size {
    next = visits.get(at + 1) else (visits[0] + length)
    if next - needed[needed.size - 1] > gap { needed.push(visits[at]) }
  }

  needed
}
