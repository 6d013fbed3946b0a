// The one-off visits from some slot until the last break is over, and how a plan takes over then.
//
// Here `closed` says whether each of those slots is a break's. Visits are indexes of tasks, and any
// larger number stands for nobody.
part proofs/detour

import ./deadlines { are_waiting, gaps_of, is_in_time, position_after, position_of }
import ./schedule { Plan }
import ./task { ChangeSlot, PlanSlot, Slot, Task, max_number }
import ./timeline { Route, keep_pace, needed_visits, rise_between }

// `slots` has each task's visits, and `waiting` has the tasks as they stand when `end` begins.
pub data Detour { start: ChangeSlot, end: PlanSlot, slots: List<List<Slot>>, waiting: List<Task> }

// Nobody is visited in a break or waits too long, and no slot has two visits.
pub spec fn Detour.is_sound(self, tasks: [Task], closed: [Bool]) -> Bool {
  @end == @start + closed.size
    and are_waiting(tasks, @start)
    and are_waiting(@waiting, @end)
    and are_followed(tasks, @start, closed, @slots, @waiting)
}

spec fn are_followed(
  tasks: [Task],
  now: Int,
  closed: [Bool],
  slots: [List<Slot>],
  waiting: [Task],
) -> Bool {
  slots.size == tasks.size
    and waiting.size == tasks.size
    and (every index, task in tasks {
      latest = slots[index].last() else (task.window_start() - 1)
      waiting[index].gap == task.gap
        and waiting[index].window_start() == latest + 1
        and rise_between(slots[index], now, now + closed.size)
        and keep_pace(task.window_start() - 1, slots[index], latest, task.gap)
        and every slot in slots[index] { not closed[slot - now] }
    })
    and every a, own in slots {
      every b, other in slots {
        a == b or every slot in own { not other.has(slot) }
      }
    }
}

// Returns none if a visit is in a break, or a task would wait too long.
pub fn follow(tasks: [Task], now: ChangeSlot, closed: [Bool], visits: [Size]) -> Detour? {
  proved require are_waiting(tasks, now)
  proved require visits.size == closed.size and now + closed.size <= max_number + 1
  claim if result is some(detour) { detour.start == now and detour.is_sound(tasks, closed) }
  claim if is_in_time(gaps_of(tasks), position_of(tasks, now), closed, visits) {
    result is some(detour)
      and position_of(detour.waiting, detour.end)
        == position_after(gaps_of(tasks), position_of(tasks, now), visits)
  }

  claim never panics

  var slots = List.filled(tasks.size, List<Slot>()), waiting = copy tasks
  for at, index in visits {
    if index >= tasks.size { continue }
    if closed[at] or waiting[index].deadline() <= now + at { return none }
    slots[index].push(now + at)
    waiting[index].waiting_since = now + at + 1
  }

  end = now + closed.size
  if waiting.any(task => task.deadline() <= end) { return none }
  Detour { start: now, end, slots, waiting }
}

// The plan that makes those of the detour's visits that are needed, and then carries on as
// `onward`.
pub fn Detour.join(self, tasks: [Task], onward: Plan, closed: ProofOnly<List<Bool>>) -> Plan {
  proved require @is_sound(tasks, closed) and onward.start == @end and onward.is_sound(@waiting)
  claim result.start == @start and result.is_sound(tasks) and result.keeps_clear(closed)
  claim never panics

  routes = List.filled_by(tasks.size, index => {
    joined(tasks[index], @slots[index], onward.routes[index])
  })

  plan = Plan { ..onward, start: @start, routes }
  proof joining_is_sound(self, tasks, closed, onward, plan)
  plan
}

fn joined(task: Task, slots: [Slot], onward: Route) -> Route {
  proved require can_join(task, slots, onward)
  claim is_joined(result, task, slots, onward)

  lead_in =
    needed_visits(task.window_start() - 1, slots + onward.lead_in, onward.visits[0], task.gap)
  Route { lead_in, visits: onward.visits, period: onward.period }
}
