// What "impossible" means, for the claims. Nothing here runs.
//
// A position says, for each task, within how many slots it has to be visited. It's a dead end if
// every order of visits from it, spare slots and all, misses a deadline sooner or later.
part proofs/blocking, proofs/crowding, proofs/deadlines, proofs/long_gap

import ./breaks { are_closed }
import ./load
import ./task { Gap, Task }

// The position one slot later. A `visited` that isn't a task's index leaves the slot spare.
pub spec fn after_slot(gaps: [Int], within: [Int], visited: Int) -> [Int] {
  claim result.size == gaps.size
  claim every task in 0..gaps.size {
    result[task] == if task == visited { gaps[task] } else { (within.get(task) else 0) - 1 }
  }

  range_list(0, gaps.size)
    .map(task => if task == visited { gaps[task] } else { (within.get(task) else 0) - 1 })
}

// Whether some order of visits gets through this many slots with nobody overdue.
pub spec fn lasts(gaps: [Int], within: [Int], slots: Int) -> Bool {
  decreases slots

  if not (every left in within { left >= 1 }) { return false }
  slots <= 0
    or any visited in 0..=gaps.size { lasts(gaps, after_slot(gaps, within, visited), slots - 1) }
}

// A number of slots that needn't fit in 64 bits.
pub spec data Horizon { slots: Int }

pub spec fn is_dead_end(gaps: [Int], within: [Int]) -> Bool {
  opaque

  any horizon: Horizon { not lasts(gaps, within, horizon.slots) }
}

// The same with breaks ahead: `closed` says whether each coming slot is a break's. Whoever is
// visited in the others, someone is overdue on the way, or else it ends in a dead end.
pub spec fn is_blocked(gaps: [Int], within: [Int], closed: [Bool]) -> Bool {
  decreases closed.size

  is_closed = closed.first() else return is_dead_end(gaps, within)
  (any left in within { left < 1 }) or every visited in 0..=gaps.size {
    (is_closed and visited < gaps.size)
      or is_blocked(gaps, after_slot(gaps, within, visited), closed[1..])
  }
}

// Nobody is overdue, and nobody has longer than their gap.
pub spec fn is_position(gaps: [Int], within: [Int]) -> Bool {
  within.size == gaps.size and every task in 0..gaps.size { 1 <= within[task] <= gaps[task] }
}

pub spec fn gaps_of(tasks: [Task]) -> [Gap] { tasks.map(task => task.gap) }

// Where the tasks stand when the slot `now` begins.
pub spec fn position_of(tasks: [Task], now: Int) -> [Int] {
  tasks.map(task => task.deadline() - now)
}

// Each task's wait has begun, and hasn't yet gone on too long.
pub spec fn are_waiting(tasks: [Task], now: Int) -> Bool {
  every task in tasks { task.window_start() <= now < task.deadline() }
}

pub spec fn is_impossible(tasks: [Task], now: Int) -> Bool {
  is_dead_end(gaps_of(tasks), position_of(tasks, now))
}

// The position after these visits, one in each slot.
pub spec fn position_after(gaps: [Int], within: [Int], visits: [Size]) -> [Int] {
  visited = visits.last() else return within
  after_slot(gaps, position_after(gaps, within, visits[..visits.size - 1]), visited)
}

// None of the visits is in a slot that's closed for a break, and nobody is overdue along the way.
pub spec fn is_in_time(gaps: [Int], within: [Int], closed: [Bool], visits: [Size]) -> Bool {
  (every at, visited in visits { visited >= gaps.size or closed.get(at) == false })
    and every done in 0..=visits.size {
      is_position(gaps, position_after(gaps, within, visits[..done]))
    }
}

// Whether visits from the slot `now` on, which are indexes of tasks, leave no window without one.
// Only the windows that are over when the visits run out count.
pub spec fn covers_windows(tasks: [Task], now: Int, visits: [Int]) -> Bool {
  every index, task in tasks {
    every from in task.window_start()..=now + visits.size - task.gap {
      any at in 0..visits.size { visits[at] == index and from <= now + at < from + task.gap }
    }
  }
}

// This checks the definitions above against the spec's own words. Any list of visits that covers
// every window is an order that `lasts` counts, so in a dead end no such list can go on for ever.
pub proof fn every_order_is_counted(tasks: [Task], now: Int, visits: [Int]) {
  require are_waiting(tasks, now), covers_windows(tasks, now, visits)
  claim lasts(gaps_of(tasks), position_of(tasks, now), visits.size)

  rest_of_order_lasts(tasks, now, visits, 0, position_of(tasks, now))
}

// This checks `is_blocked` in the same way. If any visits at all get past the breaks with nobody
// overdue, a blocked position has only led them to a dead end.
pub proof fn every_detour_is_counted(gaps: [Int], within: [Int], closed: [Bool], visits: [Size]) {
  require visits.size == closed.size, is_in_time(gaps, within, closed, visits)
  require is_blocked(gaps, within, closed)
  claim is_dead_end(gaps, position_after(gaps, within, visits))

  stays_blocked(gaps, within, closed, visits, visits.size)
}
