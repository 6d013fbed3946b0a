// Finds a schedule that visits nobody in a break, or says why there's none.
import ./break_search
import ./breaks
import ./deadlines { are_waiting, gaps_of, position_of }
import ./detour
import ./doubling
import ./fitting
import ./load
import ./planner { Planned, Refusal }
import ./rotation
import ./schedule { Plan, Schedule }
import ./task { ChangeSlot, Task, max_number }

// Plans from the slot `now`. `closed` says whether each slot is a break's, until the last is over.
pub fn plan(tasks: [Task], now: ChangeSlot, closed: [Bool], effort: Size) -> Planned {
  proved require are_waiting(tasks, now) and schedule.have_own_ids(tasks) and tasks.size > 0
  proved require now + closed.size <= max_number + 1
  claim if succeeds {
    result.schedule.tasks == tasks
      and result.schedule.timeline.start == now
      and result.schedule.timeline.lead_in.size >= closed.size
      and every at, is_closed in closed {
        if is_closed { result.schedule.timeline.owner(now + at) is none }
      }
  }

  claim (fails Refusal.overloaded(_)) == load.needs_more_than_all(gaps_of(tasks))
  claim if fails Refusal(refusal) { refusal.is_true(tasks, now, closed) }

  // A break that's as long as a gap is never given a vaguer reason.
  claim if fails Refusal.no_rotation(_)
      or fails Refusal.no_changeover
      or fails Refusal.out_of_effort {
    every task in tasks {
      every from in 0..closed.size { not breaks.are_closed(closed, from, task.gap) }
    }
  }

  claim if fails Refusal.out_of_effort { has_tried_everything() }
  claim never panics except [rotation.distance_of, "deep recursion"]

  gaps = tasks.map(task => task.gap)
  if load.is_overloaded(gaps) {
    proof deadlines.overloaded_is_dead_end(gaps, position_of(tasks, now))
    fail Refusal.overloaded(load.approximate_percent(gaps))
  }

  if gaps.min() is some(gap) and breaks.first_as_long(closed, now, gap) is some(span) {
    spec shortest = gaps.find_where(each => each == gap) else 0
    proof deadlines.long_break_blocks(
      gaps,
      position_of(tasks, now),
      closed,
      shortest,
      span.first - now,
    )
    fail Refusal.cannot_span(gap, span)
  }

  found = rounded(tasks, now, closed, effort) else searched(tasks, now, closed, effort)
  Planned { schedule: Schedule.checked(copy tasks, found), method: :around_breaks }
}

// Rounding found no plan, and the search stopped with too little effort left to go on.
pub spec fn has_tried_everything() -> Bool {
  last rounded returned none and last break_search.explore returned :out_of_effort
}

// Fits visits around the breaks, and rounds the gaps for the rotation that follows them.
fn rounded(tasks: [Task], now: ChangeSlot, closed: [Bool], effort: Size) -> Plan? {
  proved require are_waiting(tasks, now) and now + closed.size <= max_number + 1
  claim if result is some(found) {
    found.start == now and found.is_sound(tasks) and found.keeps_clear(closed)
  }

  followed = try detour.follow(tasks, now, closed, try fitting.visits(tasks, now, closed))
  onward = try doubling.plan(followed.waiting, followed.end, effort)
  followed.join(tasks, onward, proof_only(closed))
}

fn searched(tasks: [Task], now: ChangeSlot, closed: [Bool], effort: Size) -> Plan {
  proved require are_waiting(tasks, now) and tasks.size > 0 and now + closed.size <= max_number + 1
  claim if succeeds {
    result.start == now and result.is_sound(tasks) and result.keeps_clear(closed)
  }

  claim never (fails Refusal.overloaded(_))
  claim if fails Refusal(refusal) { refusal.is_true(tasks, now, closed) }

  var left: Int = effort
  if planner.clashing_gaps(tasks, now, edit left) is some(gaps) { fail Refusal.no_rotation(gaps) }
  match break_search.explore(tasks, now, closed, edit left) {
    :found(found) => found
    :exhausted => fail Refusal.no_changeover
    :out_of_effort => fail Refusal.out_of_effort
  }
}
