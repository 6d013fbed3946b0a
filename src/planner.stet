// Finds a schedule for a set of tasks, or says why there's none.
part proofs/planner

import ./cycle
import ./deadlines { are_waiting, gaps_of, is_dead_end, is_impossible, position_of }
import ./doubling
import ./load
import ./rotation
import ./schedule { Schedule }
import ./search { Order, comes_within }
import ./task { ChangeSlot, Gap, Task }

pub type Method = doubling(base: Gap) | search

pub data Planned { schedule: Schedule, method: Method }

pub type Refusal =
  | overloaded(percent: F64)  // The tasks need more than all the slots.
  | no_rotation(gaps: List<Gap>)  // Even these of the gaps have no rotation among themselves.
  | no_changeover  // With the waits that have already begun, every order of visits fails.
  | out_of_effort

pub type Verdict = impossible | undecided

pub fn Refusal.verdict(self) -> Verdict {
  claim (result == :undecided) == (self is :out_of_effort)

  match self {
    :overloaded(_) | :no_rotation(_) | :no_changeover => :impossible
    :out_of_effort => :undecided
  }
}

// Whether a refusal says only what's so, of these tasks in the slot `now`.
pub spec fn Refusal.is_true(self, tasks: [Task], now: Int) -> Bool {
  match self {
    :overloaded(_) => is_impossible(tasks, now) and load.needs_more_than_all(gaps_of(tasks))
    :no_rotation(gaps) => is_impossible(tasks, now)
      and is_dead_end(gaps, gaps)
      and every gap in gaps {
        any task in tasks { task.gap == gap }
      }
    :no_changeover => is_impossible(tasks, now)
    :out_of_effort => true
  }
}

// Rounding found no plan, and the last search stopped with too little effort left to go on.
pub spec fn has_tried_everything() -> Bool {
  last doubling.plan returned none and last search.explore returned :out_of_effort
}

// Plans from the slot `now`. No task may be overdue already.
pub fn plan(tasks: [Task], now: ChangeSlot, effort: Size) -> Planned {
  proved require are_waiting(tasks, now) and schedule.have_own_ids(tasks)
  claim if succeeds {
    result.schedule.tasks == tasks and result.schedule.timeline.start == now
  }

  claim (fails Refusal.overloaded(_)) == load.needs_more_than_all(gaps_of(tasks))
  claim if fails Refusal(refusal) { refusal.is_true(tasks, now) }
  claim if fails Refusal.out_of_effort { has_tried_everything() }
  claim never panics except [rotation.distance_of, "deep recursion"]

  gaps = tasks.map(task => task.gap)
  if load.is_overloaded(gaps) {
    proof deadlines.overloaded_is_dead_end(gaps, position_of(tasks, now))
    fail Refusal.overloaded(load.approximate_percent(gaps))
  }

  if doubling.plan(tasks, now, effort) is some(rounded) {
    method = Method.doubling(rounded.lane_count)
    return Planned { schedule: Schedule.checked(copy tasks, rounded), method }
  }

  order = find_order(tasks, now, effort)
  Planned { schedule: Schedule.checked(copy tasks, cycle.plan(tasks, now, order)), method: :search }
}

fn find_order(tasks: [Task], now: ChangeSlot, effort: Size) -> Order {
  proved require are_waiting(tasks, now)
  claim if succeeds { result.is_safe(gaps_of(tasks), position_of(tasks, now)) }
  claim never (fails Refusal.overloaded(_))
  claim if fails Refusal(refusal) { refusal.is_true(tasks, now) }

  by_gap = List.filled_by(tasks.size, index => Size(index)).sorted_by(index => tasks[index].gap)
  gaps = by_gap.map(index => tasks[index].gap)
  within = by_gap.map(index => tasks[index].deadline() - now)

  // Sorting has lost no task, so a verdict on these is a verdict on the tasks.
  prove by_gap.all_distinct(index => index) and every index in by_gap { index < tasks.size }

  // A quarter of the effort may go on looking for a few tasks that clash by themselves.
  reserved = effort - effort / 4
  var left: Int = effort / 4
  if shortest_clash(gaps, edit left) is some(count) {
    proof some_rule_out_all(tasks, now, by_gap[..count], gaps[..count], gaps[..count])
    fail Refusal.no_rotation(gaps[..count])
  }

  left += reserved
  outcome = search.explore(gaps, within, edit left)
  proof if outcome is :exhausted { some_rule_out_all(tasks, now, by_gap, gaps, within) }
  match outcome {
    :found(order) => {
      renumbered = Order {
        lead_in: order.lead_in.map(at => by_gap[at]),
        cycle: order.cycle.map(at => by_gap[at]),
      }

      proof renumbered_is_safe(tasks, now, by_gap, gaps, within, order, renumbered)
      renumbered
    }
    :exhausted if tasks.all(task => task.waiting_since == now) => {
      prove within == gaps
      fail Refusal.no_rotation(gaps)
    }
    :exhausted => fail Refusal.no_changeover
    :out_of_effort => fail Refusal.out_of_effort
  }
}

// Returns how many of the shortest gaps are enough to rule out any rotation, if it can tell.
//
// Gaps of 2 and 3 never leave a slot for a third task, but the search would have to count a gap of
// a billion all the way down to see that. It needn't. If tasks that have n positions in all can
// keep leaving slots, they can do so in a cycle that repeats no position, which is at most n long.
// So for the next task, a gap of n is as good as any longer one.
fn shortest_clash(gaps: [Gap], edit effort: Int) -> Size? {
  proved require gaps.is_sorted() and effort >= 0
  claim 0 <= effort <= old effort
  claim if result is some(count) {
    count <= gaps.size and is_dead_end(gaps[..count], gaps[..count])
  }

  var position_count = 1
  for last in 1..gaps.size {
    invariant position_count == min(load.denominator(gaps[..last - 1]), task.max_number)

    prove load.denominator(gaps[..last]) == load.denominator(gaps[..last - 1]) * gaps[last - 1]
    position_count = Int(min(i128(position_count) * gaps[last - 1], task.max_number))
    few = gaps[..last] + [Gap(min(gaps[last], position_count))]
    fresh = few.map(gap => Int(gap))
    match search.explore(few, fresh, edit effort) {
      :found(_) => {}
      :exhausted => {
        prove fresh == few and gaps[..last + 1] == gaps[..last] + [gaps[last]]
        proof if position_count < gaps[last] {
          deadlines.longer_gap_is_no_help(gaps[..last], position_count, gaps[last])
        }

        return few.size
      }
      :out_of_effort => return none
    }
  }

  none
}
