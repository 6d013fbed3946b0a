// Finds a schedule for a set of tasks, or says why there's none.
part proofs/planner

import ./breaks { Span, are_closed }
import ./cycle
import ./deadlines { are_waiting, gaps_of, is_blocked, is_dead_end, is_impossible, position_of }
import ./doubling
import ./load
import ./rotation
import ./schedule { Schedule }
import ./search { Order, comes_within }
import ./task { ChangeSlot, Gap, PlanSlot, Task }

pub type Method = doubling(base: Gap) | search | around_breaks

pub data Planned { schedule: Schedule, method: Method }

pub type Refusal =
  | overloaded(percent: F64)  // The tasks need more than all the slots.
  | no_rotation(gaps: List<Gap>)  // Even these of the gaps have no rotation among themselves.
  | cannot_span(gap: Gap, span: Span)  // A break is as long as the shortest gap.
  | no_changeover  // With the waits that have already begun, every order of visits fails.
  | out_of_effort

pub type Verdict = impossible | undecided

pub fn Refusal.verdict(self) -> Verdict {
  claim (result == :undecided) == (self is :out_of_effort)

  match self {
    :overloaded(_) | :no_rotation(_) | :cannot_span(_, _) | :no_changeover => :impossible
    :out_of_effort => :undecided
  }
}

// Whether a refusal says only what's so, of these tasks in the slot `now`. `closed` says whether
// each slot from then on is a break's.
pub spec fn Refusal.is_true(self, tasks: [Task], now: Int, closed: [Bool]) -> Bool {
  match self {
    :overloaded(_) => is_impossible(tasks, now) and load.needs_more_than_all(gaps_of(tasks))
    :no_rotation(gaps) => is_impossible(tasks, now)
      and is_dead_end(gaps, gaps)
      and every gap in gaps {
        any task in tasks { task.gap == gap }
      }
    :cannot_span(gap, span) => is_blocked(gaps_of(tasks), position_of(tasks, now), closed)
      and (any task in tasks { task.gap == gap })
      and (every task in tasks { task.gap >= gap })
      and span.last + 1 - span.first >= gap
      and are_closed(closed, span.first - now, span.last + 1 - span.first)
      and closed.get(span.last + 1 - now) != true
      and every from in 0..span.first - now { not are_closed(closed, from, gap) }
    :no_changeover => is_blocked(gaps_of(tasks), position_of(tasks, now), closed)
    :out_of_effort => true
  }
}

// Rounding found no plan, and the last search stopped with too little effort left to go on.
pub spec fn has_tried_everything() -> Bool {
  last doubling.plan returned none and last search.explore returned :out_of_effort
}

// Plans from the slot `now`. No task may be overdue already.
pub fn plan(tasks: [Task], now: ChangeSlot, effort: Size) -> Planned {
  proved require are_waiting(tasks, now) and schedule.have_own_ids(tasks)
  claim if succeeds {
    result.schedule.tasks == tasks and result.schedule.timeline.start == now
  }

  claim (fails Refusal.overloaded(_)) == load.needs_more_than_all(gaps_of(tasks))
  claim if fails Refusal(refusal) { refusal.is_true(tasks, now, []) }
  claim if fails Refusal.out_of_effort { has_tried_everything() }
  claim never panics except [rotation.distance_of, "deep recursion"]

  gaps = tasks.map(task => task.gap)
  if load.is_overloaded(gaps) {
    proof deadlines.overloaded_is_dead_end(gaps, position_of(tasks, now))
    fail Refusal.overloaded(load.approximate_percent(gaps))
  }

  if doubling.plan(tasks, now, effort) is some(rounded) {
    method = Method.doubling(rounded.lane_count)
    return Planned { schedule: Schedule.checked(copy tasks, rounded), method }
  }

  order = find_order(tasks, now, effort)
  Planned { schedule: Schedule.checked(copy tasks, cycle.plan(tasks, now, order)), method: :search }
}

fn find_order(tasks: [Task], now: ChangeSlot, effort: Size) -> Order {
  proved require are_waiting(tasks, now) and tasks.size > 0
  claim if succeeds { result.is_safe(gaps_of(tasks), position_of(tasks, now)) }
  claim never (fails Refusal.overloaded(_))
  claim if fails Refusal(refusal) { refusal.is_true(tasks, now, []) }

  var left: Int = effort
  if clashing_gaps(tasks, now, edit left) is some(gaps) { fail Refusal.no_rotation(gaps) }
  match search_from(tasks, now, edit left) {
    :found(order) => order
    :exhausted if tasks.all(task => task.window_start() == now) => {
      fail Refusal.no_rotation(in_order_of_gaps(tasks).map(index => tasks[index].gap))
    }
    :exhausted => fail Refusal.no_changeover
    :out_of_effort => fail Refusal.out_of_effort
  }
}

// Returns the tasks' indexes. Sorting loses no task, so a verdict on these is one on the tasks.
fn in_order_of_gaps(tasks: [Task]) -> List<Size> {
  claim result.size == tasks.size and result.all_distinct(index => index)
  claim every index in result { index < tasks.size }
  claim result.map(index => tasks[index].gap).is_sorted()

  List.filled_by(tasks.size, index => Size(index)).sorted_by(index => tasks[index].gap)
}

// A quarter of the effort may go on looking for a few tasks that clash by themselves.
pub fn clashing_gaps(tasks: [Task], now: ChangeSlot, edit effort: Int) -> List<Gap>? {
  proved require are_waiting(tasks, now) and effort >= 0
  claim 0 <= effort <= old effort
  claim if result is some(gaps) { Refusal.no_rotation(gaps).is_true(tasks, now, []) }

  by_gap = in_order_of_gaps(tasks)
  gaps = by_gap.map(index => tasks[index].gap)
  var share = effort / 4
  effort -= share
  clash = shortest_clash(gaps, edit share)
  effort += share
  count = try clash
  proof some_rule_out_all(tasks, now, by_gap[..count], gaps[..count], gaps[..count])
  copy gaps[..count]
}

// Searches from the waits as they stand in the slot `now`. An order holds indexes of `tasks`.
pub fn search_from(tasks: [Task], now: PlanSlot, edit effort: Int) -> search.Outcome {
  proved require are_waiting(tasks, now) and tasks.size > 0 and effort >= 0
  claim 0 <= effort <= old effort
  claim if result is :found(order) { order.is_safe(gaps_of(tasks), position_of(tasks, now)) }
  claim if result is :exhausted { is_impossible(tasks, now) }
  claim if result is :out_of_effort {
    effort < tasks.size and last search.explore returned :out_of_effort
  }

  by_gap = in_order_of_gaps(tasks)
  gaps = by_gap.map(index => tasks[index].gap)
  within = by_gap.map(index => tasks[index].deadline() - now)
  outcome = search.explore(gaps, within, edit effort)
  proof if outcome is :exhausted { some_rule_out_all(tasks, now, by_gap, gaps, within) }
  :found(order) = outcome else return outcome
  renumbered = Order {
    lead_in: order.lead_in.map(at => by_gap[at]),
    cycle: order.cycle.map(at => by_gap[at]),
  }

  proof renumbered_is_safe(tasks, now, by_gap, gaps, within, order, renumbered)
  :found(renumbered)
}

// Returns how many of the shortest gaps are enough to rule out any rotation, if it can tell.
//
// Gaps of 2 and 3 never leave a slot for a third task, but the search would have to count a gap of
// a billion all the way down to see that. It needn't. If tasks that have n positions in all can
// keep leaving slots, they can do so in a cycle that repeats no position, which is at most n long.
// So for the next task, a gap of n is as good as any longer one.
fn shortest_clash(gaps: [Gap], edit effort: Int) -> Size? {
  proved require gaps.is_sorted() and effort >= 0
  claim 0 <= effort <= old effort
  claim if result is some(count) {
    count <= gaps.size and is_dead_end(gaps[..count], gaps[..count])
  }

  var position_count = 1
  for last in 1..gaps.size {
    invariant position_count == min(load.denominator(gaps[..last - 1]), task.max_number)

    prove load.denominator(gaps[..last]) == load.denominator(gaps[..last - 1]) * gaps[last - 1]
    position_count = Int(min(i128(position_count) * gaps[last - 1], task.max_number))
    few = gaps[..last] + [Gap(min(gaps[last], position_count))]
    fresh = few.map(gap => Int(gap))
    match search.explore(few, fresh, edit effort) {
      :found(_) => {}
      :exhausted => {
        prove fresh == few and gaps[..last + 1] == gaps[..last] + [gaps[last]]
        proof if position_count < gaps[last] {
          deadlines.longer_gap_is_no_help(gaps[..last], position_count, gaps[last])
        }

        return few.size
      }
      :out_of_effort => return none
    }
  }

  none
}
