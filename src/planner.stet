// Finds a schedule for a set of tasks, or says why there's none.
import ./cycle
import ./deadlines { are_waiting, gaps_of, is_impossible, position_of }
import ./doubling
import ./load
import ./schedule { Schedule }
import ./search { Order }
import ./task { Gap, Slot, Task }

pub type Method = doubling(base: Gap) | search

pub data Planned { schedule: Schedule, method: Method }

pub type Refusal =
  | overloaded(percent: F64)  // The tasks need more than all the slots.
  | no_rotation(gaps: List<Gap>)  // Even these of the gaps have no rotation among themselves.
  | no_changeover  // With the waits that have already begun, every order of visits fails.
  | out_of_effort

pub type Verdict = impossible | undecided

pub fn Refusal.verdict(self) -> Verdict {
  match self {
    :overloaded(_) | :no_rotation(_) | :no_changeover => :impossible
    :out_of_effort => :undecided
  }
}

// Plans from the slot `now`. No task may be overdue already.
pub fn plan(tasks: [Task], now: Slot, effort: Size) -> Planned {
  require every task in tasks { task.waiting_since <= now < task.deadline() }
  claim if succeeds {
    result.schedule.tasks == tasks and result.schedule.timeline.start == now
  }

  claim (fails Refusal.overloaded(_)) == load.needs_more_than_all(gaps_of(tasks))
  claim if fails Refusal.overloaded(_) { is_impossible(tasks, now) }

  gaps = tasks.map(task => task.gap)
  if load.is_overloaded(gaps) {
    proof deadlines.overloaded_is_dead_end(gaps, position_of(tasks, now))
    fail Refusal.overloaded(load.approximate_percent(gaps))
  }

  if doubling.plan(tasks, now) is some(rounded) {
    method = Method.doubling(rounded.lane_count)
    return Planned { schedule: Schedule.checked(copy tasks, rounded), method }
  }

  order = find_order(tasks, now, effort)
  Planned { schedule: Schedule.checked(copy tasks, cycle.plan(tasks, now, order)), method: :search }
}

fn find_order(tasks: [Task], now: Slot, effort: Size) -> Order {
  proved require are_waiting(tasks, now)
  claim never (fails Refusal.overloaded(_))

  by_gap = List.filled_by(tasks.size, index => Size(index)).sorted_by(index => tasks[index].gap)
  gaps = by_gap.map(index => tasks[index].gap)
  within = by_gap.map(index => tasks[index].deadline() - now)

  // A quarter of the effort may go on looking for a few tasks that clash by themselves.
  reserved = effort - effort / 4
  var left: Int = effort / 4
  if shortest_clash(gaps, edit left) is some(count) { fail Refusal.no_rotation(gaps[..count]) }

  left += reserved
  match search.explore(gaps, within, edit left) {
    :found(order) => Order {
      lead_in: order.lead_in.map(at => by_gap[at]),
      cycle: order.cycle.map(at => by_gap[at]),
    }
    :exhausted if tasks.all(task => task.waiting_since == now) => fail Refusal.no_rotation(gaps)
    :exhausted => fail Refusal.no_changeover
    :out_of_effort => fail Refusal.out_of_effort
  }
}

// Returns how many of the shortest gaps are enough to rule out any rotation, if it can tell.
//
// Gaps of 2 and 3 never leave a slot for a third task, but the search would have to count a gap of
// a billion all the way down to see that. It needn't. If tasks that have n positions in all can
// keep leaving slots, they can do so in a cycle that repeats no position, which is at most n long.
// So for the next task, a gap of n is as good as any longer one.
fn shortest_clash(gaps: [Gap], edit effort: Int) -> Size? {
  var position_count = 1
  for last in 1..gaps.size {
    position_count = Int(min(i128(position_count) * gaps[last - 1], task.max_number))
    few = gaps[..last] + [Gap(min(gaps[last], position_count))]
    match search.explore(few, few.map(gap => Int(gap)), edit effort) {
      :found(_) => {}
      :exhausted => return few.size
      :out_of_effort => return none
    }
  }

  none
}
