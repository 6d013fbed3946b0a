// A depth-first search for visits that get past the breaks, to a position that has a rotation.
//
// A position is as in search.stet, with one more counter for how far off the last break's end is.
// So no path comes back to a position of its own, and the ordinary search takes over at that end.
import ./cycle
import ./deadlines { after_slot, are_waiting, gaps_of, is_blocked, is_position, position_of }
import ./detour
import ./planner
import ./positions { Positions }
import ./schedule { Plan }
import ./search
import ./task { ChangeSlot, Gap, Task, max_number, ruled_out }

pub type Outcome = found(Plan) | exhausted | out_of_effort

// A position on the path, and the moves that are still to be tried from it.
data Step { number: Size, within: List<Int>, moves: List<Size> }

// Each position that's looked at uses up one unit of effort for each task, and one for each slot of
// the longest break.
pub fn explore(tasks: [Task], now: ChangeSlot, closed: [Bool], edit effort: Int) -> Outcome {
  proved require are_waiting(tasks, now) and tasks.size > 0 and effort >= 0
  proved require now + closed.size <= max_number + 1
  claim if result is :found(plan) {
    plan.start == now and plan.is_sound(tasks) and plan.keeps_clear(closed)
  }

  claim if result is :exhausted { is_blocked(gaps_of(tasks), position_of(tasks, now), closed) }
  claim if result is :out_of_effort { effort < tasks.size + closed.size }
  claim never panics except ["deep recursion"]

  gaps = tasks.map(task => task.gap)
  longest = longest_break(closed)
  var visits_due = List.filled(search.horizon(gaps.size) + longest, 0)
  var seen = Positions.new(gaps + [Gap(closed.size + 1)]), is_dead = List<Bool>()
  var path = List<Step>(), visits = List<Size>(), within = tasks.map(task => task.deadline() - now)
  loop {
    if effort < tasks.size + longest { return :out_of_effort }
    effort -= tasks.size + longest
    ahead = closed[visits.size..]
    if not is_crowded(gaps, within, ahead, edit visits_due) {
      number = seen.number_of((copy within) + [ahead.size])
      is_dead.grow_to(seen.size, false)
      if not is_dead[number] {
        if ahead.is_empty() {
          outcome = carry_on(tasks, now, closed, visits, edit effort)
          if outcome is not :exhausted { return outcome }
        }

        path.push(Step { number, moves: moves_from(gaps, within, ahead), within })
      }
    }

    while path.last() is some(step) and step.moves.is_empty() {
      is_dead[step.number] = true
      _ = path.pop()
    }

    edit step = path.last() else return :exhausted
    visited = step.moves.pop() else ruled_out("a step with no moves is still on the path")
    within = List.filled_by(gaps.size, task => if task == visited {
      gaps[task]
    } else {
      step.within[task] - 1
    })

    visits.truncate(path.size - 1)
    visits.push(visited)
  }
}

fn longest_break(closed: [Bool]) -> Size {
  claim result <= closed.size

  var longest = 0, length = 0
  for is_closed in closed {
    length = if is_closed { length + 1 } else { 0 }
    longest = max(longest, length)
  }

  longest
}

// Whether someone is overdue, or some coming span has more visits due than slots to make them in.
fn is_crowded(gaps: [Gap], within: [Int], ahead: [Bool], edit visits_due: List<Int>) -> Bool {
  if within.any(slots => slots < 1) { return true }
  search.count_visits_due(gaps, within, edit visits_due)
  var taken = 0
  for slot, count in visits_due {
    taken += count + Int(ahead.get(slot) == true)
    if taken > slot + 1 { return true }
  }

  false
}

// A break's slot goes to nobody, and any other to a task, since a visit can't hurt. The one that
// has waited longest is last in the list, and is tried first.
fn moves_from(gaps: [Gap], within: [Int], ahead: [Bool]) -> List<Size> {
  is_closed = ahead.first() else return []
  if is_closed { return [gaps.size] }
  List
    .filled_by(gaps.size, task => Size(task))
    .sorted_by(task => (gaps[task] - within[task], -task))
}

// Searches for a rotation to follow these visits, which reach to the last break's end.
fn carry_on(
  tasks: [Task],
  now: ChangeSlot,
  closed: [Bool],
  visits: [Size],
  edit effort: Int,
) -> Outcome {
  if effort < closed.size { return :out_of_effort }
  effort -= closed.size
  followed = detour.follow(tasks, now, closed, visits) else ruled_out("the search's path is late")
  match planner.search_from(followed.waiting, followed.end, edit effort) {
    :found(order) => {
      onward = cycle.plan(followed.waiting, followed.end, order)
      :found(followed.join(tasks, onward, proof_only(closed)))
    }
    :exhausted => :exhausted
    :out_of_effort => :out_of_effort
  }
}
