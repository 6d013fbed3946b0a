// A depth-first search for visits that get past the breaks, to a position that has a rotation.
//
// Positions and moves are as in search.stet. Each step of the path is one slot, as far as the last
// break's end, where that search takes over.
part proofs/break_search

import ./cycle
import ./deadlines {
  after_slot, are_waiting, crowd, gaps_of, is_blocked, is_dead_end, is_in_time, is_position,
  position_after, position_of,
}
import ./detour
import ./planner
import ./schedule { Plan }
import ./search
import ./task { ChangeSlot, Gap, Task, max_number, ruled_out }

pub type Outcome = found(Plan) | exhausted | out_of_effort

// A position on the path, the move that's being tried from it, and those that are still to be
// tried.
data Step { within: List<Int>, moves: List<Size>, visited: Size = 0 }

// Each position that's looked at uses up one unit of effort for each task, and one for each slot of
// the longest break.
pub fn explore(tasks: [Task], now: ChangeSlot, closed: [Bool], edit effort: Int) -> Outcome {
  proved require are_waiting(tasks, now) and tasks.size > 0 and effort >= 0
  proved require now + closed.size <= max_number + 1
  claim if result is :found(plan) {
    plan.start == now and plan.is_sound(tasks) and plan.keeps_clear(closed)
  }

  claim if result is :exhausted { is_blocked(gaps_of(tasks), position_of(tasks, now), closed) }
  claim if result is :out_of_effort { effort < tasks.size + closed.size }
  claim never panics except ["deep recursion"]

  gaps = tasks.map(task => task.gap)
  longest = longest_break(closed)
  var visits_due = List.filled(search.horizon(gaps.size) + longest, 0)
  var within = tasks.map(task => task.deadline() - now), path = List<Step>()
  spec start = within
  prove gaps == gaps_of(tasks) and start == position_of(tasks, now)

  // These are the positions that have been ruled out, at each depth of the path.
  var dead_ends = List.filled(closed.size + 1, Set<List<Int>>())
  loop {
    invariant effort >= 0 and leads_to(gaps, start, closed, path, within)
    invariant are_blocked(gaps, closed, dead_ends)

    if effort < tasks.size + longest { return :out_of_effort }
    effort -= tasks.size + longest
    ahead = closed[path.size..]
    if dead_ends[path.size].has(within) or is_crowded(gaps, within, ahead, edit visits_due) {
      proof blocked_move_is_done(gaps, start, closed, path, within)
    } else {
      if ahead.is_empty() {
        visits = path.map(step => step.visited)
        proof path_is_in_time(gaps, start, closed, path, within, visits)
        outcome = carry_on(tasks, now, closed, visits, edit effort)
        if outcome is not :exhausted { return outcome }
      }

      path.push(Step { moves: moves_from(gaps, within, ahead), within })
    }

    within = next_move(gaps, edit path, edit dead_ends, proof_only(start), proof_only(closed))
      else return :exhausted
  }
}

// Makes the next untried move, backing up as far as it must, and returns the position after it.
fn next_move(
  gaps: [Gap],
  edit path: List<Step>,
  edit dead_ends: List<Set<List<Int>>>,
  start: ProofOnly<List<Int>>,
  closed: ProofOnly<List<Bool>>,
) -> List<Int>? {
  proved require rests(gaps, start, closed, path) and are_blocked(gaps, closed, dead_ends)
  claim are_blocked(gaps, closed, dead_ends)
  claim match result {
    some(within) => leads_to(gaps, start, closed, path, within)
    none => is_blocked(gaps, start, closed)
  }

  claim never panics

  loop {
    invariant rests(gaps, start, closed, path) and are_blocked(gaps, closed, dead_ends)

    var step = try path.pop()
    if step.moves.pop() is some(visited) {
      within = List.filled_by(gaps.size, task => {
        if task == visited { gaps[task] } else { step.within[task] - 1 }
      })

      step.visited = visited
      path.push(step)
      return within
    }

    proof blocked_move_is_done(gaps, start, closed, path, step.within)
    dead_ends[path.size].add(take step.within)
  }
}

fn longest_break(closed: [Bool]) -> Size {
  claim result <= closed.size

  var longest = 0, length = 0
  for is_closed in closed {
    length = if is_closed { length + 1 } else { 0 }
    longest = max(longest, length)
  }

  longest
}

// Whether someone is overdue, or some coming span has more visits due than slots to make them in.
fn is_crowded(gaps: [Gap], within: [Int], ahead: [Bool], edit visits_due: List<Int>) -> Bool {
  proved require is_within(gaps, within)
  claim if result { is_blocked(gaps, within, ahead) } else { is_position(gaps, within) }
  claim never panics

  if within.any(slots => slots < 1) { return true }
  search.count_visits_due(gaps, within, edit visits_due)
  var taken = 0
  for slot, count in visits_due {
    invariant taken == visits_due[..slot].sum() + deadlines.closed_count(ahead, slot)

    taken += count + Int(ahead.get(slot) == true)
    if taken > slot + 1 {
      proof deadlines.crowded_is_blocked(gaps, within, ahead, slot + 1)
      return true
    }
  }

  false
}

// A break's slot goes to nobody, and any other to a task, since a visit can't hurt. The one that
// has waited longest is last in the list, and is tried first.
fn moves_from(gaps: [Gap], within: [Int], ahead: [Bool]) -> List<Size> {
  proved require gaps.size > 0 and is_position(gaps, within)
  proved require ahead.size > 0 or is_dead_end(gaps, within)
  claim are_enough(gaps, within, ahead, result)

  is_closed = ahead.first() else return []
  if is_closed { return [gaps.size] }
  proof deadlines.sooner_is_blocked(
    gaps,
    after_slot(gaps, within, 0),
    after_slot(gaps, within, gaps.size),
    ahead[1..],
  )
  List
    .filled_by(gaps.size, task => Size(task))
    .sorted_by(task => (gaps[task] - within[task], -task))
}

// Searches for a rotation to follow these visits, which reach to the last break's end.
fn carry_on(
  tasks: [Task],
  now: ChangeSlot,
  closed: [Bool],
  visits: [Size],
  edit effort: Int,
) -> Outcome {
  spec gaps = gaps_of(tasks)
  spec start = position_of(tasks, now)
  proved require are_waiting(tasks, now) and tasks.size > 0 and effort >= 0
  proved require visits.size == closed.size and now + closed.size <= max_number + 1
  proved require is_in_time(gaps, start, closed, visits)
  claim effort >= 0
  claim match result {
    :found(plan) => plan.start == now and plan.is_sound(tasks) and plan.keeps_clear(closed)
    :exhausted => is_dead_end(gaps, position_after(gaps, start, visits))
    :out_of_effort => effort < tasks.size + closed.size
  }

  if effort < closed.size { return :out_of_effort }
  effort -= closed.size
  followed = detour.follow(tasks, now, closed, visits) else ruled_out("the search's path is late")
  match planner.search_from(followed.waiting, followed.end, edit effort) {
    :found(order) => {
      onward = cycle.plan(followed.waiting, followed.end, order)
      :found(followed.join(tasks, onward, proof_only(closed)))
    }
    :exhausted => :exhausted
    :out_of_effort => :out_of_effort
  }
}
