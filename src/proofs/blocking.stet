// When there's no way past the breaks.
part of deadlines

// Nearer deadlines never help, so a working slot needn't be left spare.
pub proof fn sooner_is_blocked(gaps: [Int], within: [Int], sooner: [Int], closed: [Bool]) {
  require within.size == gaps.size, sooner.size == gaps.size
  require every task in 0..gaps.size { sooner[task] <= within[task] }
  claim if is_blocked(gaps, within, closed) { is_blocked(gaps, sooner, closed) }
  decreases closed.size

  if closed.is_empty() {
    if is_dead_end(gaps, within) { sooner_is_dead_end(gaps, within, sooner) }
  } else {
    prove every visited in 0..=gaps.size {
      if is_blocked(gaps, after_slot(gaps, within, visited), closed[1..]) {
        is_blocked(gaps, after_slot(gaps, sooner, visited), closed[1..])
      }
    } by {
      sooner_is_blocked(
        gaps,
        after_slot(gaps, within, visited),
        after_slot(gaps, sooner, visited),
        closed[1..],
      )
    }
  }
}

// How many of the next `span` slots are a break's.
pub spec fn closed_count(closed: [Bool], span: Int) -> Int {
  claim 0 <= result <= max(span, 0)
  decreases span

  if span <= 0 {
    0
  } else {
    closed_count(closed, span - 1) + Int(closed.get(span - 1) == true)
  }
}

proof fn count_from_the_front(closed: [Bool], span: Int) {
  require span > 0
  claim closed_count(closed, span)
    == if closed.is_empty() { 0 } else { Int(closed[0]) + closed_count(closed[1..], span - 1) }
  decreases span

  if span > 1 { count_from_the_front(closed, span - 1) }
}

// A span can't hold more visits than it has working slots.
pub proof fn crowded_is_blocked(gaps: [Int], within: [Int], closed: [Bool], span: Int) {
  require is_position(gaps, within)
  require 0 <= span < crowd(gaps, within, gaps.size, span) + closed_count(closed, span)
  claim is_blocked(gaps, within, closed)
  decreases span

  count_from_the_front(closed, span)
  if closed.is_empty() {
    crowded_is_dead_end(gaps, within, span)
  } else {
    prove every visited in 0..=gaps.size {
      if visited == gaps.size or not closed[0] {
        is_blocked(gaps, after_slot(gaps, within, visited), closed[1..])
      }
    } by {
      next = after_slot(gaps, within, visited)
      crowd_shrinks_slowly(gaps, within, gaps.size, span, visited)
      overdue_is_dead_end(gaps, next)
      if is_position(gaps, next) { crowded_is_blocked(gaps, next, closed[1..], span - 1) }
    }
  }
}

proof fn due_in_break_is_blocked(
  gaps: [Int],
  within: [Int],
  closed: [Bool],
  task: Int,
  count: Int,
) {
  require within.size == gaps.size, 0 <= task < gaps.size
  require are_closed(closed, 0, count), within[task] <= count
  claim is_blocked(gaps, within, closed)
  decreases count

  if count > 0 {
    due_in_break_is_blocked(gaps, after_slot(gaps, within, gaps.size), closed[1..], task, count - 1)
  }
}

// However late a task is visited before a break that's as long as its gap, it falls due in it.
pub proof fn long_break_blocks(gaps: [Int], within: [Int], closed: [Bool], task: Int, from: Int) {
  require within.size == gaps.size, 0 <= task < gaps.size, gaps[task] >= 1
  require are_closed(closed, from, gaps[task]), within[task] <= gaps[task]
  claim is_blocked(gaps, within, closed)
  decreases from

  if from == 0 {
    due_in_break_is_blocked(gaps, within, closed, task, gaps[task])
  } else {
    prove every visited in 0..=gaps.size {
      is_blocked(gaps, after_slot(gaps, within, visited), closed[1..])
    } by {
      long_break_blocks(gaps, after_slot(gaps, within, visited), closed[1..], task, from - 1)
    }
  }
}

proof fn stays_blocked(gaps: [Int], within: [Int], closed: [Bool], visits: [Size], done: Int) {
  require visits.size == closed.size, is_in_time(gaps, within, closed, visits)
  require is_blocked(gaps, within, closed), 0 <= done <= visits.size
  claim is_blocked(gaps, position_after(gaps, within, visits[..done]), closed[done..])
  decreases done

  if done > 0 { stays_blocked(gaps, within, closed, visits, done - 1) }
}
