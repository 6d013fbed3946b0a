// The moves that the search leaves out never hold the only way forward.
part of search

// None of these moves leaves anybody overdue, and if they're all dead ends, so is the position.
spec fn are_enough(gaps: [Gap], within: [Int], moves: [Size]) -> Bool {
  (every move in moves {
    move < gaps.size and is_position(gaps, after_slot(gaps, within, move))
  })
    and (is_dead_end(gaps, within)
      or any move in moves { not is_dead_end(gaps, after_slot(gaps, within, move)) })
}

// No slot of this span can be spared, or else it's so long that every task is due in it. If a task
// is due in the very next slot, it's the only one, and the span is that slot.
spec fn is_urgent(gaps: [Gap], within: [Int], span: Int) -> Bool {
  due_now = crowd(gaps, within, gaps.size, 1)
  (span == Int.max_value() or 1 <= span <= crowd(gaps, within, gaps.size, span))
    and (due_now < 1 or (due_now == 1 and span == 1))
}

// After a move, only the task that was just visited has its whole gap left.
spec fn at_most_one_is_fresh(gaps: [Gap], within: [Int]) -> Bool {
  within.size == gaps.size and every a in 0..gaps.size {
    every b in 0..gaps.size { a == b or within[a] < gaps[a] or within[b] < gaps[b] }
  }
}

spec fn stands_in(gaps: [Gap], within: [Int], move: Int, task: Int) -> Bool {
  0 <= move < gaps.size
    and 0 <= task < gaps.size
    and within.size == gaps.size
    and gaps[move] == gaps[task]
    and within[move] <= within[task]
}

spec fn needs_no_try(
  gaps: [Gap],
  within: [Int],
  moves: [Size],
  urgent: Int,
  has_moved: Bool,
  task: Int,
) -> Bool {
  0 <= task < gaps.size
    and within.size == gaps.size
    and (within[task] > urgent
      or (has_moved and gaps.size > 1 and within[task] == gaps[task])
      or any move in moves { stands_in(gaps, within, move, task) })
}

// The two tasks swap parts.
proof fn stand_in_is_no_worse(gaps: [Gap], within: [Int], move: Int, task: Int) {
  require stands_in(gaps, within, move, task), is_dead_end(gaps, after_slot(gaps, within, move))
  claim is_dead_end(gaps, after_slot(gaps, within, task))

  swapped = range_list(0, gaps.size)
    .map(at => if at == move { task } else if at == task { move } else { at })
  deadlines.harder_is_dead_end(
    gaps,
    after_slot(gaps, within, move),
    gaps,
    after_slot(gaps, within, task),
    swapped,
  )
}

// Visiting the fresh task again only brings the others' deadlines nearer, until one is missed.
proof fn repeat_is_no_help(gaps: [Gap], within: [Int], fresh: Int, other: Int) {
  require is_position(gaps, within), 0 <= fresh < gaps.size, 0 <= other < gaps.size
  require other != fresh, within[fresh] == gaps[fresh]
  require every task in 0..gaps.size {
    task == fresh or is_dead_end(gaps, after_slot(gaps, within, task))
  }

  claim is_dead_end(gaps, within)
  decreases within[other]

  next = after_slot(gaps, within, fresh)
  if is_position(gaps, next) {
    prove every task in 0..gaps.size {
      if task != fresh { is_dead_end(gaps, after_slot(gaps, next, task)) }
    } by {
      deadlines.sooner_is_dead_end(
        gaps,
        after_slot(gaps, within, task),
        after_slot(gaps, next, task),
      )
    }

    repeat_is_no_help(gaps, next, fresh, other)
  }

  deadlines.all_moves_fail(gaps, within)
}

proof fn urgent_move_is_in_time(gaps: [Gap], within: [Int], urgent: Int, move: Int) {
  require is_position(gaps, within), is_urgent(gaps, within, urgent)
  require 0 <= move < gaps.size, within[move] <= urgent
  claim is_position(gaps, after_slot(gaps, within, move))
}

proof fn pruning_is_safe(gaps: [Gap], within: [Int], moves: [Size], urgent: Int, has_moved: Bool) {
  require gaps.size > 0, is_position(gaps, within), is_urgent(gaps, within, urgent)
  require not has_moved or at_most_one_is_fresh(gaps, within)
  require every move in moves { move < gaps.size and within[move] <= urgent }
  require every task in 0..gaps.size { needs_no_try(gaps, within, moves, urgent, has_moved, task) }
  claim are_enough(gaps, within, moves)

  prove every move in moves { is_position(gaps, after_slot(gaps, within, move)) } by {
    urgent_move_is_in_time(gaps, within, urgent, move)
  }

  if every move in moves { is_dead_end(gaps, after_slot(gaps, within, move)) } {
    prove every task in 0..gaps.size {
      is_dead_end(gaps, after_slot(gaps, within, task))
        or (has_moved and gaps.size > 1 and within[task] == gaps[task])
    } by {
      prove needs_no_try(gaps, within, moves, urgent, has_moved, task)
      if within[task] > urgent { deadlines.full_span_comes_first(gaps, within, urgent, task) }
      if moves.first_where(move => stands_in(gaps, within, move, task)) is some(move) {
        stand_in_is_no_worse(gaps, within, move, task)
      }
    }

    prove every task in 0..gaps.size {
      if not is_dead_end(gaps, after_slot(gaps, within, task)) { is_dead_end(gaps, within) }
    } by {
      repeat_is_no_help(gaps, within, task, if task == 0 { 1 } else { 0 })
    }

    if not is_dead_end(gaps, within) { deadlines.all_moves_fail(gaps, within) }
  }
}

proof fn any_order_is_enough(gaps: [Gap], within: [Int], moves: [Size], sorted: [Size]) {
  require are_enough(gaps, within, moves), is_permutation(sorted, moves)
  claim are_enough(gaps, within, sorted)
}
