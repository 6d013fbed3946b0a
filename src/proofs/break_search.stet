// What the path means, between one move and the next.
part of break_search

// Someone may be overdue, but nobody has longer than their gap.
spec fn is_within(gaps: [Gap], within: [Int]) -> Bool {
  within.size == gaps.size and every task in 0..gaps.size { within[task] <= gaps[task] }
}

// None of these moves is a visit in a break, and if they're all blocked, so is the position.
spec fn are_enough(gaps: [Gap], within: [Int], ahead: [Bool], moves: [Size]) -> Bool {
  (every move in moves { ahead.size > 0 and (move >= gaps.size or not ahead[0]) })
    and (is_blocked(gaps, within, ahead) or any move in moves {
      not is_blocked(gaps, after_slot(gaps, within, move), ahead[1..])
    })
}

// The path's moves lead from `start` to `within`. Each step's position is blocked if the move
// that's being tried from it is, and so are the moves that it has left.
spec fn leads_to(gaps: [Gap], start: [Int], closed: [Bool], path: [Step], within: [Int]) -> Bool {
  decreases path.size

  if path.size > closed.size or not is_within(gaps, within) { return false }
  step = path.last() else return within == start
  is_position(gaps, step.within)
    and within == after_slot(gaps, step.within, step.visited)
    and are_enough(gaps, step.within, closed[path.size - 1..], step.moves + [step.visited])
    and leads_to(gaps, start, closed, path[..path.size - 1], step.within)
}

// The same, when no move is being tried from the last step.
spec fn rests(gaps: [Gap], start: [Int], closed: [Bool], path: [Step]) -> Bool {
  step = path.last() else return is_blocked(gaps, start, closed)
  path.size - 1 <= closed.size
    and is_position(gaps, step.within)
    and are_enough(gaps, step.within, closed[path.size - 1..], step.moves)
    and leads_to(gaps, start, closed, path[..path.size - 1], step.within)
}

spec fn are_blocked(gaps: [Gap], closed: [Bool], dead_ends: [Set<List<Int>>]) -> Bool {
  dead_ends.size == closed.size + 1 and every depth, positions in dead_ends {
    every within in positions { is_blocked(gaps, within, closed[depth..]) }
  }
}

proof fn blocked_move_is_done(
  gaps: [Gap],
  start: [Int],
  closed: [Bool],
  path: [Step],
  within: [Int],
) {
  require leads_to(gaps, start, closed, path, within), is_blocked(gaps, within, closed[path.size..])
  claim rests(gaps, start, closed, path)
}

proof fn path_is_in_time(
  gaps: [Gap],
  start: [Int],
  closed: [Bool],
  path: [Step],
  within: [Int],
  visits: [Size],
) {
  require leads_to(gaps, start, closed, path, within), is_position(gaps, within)
  require visits.size == path.size, every depth, step in path { visits[depth] == step.visited }
  claim is_in_time(gaps, start, closed, visits) and position_after(gaps, start, visits) == within
  decreases path.size

  if path.last() is some(step) {
    earlier = visits[..path.size - 1]
    path_is_in_time(gaps, start, closed, path[..path.size - 1], step.within, earlier)
  }
}
