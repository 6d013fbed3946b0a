// Beyond the number of positions that the other tasks have, a longer gap is no help to a task.
//
// Call a position tight if it isn't a dead end, but would be one if the last task were due a slot
// sooner. From a tight position, the way forward is to another in which that task is due a slot
// sooner. The other tasks stand differently in each of those, so there can't be more of them than
// those tasks have positions.
part of deadlines

spec fn with_last(values: [Int], last: Int) -> [Int] {
  claim result.size == values.size
  claim every at in 0..values.size {
    result[at] == if at == values.size - 1 { last } else { values[at] }
  }

  if values.is_empty() { values } else { values[..values.size - 1] + [last] }
}

spec fn last_of(values: [Int]) -> Int { values.last() else 0 }

spec fn is_tight(gaps: [Int], within: [Int]) -> Bool {
  gaps.size > 0
    and is_position(gaps, within)
    and not is_dead_end(gaps, within)
    and is_dead_end(gaps, with_last(within, last_of(within) - 1))
}

// A move that doesn't lead to a dead end, if there's one.
spec fn way_forward(gaps: [Int], within: [Int]) -> Int {
  range_list(0, gaps.size).find_where(task => not is_dead_end(gaps, after_slot(gaps, within, task)))
    else 0
}

proof fn goes_forward(gaps: [Int], within: [Int]) {
  require gaps.size > 0, is_position(gaps, within), not is_dead_end(gaps, within)

  spec next = after_slot(gaps, within, way_forward(gaps, within))
  claim 0 <= way_forward(gaps, within) < gaps.size
  claim is_position(gaps, next) and not is_dead_end(gaps, next)

  if is_dead_end(gaps, next) { all_moves_fail(gaps, within) }

  overdue_is_dead_end(gaps, next)
}

proof fn tight_leads_to_tight(gaps: [Int], within: [Int]) {
  require is_tight(gaps, within), last_of(within) > 1

  spec next = after_slot(gaps, within, way_forward(gaps, within))
  claim is_tight(gaps, next) and last_of(next) == last_of(within) - 1

  goes_forward(gaps, within)
  move = way_forward(gaps, within)
  sooner = with_last(within, last_of(within) - 1)
  no_move_escapes(gaps, sooner, move)
}

// Numbers the positions of the first `count` tasks from 0.
spec fn code(gaps: [Gap], within: [Int], count: Int) -> Int {
  decreases count

  if not (0 < count <= gaps.size and count <= within.size) { return 0 }
  code(gaps, within, count - 1) * gaps[count - 1] + within[count - 1] - 1
}

proof fn codes_differ(gaps: [Gap], a: [Int], b: [Int], count: Int) {
  require is_position(gaps, a), is_position(gaps, b), 0 <= count <= gaps.size
  claim 0 <= code(gaps, a, count) < load.denominator(gaps[..count])
  claim 0 <= code(gaps, b, count)
  claim if code(gaps, a, count) == code(gaps, b, count) {
    every at in 0..count { a[at] == b[at] }
  }

  decreases count

  if count > 0 { codes_differ(gaps, a, b, count - 1) }
}

// `earlier` has the tight positions that came before this one, and that left the last task longer.
proof fn tight_is_soon(gaps: [Gap], within: [Int], earlier: [List<Int>]) {
  spec others = gaps.size - 1

  require is_tight(gaps, within), earlier.all_distinct(position => code(gaps, position, others))
  require every position in earlier {
    is_tight(gaps, position) and last_of(position) > last_of(within)
  }

  claim last_of(within) + earlier.size <= load.denominator(gaps[..others])

  decreases last_of(within)

  prove every position in earlier {
    code(gaps, position, others) != code(gaps, within, others)
  } by {
    codes_differ(gaps, position, within, others)
    sooner_is_dead_end(gaps, with_last(position, last_of(position) - 1), within)
  }

  visited = earlier + [within]
  if last_of(within) > 1 {
    tight_leads_to_tight(gaps, within)
    tight_is_soon(gaps, after_slot(gaps, within, way_forward(gaps, within)), visited)
  } else {
    count = load.denominator(gaps[..others])
    prove every position in visited { 0 <= code(gaps, position, others) < count } by {
      codes_differ(gaps, position, position, others)
    }

    pigeonhole_in_range(visited, position => code(gaps, position, others), 0, count)
  }
}

proof fn need_not_wait_long(gaps: [Gap], within: [Int], cap: Int) {
  require gaps.size > 0, is_position(gaps, within), not is_dead_end(gaps, within)
  require load.denominator(gaps[..gaps.size - 1]) <= cap <= last_of(within)
  claim not is_dead_end(gaps, with_last(within, cap))
  decreases last_of(within)

  if cap < last_of(within) {
    sooner = with_last(within, last_of(within) - 1)
    if is_tight(gaps, within) { tight_is_soon(gaps, within, []) }
    need_not_wait_long(gaps, sooner, cap)
  }
}

proof fn capped_lasts(gaps: [Gap], within: [Int], cap: Int, slots: Int) {
  require gaps.size > 0, is_position(gaps, within), not is_dead_end(gaps, within)
  require load.denominator(gaps[..gaps.size - 1]) <= cap <= last_of(gaps), last_of(within) <= cap
  claim lasts(with_last(gaps, cap), within, slots)
  decreases slots

  if slots > 0 {
    goes_forward(gaps, within)
    move = way_forward(gaps, within)
    next = after_slot(gaps, within, move)
    capped_next = after_slot(with_last(gaps, cap), within, move)
    if move == gaps.size - 1 {
      need_not_wait_long(gaps, next, cap)
      prove capped_next == with_last(next, cap)
    } else {
      prove capped_next == next
    }

    capped_lasts(gaps, capped_next, cap, slots - 1)
  }
}

// The product of the other gaps is the number of positions that their tasks have.
pub proof fn longer_gap_is_no_help(others: [Gap], cap: Gap, gap: Gap) {
  require load.denominator(others) <= cap <= gap, is_dead_end(others + [cap], others + [cap])
  claim is_dead_end(others + [gap], others + [gap])

  (gaps, capped) = (others + [gap], others + [cap])
  if not is_dead_end(gaps, gaps) {
    need_not_wait_long(gaps, gaps, cap)
    prove every horizon: Horizon { lasts(capped, capped, horizon.slots) } by {
      capped_lasts(gaps, capped, cap, horizon.slots)
    }
  }
}
