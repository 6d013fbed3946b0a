// How one dead end follows from others.
part of deadlines

pub proof fn fails_within(gaps: [Int], within: [Int], slots: Int) {
  require not lasts(gaps, within, slots)
  claim is_dead_end(gaps, within)
}

pub proof fn overdue_is_dead_end(gaps: [Int], within: [Int]) {
  claim is_dead_end(gaps, within) or every left in within { left >= 1 }
}

proof fn lasts_less_long(gaps: [Int], within: [Int], slots: Int, fewer: Int) {
  require fewer <= slots, lasts(gaps, within, slots)
  claim lasts(gaps, within, fewer)
  decreases fewer

  if fewer > 0 {
    prove every visited in 0..=gaps.size {
      if lasts(gaps, after_slot(gaps, within, visited), slots - 1) { lasts(gaps, within, fewer) }
    } by {
      lasts_less_long(gaps, after_slot(gaps, within, visited), slots - 1, fewer - 1)
    }
  }
}

// The moves below `count` each fail within some number of slots, so all fail within the largest.
proof fn moves_fail_together(gaps: [Int], within: [Int], count: Int, slots: Int) {
  require 0 <= count <= gaps.size + 1, slots >= 0
  require every visited in 0..count { is_dead_end(gaps, after_slot(gaps, within, visited)) }
  require every visited in count..=gaps.size {
    not lasts(gaps, after_slot(gaps, within, visited), slots)
  }

  claim is_dead_end(gaps, within)
  decreases count

  if count == 0 {
    fails_within(gaps, within, slots + 1)
  } else {
    next = after_slot(gaps, within, count - 1)
    prove every horizon: Horizon {
      if not lasts(gaps, next, horizon.slots) { is_dead_end(gaps, within) }
    } by {
      most = max(slots, horizon.slots)
      prove every visited in count - 1..=gaps.size {
        not lasts(gaps, after_slot(gaps, within, visited), most)
      } by {
        limit = if visited < count { horizon.slots } else { slots }
        lasts_less_long(gaps, after_slot(gaps, within, visited), most, limit)
      }

      moves_fail_together(gaps, within, count - 1, most)
    }
  }
}

// Each easy task is picked from the hard ones, and has at least as long a gap and as much time
// left.
pub spec fn is_easier(
  gaps: [Int],
  within: [Int],
  hard_gaps: [Int],
  hard_within: [Int],
  picks: [Int],
) -> Bool {
  within.size == gaps.size
    and picks.size == gaps.size
    and hard_within.size == hard_gaps.size
    and picks.all_distinct(pick => pick)
    and every task in 0..gaps.size {
      0 <= picks[task] < hard_gaps.size
        and gaps[task] >= hard_gaps[picks[task]]
        and within[task] >= hard_within[picks[task]]
    }
}

proof fn easier_lasts(
  gaps: [Int],
  within: [Int],
  hard_gaps: [Int],
  hard_within: [Int],
  picks: [Int],
  slots: Int,
) {
  require is_easier(gaps, within, hard_gaps, hard_within, picks)
  require lasts(hard_gaps, hard_within, slots)
  claim lasts(gaps, within, slots)
  decreases slots

  if slots > 0 {
    prove every visited in 0..=hard_gaps.size {
      if lasts(hard_gaps, after_slot(hard_gaps, hard_within, visited), slots - 1) {
        lasts(gaps, within, slots)
      }
    } by {
      next = after_slot(gaps, within, picks.find_where(pick => pick == visited) else gaps.size)
      hard_next = after_slot(hard_gaps, hard_within, visited)
      easier_lasts(gaps, next, hard_gaps, hard_next, picks, slots - 1)
    }
  }
}

// More tasks, shorter gaps, nearer deadlines and another order of listing never help.
pub proof fn harder_is_dead_end(
  gaps: [Int],
  within: [Int],
  hard_gaps: [Int],
  hard_within: [Int],
  picks: [Int],
) {
  require is_easier(gaps, within, hard_gaps, hard_within, picks), is_dead_end(gaps, within)
  claim is_dead_end(hard_gaps, hard_within)

  prove every horizon: Horizon {
    if not lasts(gaps, within, horizon.slots) { is_dead_end(hard_gaps, hard_within) }
  } by {
    if lasts(hard_gaps, hard_within, horizon.slots) {
      easier_lasts(gaps, within, hard_gaps, hard_within, picks, horizon.slots)
    }
  }
}

pub proof fn sooner_is_dead_end(gaps: [Int], within: [Int], sooner: [Int]) {
  require within.size == gaps.size, sooner.size == gaps.size, is_dead_end(gaps, within)
  require every task in 0..gaps.size { sooner[task] <= within[task] }
  claim is_dead_end(gaps, sooner)

  harder_is_dead_end(gaps, within, gaps, sooner, range_list(0, gaps.size))
}

// A spare slot needn't be tried, since a visit can't hurt.
pub proof fn all_moves_fail(gaps: [Int], within: [Int]) {
  require gaps.size > 0, is_position(gaps, within)
  require every visited in 0..gaps.size { is_dead_end(gaps, after_slot(gaps, within, visited)) }
  claim is_dead_end(gaps, within)

  sooner_is_dead_end(gaps, after_slot(gaps, within, 0), after_slot(gaps, within, gaps.size))
  moves_fail_together(gaps, within, gaps.size + 1, 0)
}

pub proof fn no_move_escapes(gaps: [Int], within: [Int], visited: Int) {
  require is_position(gaps, within), is_dead_end(gaps, within), 0 <= visited <= gaps.size
  claim is_dead_end(gaps, after_slot(gaps, within, visited))
}

// `within` is the position after the first `done` visits.
proof fn rest_of_order_lasts(tasks: [Task], now: Int, visits: [Int], done: Int, within: [Int]) {
  require covers_windows(tasks, now, visits), 0 <= done <= visits.size, within.size == tasks.size
  require every index, task in tasks {
    since = now + done + within[index] - task.gap
    task.window_start() <= since <= now + done
      and every at in 0..done { visits[at] != index or now + at < since }
  }

  claim lasts(gaps_of(tasks), within, visits.size - done)
  decreases visits.size - done

  if done < visits.size {
    visited = if 0 <= visits[done] < tasks.size { visits[done] } else { tasks.size }
    rest_of_order_lasts(tasks, now, visits, done + 1, after_slot(gaps_of(tasks), within, visited))
  }
}
