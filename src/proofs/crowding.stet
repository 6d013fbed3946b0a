// A span of slots can't hold more visits than it has slots.
part of deadlines

// The fewest visits that one task needs in the next `span` slots.
pub spec fn visits_needed(gap: Int, within: Int, span: Int) -> Int {
  claim result >= 0
  decreases span - within + 1

  if gap < 1 or within > span { 0 } else { 1 + visits_needed(gap, within + gap, span) }
}

// The same, for the first `count` tasks together.
pub spec fn crowd(gaps: [Int], within: [Int], count: Int, span: Int) -> Int {
  decreases count

  if not (0 < count <= gaps.size and count <= within.size) { return 0 }
  crowd(gaps, within, count - 1, span) + visits_needed(gaps[count - 1], within[count - 1], span)
}

proof fn more_room_needs_more(
  gap: Int,
  within: Int,
  span: Int,
  other_within: Int,
  other_span: Int,
) {
  require span - within <= other_span - other_within
  claim visits_needed(gap, within, span) <= visits_needed(gap, other_within, other_span)
  decreases span - within + 1

  if gap >= 1 and within <= span {
    more_room_needs_more(gap, within + gap, span, other_within + gap, other_span)
  }
}

// One slot takes at most one visit off the crowd, and only by visiting a task that's due in the
// span.
proof fn crowd_shrinks_slowly(gaps: [Int], within: [Int], count: Int, span: Int, visited: Int) {
  require is_position(gaps, within), 0 <= count <= gaps.size
  claim crowd(gaps, after_slot(gaps, within, visited), count, span - 1)
    >= crowd(gaps, within, count, span)
      - if 0 <= visited < count and within[visited] <= span { 1 } else { 0 }
  decreases count

  if count > 0 {
    crowd_shrinks_slowly(gaps, within, count - 1, span, visited)
    (gap, left) = (gaps[count - 1], within[count - 1])
    more_room_needs_more(gap, left, span, left - 1, span - 1)
    more_room_needs_more(gap, left + gap, span, gap, span - 1)
  }
}

proof fn crowd_fits(gaps: [Int], within: [Int], span: Int) {
  require is_position(gaps, within), span >= 0, lasts(gaps, within, span)
  claim crowd(gaps, within, gaps.size, span) <= span
  decreases span

  if span > 0 {
    prove every visited in 0..=gaps.size {
      if lasts(gaps, after_slot(gaps, within, visited), span - 1) {
        crowd(gaps, within, gaps.size, span) <= span
      }
    } by {
      crowd_shrinks_slowly(gaps, within, gaps.size, span, visited)
      crowd_fits(gaps, after_slot(gaps, within, visited), span - 1)
    }
  }
}

pub proof fn crowded_is_dead_end(gaps: [Int], within: [Int], span: Int) {
  require is_position(gaps, within), 0 <= span < crowd(gaps, within, gaps.size, span)
  claim is_dead_end(gaps, within)

  if lasts(gaps, within, span) { crowd_fits(gaps, within, span) }
}

// If a span has no slot to spare, its first can't go to a task that's due after it.
pub proof fn full_span_comes_first(gaps: [Int], within: [Int], span: Int, visited: Int) {
  require is_position(gaps, within), 1 <= span <= crowd(gaps, within, gaps.size, span)
  require 0 <= visited < gaps.size, within[visited] > span
  claim is_dead_end(gaps, after_slot(gaps, within, visited))

  next = after_slot(gaps, within, visited)
  crowd_shrinks_slowly(gaps, within, gaps.size, span, visited)
  if is_position(gaps, next) { crowded_is_dead_end(gaps, next, span - 1) }
}

proof fn needs_its_share(gap: Int, within: Int, span: Int, times: Int) {
  require gap >= 1, times >= 0, within + (times - 1) * gap <= span
  claim visits_needed(gap, within, span) >= times
  decreases times

  if times > 0 { needs_its_share(gap, within + gap, span, times - 1) }
}

// In a span that every gap divides, each task needs its whole share.
proof fn crowd_has_load(gaps: [Gap], within: [Int], count: Int, times: Int) {
  require is_position(gaps, within), 0 <= count <= gaps.size, times >= 1
  claim crowd(gaps, within, count, times * load.denominator(gaps[..count]))
    >= times * load.numerator(gaps[..count])
  decreases count

  if count > 0 {
    gap = gaps[count - 1]
    (above, below) = (load.numerator(gaps[..count - 1]), load.denominator(gaps[..count - 1]))
    span = times * load.denominator(gaps[..count])
    crowd_has_load(gaps, within, count - 1, times * gap)
    needs_its_share(gap, within[count - 1], span, times * below)
  }
}

pub proof fn overloaded_is_dead_end(gaps: [Gap], within: [Int]) {
  require is_position(gaps, within), load.needs_more_than_all(gaps)
  claim is_dead_end(gaps, within)

  crowd_has_load(gaps, within, gaps.size, 1)
  crowded_is_dead_end(gaps, within, load.denominator(gaps))
}

// Each task that's due in the next slot adds one to its crowd.
pub proof fn due_now_are_counted(gaps: [Int], within: [Int], count: Int, a: Int, b: Int) {
  require is_position(gaps, within), 0 <= count <= gaps.size, a != b
  claim crowd(gaps, within, count, 1)
    >= Int(0 <= a < count and within[a] == 1) + Int(0 <= b < count and within[b] == 1)
  decreases count

  if count > 0 { due_now_are_counted(gaps, within, count - 1, a, b) }
}
