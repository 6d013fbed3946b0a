// The slots in which the controller rests.
import ./task { ChangeSlot, Gap, Slot, max_number }

// How many slots ahead a break may end.
pub const longest_notice = 20_000

// The slots from `first` to `last`, both included.
pub data Span { first: ChangeSlot, last: ChangeSlot }

pub spec fn Span.has(self, slot: Int) -> Bool { @first <= slot <= @last }

// Whether a change in the slot `now` may name these slots.
pub fn Span.is_in_reach(self, now: ChangeSlot) -> Bool {
  now <= @first <= @last <= now + longest_notice
}

// `closed` says whether each slot is a break's, from `start` until the last break is over. So
// breaks that touch or overlap are one. `past` says the same of the slots before, for the proofs.
pub type Breaks {
  pub readonly start: ChangeSlot = 0,
  closed: List<Bool> = [],
  past: ProofOnly<List<Bool>> = proof_only([]),
}
  claim @closed.last() != false and @start + @closed.size <= max_number + 1

pub fn Breaks.new() -> Breaks {
  claim result.start == 0 and result.end() == 0

  Breaks {}
}

// Whether a slot was, or will be, a break's.
pub spec fn Breaks.has(self, slot: Int) -> Bool {
  if slot < @start { @past.get(slot) == true } else { @closed.get(slot - @start) == true }
}

pub fn Breaks.covers(self, slot: Slot) -> Bool {
  require slot >= @start
  claim result == @has(slot)

  @closed.get(slot - @start) == true
}

// No slot from this one on is a break's.
pub fn Breaks.end(self) -> Slot { @start + @closed.size }

// Whether each slot is a break's, from `now` until the last break is over.
pub fn Breaks.ahead(self, now: ChangeSlot) -> [Bool] {
  proved require now >= @start
  claim result.size == max(@end() - now, 0) and result.last() != false
  claim every at, is_closed in result { is_closed == @has(now + at) }

  @closed[min(now - @start, @closed.size)..]
}

// These breaks with one more, which is booked in the slot `now`.
pub fn Breaks.plus(self, now: ChangeSlot, span: Span) -> Breaks {
  proved require now >= @start and span.is_in_reach(now)
  claim result.start == now and result.end() == max(@end(), span.last + 1)
  claim every slot: Int { result.has(slot) == (@has(slot) or span.has(slot)) }

  var closed = copy @ahead(now)
  closed.grow_to(span.last + 1 - now, false)
  closed[span.first - now..span.last + 1 - now].fill(true)
  Breaks { start: now, closed, past: proof_only(range_list(0, now).map(slot => @has(slot))) }
}

// These breaks without the slots that are cancelled in the slot `now`, or none if they have none.
pub fn Breaks.minus(self, now: ChangeSlot, span: Span) -> Breaks? {
  proved require now >= @start and span.is_in_reach(now)
  claim (result is not none) == any slot in span.first..=span.last { @has(slot) }
  claim if result is some(left) {
    left.start == now
      and left.end() <= @end()
      and every slot: Int { left.has(slot) == (@has(slot) and not span.has(slot)) }
  }

  var closed = copy @ahead(now)
  (from, until) = (min(span.first - now, closed.size), min(span.last + 1 - now, closed.size))
  if not closed[from..until].has(true) { return none }
  closed[from..until].fill(false)
  closed.truncate((closed.find_last_where(is_closed => is_closed) else -1) + 1)
  Breaks { start: now, closed, past: proof_only(range_list(0, now).map(slot => @has(slot))) }
}

// Whether `count` slots in a row are a break's, from this index on.
pub spec fn are_closed(closed: [Bool], from: Int, count: Int) -> Bool {
  0 <= from <= closed.size - count and every at in from..from + count { closed[at] }
}

// The earliest unbroken break that's as long as the gap. `closed` begins in the slot `now`.
pub fn first_as_long(closed: [Bool], now: ChangeSlot, gap: Gap) -> Span? {
  proved require now + closed.size <= max_number + 1
  claim if result is some(span) {
    span.last + 1 - span.first >= gap
      and are_closed(closed, span.first - now, span.last + 1 - span.first)
      and closed.get(span.last + 1 - now) != true
  }

  claim every from in 0..(result?.first else now + closed.size) - now {
    not are_closed(closed, from, gap)
  }

  var from = 0
  for at, is_closed in closed {
    invariant at - from < gap or closed.get(at) == true

    if not is_closed {
      from = at + 1
    } else if at + 1 - from >= gap and closed.get(at + 1) != true {
      return Span { first: now + from, last: now + at }
    }
  }

  none
}
