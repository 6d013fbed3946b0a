// The share of all slots that a set of tasks needs, which is the sum of 1 / gap.
import big { Nat }
import ./task { Gap }

// The quick estimate counts in parts of this size, which leaves room to add in an i128.
const whole: i128 = 1 << 120

// The load as a fraction, with nothing canceled.
pub spec fn numerator(gaps: [Gap]) -> Int {
  claim result >= 0

  last = gaps.last() else return 0
  numerator(gaps[..gaps.size - 1]) * last + denominator(gaps[..gaps.size - 1])
}

pub spec fn denominator(gaps: [Gap]) -> Int {
  claim result > 0

  last = gaps.last() else return 1
  denominator(gaps[..gaps.size - 1]) * last
}

pub spec fn needs_more_than_all(gaps: [Gap]) -> Bool { numerator(gaps) > denominator(gaps) }

// This is exact. Big numbers are only needed when the load is 1, or very nearly.
pub fn is_overloaded(gaps: [Gap]) -> Bool {
  claim result == needs_more_than_all(gaps)
  claim never panics except ["deep recursion"]

  // Each share is rounded down, by less than one part.
  var parts = i128(0)
  for index, gap in gaps {
    invariant 0 <= parts <= whole and is_estimate(gaps[..index], parts)

    proof estimate_grows(gaps[..index + 1], parts)
    parts += whole / gap
    if parts > whole {
      proof loads_add(gaps[..index + 1], gaps[index + 1..])
      return true
    }
  }

  if parts + gaps.size <= whole { return false }
  load = exact_load(gaps)
  load.numerator.compare(load.denominator) > 0
}

// For showing to people. No decision rests on it.
pub fn approximate_percent(gaps: [Gap]) -> F64 { gaps.sum(gap => 100.0 / F64(gap)) }

data Fraction { numerator: Nat, denominator: Nat }

// Adding by halves keeps the numbers small until the last few products.
fn exact_load(gaps: [Gap]) -> Fraction {
  claim result.numerator.value() == numerator(gaps)
  claim result.denominator.value() == denominator(gaps)

  if gaps.size <= 1 {
    gap = gaps.first() else 1
    return Fraction { numerator: Nat.from_u64(u64(gaps.size)), denominator: Nat.from_u64(u64(gap)) }
  }

  half = gaps.size / 2
  left = exact_load(gaps[..half])
  right = exact_load(gaps[half..])
  proof loads_add(gaps[..half], gaps[half..])
  Fraction {
    numerator: left.numerator.mul(right.denominator).add(right.numerator.mul(left.denominator)),
    denominator: left.denominator.mul(right.denominator),
  }
}

// parts / whole is at most the load, and short of it by at most one part for each gap.
spec fn is_estimate(gaps: [Gap], parts: Int) -> Bool {
  parts * denominator(gaps) <= whole * numerator(gaps) <= (parts + gaps.size) * denominator(gaps)
}

proof fn estimate_grows(gaps: [Gap], parts: Int) {
  require gaps.size > 0, is_estimate(gaps[..gaps.size - 1], parts)
  claim is_estimate(gaps, parts + whole / gaps[gaps.size - 1])

  earlier = gaps[..gaps.size - 1]
  (gap, above, below) = (gaps[gaps.size - 1], numerator(earlier), denominator(earlier))
  share = whole / gap
  prove numerator(gaps) == above * gap + below and denominator(gaps) == below * gap
  scaled_bounds(share * gap, whole, (share + 1) * gap, below)
}

proof fn scaled_bounds(low: Int, value: Int, high: Int, factor: Int) {
  require low <= value <= high, factor > 0
  claim low * factor <= value * factor <= high * factor
}

proof fn loads_add(a: [Gap], b: [Gap]) {
  claim denominator(a + b) == denominator(a) * denominator(b)
  claim numerator(a + b) == numerator(a) * denominator(b) + numerator(b) * denominator(a)

  if b.size > 0 { loads_add(a, b[..b.size - 1]) }
}
