// The arithmetic of periods, for the claims. Nothing here runs.

pub spec fn divides(period: Int, span: Int) -> Bool {
  opaque

  period > 0 and span % period == 0
}

// Whether the period is the base times a power of two.
pub spec fn in_family(base: Int, period: Int) -> Bool {
  claim if result { 0 < base <= period }
  decreases period

  0 < base <= period and (period == base or (period % 2 == 0 and in_family(base, period / 2)))
}

// Whether two slots that repeat ever fall together. Their periods have to be of one family.
pub spec fn meet(slot: Int, period: Int, other_slot: Int, other_period: Int) -> Bool {
  divides(min(period, other_period), slot - other_slot)
}

pub proof fn multiple(period: Int, times: Int) {
  require period > 0
  claim divides(period, times * period)
}

pub proof fn multiples_add(period: Int, a: Int, b: Int) {
  require divides(period, a)
  claim divides(period, a + b) == divides(period, b) and divides(period, -a)
}

pub proof fn family_divides(base: Int, period: Int) {
  require in_family(base, period)
  claim divides(base, period) and (period == base or in_family(2 * base, period))
  decreases period

  if period > base { family_divides(base, period / 2) }
}

pub proof fn family_is_ordered(base: Int, short: Int, long: Int) {
  require in_family(base, short), in_family(base, long), short <= long
  claim in_family(short, long) and divides(short, long)
  decreases long - base

  if base < short {
    family_divides(base, short)
    family_is_ordered(2 * base, short, long)
  }
}

pub proof fn family_goes_on(base: Int, middle: Int, long: Int) {
  require in_family(base, middle), in_family(middle, long)
  claim in_family(base, long)
  decreases long

  if long > middle { family_goes_on(base, middle, long / 2) }
}

pub proof fn meeting_is_mutual(slot: Int, period: Int, other_slot: Int, other_period: Int) {
  require meet(slot, period, other_slot, other_period)
  claim meet(other_slot, other_period, slot, period)

  multiples_add(min(period, other_period), slot - other_slot, 0)
}

// `part` comes up only in slots of `whole`, so whatever meets it meets that too.
pub proof fn meets_the_whole(
  base: Int,
  whole: Int,
  whole_period: Int,
  part: Int,
  part_period: Int,
  other: Int,
  other_period: Int,
) {
  require in_family(base, whole_period), in_family(base, part_period), in_family(base, other_period)
  require whole_period <= part_period, divides(whole_period, part - whole)
  require meet(part, part_period, other, other_period)
  claim meet(whole, whole_period, other, other_period)

  shortest = min(whole_period, other_period)
  family_is_ordered(base, shortest, min(part_period, other_period))
}
