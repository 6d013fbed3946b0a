// The first visits that a doubling family hands out are in time, and never meet.
part of doubling

// Each claimant that has a first visit has it in time, and never meets another.
spec fn are_seated(claimants: [Claimant], offsets: [Int]) -> Bool {
  offsets.size == claimants.size and every a in 0..offsets.size {
    offsets[a] == unseated
      or (0 <= offsets[a] < claimants[a].within and every b in 0..offsets.size {
        a == b
          or offsets[b] == unseated
          or not meet(offsets[a], claimants[a].period, offsets[b], claimants[b].period)
      })
  }
}

spec fn is_free(offset: Int, claimants: [Claimant], offsets: [Int]) -> Bool {
  offsets.size == claimants.size and every index in 0..offsets.size {
    offsets[index] == unseated or not divides(claimants[index].period, offset - offsets[index])
  }
}

// These are different slots of one period, which is as long as any that has been handed out.
spec fn are_free(free: [Int], period: Int, claimants: [Claimant], offsets: [Int]) -> Bool {
  offsets.size == claimants.size
    and (every index in 0..offsets.size {
      offsets[index] == unseated or claimants[index].period <= period
    })
    and free.all_distinct(offset => offset)
    and every offset in free { 0 <= offset < period and is_free(offset, claimants, offsets) }
}

spec fn is_doubled(before: [Int], after: [Int], period: Int) -> Bool {
  before.size <= after.size <= 2 * before.size and every at, offset in after {
    offset == if at < before.size { before[at] } else { before[at - before.size] + period }
  }
}

proof fn doubled_are_free(
  before: [Int],
  after: [Int],
  base: Int,
  period: Int,
  claimants: [Claimant],
  offsets: [Int],
) {
  require are_free(before, period, claimants, offsets), is_doubled(before, after, period)
  require in_family(base, period), every claimant in claimants { in_family(base, claimant.period) }
  claim are_free(after, 2 * period, claimants, offsets)

  prove every offset in before { is_free(offset + period, claimants, offsets) } by {
    prove every index in 0..offsets.size {
      if offsets[index] != unseated {
        not divides(claimants[index].period, offset + period - offsets[index])
      }
    } by {
      family.family_is_ordered(base, claimants[index].period, period)
    }
  }
}
