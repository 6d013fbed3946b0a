// Plans a rotation by rounding each gap down to a member of one doubling family: base, 2 * base,
// 4 * base and so on. Such periods pack without waste, so they fit whenever their shares of the
// slots add up to no more than 1.
part proofs/doubling

import ./deadlines { are_waiting }
import ./family { divides, in_family, meet }
import ./rotation
import ./schedule { Plan }
import ./task { Gap, PlanSlot, Task }
import ./timeline { Route }

// No gap can be halved more often than this.
const max_doublings = 60

// The lightest families are by far the likeliest, so this many are tried whatever the effort.
const min_families = 32

// Returns a plan that begins in the slot `now`, from the lightest family that has one.
//
// Tasks that are already waiting can rule out a family that would fit. Each try is a pass over all
// of them, so it counts as one unit of effort for each task.
pub fn plan(tasks: [Task], now: PlanSlot, effort: Size) -> Plan? {
  proved require are_waiting(tasks, now)
  claim never panics
  claim if result is some(plan) {
    plan.start == now and plan.is_sound(tasks)
  } else {
    tasks.size > 0
  }

  tries = max(min_families, effort / max(tasks.size, 1))
  for base in fitting_bases(tasks).first_items(tries) {
    if routes_in_family(tasks, base, now) is some(routes) { return Plan.at_once(now, base, routes) }
  }

  none
}

fn doublings(gap: Gap, base: Gap) -> Int { u64(gap / base).bit_width() - 1 }

// The share of one lane that's taken by a period of this many doublings, in exact units.
fn lane_share(doublings: Int) -> i128 { 1 << (max_doublings - doublings) }

// Returns the bases whose families fit, the one with the most spare slots first.
//
// Each family has one member in (shortest / 2, shortest], to serve as its base. Lowering the base
// only shortens the periods, until it reaches a value at which some task's period can double once
// more. So only those values are worth trying, and one sweep down through them weighs them all.
fn fitting_bases(tasks: [Task]) -> List<Gap> {
  claim if tasks.is_empty() { result == [1] }
  claim every base in result {
    every task in tasks { base <= task.gap }
  }

  shortest = tasks.min_by(task => task.gap)?.gap else return [1]
  var lanes_needed = i128(0), savings: List<(Gap, i128)> = [(shortest, 0)]
  for at, task in tasks {
    invariant every saving in savings {
      saving.0 <= shortest and 0 <= saving.1 <= 1 << max_doublings
    }

    invariant 0 <= lanes_needed <= at * (1 << max_doublings)

    count = doublings(task.gap, shortest)
    lanes_needed += lane_share(count)
    base = task.gap >> (count + 1)
    prove base <= shortest

    if 2 * base > shortest { savings.push((base, lane_share(count + 1))) }
  }

  savings.sort_by_int(((base, _)) => -base)
  var fitting = List<(Gap, F64)>()
  for at, (base, saving) in savings {
    invariant -at * (1 << max_doublings) <= lanes_needed <= tasks.size * (1 << max_doublings)

    lanes_needed -= saving
    if savings.get(at + 1) is some(next) and next.0 == base { continue }
    if lanes_needed <= base * lane_share(0) { fitting.push((base, F64(lanes_needed) / F64(base))) }
  }

  fitting.sort_by(((_, load)) => load)
  fitting.map(((base, _)) => base)
}

// Stands for the first visit of a task that has none yet.
const unseated = -1

// A task that needs a first visit, fewer than `within` slots from now.
data Claimant { index: Size, period: Gap, within: Int }

// Gives each task its first visit, shortest periods first. Each gets the latest free slot that's in
// time, which leaves the early ones to the longer periods. So if any choice of first visits suits
// this family, one is found.
fn routes_in_family(tasks: [Task], base: Gap, now: PlanSlot) -> List<Route>? {
  proved require are_waiting(tasks, now)
  proved require every task in tasks { base <= task.gap }
  claim result is not none or tasks.size > 0
  claim if result is some(routes) {
    Plan { start: now, rotation_start: now, origin: now, lane_count: base, routes }.is_sound(tasks)
  }

  claimants = List.filled_by(tasks.size, index => {
    period = rotation.round_down(tasks[index].gap, base)
    Claimant { index, period, within: min(period, tasks[index].deadline() - now) }
  })

  offsets = try first_offsets(claimants, base)
  List.filled_by(tasks.size, index => {
    Route { visits: [now + offsets[index]], period: rotation.round_down(tasks[index].gap, base) }
  })
}

// Returns how many slots from now each claimant's first visit is.
fn first_offsets(take claimants: List<Claimant>, base: Gap) -> List<Int>? {
  spec listed = old claimants
  proved require every index, claimant in listed {
    claimant.index == index and in_family(base, claimant.period)
  }

  claim result is not none or listed.size > 0
  claim if result is some(offsets) { are_seated(listed, offsets) and not offsets.has(unseated) }

  claimants.sort_by_int(claimant => claimant.within)
  claimants.sort_by_int(claimant => claimant.period)
  prove every claimant in claimants {
    claimant.index < listed.size and listed[claimant.index] == claimant
  }

  // These are the earliest free slots in one period, counted from now. One for each task that's
  // left is all that can ever be used, so a long period costs no more than a short one.
  var free = List.filled_by(min(base, claimants.size), offset => offset)
  var period = base, done = 0, offsets = List.filled(claimants.size, unseated)
  while done < claimants.size {
    // No two claimants ever meet, and none meets a slot that's still free.
    invariant are_seated(listed, offsets) and are_free(free, period, listed, offsets)
    invariant every at, claimant in claimants {
      if at < done { offsets[claimant.index] != unseated } else { period <= claimant.period }
    }

    left = claimants[done..]
    while period < left[0].period {
      invariant in_family(base, period) and period <= left[0].period

      proof family.family_is_ordered(base, period, left[0].period)
      spec before = free
      double_up(edit free, period, left.size)
      proof doubled_are_free(before, free, base, period, listed, offsets)
      period *= 2
    }

    level = left[..left.find_where(claimant => claimant.period != period) else left.size]
    free = try seat(level, free, edit offsets, proof_only(listed), proof_only(period))
    done += level.size
  }

  offsets
}

// Makes the free slots of one period into those of two, or as many of those as are wanted.
fn double_up(edit free: List<Int>, period: Gap, wanted: Size) {
  proved require every offset in free { offset < period }
  claim is_doubled(old free, free, period)

  for at in 0..min(free.size, wanted - free.size) { free.push(free[at] + period) }
}

// Seats claimants that have the same period as the free slots, and returns the slots that are left.
fn seat(
  level: [Claimant],
  free: [Int],
  edit offsets: List<Int>,
  listed: ProofOnly<List<Claimant>>,
  period: ProofOnly<Int>,
) -> List<Int>? {
  proved require are_seated(listed, offsets) and are_free(free, period, listed, offsets)
  proved require every claimant in level {
    claimant.index < listed.size
      and listed[claimant.index] == claimant
      and claimant.period == period
  }

  claim if result is some(left) {
    are_seated(listed, offsets)
      and are_free(left, period, listed, offsets)
      and (every claimant in level { offsets[claimant.index] != unseated })
      and every index, offset in old offsets { offset == unseated or offsets[index] != unseated }
  }

  var waiting = level.size, still_free = List<Int>()
  for at, offset in reverse free {
    invariant 0 <= waiting <= level.size and are_seated(listed, offsets)
    invariant are_free(free[..at], period, listed, offsets)
      and are_free(still_free, period, listed, offsets)
    invariant every kept in still_free { not free[..at].has(kept) }
    invariant every later in waiting..level.size { offsets[level[later].index] != unseated }

    if waiting > 0 and offset < level[waiting - 1].within {
      waiting -= 1
      offsets[level[waiting].index] = offset
    } else {
      still_free.push(offset)
    }
  }

  if waiting > 0 { return none }
  still_free.reversed()
}
