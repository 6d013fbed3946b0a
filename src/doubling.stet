// Plans a rotation by rounding each gap down to a member of one doubling family: base, 2 * base,
// 4 * base and so on. Such periods pack without waste, so they fit whenever their shares of the
// slots add up to no more than 1.
import ./rotation
import ./schedule { Plan }
import ./task { Gap, Slot, Task }
import ./timeline { Route }

// No gap can be halved more often than this.
const max_doublings = 60

// Tasks that are already waiting can rule out a family that would fit. Each try is a pass over all
// of them, and the lightest families are by far the likeliest.
const max_families = 32

// Returns a plan that begins in the slot `now`, if one of the lightest families has one.
pub fn plan(tasks: [Task], now: Slot) -> Plan? {
  for base in fitting_bases(tasks).first_items(max_families) {
    if routes_in_family(tasks, base, now) is some(routes) { return Plan.at_once(now, base, routes) }
  }

  none
}

fn doublings(gap: Gap, base: Gap) -> Int { u64(gap / base).bit_width() - 1 }

// The share of one lane that's taken by a period of this many doublings, in exact units.
fn lane_share(doublings: Int) -> i128 { 1 << (max_doublings - doublings) }

// Returns the bases whose families fit, the one with the most spare slots first.
//
// Each family has one member in (shortest / 2, shortest], to serve as its base. Lowering the base
// only shortens the periods, until it reaches a value at which some task's period can double once
// more. So only those values are worth trying, and one sweep down through them weighs them all.
fn fitting_bases(tasks: [Task]) -> List<Gap> {
  shortest = tasks.min_by(task => task.gap)?.gap else return [1]
  var lanes_needed = i128(0), savings: List<(Gap, i128)> = [(shortest, 0)]
  for task in tasks {
    count = doublings(task.gap, shortest)
    lanes_needed += lane_share(count)
    base = task.gap >> (count + 1)
    if 2 * base > shortest { savings.push((base, lane_share(count + 1))) }
  }

  savings.sort_by_int(((base, _)) => -base)
  var fitting = List<(Gap, F64)>()
  for same_base in savings.chunks_by(((base, _)) => base) {
    base = same_base[0].0
    for (_, saving) in same_base { lanes_needed -= saving }
    if lanes_needed <= base * lane_share(0) { fitting.push((base, F64(lanes_needed) / F64(base))) }
  }

  fitting.sort_by(((_, load)) => load)
  fitting.map(((base, _)) => base)
}

// A task that needs a first visit, fewer than `within` slots from now.
data Claimant { index: Size, period: Gap, within: Int }

// Gives each task its first visit, shortest periods first. Each gets the latest free slot that's in
// time, which leaves the early ones to the longer periods. So if any choice of first visits suits
// this family, one is found.
fn routes_in_family(tasks: [Task], base: Gap, now: Slot) -> List<Route>? {
  var claimants = List.filled_by(tasks.size, index => {
    period = rotation.round_down(tasks[index].gap, base)
    Claimant { index, period, within: min(period, tasks[index].deadline() - now) }
  })

  claimants.sort_by_int(claimant => claimant.within)
  claimants.sort_by_int(claimant => claimant.period)

  // These are the earliest free slots in one period, counted from now. One for each task that's
  // left is all that can ever be used, so a long period costs no more than a short one.
  var free = List.filled_by(min(base, tasks.size), offset => offset)
  var period = base, tasks_left = tasks.size, first_visits = List.filled(tasks.size, 0)
  for level in claimants.chunks_by(claimant => claimant.period) {
    while period < level[0].period {
      for at in 0..min(free.size, tasks_left - free.size) { free.push(free[at] + period) }
      period *= 2
    }

    var waiting = level.size, still_free = List<Int>()
    for offset in reverse free {
      if waiting > 0 and offset < level[waiting - 1].within {
        waiting -= 1
        first_visits[level[waiting].index] = now + offset
      } else {
        still_free.push(offset)
      }
    }

    if waiting > 0 { return none }
    free = still_free.reversed()
    tasks_left -= level.size
  }

  List.filled_by(tasks.size, index => {
    Route { visits: [first_visits[index]], period: rotation.round_down(tasks[index].gap, base) }
  })
}
