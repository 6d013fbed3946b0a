// The first visits that a doubling family hands out are in time, and never meet.
part of doubling

// Each claimant that has a first visit has it in time, and never meets another.
spec fn are_seated(claimants: [Claimant], offsets: [Int]) -> Bool {
  offsets.size == claimants.size and every a in 0..offsets.size {
    offsets[a] == unseated
      or (0 <= offsets[a] < claimants[a].within and every b in 0..offsets.size {
        a == b
          or offsets[b] == unseated
          or not meet(offsets[a], claimants[a].period, offsets[b], claimants[b].period)
      })
  }
}

spec fn is_free(offset: Int, claimants: [Claimant], offsets: [Int]) -> Bool {
  offsets.size == claimants.size and every index in 0..offsets.size {
    offsets[index] == unseated or not divides(claimants[index].period, offset - offsets[index])
  }
}

// These are different slots of one period, which is as long as any that has been handed out.
spec fn are_free(free: [Int], period: Int, claimants: [Claimant], offsets: [Int]) -> Bool {
  offsets.size == claimants.size
    and (every index in 0..offsets.size {
      offsets[index] == unseated or claimants[index].period <= period
    })
    and free.all_distinct(offset => offset)
    and every offset in free { 0 <= offset < period and is_free(offset, claimants, offsets) }
}

spec fn is_doubled(before: [Int], after: [Int], period: Int) -> Bool {
  before.size <= after.size <= 2 * before.size and every at, offset in after {
    offset == if at < before.size { before[at] } else { before[at - before.size] + period }
  }
}

proof fn doubled_are_free(
  before: [Int],
  after: [Int],
  base: Int,
  period: Int,
  claimants: [Claimant],
  offsets: [Int],
) {
  require are_free(before, period, claimants, offsets), is_doubled(before, after, period)
  require in_family(base, period), every claimant in claimants { in_family(base, claimant.period) }
  claim are_free(after, 2 * period, claimants, offsets)

  prove every offset in before { is_free(offset + period, claimants, offsets) } by {
    prove every index in 0..offsets.size {
      if offsets[index] != unseated {
        not divides(claimants[index].period, offset + period - offsets[index])
      }
    } by {
      family.family_is_ordered(base, claimants[index].period, period)
      family.multiples_add(claimants[index].period, period, offset - offsets[index])
    }
  }
}

proof fn seating_meets_nobody(claimants: [Claimant], offsets: [Int], index: Int, offset: Int) {
  require are_seated(claimants, offsets),
    0 <= index < claimants.size,
    offset < claimants[index].within
  require are_free([offset], claimants[index].period, claimants, offsets)
  claim are_seated(claimants, offsets.with_item_at(index, offset))

  period = claimants[index].period
  prove is_free(offset, claimants, offsets)
  prove every other in 0..offsets.size {
    if offsets[other] != unseated {
      not meet(offsets[other], claimants[other].period, offset, period)
    }
  } by {
    if meet(offsets[other], claimants[other].period, offset, period) {
      family.meeting_is_mutual(offsets[other], claimants[other].period, offset, period)
    }
  }
}

proof fn others_stay_free(
  free: [Int],
  claimants: [Claimant],
  offsets: [Int],
  index: Int,
  offset: Int,
) {
  require 0 <= index < claimants.size, 0 <= offset < claimants[index].period, not free.has(offset)
  require are_free(free, claimants[index].period, claimants, offsets)
  claim are_free(free, claimants[index].period, claimants, offsets.with_item_at(index, offset))

  prove every other in free {
    is_free(other, claimants, offsets.with_item_at(index, offset))
  } by {
    family.no_short_multiple(claimants[index].period, other - offset)
  }
}

proof fn offsets_make_a_plan(
  tasks: [Task],
  base: Gap,
  now: ChangeSlot,
  claimants: [Claimant],
  offsets: [Int],
  routes: List<Route>,
) {
  require are_waiting(tasks, now), are_seated(claimants, offsets), not offsets.has(unseated)
  require claimants.size == tasks.size, routes.size == tasks.size
  require every index, route in routes {
    task = tasks[index]
    route.lead_in.is_empty()
      and route.visits == [now + offsets[index]]
      and route.period == claimants[index].period
      and route.period <= task.gap
      and in_family(base, route.period)
      and claimants[index].within <= min(route.period, task.waiting_since + task.gap - now)
  }

  claim Plan { start: now, rotation_start: now, origin: now, lane_count: base, routes }.is_sound(
    tasks
  )
}
