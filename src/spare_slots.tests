import random
import ./breaks { Span }
import ./model { fills_windows }
import ./schedule { Plan }

// One task has the rotation's first slot, and the lead-in is all spare.
fn nearly_idle(lead_in: Size, length: Gap) -> Schedule {
  routes: List<Route> = [Route { visits: [lead_in], period: length }]
  plan = Plan { start: 0, rotation_start: lead_in, origin: lead_in, lane_count: length, routes }
  Schedule.checked([Task { id: 0, gap: lead_in + length }], plan)
}

fn waiting(gap: Gap, since: ChangeSlot) -> Task { Task { id: 1, gap, waiting_since: since } }

fn vacancy_of(gap: Gap, route: Route) -> Vacancy { Vacancy { gap, route: Frozen.of(route) } }

test "a scan's limit is a million slots, in the rotation and in what's left of the lead-in" {
  expect together(nearly_idle(0, 1_000_000), Breaks(), none, 0, waiting(400_000, since: 0))?.visits
    == [399_999, 799_999, 999_999]
  expect together(nearly_idle(0, 1_000_001), Breaks(), none, 0, waiting(400_000, since: 0)) is none
  expect together(nearly_idle(10, 999_991), Breaks(), none, 0, waiting(400_000, since: 0)) is none
  expect together(nearly_idle(10, 999_991), Breaks(), none, 1, waiting(400_000, since: 1))
    is not none
}

test "spare slots have to serve the wait across the rotation's end" {
  expect together(nearly_idle(0, 4), Breaks(), none, 1, waiting(1, since: 1)) is none
  expect together(nearly_idle(0, 4), Breaks(), none, 1, waiting(2, since: 1))
    == Route { visits: [1, 3], period: 4 }
}

test "a lead-in's spare slots won't do if the rotation has none" {
  expect together(nearly_idle(10, 1), Breaks(), none, 0, waiting(1000, since: 0)) is none
}

test "a lead-in's slots are only taken as they're needed" {
  schedule = nearly_idle(8, 2)
  expect together(schedule, Breaks(), none, 0, waiting(4, since: 0))
    == Route { lead_in: [3, 7], visits: [9], period: 4 }
  expect together(schedule, Breaks(), none, 0, waiting(10, since: 0))
    == Route { visits: [9], period: 8 }
}

test "a vacancy serves beyond the limit, for gaps as long as its own, and is trimmed" {
  schedule = nearly_idle(2_000_000, 4)
  route = Route { lead_in: [700_000, 1_400_000], visits: [2_000_001, 2_000_003], period: 4 }
  vacancy = vacancy_of(700_001, route)
  expect together(schedule, Breaks(), vacancy, 5, waiting(700_000, since: 5)) is none
  expect together(schedule, Breaks(), vacancy, 5, waiting(700_001, since: 5))
    == Route { ..route, visits: [2_000_003], period: 524_288 }
  expect together(schedule, Breaks(), vacancy, 5, waiting(1_400_000, since: 5))
    == Route { lead_in: [1_400_000], visits: [2_000_003], period: 1_048_576 }
}

test "a vacancy doesn't make the rotation longer again, for a newcomer with several slots in it" {
  route = Route { lead_in: [2, 5, 8], visits: [11, 13, 16], period: 8 }
  expect together(
    nearly_idle(10, 4),
    Breaks(),
    vacancy_of(3, route),
    0,
    waiting(3, since: 0),
  )?.period == 4
}

test "a vacancy that's longer than the rotation is passed over by a newcomer with one slot too" {
  vacancy = vacancy_of(8, Route { lead_in: [6], visits: [11], period: 8 })
  expect together(nearly_idle(10, 4), Breaks(), vacancy, 0, waiting(8, since: 0))
    == Route { lead_in: [7], visits: [13], period: 8 }
}

test "a break's slots aren't spare" {
  schedule = nearly_idle(8, 2)
  short = Breaks().plus(0, Span { first: 2, last: 3 })
  expect together(schedule, short, none, 0, waiting(4, since: 0))
    == Route { lead_in: [1, 5], visits: [9], period: 4 }
  expect together(schedule, short, none, 0, waiting(2, since: 0)) is none
}

test "a wait that has begun brings the first visit forward, and no other" {
  schedule = nearly_idle(8, 2)
  expect together(schedule, Breaks(), none, 2, waiting(4, since: 2))
    == Route { lead_in: [5], visits: [9], period: 4 }
  expect together(schedule, Breaks(), none, 2, waiting(4, since: 0))
    == Route { lead_in: [3, 7], visits: [9], period: 4 }
  expect together(schedule, Breaks(), none, 8, waiting(4, since: 5)) is none
}

test "a vacancy is passed over if its first visit is too late for a wait that has begun" {
  vacancy = vacancy_of(4, Route { visits: [7], period: 4 })
  expect together(nearly_idle(0, 4), Breaks(), vacancy, 5, waiting(4, since: 4))?.visits == [7]
  expect together(nearly_idle(0, 4), Breaks(), vacancy, 5, waiting(4, since: 3))?.visits == [6]
}

// One task has a drawn share of the slots, and one slot of the lead-in is a break's.
test "a scan comes to the same slots as trimming all the spare ones" (seed: u64) {
  var rng = random.new(seed)
  (start, length, busy) = (1 + rng.below(30), 1 + rng.below(20), rng.below(4))
  taken = List
    .filled_by(start + length, slot => Slot(slot))
    .filter(slot => { slot == start or rng.below(4) < busy })

  route = Route {
    lead_in: taken.filter(slot => slot < start),
    visits: taken.filter(slot => slot >= start),
    period: length,
  }

  plan = Plan {
    start: 0,
    rotation_start: start,
    origin: start,
    lane_count: length,
    routes: [route],
  }

  schedule = Schedule.checked([Task { id: 0, gap: start + length }], plan)
  resting = rng.below(start)
  booked = Breaks().plus(0, Span { first: resting, last: resting })
  now = rng.below(start + 5)
  from = max(now, start)
  spare = List.filled_by(from + 2 * length + 30, slot => Slot(slot)).filter(slot => {
    slot >= now and slot != resting and schedule.timeline.visit_at(slot) is none
  })

  all = Route {
    lead_in: spare.filter(slot => slot < from),
    visits: spare.filter(slot => from <= slot < from + length),
    period: length,
  }

  for gap in 1..=30 {
    for since in [now, now - rng.below(min(now + 1, gap))] {
      task = waiting(gap, since)
      found = scan(schedule, booked, now, task)
      expect (found is not none)
        == fills_windows(since, from + length + gap, gap, slot => spare.has(slot))
      if found is some(enough) {
        expect trimmed(enough, task, proof_only(from)) == trimmed(all, task, proof_only(from))
      }
    }
  }
}
