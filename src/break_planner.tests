import random
import ./breaks { Span }
import ./model { can_get_past, fills_windows, fresh_tasks }
import ./spelling { spelled }

fn closed_in(picture: Str) -> List<Bool> { picture.bytes.map(byte => byte == '#') }

fn lead_in_for(gaps: [Int], picture: Str, effort: Size = 10_000_000) -> Text {
  spelled(plan(fresh_tasks(gaps), 0, closed_in(picture), effort).schedule.timeline.lead_in)
}

test "the shortest gap is visited on either side of a break that it only just spans" {
  expect lead_in_for([3], "--##").starts_with("-0--")
}

test "a set with several reasons to be refused around a break gets the first of them" {
  expect lead_in_for([2, 2, 9], "-##") fails Refusal.overloaded(_)
  expect lead_in_for([9, 3, 2], "-#-##-###") fails Refusal.cannot_span(2, Span {
    first: 3,
    last: 4,
  })

  expect lead_in_for([9, 3, 2], "-#") fails Refusal.no_rotation([2, 3, 9])
  expect lead_in_for([3, 3], "---##") fails Refusal.no_changeover
  expect lead_in_for([3, 3], "---##", effort: 5) fails Refusal.out_of_effort
}

test "a large yard and a long break need no search" {
  closed = closed_in("-".repeat(5000) + "#".repeat(15_000))
  planned = plan(fresh_tasks(List.filled(2000, 18_000)), 0, closed, 0)
  expect planned.schedule.timeline.rotation_start() == 20_000
}

test "the search finds a way past a break for a set that rounding doesn't suit" {
  expect lead_in_for([3, 5, 5, 9], "------#", effort: 0) fails Refusal.out_of_effort
  expect lead_in_for([3, 5, 5, 9], "------#").size >= 7
}

test "a break may end in the last slot that has a number" {
  now = task.max_number - 2
  waiting = [Task { id: 0, gap: 3, waiting_since: now }, Task { id: 1, gap: 3, waiting_since: now }]
  planned = plan(waiting, now, closed_in("--#"), 1000)
  expect planned.schedule.timeline.rotation_start() > task.max_number
}

// Plans from slot 100, and compares the answer with the model's. Returns whether there's a plan.
fn is_judged_rightly(waiting: [Task], closed: [Bool], effort: Size) -> Bool {
  gaps = waiting.map(task => Int(task.gap))
  can_be_done = can_get_past(gaps, waiting.map(task => task.deadline() - 100), closed)
  planned = plan(waiting, 100, closed, effort) catch refusal {
    expect if refusal is :out_of_effort { effort < 10_000_000 } else { not can_be_done }
    return false
  }

  timeline = planned.schedule.timeline
  expect can_be_done and timeline.lead_in.size >= closed.size
  for at, is_closed in closed { expect not is_closed or timeline.lead_in[at] is none }
  for task in waiting {
    expect fills_windows(task.waiting_since, 300, task.gap, slot => {
      slot >= 100 and timeline.visit_at(slot) == task.id
    })
  }

  true
}

test "with up to 4 short gaps and breaks within 50 slots, there's a plan just when the model has one" {
  set_time_limit(120s)
  var rng = random.new(1), planned = 0
  for _ in 0..300 {
    waiting = List.filled_by(1 + rng.below(4), id => {
      gap = 8 - rng.below(1 + rng.below(7))
      Task { id: u32(id), gap, waiting_since: 100 - rng.below(gap) }
    })

    rarity = 2 + rng.below(12)
    closed = List.filled_by(rng.below(51), _ => rng.below(rarity) == 0) + [true]
    _ = is_judged_rightly(waiting, closed, rng.below(300))
    if is_judged_rightly(waiting, closed, 10_000_000) { planned += 1 }
  }

  expect 100 < planned < 250
}
