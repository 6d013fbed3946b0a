import ./model { after_visit, all_positions, each_set, load_is_at_most, safe_positions }

fn outcome(gaps: [Int], within: [Int], effort: Int = 10_000_000) -> Outcome {
  var left = effort
  explore(gaps.map(gap => Gap(gap)), within, edit left)
}

// Two passes over the cycle include the wait across its end.
fn is_safe(order: Order, gaps: [Int], within: [Int]) -> Bool {
  var position = copy within
  for task in order.lead_in + order.cycle + order.cycle {
    position = after_visit(gaps, position, task)
    if position.has(0) { return false }
  }

  Set.of(order.cycle).size == gaps.size
}

test "the search finds rotations that no doubling family has" {
  awkward: List<List<Int>> = [[3, 4, 5, 8], [3, 5, 5, 5], [4, 4, 6, 6, 6], [3, 4, 5, 1 << 59]]
  for gaps in awkward {
    expect outcome(gaps, gaps) is :found(order) and is_safe(order, gaps, gaps)
  }
}

test "the search rules out sets that are light enough but have no rotation" {
  expect outcome([2, 3, 100], [2, 3, 100]) == :exhausted
  expect outcome([3, 4, 4, 50], [3, 4, 4, 50]) == :exhausted
  expect outcome([3, 3, 5, 9], [3, 3, 5, 9]) == :exhausted
}

test "from every position of every small set, the search gives the model's verdict" {
  set_time_limit(120s)
  for (count, longest) in [(1, 4), (2, 8), (3, 8), (4, 6)] {
    each_set(count, longest, gaps => {
      safe = safe_positions(gaps)
      for position in all_positions(gaps) {
        match outcome(gaps, position) {
          :found(order) => expect safe.has(position) and is_safe(order, gaps, position)
          :exhausted => expect not safe.has(position)
          :out_of_effort => expect false
        }
      }
    })
  }
}

// Kawamura proved in 2024 that each of these has a rotation.
test "the search finds a rotation for each small set that needs at most 5/6 of the slots" {
  set_time_limit(120s)
  for count in 1..=6 {
    each_set(count, 13, gaps => {
      if load_is_at_most(gaps, 5, 6) {
        expect outcome(gaps, gaps) is :found(order) and is_safe(order, gaps, gaps)
      }
    })
  }
}

test "too little effort never gives a different verdict" {
  sets: List<List<Int>> = [[3, 4, 5, 8], [2, 3, 12]]
  for gaps in sets {
    full = outcome(gaps, gaps)
    expect outcome(gaps, gaps, effort: 0) == :out_of_effort
    for effort in 0..400 {
      limited = outcome(gaps, gaps, effort)
      expect limited == :out_of_effort or limited == full
    }
  }
}

test "the search spends no more effort than it has" {
  var effort = 1000
  expect explore([2, 3, 1 << 40], [2, 3, 1 << 40], edit effort) == :out_of_effort
  expect effort == 1
}

test "long gaps don't trap the search in a pattern that has no slot for them" {
  set_time_limit(120s)
  long = [1_000_000_000, 100_000_000_000, 100_000_000_000]
  for count in 1..=5 {
    each_set(count, 10, short => {
      // This leaves the whole set below 5/6.
      if load_is_at_most(short, 83, 100) {
        gaps = short + long
        expect outcome(gaps, gaps) is :found(order) and is_safe(order, gaps, gaps)
      }
    })
  }
}
