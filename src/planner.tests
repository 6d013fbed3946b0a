import ./model { each_set, fresh_tasks, load_is_at_most, safe_positions }

fn method_for(gaps: [Int], effort: Size = 1_000_000) -> Method {
  plan(fresh_tasks(gaps), 0, effort).method
}

test "rounding is tried first, and needs no effort" {
  expect method_for([9, 3, 7], effort: 0) == :doubling(3)
  expect method_for([8, 5, 4, 3]) == :search
}

test "too many visits are impossible, whatever the effort" {
  expect method_for([2, 2, 4], effort: 0) fails Refusal.overloaded(_)
}

test "a clash among the shortest gaps is found, however long the others are" {
  expect method_for([task.max_number, 3, 2]) fails Refusal.no_rotation([2, 3, task.max_number])
  expect method_for([3, 4, 4] + List.filled(1000, 90_000)) fails Refusal.no_rotation([
    3, 4, 4, 90_000,
  ])
}

test "a clash isn't seen where the short gaps leave a slot only now and then" {
  short: List<Int> = [3, 6, 9, 11, 13, 13, 14]
  expect method_for(short + [36], effort: 10_000_000) == :search
  expect method_for(short + [35], effort: 10_000_000) fails Refusal.no_rotation(_)
}

// The search first tries these with the longest gaps cut to 144, which leaves no rotation.
test "a set that only just has a rotation isn't judged by its shortened gaps" {
  halves: List<Int> = [2, 4, 8, 16, 32]
  expect method_for(halves + [96, 160, 160, 160], effort: 10_000_000) == :search
  expect method_for(halves + [96, 144, 144, 144], effort: 10_000_000) fails Refusal.no_rotation(_)
}

test "running out of effort is undecided, whether or not there's a rotation" {
  expect method_for([3, 4, 5, 8], effort: 10) fails Refusal.out_of_effort
  expect method_for([2, 3, 100], effort: 10) fails Refusal.out_of_effort
  expect Refusal.out_of_effort.verdict() == :undecided
}

// The search for this set needs nearly all that's left once the look for a clash has had its share.
test "no effort is held back" {
  expect method_for([3, 4, 5, 8], effort: 45) == :search
  expect method_for([3, 4, 5, 8], effort: 44) fails Refusal.out_of_effort
}

test "two tasks that are both due now have no changeover" {
  due: List<Task> = [
    Task { id: 0, gap: 5, waiting_since: 6 },
    Task { id: 1, gap: 8, waiting_since: 3 },
  ]
  expect plan(due, 10, 1000) fails Refusal.no_changeover
}

test "a small set is admitted just when the model has a rotation, and else is impossible" {
  set_time_limit(120s)
  for (count, longest) in [(1, 3), (2, 6), (3, 13), (4, 8)] {
    each_set(count, longest, gaps => {
      can_be_done = safe_positions(gaps).has(gaps)
      _ = method_for(gaps.reversed()) catch refusal {
        expect not can_be_done and refusal.verdict() == :impossible
        expect (refusal is :overloaded(_)) != load_is_at_most(gaps, 1, 1)
        if refusal is :no_rotation(few) {
          expect safe_positions(few.map(gap => Int(gap))).is_empty()
        }

        return
      }

      expect can_be_done
    })
  }
}

test "little effort never makes a set impossible that has a rotation" (effort: u8) {
  sets: List<List<Int>> = [[3, 4, 5, 8], [3, 5, 5, 5], [3, 4, 5, 1000], [4, 4, 6, 6, 6]]
  for gaps in sets {
    _ = method_for(gaps, effort) catch refusal { expect refusal == :out_of_effort }
  }
}
