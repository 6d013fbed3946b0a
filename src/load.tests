import ./model { each_set, load_is_at_most }

test "a load of exactly 1 isn't too much" {
  expect not is_overloaded([]) and not is_overloaded([1])
  expect not is_overloaded([2, 3, 6]) and not is_overloaded(List.filled(1000, 1000))
  expect is_overloaded([1, task.max_number]) and is_overloaded(List.filled(1000, 999))
}

// 1/2 + 1/3 + 1/7 + 1/43 + 1/1807 + 1/3263443 is short of 1 by just 1/10650056950806.
test "an excess that a float can't see is found" {
  start: List<Gap> = [2, 3, 7, 43, 1807, 3_263_443]
  expect not is_overloaded(start + [10_650_056_950_806])
  expect is_overloaded(start + [10_650_056_950_805])
}

// 1/(n - 1) + 1/(n + 1) is above 2/n by about 2/n^3, which is far less than one part.
test "an excess that the estimate can't see is found" {
  n = 1 << 58
  halves: List<Gap> = List.filled_by(57, index => 2 << index)
  expect not is_overloaded(halves + [n, n])
  expect is_overloaded(halves + [n - 1, n + 1])
}

test "the load test agrees with counting visits, on every small set" {
  for count in 1..=5 {
    each_set(count, 10, gaps => {
      expect is_overloaded(gaps.map(gap => Gap(gap))) != load_is_at_most(gaps, 1, 1)
    })
  }
}
