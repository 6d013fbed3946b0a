import ./model { fresh_tasks }
import ./spelling { spelled }

fn fitted(gaps: [Int], picture: Str) -> Text? {
  found = try visits(fresh_tasks(gaps), 0, picture.bytes.map(byte => byte == '#'))
  spelled(found.map(index => if index < gaps.size { u32(index) } else { none }))
}

test "the shortest gap gets the latest slots that are in time" {
  expect fitted([6, 4], "-----##-#") == "---10--1-"
  expect fitted([6, 3], "----##") == "-011--"
}

test "a task that's due just after the breaks makes way for another" {
  expect fitted([4, 4], "--#") == "-1-"
}

test "fitting gives up when a task has no free slot in time" {
  expect fitted([3, 3], "---##") is none
}
