import random
import ./model { each_set, fresh_tasks, load_is_at_most }
import ./planner
import ./schedule { Schedule }

// Returns the periods, once the plan has passed the check.
fn periods(tasks: [Task], now: task.ChangeSlot = 0) -> List<Gap>? {
  Schedule.checked(copy tasks, try plan(tasks, now, 0)).routes.map(route => route.period)
}

test "gaps are rounded down to the family that leaves the most spare" {
  expect periods(fresh_tasks([2, 5, 9, 8])) == [2, 4, 8, 8]
  expect periods(fresh_tasks([4, 6, 6, 7, 13])) == [3, 6, 6, 6, 12]
  expect periods(fresh_tasks([1])) == [1]
  expect periods([]) == []
}

test "some light sets fit no family" { expect periods(fresh_tasks([3, 4, 5, 8])) is none }

test "the longest gaps are no more work than short ones" {
  longest = task.max_number
  expect periods(fresh_tasks([2, longest])) == [2, 1 << 59]
  expect periods(fresh_tasks([longest, longest])) == [longest, longest]
}

fn plain_periods(gaps: [Int], base: Int) -> List<Int> {
  gaps.map(gap => [base, base * 2, base * 4, base * 8, base * 16].last_where(p => p <= gap) else 0)
}

test "a plan is found just when some base fits, and no base leaves more spare" {
  for count in 1..=5 {
    each_set(count, 14, gaps => {
      families = List.filled_by(gaps[0], below => plain_periods(gaps, below + 1))
      found = periods(fresh_tasks(gaps))
      expect (found is not none) == families.any(family => load_is_at_most(family, 1, 1))
      if found is some(chosen) {
        length = chosen[count - 1]
        used = chosen.sum(period => length / period)
        expect families.all(family => not load_is_at_most(family, used * 1000 - 1, length * 1000))
      }
    })
  }
}

// Tries every first visit for every task.
fn has_first_visits(tasks: [Task], base: Int, now: Int, taken: [(Int, Int)]) -> Bool {
  task = tasks.first() else return true
  period = plain_periods([task.gap], base)[0]
  for first in now..min(now + period, task.waiting_since + task.gap) {
    is_free = taken.all(((other, every)) => (first - other) % min(period, every) != 0)
    if is_free and has_first_visits(tasks[1..], base, now, taken + [(first, period)]) {
      return true
    }
  }

  false
}

type SmallGap = Int where 3 <= it <= 13
type Waiting = List<(SmallGap, u8)> where it.size <= 6

test "tasks that are already waiting get first visits whenever a family has them" (drawn: Waiting) {
  now = 20
  tasks = List.filled_by(drawn.size, index => {
    (gap, waited) = drawn[index]
    Task { id: u32(index), gap, waiting_since: now - Int(waited) % gap }
  })

  for base in 1..=3 {
    routes = routes_in_family(tasks, base, now)
    expect (routes is not none) == has_first_visits(tasks, base, now, [])
    if routes is some(found) { _ = Schedule.checked(tasks, Plan.at_once(now, base, found)) }
  }
}

// Many families fit these gaps, but the deadlines come in a row, which rules most of them out.
fn tasks_due_in_a_row(seed: u64, now: task.ChangeSlot) -> List<Task> {
  var rng = random.new(seed)
  count = 100 + rng.below(100)
  usual = 3 * count + rng.below(3 * count)
  waiting = List.filled_by(count, index => {
    gap = usual + rng.below(usual / 2)
    Task { id: u32(index), gap, waiting_since: now + index + 1 - gap }
  })

  waiting + [Task.newcomer(u32(count), count + rng.below(20), now)]
}

test "with effort to spare, a changeover is rounded whenever any base at all suits it" (seed: u64) {
  now = 10_000
  tasks = tasks_due_in_a_row(seed, now)
  shortest = tasks.map(task => task.gap).min() else panic("there are tasks")
  suits = List.filled_by(shortest, below => routes_in_family(tasks, below + 1, now) is not none)
  is_rounded = (planner.plan(tasks, now, 100_000).method is :doubling(_)) catch _ { false }
  expect is_rounded == suits.has(true)
}
