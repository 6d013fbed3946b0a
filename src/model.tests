// Slow and obvious versions of the rules, for the tests. They use none of the program's logic.
import ./task { Task }

// Tasks that all arrive in slot 0.
pub fn fresh_tasks(gaps: [Int]) -> List<Task> {
  List.filled_by(gaps.size, index => Task { id: u32(index), gap: gaps[index] })
}

// Whether the shares 1 / gap add up to no more than numerator / denominator.
pub fn load_is_at_most(gaps: [Int], numerator: Int, denominator: Int) -> Bool {
  var length = 1
  for gap in gaps { length = length / length.gcd(gap) * gap }
  gaps.sum(gap => length / gap) * denominator <= length * numerator
}

// Calls `visit` with every sorted list of `count` gaps from 1 to `longest`.
pub fn each_set(count: Int, longest: Int, visit: fn([Int])) {
  var gaps = List.filled(count, 1)
  loop {
    visit(gaps)
    at = gaps.find_last_where(gap => gap < longest) else return
    raised = gaps[at] + 1
    gaps[at..].fill(raised)
  }
}

// Every position from which some order of visits goes on for ever. A position says within how many
// slots each task has to be visited. This lists them all, and drops dead ends until none is left.
pub fn safe_positions(gaps: [Int]) -> Set<List<Int>> {
  var safe = Set.of(all_positions(gaps))
  loop {
    before = copy safe
    safe.retain(position => {
      List
        .filled_by(gaps.size, visited => after_visit(gaps, position, visited))
        .any(next => before.has(next))
    })

    if safe.size == before.size { return safe }
  }
}

pub fn all_positions(gaps: [Int]) -> List<List<Int>> {
  gap = gaps.last() else return [[]]
  all_positions(gaps[..gaps.size - 1]).flat_map(start => List.filled_by(gap, n => start + [n + 1]))
}

pub fn after_visit(gaps: [Int], position: [Int], visited: Int) -> List<Int> {
  List.filled_by(gaps.size, task => if task == visited { gaps[task] } else { position[task] - 1 })
}

// Whether every window of the gap's length, from `from` until just before `until`, has a visit.
pub fn fills_windows(from: Int, until: Int, gap: Int, is_visit: fn(Int) -> Bool) -> Bool {
  for start in from..=until - gap {
    if not List.filled_by(gap, offset => is_visit(start + offset)).has(true) { return false }
  }

  true
}

// Whether some order of visits from this position goes on for ever, with none in a closed slot.
// This lists every position that each slot can begin with.
pub fn can_get_past(gaps: [Int], position: [Int], closed: [Bool]) -> Bool {
  var reached = Set.of([copy position])
  for is_closed in closed {
    var next = Set<List<Int>>()
    for before in reached {
      for visited in -1..(if is_closed { 0 } else { gaps.size }) {
        after = after_visit(gaps, before, visited)
        if after.all(left => left > 0) { next.add(after) }
      }
    }

    reached = next
  }

  not reached.is_empty() and safe_positions(gaps).has_any(reached)
}
