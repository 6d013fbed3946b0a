// A depth-first search for an order of visits that can go on for ever.
//
// A position says, for each task, within how many slots it has to be visited. A move visits one
// task. A path that comes back to one of its own positions can repeat from there, and if no path
// does, every order of visits fails in the end. The search never leaves a slot spare, since a visit
// can't hurt.
part proofs/found, proofs/path, proofs/pruning

import ./deadlines { after_slot, crowd, is_dead_end, is_position, visits_needed }
import ./load
import ./positions { Positions }
import ./task { Gap }

// How far back the search looks for a short cycle. Longer ones are found when a position repeats.
const cycle_slots_per_task = 16

// What the long gaps are cut to in the first tries, in slots for each task in the set.
const shortened_gaps = [16, 256]

// Both lists hold indexes of tasks. The lead-in is followed by the cycle, again and again.
pub data Order { lead_in: List<Size>, cycle: List<Size> }

// Whether a task has one of the `slots` visits that begin at `from`.
pub spec fn comes_within(visits: [Size], from: Int, task: Int, slots: Int) -> Bool {
  any at, visited in visits { visited == task and from <= at < from + slots }
}

// Each task's first visit is in time, and it has one in each window that begins by the end of the
// first cycle. The later windows only repeat those.
pub spec fn Order.is_safe(self, gaps: [Gap], within: [Int]) -> Bool {
  visits = @lead_in + @cycle + @cycle
  within.size == gaps.size
    and (every task in visits { task < gaps.size })
    and every task in 0..gaps.size {
      comes_within(visits, 0, task, within[task])
        and every from in 0..=@lead_in.size + @cycle.size {
          comes_within(visits, from, task, gaps[task])
        }
    }
}

pub type Outcome = found(Order) | exhausted | out_of_effort

// A position on the path, and the move that's being tried from it. Its moves that are still to be
// tried are on the stack of moves, from first_move up. Only the proofs use `counters`.
data Step {
  position: Size,
  counters: ProofOnly<List<Int>>,
  first_move: Size,
  task: Size = 0,
  was_within: Int = 0,
}

type Search {
  gaps: [Gap],
  within: List<Int>,
  path: List<Step> = [],
  moves: List<Size> = [],
  visits_due: List<Int>,
}

// Searches from a position. The gaps have to be in rising order. Each position that's looked at
// uses up one unit of effort for each task, so effort bounds both time and memory.
//
// The short tasks can fall into a pattern that leaves no slot for a long one, and the search only
// backs out once the long gap has counted down. So it first tries with the long gaps cut short. An
// order for those is safe for the true gaps too, but failing to find one shows nothing.
pub fn explore(gaps: [Gap], within: [Int], edit effort: Int) -> Outcome {
  require gaps.size > 0, within.size == gaps.size, gaps.is_sorted()
  proved require is_position(gaps, within) and effort >= 0
  claim 0 <= effort <= old effort
  claim if result is :exhausted { is_dead_end(gaps, within) }
  claim if result is :found(order) { order.is_safe(gaps, within) }
  claim if result is :out_of_effort { effort < gaps.size }
  claim never panics except ["deep recursion"]

  for slots_per_task in shortened_gaps {
    invariant 0 <= effort <= old effort

    longest = slots_per_task * gaps.size
    if longest >= gaps[gaps.size - 1] { break }
    prove longest >= 1
    shortened = gaps.map(gap => Gap(min(gap, longest)))
    if load.is_overloaded(shortened) { continue }

    var share = effort / 4
    effort -= share
    outcome = depth_first(shortened, within.map(slots => min(slots, longest)), edit share)
    effort += share
    if outcome is :found(_) { return outcome }
  }

  depth_first(gaps, within, edit effort)
}

fn depth_first(gaps: [Gap], within: [Int], edit effort: Int) -> Outcome {
  proved require gaps.size > 0 and is_position(gaps, within) and effort >= 0
  claim 0 <= effort <= old effort
  claim if result is :exhausted { is_dead_end(gaps, within) }
  claim if result is :found(order) { order.is_safe(gaps, within) }
  claim if result is :out_of_effort { effort < gaps.size }
  claim never panics

  var seen = Positions.new(gaps), longest_path = 0
  var search = Search { gaps, within: copy within, visits_due: List.filled(horizon(gaps.size), 0) }
  loop {
    invariant leads_to(gaps, within, search.path, search.moves, search.within)
    invariant accounts_for(gaps, search.path, seen.known)
      and (search.path.size > 0 or seen.size == 0)

    if effort < gaps.size { return :out_of_effort }
    effort -= gaps.size
    new_number = seen.size
    position = seen.number_of(search.within)
    if position == new_number {
      // Looking back is slow, so it's only done when the path is longer than it has ever been.
      if search.path.size > longest_path {
        longest_path = search.path.size
        proof moves_are_tasks(gaps, within, search.path, search.moves, search.within)
        if search.short_cycle() is some(depth) {
          return :found(search.order(depth, proof_only(within)))
        }
      }

      search.enter(position)
    } else if search.depth_of(position) is some(depth) {
      proof repeat_is_a_cycle(gaps, within, search.path, search.moves, search.within, depth)
      return :found(search.order(depth, proof_only(within)))
    } else {
      // This position has been left before, so it's a dead end.
      search.undo_move(proof_only(within))
    }

    spec before = search.path
    if not search.make_next_move(proof_only(within)) { return :exhausted }
    proof backing_up_loses_nothing(gaps, before, search.path, seen.known)
  }
}

// How many slots ahead the search looks for a crowd of deadlines.
pub fn horizon(task_count: Size) -> Size { 3 * task_count + 8 }

// The path's moves, with the cycle beginning at this depth.
fn Search.order(self, depth: Size, start: ProofOnly<List<Int>>) -> Order {
  proved require leads_to(@gaps, start, @path, @moves, @within)
    and can_repeat(@path, depth, @within)
  claim result.is_safe(@gaps, start)

  tasks = @path.map(step => step.task)
  proof cycle_is_safe(@gaps, start, @path, @moves, @within, tasks[..depth], tasks[depth..])
  Order { lead_in: tasks[..depth], cycle: tasks[depth..] }
}

// Looks for a depth from which the latest moves could be made again, and be in time for every task.
// Then they can be made for ever. That comes long before a position repeats exactly.
fn Search.short_cycle(self) -> Size? {
  proved require @gaps.size > 0 and @within.size == @gaps.size
  proved require every step in @path { step.task < @gaps.size }
  claim if result is some(depth) { can_repeat(@path, depth, @within) }

  var first_visits = List<Size?>(), blocker = 0
  first_visits.grow_to(@gaps.size, none)
  for depth in reverse max(@path.size - cycle_slots_per_task * @gaps.size, 0)..@path.size {
    invariant every task, visit in first_visits {
      if visit is some(first) { depth <= first < @path.size and @path[first].task == task }
    }

    first_visits[@path[depth].task] = depth

    // The task that was late last time usually still is, so the tasks are tried from that one on.
    var in_time = 0
    while first_visits[blocker] is some(first) and first - depth < @within[blocker] {
      invariant every task in 0..@gaps.size {
        blocker - task + (if task < blocker { 0 } else { @gaps.size }) > in_time
          or is_moved_within(@path, depth, task, @within[task])
      }

      in_time += 1
      if in_time == @gaps.size { return depth }
      blocker = (blocker + 1) % @gaps.size
    }
  }

  none
}

// Positions are numbered as they're found, so the numbers rise along the path.
fn Search.depth_of(self, position: Size) -> Size? {
  proved require numbers_rise(@path)
  claim if result is some(depth) {
    depth < @path.size and @path[depth].position == position
  } else {
    every step in @path { step.position != position }
  }

  depth = @path.partition_point(step => step.position < position)
  if @path.get(depth)?.position == position { depth } else { none }
}

// Adds the current position to the path, with the moves that are worth trying from it.
fn Search.enter(edit self, position: Size) {
  proved require @gaps.size > 0 and is_position(@gaps, @within) and @visits_due.size > 0
  proved require @path.is_empty() or at_most_one_is_fresh(@gaps, @within)
  claim @gaps == old @gaps and @within == old @within and @visits_due.size == old @visits_due.size
  claim identical(
    @path,
    old @path + [Step { position, counters: proof_only(@within), first_move: old @moves.size }],
  )
  claim @moves.size >= old @moves.size and @moves[..old @moves.size] == old @moves
  claim are_enough(@gaps, @within, @moves[old @moves.size..])

  first_move = @moves.size
  @path.push(Step { position, counters: proof_only(@within), first_move })
  urgent = @urgent_span() else return

  // Tasks with equal gaps can take turns, so only the one that's due first need be tried.
  var due_first = 0
  for task, gap in @gaps {
    invariant 0 <= due_first < @gaps.size
    invariant @moves.size >= first_move and @moves[..first_move] == old @moves
    invariant every move in @moves[first_move..] { move < @gaps.size and @within[move] <= urgent }
    invariant every other in 0..task {
      needs_no_try(@gaps, @within, @moves[first_move..], urgent, @path.size > 1, other)
        or (task < @gaps.size
          and @gaps[task] == @gaps[other]
          and stands_in(@gaps, @within, due_first, other))
    }

    if @gaps[due_first] != gap or @within[task] < @within[due_first] { due_first = task }
    if @gaps.get(task + 1) == gap { continue }

    // Two visits in a row to one task do no more than one would.
    is_repeat = @within[due_first] == gap and @path.size > 1 and @gaps.size > 1
    if @within[due_first] <= urgent and not is_repeat { @moves.push(due_first) }
  }

  spec unsorted = @moves[first_move..]

  // The task that has waited longest goes on top. That keeps long gaps from counting far down, so
  // positions soon repeat.
  @moves[first_move..].sort_by(task => (@gaps[task] - @within[task], -task))
  proof pruning_is_safe(@gaps, @within, unsorted, urgent, @path.size > 1)
  proof any_order_is_enough(@gaps, @within, unsorted, @moves[first_move..])
}

// Counts the visits that fall due in each coming span of slots. Returns none if some span is too
// short for its visits. Otherwise, returns the shortest span that has no slot to spare, since the
// next visit has to be one of its own.
fn Search.urgent_span(edit self) -> Int? {
  proved require is_position(@gaps, @within) and @visits_due.size > 0
  claim identical(self, Search { ..old self, visits_due: @visits_due })
  claim never panics
  claim @visits_due.size == old @visits_due.size
  claim if result is some(span) {
    is_urgent(@gaps, @within, span)
  } else {
    is_dead_end(@gaps, @within)
  }

  count_visits_due(@gaps, @within, edit @visits_due)
  var due = 0, urgent = Int.max_value()
  for slot, count in @visits_due {
    invariant 0 <= due <= slot and due == @visits_due[..slot].sum()
    invariant urgent == Int.max_value() or 1 <= urgent <= crowd(@gaps, @within, @gaps.size, urgent)
    invariant slot == 0 or is_urgent(@gaps, @within, urgent)

    due += count
    if due > slot + 1 {
      proof deadlines.crowded_is_dead_end(@gaps, @within, slot + 1)
      return none
    }

    if due == slot + 1 { urgent = min(urgent, due) }
  }

  urgent
}

// Counts the visits that fall due in each coming slot, if every visit is left as late as it can be.
pub inline fn count_visits_due(gaps: [Gap], within: [Int], edit visits_due: List<Int>) {
  proved require is_position(gaps, within)
  claim visits_due.size == old visits_due.size
  claim every count in visits_due { 0 <= count <= gaps.size }
  claim every span in 0..=visits_due.size {
    visits_due[..span].sum() == crowd(gaps, within, gaps.size, span)
  }

  visits_due.fill(0)
  for task, gap in gaps {
    invariant visits_due.size == old visits_due.size
      and every count in visits_due { 0 <= count <= task }

    // The counts so far are the crowd of the tasks before this one.
    invariant every span in 0..=visits_due.size {
      visits_due[..span].sum() == crowd(gaps, within, task, span)
    }

    var slot = within[task] - 1
    while slot < visits_due.size {
      invariant every at, count in visits_due { 0 <= count <= task + Int(at < slot) }
      invariant every span in 0..=visits_due.size {
        visits_due[..span].sum() + visits_needed(gap, slot + 1, span)
          == crowd(gaps, within, task + 1, span)
      }

      visits_due[slot] += 1
      slot += gap
    }
  }
}

// Makes the next untried move, backing up as far as it must. Returns false if there's none.
fn Search.make_next_move(edit self, start: ProofOnly<List<Int>>) -> Bool {
  proved require rests_at(@gaps, start, @path, @moves, @within)
  claim @gaps == old @gaps and @visits_due == old @visits_due
  claim if result {
    leads_to(@gaps, start, @path, @moves, @within)
  } else {
    is_dead_end(@gaps, start)
  }

  claim has_backed_up(@gaps, old @path, @path) and result == (@path.size > 0)

  while @moves.size == @path[@path.size - 1].first_move {
    invariant rests_at(@gaps, start, @path, @moves, @within)

    _ = @path.pop()
    if @path.is_empty() { return false }
    @undo_move(start)
  }

  edit step = @path[@path.size - 1]
  step.task = @moves.pop() else panic("a step's moves are on the stack")
  step.was_within = @within[step.task]
  spec before = @within
  for edit slots in @within { slots -= 1 }
  @within[step.task] = @gaps[step.task]
  prove @within == after_slot(@gaps, before, step.task)
  true
}

// Takes back a move that led to a dead end.
fn Search.undo_move(edit self, start: ProofOnly<List<Int>>) {
  proved require leads_to(@gaps, start, @path, @moves, @within) and is_dead_end(@gaps, @within)
  proved require @path.size > 0
  claim identical(self, Search { ..old self, within: @within })
  claim rests_at(@gaps, start, @path, @moves, @within)

  step = @path[@path.size - 1]
  for edit slots in @within { slots += 1 }
  @within[step.task] = step.was_within
}
