import random
import ./dispatcher { Dispatcher }
import ./model { can_get_past, fills_windows, fresh_tasks, load_is_at_most, safe_positions }
import ./spelling { spelled }
import ./timeline { Route }

fn yard_of(gaps: [Int]) -> Yard { Yard.open(fresh_tasks(gaps), 100_000).0 }

fn Yard.visits(self, from: Slot, count: Size) -> Text {
  spelled(List.filled_by(count, offset => @schedule.timeline.visit_at(from + offset)))
}

test "a task that leaves frees its slots, and moves nobody else" {
  var yard = yard_of([2, 4, 8])
  expect yard.visits(5, 11) == "0102010-010"
  expect yard.leave(5, 1)
  expect yard.visits(5, 11) == "0-020-0-0-0"
  expect not yard.leave(6, 1)
  expect yard.leave(6, 0) and yard.leave(6, 2) and yard.visits(6, 4) == "----"
}

test "an arrival takes the rarest spare slot that will do, and moves nobody" {
  var yard = yard_of([2, 8])
  expect yard.visits(0, 16) == "10-0-0-010-0-0-0"
  expect yard.arrive(1, 2, 17, 0) == :took_spare and yard.arrive(1, 3, 4, 0) == :took_spare
  expect yard.visits(1, 20) == "03020301030-03010302"
}

test "an arrival among a billion lanes takes the lowest that's free" {
  var yard = yard_of([1_000_000_000])
  expect yard.arrive(500_000_000, 1, 1_000_000_000, 0) == :took_spare
  expect yard.visits(1_000_000_000, 3) == "01-"
}

test "an arrival that no spare slot suits brings a new rotation" {
  var yard = yard_of([4, 6])
  expect yard.arrive(3, 2, 3, 0) == :replanned(:doubling(3))
}

test "rounding comes before putting spare slots together, so others may move" {
  var patient = yard_of([120]), hurried = yard_of([120])
  expect patient.arrive(1, 1, 120, 0) == :took_spare and patient.visits(120, 3) == "01-"
  expect hurried.arrive(1, 1, 60, 0) == :replanned(:doubling(60))
  expect hurried.visits(120, 3) == "-01"
}

test "a refusal leaves the schedule as it was" {
  var yard = yard_of([2, 3])
  before = copy yard.schedule
  expect yard.arrive(4, 2, 5, 1000) is :refused(:overloaded(_))
  expect yard.arrive(4, 2, 100, 1000) == :refused(:no_rotation([2, 3, 100]))
  expect yard.arrive(4, 2, 100, 0) == :refused(:out_of_effort)
  expect yard.arrive(4, 1, 100, 1000) == :already_there
  expect yard.schedule == before
}

test "an arrival can be impossible in one slot of a nearly idle yard, and admitted in the next" {
  var yard = yard_of(List.filled(100, 100_000))
  expect yard.arrive(100_000, 100, 100, 10_000_000) == :refused(:no_changeover)
  expect yard.arrive(100_001, 100, 100, 10_000_000) == :replanned(:doubling(100))
}

// Keeps its own count of each task's wait, from the dispatcher's visits alone. `unchanged` has the
// gap, and the slots left, that a task had before this slot's changes of gap.
type Watcher {
  now: Slot = 0,
  gaps: Map<TaskId, Int> = Map(),
  within: Map<TaskId, Int> = Map(),
  waited: Map<TaskId, Int> = Map(),
  unchanged: Map<TaskId, (Int, Int)> = Map(),
  resting: Set<Int> = Set(),
}

fn Watcher.watch(edit self, yard: Yard, slots: Size) {
  var dispatcher = Dispatcher.new(yard.schedule.timeline, @now)
  for _ in 0..slots {
    is_break = @resting.has(dispatcher.slot)
    expect yard.breaks.covers(dispatcher.slot) == is_break
    visit = dispatcher.next()
    expect visit is none or not is_break
    expect visit is none or @gaps.any((id, _) => id == visit)
    for id, gap in @gaps {
      @within[id] = if visit == id { gap } else { @within[id] - 1 }
      @waited[id] = if visit == id { 0 } else { (@waited.get(id) else 0) + 1 }
      expect @within[id] > 0
    }
  }

  @now += slots
  if slots > 0 { @unchanged.clear() }
}

// Whether any order of visits at all would serve the yard with one more task.
fn Watcher.could_admit(self, gap: Int) -> Bool {
  gaps = @gaps.values() + [gap]
  position = @gaps.keys().map(id => @within[id]) + [gap]
  load_is_at_most(gaps, 1, 1) and safe_positions(gaps).has(position)
}

// Tasks come and go at random. `judge` sees each arrival's gap and answer, before it's counted.
fn churn(seed: u64, ids: Int, longest: Int, steps: Int, judge: fn(Watcher, Int, Arrival)) {
  var rng = random.new(seed), yard = yard_of([]), watcher = Watcher {}
  for _ in 0..steps {
    watcher.watch(yard, rng.below(4) * rng.below(4))
    id = TaskId(rng.below(ids))
    if watcher.gaps.has(id) {
      expect yard.leave(watcher.now, id)
      _ = watcher.gaps.swap_remove(id)
      continue
    }

    gap = 1 + rng.below(longest)
    arrival = yard.arrive(watcher.now, id, gap, 20_000)
    judge(watcher, gap, arrival)
    if arrival is :took_spare | :replanned(_) {
      watcher.gaps[id] = gap
      watcher.within[id] = gap
    }
  }

  watcher.watch(yard, 3 * longest)
}

test "in a small yard, an arrival is admitted just when the model can serve it" {
  set_time_limit(120s)
  var kinds = Set<Text>()
  churn(1, ids: 4, longest: 7, steps: 3000, (watcher, gap, arrival) => {
    if watcher.could_admit(gap) {
      expect arrival is :took_spare | :replanned(_)
    } else {
      expect arrival is :refused(refusal) and refusal.verdict() == :impossible
    }

    kinds.add("{arrival}")
  })

  expect kinds.has("refused(no_changeover)") and kinds.has("replanned(search)")
}

test "nobody waits beyond their gap as tasks come and go" (seed: u64) {
  churn(seed, ids: 16, longest: 24, steps: 40, (_, _, _) => {})
}

test "nobody waits beyond their gap as tasks come and go in a large yard that's full" {
  set_time_limit(120s)
  churn(2, ids: 300, longest: 400, steps: 3000, (_, _, _) => {})
}

// Offers a newcomer to a yard, and judges the answer by looking at each slot in turn.
fn Yard.judged_arrival(edit self, now: Slot, id: TaskId, gap: Gap, effort: Size) -> Arrival {
  before = copy @schedule
  arrival = @arrive(now, id, gap, effort)
  end = max(now, before.timeline.rotation_start()) + before.length() + gap
  if arrival is :refused(_) or (arrival is :replanned(_) and @breaks.end() > now) {
    expect not fills_windows(
      now,
      end,
      gap,
      slot => before.timeline.visit_at(slot) is none and not @breaks.covers(slot),
    )
  }

  if arrival is :took_spare {
    for slot in now..end {
      (was, visit) = (before.timeline.visit_at(slot), @schedule.timeline.visit_at(slot))
      expect visit == was or (visit == id and was is none)
    }

    route = @schedule.routes[@schedule.routes.size - 1]
    expect_no_slot_to_spare(route, now, gap)
    if route.visits.size == 1 {
      expect 2 * route.period > gap
    } else {
      expect before.length() % route.period == 0
    }
  }

  arrival
}

fn expect_no_slot_to_spare(route: Route, now: Slot, gap: Gap) {
  expect keeps_gap_without(route, none, now, gap)
  for dropped in route.lead_in + route.visits {
    expect not keeps_gap_without(route, dropped, now, gap)
  }
}

fn keeps_gap_without(route: Route, dropped: Slot?, now: Slot, gap: Gap) -> Bool {
  fills_windows(now, route.visits[0] + 2 * route.period + gap, gap, slot => {
    route.lead_in.any(early => early != dropped and early == slot) or route.visits.any(first => {
      first != dropped and slot >= first and (slot - first) % route.period == 0
    })
  })
}

// With so little effort, many arrivals are undecided, and many others bring a lead-in.
test "a newcomer is admitted if the spare slots would serve it, and takes no more than it needs" (
  seed: u64,
) {
  var rng = random.new(seed), yard = yard_of([]), watcher = Watcher {}
  for _ in 0..100 {
    watcher.watch(yard, rng.below(3) * rng.below(3))
    (id, gap, effort) = (TaskId(rng.below(14)), 3 + rng.below(14), 1000 * rng.below(2))
    if watcher.gaps.swap_remove(id) is not none {
      expect yard.leave(watcher.now, id)
    } else if yard.judged_arrival(watcher.now, id, gap, effort) is :took_spare | :replanned(_) {
      watcher.gaps[id] = gap
      watcher.within[id] = gap
    }
  }
}

// While one of the first three tasks is in the yard, the rotation has billions of slots.
test "until another is admitted, whoever left makes room for any gap that's as long" (seed: u64) {
  var rng = random.new(seed), yard = yard_of([]), watcher = Watcher {}, vacated = List<Int>()
  for _ in 0..300 {
    watcher.watch(yard, rng.below(3) * rng.below(3))
    (id, effort) = (TaskId(rng.below(16)), 1000 * rng.below(2))
    if watcher.gaps.swap_remove(id) is some(left) {
      expect yard.leave(watcher.now, id)
      vacated.push(left)
      continue
    }

    gap = if id < 3 { 1 << (32 + rng.below(28)) } else { 3 + rng.below(14) }
    arrival = yard.arrive(watcher.now, id, gap, effort)
    if arrival is :refused(_) {
      expect vacated.all(left => left > gap)
      continue
    }

    if arrival is :took_spare and id >= 3 {
      expect_no_slot_to_spare(yard.schedule.routes[watcher.gaps.size], watcher.now, gap)
    }

    watcher.gaps[id] = gap
    watcher.within[id] = gap
    vacated.clear()
  }
}

// The 3,000 fall due one after another just as the newcomer arrives, so its period has to be longer
// than that. The other 40 bring as many lighter families, in all of which it's too short.
test "a light yard admits an arrival that only one of its heavier families suits" {
  var yard = yard_of(List.filled(3000, 32_000) + List.filled_by(40, below => 32 * (1999 - below)))
  var hurried = copy yard
  expect hurried.arrive(32_000, 3040, 3300, 100_000) == :took_spare
  expect yard.arrive(32_000, 3040, 3300, 10_000_000) == :replanned(:doubling(3300))
}

fn slots(first: ChangeSlot, last: ChangeSlot) -> Span { Span { first, last } }

test "a refused break changes nothing, and keeps the room that a departure made" {
  var yard = yard_of([3, 3, 1000])
  expect yard.leave(1, 2) and yard.book(1, slots(6, 6), 1000) == :took_spare
  expect yard.vacancy is none and yard.leave(2, 1)
  before = copy yard
  expect yard.book(4, slots(4, 4), 1000) == :refused(:no_changeover)
  expect yard.book(4, slots(7, 8), 1000) == :refused(:cannot_span(3, slots(6, 8)))
  expect yard.schedule == before.schedule and yard.vacancy == before.vacancy
  expect yard.breaks.ahead(4) == before.breaks.ahead(4)
}

test "in a rotation of any length, a swap is admitted around a break and after a cancellation" {
  var yard = yard_of([4, 4, 1 << 40])
  expect yard.book(1, slots(9, 10), 1000) == :replanned and yard.schedule.length() > 1_000_000
  expect yard.leave(2, 0) and yard.cancel(3, slots(10, 10))
  expect yard.arrive(4, 3, 4, 0) == :took_spare and yard.visits(9, 1) == "-"
}

// Whether any order of visits at all would serve the yard with these breaks, and these newcomers.
fn Watcher.could_rest(self, resting: Set<Int>, newcomers: [Int]) -> Bool {
  end = (resting.keys().max() else 0) + 1
  closed = List.filled_by(max(end - @now, 0), offset => resting.has(@now + offset))
  can_get_past(@gaps.values() + newcomers, @gaps.keys().map(id => @within[id]) + newcomers, closed)
}

// Tasks and breaks come and go at random. Returns the kinds of answer that the breaks got.
fn churn_with_breaks(seed: u64, ids: Int, longest: Int, steps: Int, is_small: Bool) -> Set<Text> {
  var rng = random.new(seed), yard = yard_of([]), watcher = Watcher {}, kinds = Set<Text>()
  effort = if is_small { 10_000_000 } else { 20_000 }
  for _ in 0..steps {
    watcher.watch(yard, rng.below(4) * rng.below(4))
    (now, id, gap) =
      (watcher.now, TaskId(rng.below(ids)), longest - rng.below(1 + rng.below(longest)))
    first = now + rng.below(1 + rng.below(48))
    span = slots(first, first + rng.below(4))
    named = Set.of(List.filled_by(span.last + 1 - first, offset => first + offset))
    before = yard.visits(now, 80)
    match rng.below(5) {
      0 => {
        expect yard.cancel(now, span) == watcher.resting.has_any(named)
        expect yard.visits(now, 80) == before
        watcher.resting = watcher.resting.difference(named)
      }
      1 | 2 => {
        is_idle = yard.visits(first, named.size) == "-".repeat(named.size)
        booking = yard.book(now, span, effort)
        expect (booking is :took_spare) == is_idle
        expect booking is :replanned or yard.visits(now, 80) == before
        if booking is :refused(refusal) {
          expect not is_small or refusal.verdict() == :impossible
          expect not is_small or not watcher.could_rest(watcher.resting.union(named), [])
        } else {
          watcher.resting.add_all(named)
        }

        kinds.add("{booking}")
      }
      else => if watcher.gaps.swap_remove(id) is not none {
        expect yard.leave(now, id)
      } else if yard.judged_arrival(now, id, gap, effort) is :refused(refusal) {
        expect not is_small or refusal.verdict() == :impossible
        expect not is_small or not watcher.could_rest(watcher.resting, [gap])
      } else {
        watcher.gaps[id] = gap
        watcher.within[id] = gap
      }
    }
  }

  watcher.watch(yard, 60 + 3 * longest)
  kinds
}

test "in a small yard, a break or an arrival is only refused if the model can't serve it" {
  set_time_limit(120s)
  kinds = churn_with_breaks(1, ids: 4, longest: 8, steps: 3000, is_small: true)
  expect kinds.has("took_spare") and kinds.has("replanned") and kinds.has("refused(no_changeover)")
}

test "nobody is visited in a break, or waits beyond their gap, as tasks and breaks come and go" (
  seed: u64,
) {
  _ = churn_with_breaks(seed, ids: 14, longest: 24, steps: 60, is_small: false)
}

// A busy yard's rotation is seldom shorter than a newcomer's gap, so this one has few containers.
test "on a quiet day, nobody with one slot in the rotation is checked twice as often as they need" (
  seed: u64,
) {
  gaps: List<Int> = [60, 120, 180, 240, 480]
  var rng = random.new(seed), yard = yard_of([]), watcher = Watcher {}
  for _ in 0..12 {
    watcher.watch(yard, rng.below(120))
    (now, id, gap) = (watcher.now, TaskId(rng.below(4)), gaps[rng.below(gaps.size)])
    if rng.below(3) == 0 {
      first = now + rng.below(480)
      if yard.book(now, slots(first, first + 29), 20_000) is not :refused(_) {
        for offset in 0..30 { watcher.resting.add(first + offset) }
      }
    } else if watcher.gaps.swap_remove(id) is not none {
      expect yard.leave(now, id)
    } else if yard.arrive(now, id, gap, 20_000) is not :refused(_) {
      (watcher.gaps[id], watcher.within[id]) = (gap, gap)
    }

    // Any three checks within one gap have one in the middle that isn't needed.
    timeline = yard.schedule.timeline
    for index, task in yard.schedule.tasks {
      [first] = yard.schedule.routes[index].visits else continue
      window = List.filled_by(task.gap + 1, offset => timeline.visit_at(first + offset))
      expect window.count(visit => visit == task.id) == 2
    }
  }
}

// This is the week that README.md describes. Arrivals keep the load at 60%, which is 864 parts in
// 1440.
test "in a drawn week, 99 in 100 breaks are granted and 99 in 100 arrivals admitted" {
  set_time_limit(120s)
  gaps: List<Int> = [120, 180, 240, 360, 480]
  var rng = random.new(each(1, 2, 3)), yard = yard_of([]), watcher = Watcher {}
  var departures = Map<TaskId, Int>(), gap = 120, next_break = 480, arrivals = 0, refusals = 0
  for now in 0..10_080 {
    for id, slot in departures {
      if slot == now {
        expect yard.leave(now, id) and watcher.gaps.swap_remove(id) is not none
      }
    }

    departures.retain((_, slot) => slot > now)

    // There are fewer than 100 breaks, so none may be refused.
    if next_break == now + 480 {
      expect yard.book(now, slots(next_break, next_break + 29), 10_000_000) is not :refused(_)
      for offset in 0..30 { watcher.resting.add(next_break + offset) }
      next_break += 240 + rng.below(61)
    }

    while watcher.gaps.values().sum(held => 1440 / held) + 1440 / gap <= 864 {
      id = TaskId(arrivals)
      arrivals += 1
      if yard.arrive(now, id, gap, 10_000_000) is :refused(_) {
        refusals += 1
        break
      }

      (watcher.gaps[id], watcher.within[id]) = (gap, gap)
      departures[id] = now + 720 + rng.below(2161)
      gap = gaps[rng.below(gaps.size)]
    }

    watcher.watch(yard, 1)
  }

  expect arrivals > 700 and 100 * refusals <= arrivals
}

test "a task keeps the slots that serve its new gap, and later changes are judged with that" {
  var yard = yard_of([2, 2])
  expect yard.arrive(0, 2, 4, 1000) is :refused(:overloaded(_))
  expect yard.change_gap(1, 1, 4, 0) == :same_slots and yard.visits(1, 4) == "1010"
  expect yard.change_gap(1, 1, 2, 0) == :same_slots and yard.change_gap(1, 2, 2, 0) == :absent
  expect yard.arrive(1, 2, 4, 1000) is :refused(:overloaded(_))
  expect yard.change_gap(1, 1, 4, 0) == :same_slots and yard.arrive(1, 2, 4, 1000) is :replanned(_)
}

test "a refused change of gap changes nothing, and keeps the room that a departure made" {
  var yard = yard_of([2, 4, 8, 8])
  expect yard.leave(1, 3)
  before = copy yard
  expect yard.change_gap(3, 2, 2, 1000) is :placed(:refused(:overloaded(_)))
  expect yard.change_gap(3, 1, 3, 1000) == :placed(:refused(:no_rotation([2, 3, 8])))
  expect yard.change_gap(3, 1, 3, 0) == :placed(:refused(:out_of_effort))
  expect yard.schedule == before.schedule and yard.vacancy == before.vacancy
}

test "a change of gap is only an admission if the task gives up its slots" {
  var yard = yard_of([4, 8, 8])
  expect yard.leave(1, 2)
  expect yard.change_gap(2, 1, 9, 0) == :same_slots and yard.vacancy?.gap == 8
  expect yard.change_gap(2, 1, 4, 0) == :placed(:took_spare) and yard.vacancy is none
}

test "a shorter gap doesn't put off the visit that was due" {
  var yard = yard_of([8, 8]), returning = yard_of([8, 8])
  expect returning.leave(8, 0) and returning.arrive(8, 0, 5, 1000) is :replanned(_)
  expect returning.visits(8, 2) == "10"
  expect yard.change_gap(8, 0, 5, 1000) is :placed(:replanned(_)) and yard.visits(8, 2) == "01"
}

// Within how many slots a visit is due, once one line has changed the gap.
fn within_after(old_gap: Int, within: Int, waited: Int, gap: Int) -> Int {
  if gap < old_gap { min(within, gap) } else { max(within, gap - waited) }
}

// Changes a gap, and judges the answer by the slots, and by what leaving and arriving would give.
// Returns the kind of answer.
fn Watcher.change_gap(
  edit self,
  edit yard: Yard,
  id: TaskId,
  gap: Gap,
  effort: Size,
  is_small: Bool,
) -> Text {
  (now, before, old_gap) = (@now, copy yard, @gaps[id])
  (first_gap, first_within) = @unchanged.get_or_insert(id, (old_gap, @within[id]))
  within = min(
    within_after(old_gap, @within[id], @waited[id], gap),
    within_after(first_gap, first_within, @waited[id], gap),
  )
  end = max(now, before.schedule.timeline.rotation_start()) + before.schedule.length() + gap
  since = now + within - gap
  is_served = fills_windows(since, end, gap, slot => {
    slot >= now and before.schedule.timeline.visit_at(slot) == id
  })

  var returning = copy before
  expect returning.leave(now, id)
  freed = copy returning.schedule.timeline
  arrival = returning.arrive(now, id, gap, effort)
  is_late =
    not List.filled_by(within, offset => returning.schedule.timeline.visit_at(now + offset)).has(id)

  answer = yard.change_gap(now, id, gap, effort)
  expect (answer is :same_slots) == is_served and (is_served or gap < old_gap)
  if answer is :placed(:refused(refusal)) {
    expect yard.schedule == before.schedule and yard.vacancy == before.vacancy
    expect not fills_windows(
      since,
      end,
      gap,
      slot => slot >= now and freed.visit_at(slot) is none and not @resting.has(slot),
    )
    if is_small {
      var wanted = copy self
      (wanted.gaps[id], wanted.within[id]) = (gap, within)
      expect refusal.verdict() == :impossible and not wanted.could_rest(@resting, [])
    }
  } else {
    (@gaps[id], @within[id]) = (gap, within)
  }

  if is_served {
    expect yard.visits(now, end - now) == before.visits(now, end - now)
    return "same_slots"
  }

  if answer is :placed(:took_spare) {
    for slot in now..end {
      expect freed.visit_at(slot) is none
        or yard.schedule.timeline.visit_at(slot) == freed.visit_at(slot)
    }
  }

  if is_late and arrival is not :refused(_) { return "late, so {answer}" }
  expect answer == :placed(arrival)
  if arrival is not :refused(_) {
    expect yard.schedule.timeline == returning.schedule.timeline
      and yard.schedule.routes == returning.schedule.routes
  }

  "{answer}"
}

// Tasks and breaks come and go at random, and gaps change. Returns the kinds of answer to those.
fn churn_with_gaps(seed: u64, ids: Int, longest: Int, steps: Int, is_small: Bool) -> Set<Text> {
  var rng = random.new(seed), yard = yard_of([]), watcher = Watcher {}, kinds = Set<Text>()
  for _ in 0..steps {
    watcher.watch(yard, rng.below(3) * rng.below(4))
    (now, id, gap) =
      (watcher.now, TaskId(rng.below(ids)), longest - rng.below(1 + rng.below(longest)))
    effort = if is_small { 10_000_000 } else { 2000 * rng.below(2) }
    match rng.below(16) {
      0 => {
        first = now + rng.below(20)
        if yard.book(now, slots(first, first + 1), effort) is not :refused(_) {
          watcher.resting.extend([first, first + 1])
        }
      }
      1 => expect yard.leave(now, id) == (watcher.gaps.swap_remove(id) is not none)
      else => if watcher.gaps.has(id) {
        kinds.add(watcher.change_gap(edit yard, id, gap, effort, is_small))
      } else if yard.arrive(now, id, gap, effort) is :refused(refusal) {
        expect not is_small or refusal.verdict() == :impossible
        expect not is_small or not watcher.could_rest(watcher.resting, [gap])
      } else {
        (watcher.gaps[id], watcher.within[id], watcher.waited[id]) = (gap, gap, 0)
        watcher.unchanged[id] = (gap, gap)
      }
    }
  }

  watcher.watch(yard, 30 + 3 * longest)
  kinds
}

test "in a small yard, a change of gap is only refused if the model can't serve it" {
  set_time_limit(120s)
  kinds = churn_with_gaps(1, ids: 4, longest: 8, steps: 3000, is_small: true)
  expect kinds.has("same_slots") and kinds.has("placed(took_spare)")
  expect kinds.has("late, so placed(took_spare)")
    and kinds.has("late, so placed(replanned(search))")
  expect kinds.has("late, so placed(refused(no_changeover))")
}

test "a changed gap gets what a newcomer would, unless that misses the visit that's due" (
  seed: u64,
) {
  _ = churn_with_gaps(seed, ids: 10, longest: 24, steps: 80, is_small: false)
}

// In each slot, one task's gap is mistyped and corrected, with whatever might use the room between.
test "a gap that's replaced in its own slot never lets a task wait longer" (seed: u64) {
  var rng = random.new(seed), yard = yard_of([]), watcher = Watcher {}
  for _ in 0..20 {
    watcher.watch(yard, 1 + rng.below(6))
    (now, id) = (watcher.now, TaskId(rng.below(4)))
    for _ in 0..2 + rng.below(3) {
      (other, gap, length) = (TaskId(rng.below(6)), 3 + rng.below(12), 1 + rng.below(6))
      if watcher.gaps.has(id) {
        _ = watcher.change_gap(edit yard, id, gap << (2 * rng.below(2)), 2000, is_small: false)
      }

      if rng.below(3) == 0 {
        if yard.book(now, slots(now, now + length - 1), 2000) is not :refused(_) {
          for offset in 0..length { watcher.resting.add(now + offset) }
        }
      } else if yard.arrive(now, other, gap, 2000) is :took_spare | :replanned(_) {
        (watcher.gaps[other], watcher.within[other], watcher.waited[other]) = (gap, gap, 0)
      }
    }
  }

  watcher.watch(yard, 120)
}
