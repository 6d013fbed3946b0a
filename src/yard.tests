import random
import ./input { Change }
import ./model { fills_windows, fresh_tasks }
import ./spelling { spelled }
import ./timeline { Route }
import ./watcher { Watcher, slots_in }

fn yard_of(gaps: [Int]) -> Yard { Yard.open(fresh_tasks(gaps), 100_000).0 }

fn slots(first: ChangeSlot, last: ChangeSlot) -> Span { Span { first, last } }

fn Yard.visits(self, from: Slot, count: Size) -> Text {
  spelled(List.filled_by(count, offset => @schedule.timeline.visit_at(from + offset)))
}

test "a task that leaves frees its slots, and moves nobody else" {
  var yard = yard_of([2, 4, 8])
  expect yard.visits(5, 11) == "0102010-010"
  expect yard.leave(5, 1)
  expect yard.visits(5, 11) == "0-020-0-0-0"
  expect not yard.leave(6, 1)
  expect yard.leave(6, 0) and yard.leave(6, 2) and yard.visits(6, 4) == "----"
}

test "an arrival takes the rarest spare slot that will do, and moves nobody" {
  var yard = yard_of([2, 8])
  expect yard.visits(0, 16) == "10-0-0-010-0-0-0"
  expect yard.arrive(1, 2, 17, 0) == :took_spare and yard.arrive(1, 3, 4, 0) == :took_spare
  expect yard.visits(1, 20) == "03020301030-03010302"
}

test "an arrival among a billion lanes takes the lowest that's free" {
  var yard = yard_of([1_000_000_000])
  expect yard.arrive(500_000_000, 1, 1_000_000_000, 0) == :took_spare
  expect yard.visits(1_000_000_000, 3) == "01-"
}

test "an arrival that no spare slot suits brings a new rotation" {
  var yard = yard_of([4, 6])
  expect yard.arrive(3, 2, 3, 0) == :replanned(:doubling(3))
}

test "rounding comes before putting spare slots together, so others may move" {
  var patient = yard_of([120]), hurried = yard_of([120])
  expect patient.arrive(1, 1, 120, 0) == :took_spare and patient.visits(120, 3) == "01-"
  expect hurried.arrive(1, 1, 60, 0) == :replanned(:doubling(60))
  expect hurried.visits(120, 3) == "-01"
}

test "a refusal leaves the schedule as it was" {
  var yard = yard_of([2, 3])
  before = copy yard.schedule
  expect yard.arrive(4, 2, 5, 1000) is :refused(:overloaded(_))
  expect yard.arrive(4, 2, 100, 1000) == :refused(:no_rotation([2, 3, 100]))
  expect yard.arrive(4, 2, 100, 0) == :refused(:out_of_effort)
  expect yard.arrive(4, 1, 100, 1000) == :already_there
  expect yard.schedule == before
}

test "an arrival can be impossible in one slot of a nearly idle yard, and admitted in the next" {
  var yard = yard_of(List.filled(100, 100_000))
  expect yard.arrive(100_000, 100, 100, 10_000_000) == :refused(:no_changeover)
  expect yard.arrive(100_001, 100, 100, 10_000_000) == :replanned(:doubling(100))
}

// The 3,000 fall due one after another just as the newcomer arrives, so its period has to be longer
// than that. The other 40 bring as many lighter families, in all of which it's too short.
test "a light yard admits an arrival that only one of its heavier families suits" {
  var yard = yard_of(List.filled(3000, 32_000) + List.filled_by(40, below => 32 * (1999 - below)))
  var hurried = copy yard
  expect hurried.arrive(32_000, 3040, 3300, 100_000) == :took_spare
  expect yard.arrive(32_000, 3040, 3300, 10_000_000) == :replanned(:doubling(3300))
}

test "a refused break changes nothing, and keeps the room that a departure made" {
  var yard = yard_of([3, 3, 1000])
  expect yard.leave(1, 2) and yard.book(1, slots(6, 6), 1000) == :took_spare
  expect yard.vacancy is none and yard.leave(2, 1)
  before = copy yard
  expect yard.book(4, slots(4, 4), 1000) == :refused(:no_changeover)
  expect yard.book(4, slots(7, 8), 1000) == :refused(:cannot_span(3, slots(6, 8)))
  expect yard.schedule == before.schedule and yard.vacancy == before.vacancy
  expect yard.breaks.ahead(4) == before.breaks.ahead(4)
}

test "in a rotation of any length, a swap is admitted around a break and after a cancellation" {
  var yard = yard_of([4, 4, 1 << 40])
  expect yard.book(1, slots(9, 10), 1000) == :replanned and yard.schedule.length() > 1_000_000
  expect yard.leave(2, 0) and yard.cancel(3, slots(10, 10))
  expect yard.arrive(4, 3, 4, 0) == :took_spare and yard.visits(9, 1) == "-"
}

test "a task keeps the slots that serve its new gap, and later changes are judged with that" {
  var yard = yard_of([2, 2])
  expect yard.arrive(0, 2, 4, 1000) is :refused(:overloaded(_))
  expect yard.change_gap(1, 1, 4, 0) == :same_slots and yard.visits(1, 4) == "1010"
  expect yard.change_gap(1, 1, 2, 0) == :same_slots and yard.change_gap(1, 2, 2, 0) == :absent
  expect yard.arrive(1, 2, 4, 1000) is :refused(:overloaded(_))
  expect yard.change_gap(1, 1, 4, 0) == :same_slots and yard.arrive(1, 2, 4, 1000) is :replanned(_)
}

test "a refused change of gap changes nothing, and keeps the room that a departure made" {
  var yard = yard_of([2, 4, 8, 8])
  expect yard.leave(1, 3)
  before = copy yard
  expect yard.change_gap(3, 2, 2, 1000) is :placed(:refused(:overloaded(_)))
  expect yard.change_gap(3, 1, 3, 1000) == :placed(:refused(:no_rotation([2, 3, 8])))
  expect yard.change_gap(3, 1, 3, 0) == :placed(:refused(:out_of_effort))
  expect yard.schedule == before.schedule and yard.vacancy == before.vacancy
}

test "a change of gap is only an admission if the task gives up its slots" {
  var yard = yard_of([4, 8, 8])
  expect yard.leave(1, 2)
  expect yard.change_gap(2, 1, 9, 0) == :same_slots and yard.vacancy?.gap == 8
  expect yard.change_gap(2, 1, 4, 0) == :placed(:took_spare) and yard.vacancy is none
}

test "a shorter gap doesn't put off the visit that was due" {
  var yard = yard_of([8, 8]), returning = yard_of([8, 8])
  expect returning.leave(8, 0) and returning.arrive(8, 0, 5, 1000) is :replanned(_)
  expect returning.visits(8, 2) == "10"
  expect yard.change_gap(8, 0, 5, 1000) is :placed(:replanned(_)) and yard.visits(8, 2) == "01"
}

// The rest of these tests draw their changes, and make them in a Trial.

// Each level adds to the one before it, and is too slow for the larger yards.
type Scrutiny =
  | light      // Arrivals are only judged by the waits that follow.
  | each_slot  // They're also judged by looking at each slot in turn.
  | model      // Arrivals and all refusals are compared with trying every order of visits.

// A yard that starts empty, and a watcher that's told of each change that the yard accepts.
type Trial { scrutiny: Scrutiny, yard: Yard, watcher: Watcher = Watcher {} }

fn Trial.new(scrutiny: Scrutiny) -> Trial { Trial { scrutiny, yard: yard_of([]) } }

fn Trial.has(self, id: TaskId) -> Bool { @watcher.waits.has(id) }

fn Trial.pass(edit self, count: Size) { @watcher.watch(@yard, count) }

// `wanted` is the watcher as it would have been if the change had been accepted.
fn Trial.judge_refusal(self, refusal: Refusal, wanted: Watcher) {
  if @scrutiny == :model {
    expect refusal.verdict() == :impossible and not wanted.can_be_served()
  }
}

fn Trial.arrive(edit self, id: TaskId, gap: Gap, effort: Size) -> Arrival {
  now = @watcher.now
  arrival = if @scrutiny == :light {
    @yard.arrive(now, id, gap, effort)
  } else {
    @yard.judged_arrival(now, id, gap, effort)
  }

  expect (arrival is :already_there) == @has(id)
  var wanted = copy @watcher
  wanted.admit(id, gap)
  match arrival {
    :took_spare | :replanned(_) => {
      expect @scrutiny != :model or wanted.can_be_served()
      @watcher = wanted
    }
    :refused(refusal) => @judge_refusal(refusal, wanted)
    :already_there => {}
  }

  arrival
}

// Offers a newcomer to a yard, and judges the answer by looking at each slot in turn.
fn Yard.judged_arrival(edit self, now: Slot, id: TaskId, gap: Gap, effort: Size) -> Arrival {
  before = copy @schedule
  arrival = @arrive(now, id, gap, effort)
  end = max(now, before.timeline.rotation_start()) + before.length() + gap
  if arrival is :refused(_) or (arrival is :replanned(_) and @breaks.end() > now) {
    expect not fills_windows(
      now,
      end,
      gap,
      slot => before.timeline.visit_at(slot) is none and not @breaks.covers(slot),
    )
  }

  if arrival is :took_spare {
    for slot in now..end {
      (was, visit) = (before.timeline.visit_at(slot), @schedule.timeline.visit_at(slot))
      expect visit == was or (visit == id and was is none)
    }

    route = @schedule.routes[@schedule.routes.size - 1]
    expect_no_slot_to_spare(route, now, gap)
    if route.visits.size == 1 {
      expect 2 * route.period > gap
    } else {
      expect before.length() % route.period == 0
    }
  }

  arrival
}

fn expect_no_slot_to_spare(route: Route, now: Slot, gap: Gap) {
  expect keeps_gap_without(route, none, now, gap)
  for dropped in route.lead_in + route.visits {
    expect not keeps_gap_without(route, dropped, now, gap)
  }
}

fn keeps_gap_without(route: Route, dropped: Slot?, now: Slot, gap: Gap) -> Bool {
  fills_windows(now, route.visits[0] + 2 * route.period + gap, gap, slot => {
    route.lead_in.any(early => early != dropped and early == slot) or route.visits.any(first => {
      first != dropped and slot >= first and (slot - first) % route.period == 0
    })
  })
}

fn Trial.leave(edit self, id: TaskId) -> Bool {
  was_there = @yard.leave(@watcher.now, id)
  expect was_there == (@watcher.waits.swap_remove(id) is not none)
  was_there
}

fn Trial.book(edit self, span: Span, effort: Size) -> Booking {
  (now, named) = (@watcher.now, slots_in(span))
  before = @yard.visits(now, 80)
  is_idle = @yard.visits(span.first, named.size) == "-".repeat(named.size)
  booking = @yard.book(now, span, effort)
  expect (booking is :took_spare) == is_idle
  expect booking is :replanned or @yard.visits(now, 80) == before

  wanted = Watcher { ..@watcher, resting: @watcher.resting.union(named) }
  if booking is :refused(refusal) { @judge_refusal(refusal, wanted) } else { @watcher = wanted }
  booking
}

fn Trial.cancel(edit self, span: Span) -> Bool {
  (now, named) = (@watcher.now, slots_in(span))
  before = @yard.visits(now, 80)
  was_booked = @yard.cancel(now, span)
  expect was_booked == @watcher.resting.has_any(named) and @yard.visits(now, 80) == before
  @watcher.resting = @watcher.resting.difference(named)
  was_booked
}

// Changes a gap, and judges the answer by the slots, and by what leaving and arriving would give.
// Returns the kind of answer.
fn Trial.change_gap(edit self, id: TaskId, gap: Gap, effort: Size) -> Text {
  (now, before, old_gap) = (@watcher.now, copy @yard, @watcher.waits[id].gap)
  var wanted = copy @watcher
  wanted.change_gap(id, gap)
  within = wanted.waits[id].within
  end = max(now, before.schedule.timeline.rotation_start()) + before.schedule.length() + gap
  since = now + within - gap
  is_served = fills_windows(since, end, gap, slot => {
    slot >= now and before.schedule.timeline.visit_at(slot) == id
  })

  var returning = copy before
  expect returning.leave(now, id)
  freed = copy returning.schedule.timeline
  arrival = returning.arrive(now, id, gap, effort)
  is_late =
    not List.filled_by(within, offset => returning.schedule.timeline.visit_at(now + offset)).has(id)

  answer = @yard.change_gap(now, id, gap, effort)
  expect (answer is :same_slots) == is_served and (is_served or gap < old_gap)
  if answer is :placed(:refused(refusal)) {
    expect @yard.schedule == before.schedule and @yard.vacancy == before.vacancy
    expect not fills_windows(since, end, gap, slot => {
      slot >= now and freed.visit_at(slot) is none and not @watcher.resting.has(slot)
    })

    @judge_refusal(refusal, wanted)
  } else {
    @watcher = wanted
  }

  if is_served {
    expect @yard.visits(now, end - now) == before.visits(now, end - now)
    return "same_slots"
  }

  if answer is :placed(:took_spare) {
    for slot in now..end {
      expect freed.visit_at(slot) is none
        or @yard.schedule.timeline.visit_at(slot) == freed.visit_at(slot)
    }
  }

  if is_late and arrival is not :refused(_) { return "late, so {answer}" }
  expect answer == :placed(arrival)
  if arrival is not :refused(_) {
    expect @yard.schedule.timeline == returning.schedule.timeline
      and @yard.schedule.routes == returning.schedule.routes
  }

  "{answer}"
}

// Which changes are drawn. The time between two of them is below `pause` times below 4.
table Mix     | pause: Int {
  tasks       | 4
  with_breaks | 4
  with_gaps   | 3
}

data Scale { ids: Int, longest: Int, steps: Int }

// Makes drawn changes to a yard. Returns the kinds of answer that each kind of change got.
fn churn(seed: u64, mix: Mix, scale: Scale, scrutiny: Scrutiny) -> Set<Text> {
  var rng = random.new(seed), trial = Trial(scrutiny), kinds = Set<Text>()
  for _ in 0..scale.steps {
    trial.pass(rng.below(mix.pause) * rng.below(4))
    id = TaskId(rng.below(scale.ids))
    (change, effort) = match mix {
      :tasks => draw_for_tasks(edit rng, trial, id, scale.longest)
      :with_breaks => draw_with_breaks(edit rng, trial, id, scale.longest)
      :with_gaps => draw_with_gaps(edit rng, trial, id, scale.longest)
    }

    kinds.add(match change {
      :arrive(_, gap) => "arrive: {trial.arrive(id, gap, effort)}"
      :leave(_) => "leave: {trial.leave(id)}"
      :change_gap(_, gap) => "gap: {trial.change_gap(id, gap, effort)}"
      :book(span) => "break: {trial.book(span, effort)}"
      :cancel(span) => "cancel: {trial.cancel(span)}"
    })
  }

  trial.pass(60 + 3 * scale.longest)
  kinds
}

// These each return a change, and the effort to make it with.
fn draw_for_tasks(edit rng: random.Rng, trial: Trial, id: TaskId, longest: Int) -> (Change, Size) {
  (if trial.has(id) { :leave(id) } else { :arrive(id, 1 + rng.below(longest)) }, 20_000)
}

fn draw_with_breaks(
  edit rng: random.Rng,
  trial: Trial,
  id: TaskId,
  longest: Int,
) -> (Change, Size) {
  gap = longest - rng.below(1 + rng.below(longest))
  first = trial.watcher.now + rng.below(1 + rng.below(48))
  span = slots(first, first + rng.below(4))
  change: Change = match rng.below(5) {
    0 => :cancel(span)
    1 | 2 => :book(span)
    else => if trial.has(id) { :leave(id) } else { :arrive(id, gap) }
  }

  (change, if trial.scrutiny == :model { 10_000_000 } else { 20_000 })
}

fn draw_with_gaps(edit rng: random.Rng, trial: Trial, id: TaskId, longest: Int) -> (Change, Size) {
  gap = longest - rng.below(1 + rng.below(longest))
  effort = if trial.scrutiny == :model { 10_000_000 } else { 2000 * rng.below(2) }
  change: Change = match rng.below(16) {
    0 => {
      first = trial.watcher.now + rng.below(20)
      :book(slots(first, first + 1))
    }
    1 => :leave(id)
    else => if trial.has(id) { :change_gap(id, gap) } else { :arrive(id, gap) }
  }

  (change, effort)
}

test "in a small yard, an arrival is admitted just when the model can serve it" {
  set_time_limit(120s)
  kinds = churn(1, :tasks, Scale { ids: 4, longest: 7, steps: 3000 }, :model)
  expect kinds.has("arrive: refused(no_changeover)") and kinds.has("arrive: replanned(search)")
}

test "nobody waits beyond their gap as tasks come and go" (seed: u64) {
  _ = churn(seed, :tasks, Scale { ids: 16, longest: 24, steps: 40 }, :each_slot)
}

test "nobody waits beyond their gap as tasks come and go in a large yard that's full" {
  set_time_limit(120s)
  _ = churn(2, :tasks, Scale { ids: 300, longest: 400, steps: 3000 }, :light)
}

test "in a small yard, a break or an arrival is only refused if the model can't serve it" {
  set_time_limit(120s)
  kinds = churn(1, :with_breaks, Scale { ids: 4, longest: 8, steps: 3000 }, :model)
  expect kinds.has("break: took_spare") and kinds.has("break: replanned")
  expect kinds.has("break: refused(no_changeover)")
}

test "nobody is visited in a break, or waits beyond their gap, as tasks and breaks come and go" (
  seed: u64,
) {
  _ = churn(seed, :with_breaks, Scale { ids: 14, longest: 24, steps: 60 }, :each_slot)
}

test "in a small yard, a change of gap is only refused if the model can't serve it" {
  set_time_limit(120s)
  kinds = churn(1, :with_gaps, Scale { ids: 4, longest: 8, steps: 3000 }, :model)
  expect kinds.has("gap: same_slots") and kinds.has("gap: placed(took_spare)")
  expect kinds.has("gap: late, so placed(took_spare)")
  expect kinds.has("gap: late, so placed(replanned(search))")
  expect kinds.has("gap: late, so placed(refused(no_changeover))")
}

test "a changed gap gets what a newcomer would, unless that misses the visit that's due" (
  seed: u64,
) {
  _ = churn(seed, :with_gaps, Scale { ids: 10, longest: 24, steps: 80 }, :each_slot)
}

// With so little effort, many arrivals are undecided, and many others bring a lead-in.
test "a newcomer is admitted if the spare slots would serve it, and takes no more than it needs" (
  seed: u64,
) {
  var rng = random.new(seed), trial = Trial(:each_slot)
  for _ in 0..100 {
    trial.pass(rng.below(3) * rng.below(3))
    (id, gap, effort) = (TaskId(rng.below(14)), 3 + rng.below(14), 1000 * rng.below(2))
    if not trial.leave(id) { _ = trial.arrive(id, gap, effort) }
  }
}

// While one of the first three tasks is in the yard, the rotation has billions of slots.
test "until another is admitted, whoever left makes room for any gap that's as long" (seed: u64) {
  var rng = random.new(seed), trial = Trial(:light), vacated = List<Int>()
  for _ in 0..300 {
    trial.pass(rng.below(3) * rng.below(3))
    (id, effort) = (TaskId(rng.below(16)), 1000 * rng.below(2))
    if trial.watcher.waits.get(id) is some(wait) {
      vacated.push(wait.gap)
      expect trial.leave(id)
      continue
    }

    gap = if id < 3 { 1 << (32 + rng.below(28)) } else { 3 + rng.below(14) }
    arrival = trial.arrive(id, gap, effort)
    if arrival is :refused(_) {
      expect vacated.all(left => left > gap)
      continue
    }

    if arrival is :took_spare and id >= 3 {
      route = trial.yard.schedule.routes[trial.watcher.waits.size - 1]
      expect_no_slot_to_spare(route, trial.watcher.now, gap)
    }

    vacated.clear()
  }
}

// A busy yard's rotation is seldom shorter than a newcomer's gap, so this one has few containers.
test "on a quiet day, nobody with one slot in the rotation is checked twice as often as they need" (
  seed: u64,
) {
  gaps: List<Int> = [60, 120, 180, 240, 480]
  var rng = random.new(seed), trial = Trial(:light)
  for _ in 0..12 {
    trial.pass(rng.below(120))
    (id, gap) = (TaskId(rng.below(4)), gaps[rng.below(gaps.size)])
    if rng.below(3) == 0 {
      first = trial.watcher.now + rng.below(480)
      _ = trial.book(slots(first, first + 29), 20_000)
    } else if not trial.leave(id) {
      _ = trial.arrive(id, gap, 20_000)
    }

    // Any three checks within one gap have one in the middle that isn't needed.
    current = trial.yard.schedule
    for index, task in current.tasks {
      [first] = current.routes[index].visits else continue
      window = List.filled_by(task.gap + 1, offset => current.timeline.visit_at(first + offset))
      expect window.count(visit => visit == task.id) == 2
    }
  }
}

// This is the week that README.md describes. Arrivals keep the load at 60%, or 864 parts in 1440.
test "in a drawn week, 99 in 100 breaks are granted and 99 in 100 arrivals admitted" {
  set_time_limit(120s)
  gaps: List<Int> = [120, 180, 240, 360, 480]
  var rng = random.new(each(1, 2, 3)), trial = Trial(:light)
  var departures = Map<TaskId, Int>(), gap = 120, next_break = 480, arrivals = 0, refusals = 0
  for now in 0..10_080 {
    for id, slot in departures {
      if slot == now { expect trial.leave(id) }
    }

    departures.retain((_, slot) => slot > now)

    // There are fewer than 100 breaks, so none may be refused.
    if next_break == now + 480 {
      expect trial.book(slots(next_break, next_break + 29), 10_000_000) is not :refused(_)
      next_break += 240 + rng.below(61)
    }

    while trial.watcher.waits.values().sum(wait => 1440 / wait.gap) + 1440 / gap <= 864 {
      id = TaskId(arrivals)
      arrivals += 1
      if trial.arrive(id, gap, 10_000_000) is :refused(_) {
        refusals += 1
        break
      }

      departures[id] = now + 720 + rng.below(2161)
      gap = gaps[rng.below(gaps.size)]
    }

    trial.pass(1)
  }

  expect arrivals > 700 and 100 * refusals <= arrivals
}

// In each slot, one task's gap is mistyped and corrected, with whatever might use the room between.
test "a gap that's replaced in its own slot never lets a task wait longer" (seed: u64) {
  var rng = random.new(seed), trial = Trial(:light)
  for _ in 0..20 {
    trial.pass(1 + rng.below(6))
    (now, id) = (trial.watcher.now, TaskId(rng.below(4)))
    for _ in 0..2 + rng.below(3) {
      (other, gap, length) = (TaskId(rng.below(6)), 3 + rng.below(12), 1 + rng.below(6))
      if trial.has(id) { _ = trial.change_gap(id, gap << (2 * rng.below(2)), 2000) }
      if rng.below(3) == 0 {
        _ = trial.book(slots(now, now + length - 1), 2000)
      } else {
        _ = trial.arrive(other, gap, 2000)
      }
    }
  }

  trial.pass(120)
}
