// What happens in every slot from some slot on, and the check that this is safe for a task.
//
// All that the planners propose has to pass `keeps`. It reads one period of a task's visits, and is
// proved to answer for all of time.
part proofs/routes

import ./breaks { Breaks, Span }
import ./family { divides, in_family, meet }
import ./rotation { Rotation }
import ./task { ChangeSlot, Gap, PlanSlot, Slot, Task, TaskId, max_number }

// The lead-in is a run of one-off slots that begins at `start`. The rotation takes over after it.
pub data Timeline { start: ChangeSlot, lead_in: List<TaskId?>, rotation: Rotation }

// The slots in which one task is visited, in order: those of the lead-in, and then those of its
// first period in the rotation, which repeat for ever.
pub data Route { lead_in: List<Slot> = [], visits: List<Slot>, period: Gap }

// Whether the route has a visit in this slot. This is what a row of the printed table means.
pub spec fn Route.has(self, slot: Int) -> Bool {
  (any early in @lead_in { early == slot })
    or any first in @visits { slot >= first and divides(@period, slot - first) }
}

// The slots all lie from `from` until just before `until`, in rising order.
pub spec fn rise_between(slots: [Int], from: Int, until: Int) -> Bool {
  every at, slot in slots {
    from <= slot < until and every earlier in 0..at { slots[earlier] < slot }
  }
}

pub spec fn Route.is_orderly(self, start: Int, rotation_start: Int) -> Bool {
  rise_between(@lead_in, start, rotation_start)
    and rise_between(@visits, rotation_start, rotation_start + @period)
    and @visits.size > 0
}

// Each slot comes within a gap of the one before it, and so does `next` after them all.
pub spec fn keep_pace(previous: Int, slots: [Int], next: Int, gap: Int) -> Bool {
  every at in 0..=slots.size {
    (if at < slots.size { slots[at] } else { next })
        - (if at > 0 { slots[at - 1] } else { previous })
      <= gap
  }
}

// The visits on either side of each slot are more than a gap apart.
pub spec fn are_all_needed(previous: Int, slots: [Int], next: Int, gap: Int) -> Bool {
  every at in 0..slots.size {
    (if at + 1 < slots.size { slots[at + 1] } else { next })
        - (if at > 0 { slots[at - 1] } else { previous })
      > gap
  }
}

// Of the visits between `previous` and `next`, drops each whose neighbors are within a gap of each
// other.
pub fn needed_visits(previous: Int, visits: [Slot], next: Slot, gap: Gap) -> List<Slot> {
  proved require -1 <= previous < next <= 5 * max_number
  proved require rise_between(visits, previous + 1, next) and keep_pace(previous, visits, next, gap)
  claim rise_between(result, previous + 1, next) and every slot in result { visits.has(slot) }
  claim keep_pace(previous, result, next, gap) and are_all_needed(previous, result, next, gap)

  var needed = List<Slot>()
  for at, visit in visits {
    invariant keep_pace(previous, needed, visits.get(at) else next, gap)
    invariant are_all_needed(previous, needed, visits.get(at) else next, gap)

    following = visits.get(at + 1) else next
    if following - (needed.last() else previous) > gap { needed.push(visit) }
  }

  needed
}

// No wait is too long, in the lead-in, in the rotation or across its end.
pub spec fn Route.suits(self, task: Task) -> Bool {
  first = @visits.first() else return false
  keep_pace(task.window_start() - 1, @lead_in, first, task.gap)
    and keep_pace(first, @visits, first + @period, task.gap)
}

// Without any one of its listed slots, it wouldn't suit the task.
pub spec fn Route.is_lean(self, task: Task) -> Bool {
  (every at in 0..@lead_in.size {
    not Route { ..self, lead_in: @lead_in.without(at) }.suits(task)
  })
    and every at in 0..@visits.size {
      not Route { ..self, visits: @visits.without(at) }.suits(task)
    }
}

pub spec fn Route.avoids(self, other: Route) -> Bool {
  (every slot in @lead_in { not other.lead_in.has(slot) }) and every first in @visits {
    every other_first in other.visits { not meet(first, @period, other_first, other.period) }
  }
}

// The rotation never holds a break, so only the lead-in could meet one.
pub spec fn Route.misses(self, booked: Breaks) -> Bool {
  every slot in @lead_in { not booked.has(slot) }
}

pub fn Route.first_visit(self) -> Slot {
  proved require @visits.size > 0

  @lead_in.first() else @visits[0]
}

pub fn Route.last_visit_before(self, now: ChangeSlot) -> Slot? {
  proved require rise_between(@lead_in, 0, 2 * max_number)
  claim if result is some(latest) { latest < now and @has(latest) }
  claim every slot in (result else -1) + 1..now { not @has(slot) }

  var latest = @lead_in.last_where(slot => slot < now) else -1
  for first in @visits {
    if first < now {
      previous = rotation.next_repeat(first, @period, now) - @period
      latest = max(latest, previous)
    }
  }

  Slot.of(latest)
}

// The same visits, without those before `now`.
pub fn Route.from(self, now: PlanSlot) -> Route {
  proved require @visits.size > 0 and rise_between(@visits, @visits[0], @visits[0] + @period)
  proved require rise_between(@lead_in, 0, 2 * max_number) and @visits[0] <= 3 * max_number
  claim result.carries_on(self, now)

  var visits = @visits.map(first => rotation.next_repeat(first, @period, max(first, now)))
  spec unsorted = visits
  visits.sort()
  proof sorted_repeats_carry_on(self, now, unsorted, visits)
  Route { lead_in: @lead_in.filter(slot => slot >= now), visits, period: @period }
}

// The same visits, with those before `until` spelled out in the lead-in.
pub fn Route.unrolled(self, until: PlanSlot) -> Route {
  proved require @visits.size > 0 and @is_orderly(0, min(@visits[0], until))
  claim result.period == @period and result.is_orderly(0, until)
  claim every slot: Int { result.has(slot) == @has(slot) }

  var lead_in = copy @lead_in, rest = Route { visits: @visits, period: @period }
  spec var reached = min(@visits[0], until)
  while rest.visits[0] < until {
    invariant reached <= until and rest.lead_in.is_empty() and rest.period == @period

    // Each pass moves slots from the rotation to the lead-in, and neither adds nor loses any.
    invariant is_respelled(self, lead_in, rest, reached)

    pass_end = min(rest.visits[0] + @period, until)
    passed = rest.visits.filter(slot => slot < pass_end)
    later = rest.from(pass_end)
    proof pass_is_spelled_out(self, lead_in, rest, reached, pass_end, passed, later)
    lead_in.extend(passed)
    rest = later
    spec reached = pass_end
  }

  Route { lead_in, visits: take rest.visits, period: @period }
}

// Each of its visits is the first repeat, from `now` on, of one in the route before.
pub spec fn Route.carries_on(self, before: Route, now: Int) -> Bool {
  @period == before.period
    and rise_between(@lead_in, now, 2 * max_number)
    and (every slot in @lead_in { before.lead_in.has(slot) })
    and (every slot in before.lead_in { slot < now or @lead_in.has(slot) })
    and are_next_repeats(@visits, before, now)
}

// The range of `start` keeps this from overflowing, so claims can call it too.
pub fn Timeline.rotation_start(self) -> Slot {
  claim result - @start == @lead_in.size

  @start + @lead_in.size
}

// The task that's visited in a slot. Slots before the start aren't this timeline's to give.
pub spec fn Timeline.owner(self, slot: Int) -> TaskId? {
  if slot < @start { return none }
  if slot < @rotation_start() { @lead_in[slot - @start] } else { @rotation.owner(slot) }
}

// Whether a task is visited in the window of its gap's length that begins at `from`.
pub spec fn Timeline.serves_window(self, task: Task, from: Int) -> Bool {
  any slot in from..from + task.gap { @owner(slot) == task.id }
}

// The rule of the whole program: a task is visited in every window, from its wait's start for ever.
pub spec fn Timeline.serves(self, task: Task) -> Bool {
  every from: Int {
    if from >= task.window_start() { @serves_window(task, from) }
  }
}

// Each visit of the route is the task's in this timeline.
pub spec fn Timeline.shows(self, id: TaskId, route: Route) -> Bool {
  route.is_orderly(@start, @rotation_start())
    and (every slot in route.lead_in { @owner(slot) == id })
    and every first in route.visits { @rotation.recurs(id, first, route.period) }
}

pub fn Timeline.visit_at(self, slot: Slot) -> TaskId? {
  require slot >= @start
  claim result == @owner(slot)

  if slot < @rotation_start() { @lead_in[slot - @start] } else { @rotation.visit_at(slot) }
}

pub fn Timeline.is_idle_in(self, span: Span) -> Bool {
  proved require span.first >= @start
  proved require @rotation.origin <= @rotation_start()
  claim never panics
  claim result == every slot in span.first..=span.last { @owner(slot) is none }

  for slot in span.first..span.last + 1 {
    if @visit_at(slot) is not none { return false }
  }

  true
}

// Checks that the route's visits really are the task's, and that they never leave it too long.
pub fn Timeline.keeps(self, task: Task, route: Route) -> Bool {
  proved require @rotation.origin <= @rotation_start()
  proved require route.is_orderly(@start, @rotation_start())
  claim if result { @serves(task) }
  claim if @shows(task.id, route) and route.suits(task) and task.window_start() <= @start { result }

  var since = task.window_start()
  for index, slot in route.lead_in {
    invariant since == if index == 0 { task.window_start() } else { route.lead_in[index - 1] + 1 }
    invariant every from in task.window_start()..since { @serves_window(task, from) }

    if slot < @start or not is_in_time(slot, since, task.gap) { return false }
    if @visit_at(slot) != task.id { return false }
    since = slot + 1
  }

  first = route.visits.first() else return false
  if first < @rotation_start() { return false }
  spec joined = since
  for index, slot in route.visits {
    invariant if index == 0 { since == joined } else { joined <= first < since }
    invariant index == 0 or since == route.visits[index - 1] + 1
    invariant index == 0 or @rotation.recurs(task.id, first, route.period)
    invariant every from in joined..since { @recurs_in_window(task, route.period, from) }

    if not is_in_time(slot, since, task.gap) { return false }
    if not @rotation.has_beat(task.id, slot, route.period) { return false }
    since = slot + 1
  }

  // This is the wait across the rotation's end.
  if not is_in_time(first + route.period, since, task.gap) { return false }

  proof rotation.beat_goes_on(@rotation, task.id, first, route.period)

  // The windows that begin in one whole period are now covered, and the later ones repeat them.
  prove every from in joined..joined + route.period { @recurs_in_window(task, route.period, from) }
  prove every from: Int {
    if from >= joined { @serves_window(task, from) }
  } by {
    every_window_is_served(self, task, route.period, joined, from)
  }

  true
}

fn is_in_time(slot: Slot, since: Slot, gap: Gap) -> Bool { 0 <= slot - since < gap }

spec fn Timeline.recurs_in_window(self, task: Task, period: Int, from: Int) -> Bool {
  any slot in from..from + task.gap {
    slot >= @rotation_start() and @rotation.recurs(task.id, slot, period)
  }
}

// If each window that begins in one period has a recurring visit, so has each later window.
proof fn every_window_is_served(timeline: Timeline, task: Task, period: Int, low: Int, from: Int) {
  require period > 0, from >= low
  require every early in low..low + period { timeline.recurs_in_window(task, period, early) }
  claim timeline.recurs_in_window(task, period, from) and timeline.serves_window(task, from)
  decreases from - low

  if from >= low + period {
    every_window_is_served(timeline, task, period, low, from - period)
  }

  prove every slot in from - period..from + task.gap {
    if timeline.rotation.recurs(task.id, slot, period) {
      timeline.rotation.owner(slot) == task.id
        and timeline.rotation.recurs(task.id, slot + period, period)
    }
  } by {
    rotation.beat_goes_on(timeline.rotation, task.id, slot, period)
  }
}
