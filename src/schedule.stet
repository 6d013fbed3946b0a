// A timeline that's safe for all of its tasks. The only way to get one is to have a plan checked.
part proofs/carrying_on, proofs/room, proofs/schedule

import ./breaks { Breaks }
import ./deadlines { Horizon, are_waiting, gaps_of, position_of }
import ./family { divides, in_family, meet }
import ./load
import ./rotation { Beat, Rotation, SpareRun }
import ./task { ChangeSlot, Gap, PlanSlot, Slot, Task, TaskId, max_number, ruled_out }
import ./timeline { Route, Timeline, falls_on_route }

// What a planner proposes, with a route for each task. The lead-in runs from `start` until
// rotation_start. `origin` is where the rotation's rounds are counted from, which is before
// rotation_start if the rotation is already running.
pub data Plan {
  start: Slot,
  rotation_start: Slot,
  origin: Slot,
  lane_count: Gap,
  routes: List<Route>,
}

// What each planner is proved to propose. Such a plan always passes the check.
pub spec fn Plan.is_sound(self, tasks: [Task]) -> Bool {
  @start <= @rotation_start <= 2 * max_number
    and @origin <= @rotation_start
    and are_sound(@routes, tasks, @start, @rotation_start, @lane_count)
}

// It has no visit in a break, and its lead-in outlasts them. `closed` begins at its start.
pub spec fn Plan.keeps_clear(self, closed: [Bool]) -> Bool {
  @start + closed.size <= @rotation_start and every route in @routes {
    every slot in route.lead_in { closed.get(slot - @start) != true }
  }
}

spec fn are_sound(
  routes: [Route],
  tasks: [Task],
  start: Int,
  rotation_start: Int,
  lane_count: Int,
) -> Bool {
  routes.size == tasks.size
    and (every index, route in routes {
      tasks[index].window_start() <= start
        and in_family(lane_count, route.period)
        and route.is_orderly(start, rotation_start)
        and route.suits(tasks[index])
    })
    and every a, route in routes {
      every b, other in routes { a == b or route.avoids(other) }
    }
}

// The plan for a rotation that begins at once.
pub fn Plan.at_once(start: Slot, lane_count: Gap, take routes: List<Route>) -> Plan {
  Plan { start, rotation_start: start, origin: start, lane_count, routes }
}

pub type Schedule {
  pub readonly timeline: Timeline,
  pub readonly tasks: List<Task>,
  pub readonly routes: List<Route>,
}
  // No task ever waits beyond its gap.
  claim every task in @tasks { @timeline.serves(task) }

  // The timeline, which is dispatched, has just the visits of the routes, which are printed.
  claim follows(@timeline, @tasks, @routes)
  claim have_own_ids(@tasks)
  claim @timeline.rotation.origin <= @timeline.rotation_start()
  claim are_sound(
    @routes,
    @tasks,
    @timeline.start,
    @timeline.rotation_start(),
    @timeline.rotation.lane_count,
  )

pub spec fn have_own_ids(tasks: [Task]) -> Bool { tasks.all_distinct(task => task.id) }

spec fn follows(timeline: Timeline, tasks: [Task], routes: [Route]) -> Bool {
  routes.size == tasks.size
    and (every index, route in routes { timeline.shows(tasks[index].id, route) })
    and every slot: Int {
      if timeline.owner(slot) is some(id) {
        any index, route in routes { tasks[index].id == id and route.has(slot) }
      }
    }
}

// The check is proved to pass. It still runs, as a second line of defense.
pub fn Schedule.checked(take tasks: List<Task>, take plan: Plan) -> Schedule {
  require tasks.size == plan.routes.size
  proved require plan.start <= max_number and plan.is_sound(tasks) and have_own_ids(tasks)
  claim result.tasks == old tasks and result.timeline.start == old plan.start
  claim result.routes == old plan.routes
  claim result.timeline.rotation_start() == old plan.rotation_start
  claim result.timeline.rotation.lane_count == old plan.lane_count
  claim never panics except [rotation.distance_of]

  timeline = lay_out(tasks, plan)
  for index, task in tasks {
    if not timeline.keeps(task, plan.routes[index]) {
      ruled_out("a plan would leave a task waiting")
    }
  }

  Schedule { timeline, tasks, routes: take plan.routes }
}

fn lay_out(tasks: [Task], plan: Plan) -> Timeline {
  proved require plan.start <= max_number and plan.is_sound(tasks)
  claim result.start == plan.start and result.rotation_start() == plan.rotation_start
  claim result.rotation.origin == plan.origin and result.rotation.lane_count == plan.lane_count
  claim follows(result, tasks, plan.routes)

  beats = beats_of(tasks, plan)
  rotation = Rotation.new(plan.origin, plan.lane_count, beats)
  timeline = Timeline { start: plan.start, lead_in: lead_in_of(tasks, plan), rotation }
  timeline
}

fn lead_in_of(tasks: [Task], plan: Plan) -> List<TaskId?> {
  proved require plan.is_sound(tasks)
  claim is_lead_in(result, tasks, plan, tasks.size, 0)

  var lead_in = List<TaskId?>()
  lead_in.grow_to(plan.rotation_start - plan.start, none)
  for index, route in plan.routes {
    for at, slot in route.lead_in {
      invariant is_lead_in(lead_in, tasks, plan, index, at)

      lead_in[slot - plan.start] = tasks[index].id
    }
  }

  lead_in
}

fn beats_of(tasks: [Task], plan: Plan) -> List<Beat> {
  proved require plan.is_sound(tasks)
  claim are_beats(result, tasks, plan.routes, tasks.size, 0) and never_meet(result)

  var beats = List<Beat>()
  for index, route in plan.routes {
    for at, first in route.visits {
      proof one_more_beat(beats, tasks, plan, index, at)
      beats.push(Beat { task: tasks[index].id, first, period: route.period })
    }
  }

  beats
}

// The tasks as they stand when the slot `now` begins. This looks back slot by slot.
pub spec fn Schedule.standing_at(self, now: ChangeSlot) -> [Task] {
  @tasks.map(task => Task { ..task, waiting_since: @wait_start(task, now) })
}

spec fn Schedule.wait_start(self, task: Task, now: ChangeSlot) -> PlanSlot {
  decreases now

  if now <= task.window_start() { return task.waiting_since }
  if @timeline.owner(now - 1) == task.id { now } else { @wait_start(task, now - 1) }
}

// Works that out from the routes, for the schedule that takes over then.
pub fn Schedule.tasks_at(self, now: ChangeSlot) -> List<Task> {
  proved require now >= @timeline.start
  claim result.size == @tasks.size and are_waiting(result, now)
  claim every index, task in result { @hands_over(@tasks[index], task, now) }
  claim result == @standing_at(now)

  List.filled_by(@tasks.size, index => @task_at(index, now))
}

pub fn Schedule.task_at(self, index: Size, now: ChangeSlot) -> Task {
  proved require index < @tasks.size and now >= @timeline.start
  claim @hands_over(@tasks[index], result, now)
  claim result == @standing_at(now)[index] by {
    handed_wait_is_exact(self, @tasks[index], result, now)
  }

  claim result.window_start() <= now < result.deadline()

  task = @tasks[index]
  latest = @routes[index].last_visit_before(now)
  proof wait_begins_after(self, index, now, latest)
  visit = latest else return task
  if not (task.window_start() <= visit < now) or @timeline.visit_at(visit) != task.id {
    ruled_out("a route has a visit that its timeline doesn't")
  }

  Task { ..task, waiting_since: visit + 1 }
}

// It's the same task. Its wait has only begun again if it really was visited, and there has been no
// visit since.
pub spec fn Schedule.hands_over(self, before: Task, after: Task, now: Slot) -> Bool {
  was_visited = before.window_start() < after.waiting_since <= now
    and @timeline.owner(after.waiting_since - 1) == before.id
  (after == before
      or (was_visited and after == Task { ..before, waiting_since: after.waiting_since }))
    and every slot in after.window_start()..now { @timeline.owner(slot) != before.id }
}

// The plan that just carries on from the slot `now`.
pub fn Schedule.plan_at(self, now: ChangeSlot) -> Plan {
  proved require now >= @timeline.start
  claim @is_carried_on(result, now)

  Plan {
    start: now,
    rotation_start: max(now, @timeline.rotation_start()),
    origin: @timeline.rotation.origin,
    lane_count: @timeline.rotation.lane_count,
    routes: @routes.map(route => route.from(now)),
  }
}

pub spec fn Schedule.is_carried_on(self, plan: Plan, now: Int) -> Bool {
  plan.start == now
    and plan.rotation_start == max(now, @timeline.rotation_start())
    and plan.origin == @timeline.rotation.origin
    and plan.lane_count == @timeline.rotation.lane_count
    and plan.routes.size == @routes.size
    and every index, route in plan.routes { route.carries_on(@routes[index], now) }
}

// A route for a task that's placed in the slot `now`, which uses only spare slots of the rotation.
// It takes the rarest spare slot that will do, to keep the frequent ones for shorter gaps. Among
// equals it takes the lowest lane, since a visit in a low lane is found without a search.
pub fn Schedule.spare_route(self, now: ChangeSlot, task: Task) -> Route? {
  proved require task.window_start() <= now
  claim if result is some(route) {
    @has_room_for_current(route, now, task.gap)
      and route.lead_in.is_empty()
      and route.visits[0] < task.deadline()
  }

  (from, deadline) = (max(now, @timeline.rotation_start()), task.deadline())
  var best: SpareRun? = none
  for run in @timeline.rotation.spare_runs(from) {
    invariant if best is some(kept) {
      @timeline.rotation.leaves_spare(kept, from)
        and kept.period <= task.gap
        and kept.first < deadline
    }

    will_do = run.period <= task.gap and run.first < deadline
    if will_do and run.period > (best?.period else 0) { best = run }
  }

  chosen = try best
  period = rotation.round_down(task.gap, chosen.period)
  proof rarer_slots_are_spare(@timeline.rotation, chosen.first, chosen.period, period)
  Route { visits: [chosen.first], period }
}

// From the slot `now` on, every window of this gap has a slot that's on nobody's route, and isn't
// a break's.
pub spec fn Schedule.spare_slots_keep_gap(self, booked: Breaks, now: Int, gap: Int) -> Bool {
  every later: Horizon {
    later.slots < 0 or @has_spare_slot(booked, now + later.slots, gap)
  }
}

// They do so for this task's gap, and one of them comes before its deadline.
pub spec fn Schedule.spare_slots_keep_gap_and_deadline(
  self,
  booked: Breaks,
  now: Int,
  task: Task,
) -> Bool {
  @spare_slots_keep_gap(booked, now, task.gap)
    and (task.window_start() == now or @has_spare_slot(booked, now, task.deadline() - now))
}

pub spec fn Schedule.has_spare_slot(self, booked: Breaks, from: Int, gap: Int) -> Bool {
  any slot in from..from + gap { @is_spare(slot) and not booked.has(slot) }
}

pub spec fn Schedule.is_spare(self, slot: Int) -> Bool {
  every route in @routes { not route.has(slot) }
}

// The breaks were booked by the time that it began, and its lead-in reaches to the end of the last.
pub spec fn Schedule.spans(self, booked: Breaks) -> Bool {
  booked.start <= @timeline.start and booked.end() <= @timeline.rotation_start()
}

// The route lists only slots from `now` on. They're all spare, and would keep this gap for a task
// that arrives then.
pub spec fn Schedule.has_room_for_current(self, route: Route, now: ChangeSlot, gap: Gap) -> Bool {
  route.is_orderly(now, max(now, @timeline.rotation_start()))
    and route.suits(Task { id: 0, gap, waiting_since: now })
    and in_family(@timeline.rotation.lane_count, route.period)
    and every slot: Int { not route.has(slot) or @timeline.owner(slot) is none }
}

// The same from the schedule's own start on, for a route that may still list slots which have gone
// by, as a vacancy's does.
pub spec fn Schedule.has_room_for_stale(self, route: Route, gap: Gap) -> Bool {
  first = route.visits.first() else return false
  rotation_start = @timeline.rotation_start()
  route.is_orderly(0, min(first, rotation_start))
    and (@timeline.lead_in.is_empty() or first >= rotation_start)
    and route.suits(Task { id: 0, gap, waiting_since: @timeline.start })
    and in_family(@timeline.rotation.lane_count, route.period)
    and every slot: Int { not route.has(slot) or @timeline.owner(slot) is none }
}

// The schedule from `now` on, with one more task in a route that was spare.
pub fn Schedule.with_task(self, now: ChangeSlot, task: Task, route: Route) -> Schedule {
  proved require now >= @timeline.start and task.window_start() <= now and route.suits(task)
  proved require @has_room_for_current(route, now, task.gap)
    and every other in @tasks { other.id != task.id }
  claim result.timeline.start == now and result.tasks == @standing_at(now) + [task]
  claim result.routes.last() == route and result.has_shape_of(self)
  claim every index, kept in @tasks { @hands_over(kept, result.tasks[index], now) }
  claim every slot: Slot {
    if slot >= now {
      visit = result.timeline.owner(slot)
      visit == @timeline.owner(slot) or (visit == task.id and @timeline.owner(slot) is none)
    }
  }

  tasks = @tasks_at(now)
  var plan = @plan_at(now)
  proof carrying_on_is_sound(self, tasks, plan, now)
  spec before = plan
  plan.routes.push(route)
  proof sound_with(self, before, tasks, route, task, now, plan)
  next = Schedule.checked(tasks + [task], plan)
  prove every slot: Slot {
    if slot >= now {
      visit = next.timeline.owner(slot)
      visit == @timeline.owner(slot) or (visit == task.id and @timeline.owner(slot) is none)
    }
  } by {
    newcomer_moves_nobody(self, next, now, slot)
  }

  next
}

// The schedule from `now` on, with one task's slots made spare.
pub fn Schedule.without_task(self, now: ChangeSlot, index: Size) -> Schedule {
  proved require now >= @timeline.start and index < @tasks.size
  claim result.timeline.start == now and result.tasks == @standing_at(now).without(index)
  claim result.has_shape_of(self)
  claim every at, kept in result.tasks {
    @hands_over(@tasks[if at < index { at } else { at + 1 }], kept, now)
  }

  claim every slot: Slot {
    if slot >= now {
      visit = @timeline.owner(slot)
      result.timeline.owner(slot) == if visit == @tasks[index].id { none } else { visit }
    }
  }

  var tasks = @tasks_at(now), plan = @plan_at(now)
  proof carrying_on_is_sound(self, tasks, plan, now)
  spec (all_tasks, before) = (tasks, plan)
  _ = tasks.remove(index)
  _ = plan.routes.remove(index)
  proof sound_without(before, all_tasks, index, plan)
  next = Schedule.checked(tasks, plan)
  prove every slot: Slot {
    if slot >= now {
      visit = @timeline.owner(slot)
      next.timeline.owner(slot) == if visit == @tasks[index].id { none } else { visit }
    }
  } by {
    departure_moves_nobody(self, next, now, index, slot)
  }

  next
}

// Gives one task another gap or wait, if its route serves that. Otherwise it returns false.
pub fn Schedule.amend(edit self, index: Size, task: Task) -> Bool {
  proved require index < @tasks.size and task.id == @tasks[index].id
  proved require task.window_start() <= @timeline.start

  // By then any route has been through its lead-in and a whole period.
  claim result
    == every from in task.window_start()..=3 * max_number { @timeline.serves_window(task, from) }
  claim @timeline == old @timeline and @routes == old @routes
  claim @tasks.size == old @tasks.size and every at, held in @tasks {
    held == if result and at == index { task } else { (old @tasks)[at] }
  }

  proof served_is_suited(self, index, task)
  if not @timeline.keeps(task, @routes[index]) { return false }
  @tasks[index] = task
  true
}

// The same visits from `now` on, with a lead-in that reaches at least until just before `until`.
pub fn Schedule.carried_on(self, now: ChangeSlot, until: PlanSlot) -> Schedule {
  proved require now >= @timeline.start
  claim result.timeline.start == now and result.tasks == @standing_at(now)
  claim result.timeline.rotation.lane_count == @timeline.rotation.lane_count
  claim result.timeline.rotation_start() == max(max(now, until), @timeline.rotation_start())
  claim every index, kept in @tasks { @hands_over(kept, result.tasks[index], now) }
  claim every slot: Slot {
    if slot >= now { result.timeline.owner(slot) == @timeline.owner(slot) }
  }

  tasks = @tasks_at(now)
  var plan = @plan_at(now)
  proof carrying_on_is_sound(self, tasks, plan, now)
  spec before = plan
  if until > plan.rotation_start {
    plan = Plan {
      ..plan,
      rotation_start: until,
      routes: plan.routes.map(route => route.unrolled(until)),
    }

    proof unrolling_is_sound(before, tasks, plan)
  }

  next = Schedule.checked(tasks, plan)
  prove every slot: Slot {
    if slot >= now { next.timeline.owner(slot) == @timeline.owner(slot) }
  } by {
    carrying_on_moves_nobody(self, before, next, now, slot)
  }

  next
}

// It has the same lanes, and what's left of the same lead-in.
pub spec fn Schedule.has_shape_of(self, earlier: Schedule) -> Bool {
  @timeline.rotation.lane_count == earlier.timeline.rotation.lane_count
    and @timeline.rotation_start() == max(@timeline.start, earlier.timeline.rotation_start())
}

// The number of slots after which the whole rotation repeats.
pub fn Schedule.length(self) -> Gap {
  claim result == @timeline.rotation.lane_count or any route in @routes { route.period == result }
  claim result >= @timeline.rotation.lane_count
    and every route in @routes { route.period <= result }

  var length = @timeline.rotation.lane_count
  for route in @routes { length = max(length, route.period) }
  length
}

// How many slots there are in what's left of the lead-in, and in one length of the rotation.
pub fn Schedule.span_from(self, now: ChangeSlot) -> Int {
  max(@timeline.rotation_start() - now, 0) + @length()
}

// How many of the slots in one length of the rotation are spare.
pub fn Schedule.spare_count(self) -> Int {
  length = @length()
  length - @routes.sum(route => route.visits.size * (length / route.period))
}
