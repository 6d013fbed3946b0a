// The tasks that are in the yard now, and the changeovers from one schedule to the next.
part proofs/yard

import ./break_planner
import ./breaks { Breaks, Span }
import ./deadlines { gaps_of }
import ./load
import ./planner { Method, Planned, Refusal }
import ./rotation
import ./schedule { Schedule }
import ./spare_slots { Vacancy }
import ./task { ChangeSlot, Gap, Slot, Task, TaskId }
import ./timeline { Route, Timeline }

// Of the tasks that have left since the last admission or granted break, `vacancy` has the slots of
// the one with the shortest gap.
//
// `past` has each timeline that has been replaced, oldest first. Only the proofs use it.
pub type Yard {
  pub readonly schedule: Schedule,
  pub readonly breaks: Breaks = Breaks(),
  vacancy: Vacancy? = none,
  past: ProofOnly<List<Timeline>> = proof_only([]),
}
  claim if @vacancy is some(left) { left.is_open_in(@schedule, @breaks) }
  claim @schedule.spans(@breaks)

  // From its arrival or its last change of gap on, through every changeover, no task goes a whole
  // gap without a visit.
  claim every task in @schedule.tasks { is_always_served(@past, @schedule.timeline, task) }
  claim every task in @schedule.tasks {
    has_true_wait(@past, @schedule.timeline, task, @schedule.timeline.start)
  }

  // Nobody has been, or will be, visited in a break.
  claim every slot: Slot {
    if @breaks.has(slot) { owner_of(@past, @schedule.timeline, slot) is none }
  }

  // Only the tasks that are in the yard are visited.
  claim every slot: Slot {
    if slot >= @schedule.timeline.start and owner_of(@past, @schedule.timeline, slot) is some(id) {
      any task in @schedule.tasks { task.id == id }
    }
  }

// The task that was, or will be, visited in a slot. Each timeline holds until the next one starts.
pub spec fn Yard.owner(self, slot: Int) -> TaskId? { owner_of(@past, @schedule.timeline, slot) }

spec fn owner_of(past: [Timeline], current: Timeline, slot: Int) -> TaskId? {
  if slot >= current.start { return current.owner(slot) }
  previous = past.last() else return none
  owner_of(past[..past.size - 1], previous, slot)
}

spec fn is_served(past: [Timeline], current: Timeline, task: Task, from: Int) -> Bool {
  any slot in from..from + task.gap { owner_of(past, current, slot) == task.id }
}

spec fn is_always_served(past: [Timeline], current: Timeline, task: Task) -> Bool {
  every from: Int {
    if from >= task.gap_since() { is_served(past, current, task, from) }
  }
}

// A wait began when the task arrived, or else just after its latest visit before `now`.
spec fn has_true_wait(past: [Timeline], current: Timeline, task: Task, now: Int) -> Bool {
  since = task.waiting_since
  (since == task.arrived or owner_of(past, current, since - 1) == task.id)
    and task.arrived <= min(since, task.gap_since())
    and task.window_start() <= now
    and every slot in since..now { owner_of(past, current, slot) != task.id }
}

// A task that has just arrived, or just had its gap changed, and has had no visit since.
spec fn Yard.is_starting(self, task: Task, now: Int) -> Bool {
  task.window_start() == task.gap_since()
    and now < task.deadline()
    and has_true_wait(@past, @schedule.timeline, task, now)
}

// Admits all of the tasks in slot 0, or fails with a Refusal.
pub fn Yard.open(tasks: [Task], effort: Size) -> (Yard, Method) {
  proved require every task in tasks { task == Task { id: task.id, gap: task.gap } }
  proved require schedule.have_own_ids(tasks)
  claim if succeeds {
    result.0.schedule.tasks == tasks and result.0.schedule.timeline.start == 0
  }

  claim if succeeds { result.0.breaks.end() == 0 }
  claim never panics except [rotation.distance_of, "deep recursion"]
  claim (fails Refusal.overloaded(_)) == load.needs_more_than_all(gaps_of(tasks))
  claim if fails Refusal(refusal) { refusal.is_true(tasks, 0, []) }
  claim if fails Refusal.out_of_effort { planner.has_tried_everything() }

  planned = planner.plan(tasks, 0, effort)
  prove every task in tasks { is_always_served([], planned.schedule.timeline, task) } by {
    first_schedule_serves(planned.schedule.timeline, task)
  }

  (Yard { schedule: take planned.schedule }, planned.method)
}

pub type Arrival = took_spare | replanned(Method) | refused(Refusal) | already_there

// Admits a task whose wait begins in the slot `now`.
pub fn Yard.arrive(edit self, now: ChangeSlot, id: TaskId, gap: Gap, effort: Size) -> Arrival {
  proved require now >= @schedule.timeline.start
  spec newcomer = Task.newcomer(id, gap, now)
  claim never panics except [rotation.distance_of, "deep recursion"]
  claim (result is :already_there) == any task in old @schedule.tasks { task.id == id }
  claim match result {
    :took_spare | :replanned(_) => (old self).may_admit(now, newcomer, result, @schedule)
      and @holds(Task { id, gap, arrived: now })
    :refused(refusal) => (old self).may_refuse(now, newcomer, refusal) and identical(self, old self)
    :already_there => identical(self, old self)
  }

  // It drops no other task, and changes no break and no earlier slot.
  claim every task in old @schedule.tasks { @holds(task) }
  claim identical(@breaks, old @breaks)
  claim every slot in 0..now { @owner(slot) == (old self).owner(slot) }

  claim before planner.plan(_, _, allowed) { allowed == effort }
  claim before break_planner.plan(_, _, _, allowed) { allowed == effort }
  claim before spare_slots.together(_, _, _, _, _) { (old self).may_put_together(now) }

  if @schedule.tasks.any(task => task.id == id) { return :already_there }
  room = @find_room(now, Task.newcomer(id, gap, now), effort) catch refusal {
    return :refused(refusal)
  }

  @change_over(take room.schedule, @breaks)
  room.answer
}

// What an admission promises, where `next` is the schedule that takes over.
pub spec fn Yard.may_admit(
  self,
  now: ChangeSlot,
  task: Task,
  answer: Arrival,
  next: Schedule,
) -> Bool {
  if next.timeline.start != now or next.tasks != @schedule.standing_at(now) + [task] {
    return false
  }

  not @is_overloaded_by(task) and match answer {
    :took_spare => @gives_only_spare_slots(task, next)

    // With a break ahead, nobody is moved while the spare slots would do.
    :replanned(_) => not (@has_break_ahead(now) and @spare_slots_will_do(now, task))
    :refused(_) | :already_there => false
  }
}

spec fn Yard.gives_only_spare_slots(self, task: Task, next: Schedule) -> Bool {
  route = next.routes.last() else return false
  moves_nobody = every slot: Slot {
    (was, visit) = (@owner(slot), next.timeline.owner(slot))
    slot < next.timeline.start or visit == was or (visit == task.id and was is none)
  }

  // If it takes just one slot of the rotation, that isn't checked twice as often as it needs.
  is_rare_enough = route.visits.size > 1 or 2 * route.period > task.gap
  moves_nobody and route.is_lean(task) and is_rare_enough
}

// What a refusal promises.
pub spec fn Yard.may_refuse(self, now: ChangeSlot, task: Task, refusal: Refusal) -> Bool {
  is_true = now >= @breaks.start
    and refusal.is_true(@schedule.standing_at(now) + [task], now, @breaks.ahead(now))
  names_any_overload = (refusal is :overloaded(_)) == @is_overloaded_by(task)
  is_undecided_last = refusal is not :out_of_effort
    or if @has_break_ahead(now) {
      break_planner.has_tried_everything()
    } else {
      planner.has_tried_everything()
    }

  // A departure's room is there for a wait that begins now, in a rotation of any length.
  overlooks_room =
    @spare_slots_will_do(now, task) or (task.window_start() == now and @has_vacancy_for(task.gap))
  is_true and names_any_overload and is_undecided_last and not overlooks_room
}

// With no break ahead, spare slots are only put together as a last resort.
pub spec fn Yard.may_put_together(self, now: ChangeSlot) -> Bool {
  @has_break_ahead(now) or planner.has_tried_everything()
}

spec fn Yard.has_break_ahead(self, now: ChangeSlot) -> Bool { @breaks.end() > now }

spec fn Yard.is_overloaded_by(self, task: Task) -> Bool {
  load.needs_more_than_all(gaps_of(@schedule.tasks) + [task.gap])
}

// The spare slots would serve the task, and there aren't too many to look at.
spec fn Yard.spare_slots_will_do(self, now: ChangeSlot, task: Task) -> Bool {
  lead_in_left = max(@schedule.timeline.rotation_start() - now, 0)
  lead_in_left + @schedule.length() <= 1_000_000
    and @schedule.spare_slots_keep_gap_and_deadline(@breaks, now, task)
}

// A schedule that has one more task, last in its table, and how that task got its slots.
type Room { schedule: Schedule, answer: Arrival }

// Finds room for a task that isn't in the yard, or fails with a Refusal. Its wait may have begun
// already, as a changed gap's has.
fn Yard.find_room(self, now: ChangeSlot, task: Task, effort: Size) -> Room {
  proved require now >= @schedule.timeline.start and task.window_start() <= now < task.deadline()
  proved require every other in @schedule.tasks { other.id != task.id }
  claim never panics except [rotation.distance_of, "deep recursion"]
  claim if succeeds {
    @may_admit(now, task, result.answer, result.schedule) and @can_hand_over_to(result.schedule)
  }

  claim if fails Refusal(refusal) { @may_refuse(now, task, refusal) }
  claim before spare_slots.together(_, _, _, _, _) { @may_put_together(now) }

  prove gaps_of(@schedule.standing_at(now) + [task]) == gaps_of(@schedule.tasks) + [task.gap]
  if @schedule.spare_route(now, task) is some(route) { return @room_in(route, now, task) }

  // With no break ahead, a new plan comes before putting spare slots together. With one, it's last.
  is_clear = @breaks.end() <= now
  if is_clear {
    planned: Planned? = planner.plan(@schedule.tasks_at(now) + [task], now, effort) catch refusal {
      if refusal.verdict() == :impossible {
        proof impossible_has_no_room(self, task, now)
        fail refusal
      }

      none
    }

    if take planned is some(found) { return room_by(found) }
  }

  if spare_slots.together(@schedule, @breaks, @vacancy, now, task) is some(route) {
    return @room_in(route, now, task)
  }

  if is_clear { fail Refusal.out_of_effort }
  room_by(break_planner.plan(@schedule.tasks_at(now) + [task], now, @breaks.ahead(now), effort))
}

fn Yard.room_in(self, route: Route, now: ChangeSlot, task: Task) -> Room {
  proved require now >= @schedule.timeline.start and route.misses(@breaks)
  proved require task.window_start() <= now and route.first_visit() < task.deadline()
  proved require @schedule.has_room_for_current(route, now, task.gap)
  proved require every other in @schedule.tasks { other.id != task.id }

  next = @schedule.with_task(now, task, route)
  proof schedule.scheduled_is_possible(next)
  Room { schedule: next, answer: :took_spare }
}

fn room_by(take planned: Planned) -> Room {
  Room { schedule: take planned.schedule, answer: :replanned(planned.method) }
}

// The next schedule keeps clear of the breaks, and takes up each task's wait where it stands.
spec fn Yard.can_hand_over_to(self, next: Schedule) -> Bool {
  now = next.timeline.start
  next.spans(@breaks)
    and (every slot: Slot { not @breaks.has(slot) or next.timeline.owner(slot) is none })
    and every index, task in @schedule.tasks {
      index < next.tasks.size and @schedule.hands_over(task, next.tasks[index], now)
    }
}

// Makes a task's slots spare from `now` on. Returns false if it isn't in the yard.
pub fn Yard.leave(edit self, now: ChangeSlot, id: TaskId) -> Bool {
  proved require now >= @schedule.timeline.start
  claim result == (old @schedule.tasks).any(task => task.id == id)
  claim never panics except [rotation.distance_of]
  claim result or identical(self, old self)
  claim every task in old @schedule.tasks { task.id == id or @holds(task) }
  claim every slot in 0..now { @owner(slot) == (old self).owner(slot) }
  claim @schedule.timeline.start <= now and identical(@breaks, old @breaks)

  // The task is gone, its slots are spare, and nobody else moves or comes in.
  claim every task in @schedule.tasks { task.id != id and (old self).holds(task) }
  claim every slot: Slot {
    visit = (old self).owner(slot)
    if slot >= now {
      @owner(slot) == if visit == id { none } else { visit }
    }
  }

  // It makes room for any gap that's as long as its own, and takes away no room that there was.
  claim every gap: Gap {
    is_as_long = any task in old @schedule.tasks { task.id == id and task.gap <= gap }
    if is_as_long or (old self).has_vacancy_for(gap) { @has_vacancy_for(gap) }
  }

  index = @schedule.tasks.find_where(task => task.id == id) else return false
  @free_slots(now, index)
  true
}

fn Yard.free_slots(edit self, now: ChangeSlot, index: Size) {
  proved require now >= @schedule.timeline.start and index < @schedule.tasks.size
  spec before = old @schedule
  spec gone = before.tasks[index]
  claim if before.without_task(now, index) returns emptier { identical(@schedule, emptier) }
  claim @schedule.tasks == before.standing_at(now).without(index)
  claim every task in @schedule.tasks { task.id != gone.id }
  claim @schedule.timeline.start == now and identical(@breaks, old @breaks)
  claim every slot: Slot {
    visit = (old self).owner(slot)
    @owner(slot) == if slot >= now and visit == gone.id { none } else { visit }
  }

  claim every gap: Gap {
    if gone.gap <= gap or (old self).has_vacancy_for(gap) { @has_vacancy_for(gap) }
  }

  freed = Vacancy { gap: @schedule.tasks[index].gap, route: Frozen.of(@schedule.routes[index]) }
  vacancy = if @vacancy is some(earlier) and earlier.gap < freed.gap { earlier } else { freed }
  next = @schedule.without_task(now, index)
  proof vacancy_is_open(@schedule, next, @breaks, index, vacancy)
  @change_over(next, @breaks, vacancy)
}

pub type GapChange = same_slots | placed(Arrival) | absent

// Gives a task another gap from `now` on. If its slots don't serve that, it's placed as a newcomer
// would be. But it stays in the yard meanwhile, so the visit that was due stays due.
pub fn Yard.change_gap(
  edit self,
  now: ChangeSlot,
  id: TaskId,
  gap: Gap,
  effort: Size,
) -> GapChange {
  proved require now >= @schedule.timeline.start
  spec before = old @schedule
  spec standing = before.standing_at(now)
  spec found = before.tasks.find_where(held => held.id == id)
  claim never panics except [rotation.distance_of, "deep recursion"]
  claim (result is :absent) == every task in before.tasks { task.id != id }
  claim result is not :placed(:already_there)
  claim before planner.plan(_, _, allowed) { allowed == effort }
  claim before break_planner.plan(_, _, _, allowed) { allowed == effort }
  claim if result is :absent | :placed(:refused(_)) { identical(self, old self) }
  claim every slot in 0..now { @owner(slot) == (old self).owner(slot) }
  claim @schedule.timeline.start <= now and identical(@breaks, old @breaks)
  claim every task in @schedule.tasks { task.id == id or (old self).holds(task) }

  // Only this task's gap changes. It goes to the end of the table if it gives up its slots.
  claim if found is some(index) {
    changed = standing[index].with_gap(now, gap)
    match result {
      :same_slots => @schedule.tasks == standing[..index] + [changed] + standing[index + 1..]
      :placed(:took_spare | :replanned(_)) => @schedule.tasks == standing.without(index) + [changed]
      else => true
    }
  }

  // A task that needs more visits never waits longer for it: the old gap is still kept too.
  claim if found is some(index) and gap <= before.tasks[index].gap {
    is_always_served(@past, @schedule.timeline, before.tasks[index])
  }

  // It keeps its slots if they serve the new gap from now on, as they do any that's as long. If an
  // earlier change in this slot put its visit off, they also have to have the one that's now due.
  claim if found is some(index) and before.timeline.serves(Task { id, gap, waiting_since: now }) {
    changed = standing[index].with_gap(now, gap)
    result is :same_slots
      or (standing[index].was_put_off(now)
        and not before.timeline.serves_window(changed, changed.window_start()))
  }

  claim every task in before.tasks {
    if task.id == id and task.gap <= gap { result is :same_slots }
  }

  // Then nobody moves, and no room that a departure made is lost.
  claim if result is :same_slots {
    (every slot: Slot { @owner(slot) == (old self).owner(slot) })
      and every other: Gap { @has_vacancy_for(other) == (old self).has_vacancy_for(other) }
  }

  // If it takes spare slots, nobody else moves.
  claim if result is :placed(:took_spare) {
    every slot: Slot {
      (was, visit) = ((old self).owner(slot), @owner(slot))
      visit == was or (was == id and visit is none) or (was is none and visit == id)
    }
  }

  // It isn't refused while the spare slots and its own would do, unless there are too many to look
  // at.
  claim if found is some(index) and result is :placed(:refused(_)) {
    if before.without_task(now, index) returns emptier {
      (held, fresh) = (standing[index], Task.newcomer(id, gap, now))
      placed = if held.was_put_off(now) { held.with_gap(now, gap) } else { fresh }
      emptier.span_from(now) > 1_000_000
        or not emptier.spare_slots_keep_gap_and_deadline(old @breaks, now, placed)
    }
  }

  // It's only refused for a reason that's true, even of a newcomer or else of the wait that it has.
  claim if found is some(index) and result is :placed(:refused(refusal)) {
    (others, closed) = (standing.without(index), (old @breaks).ahead(now))
    refusal.is_true(others + [Task.newcomer(id, gap, now)], now, closed)
      or refusal.is_true(others + [standing[index].with_gap(now, gap)], now, closed)
  }

  index = @schedule.tasks.find_where(held => held.id == id) else return :absent
  task = @schedule.task_at(index, now)
  proof handed_wait_is_true(self, index, task, now)
  changed = task.with_gap(now, gap)
  proof same_slots_are_in_time(@schedule.timeline, task, changed, now)
  if @keep_slots(now, index, changed) { return :same_slots }

  // The task gives up its slots in a copy of the yard, so that a refusal changes nothing.
  var next = copy self
  next.free_slots(now, index)
  proof freed_slot_is_in_time(self, next, task, now)
  prove next.schedule.standing_at(now) == standing.without(index) by {
    schedule.standing_at_start(next.schedule)
  }

  room = next.find_room_again(now, changed, effort) catch refusal {
    return :placed(:refused(refusal))
  }

  next.change_over(take room.schedule, @breaks)
  prove next.schedule.tasks == standing.without(index) + [changed]
  prove every other in standing.without(index) { @holds(other) }
  proof old_gap_is_kept(self, next, index, task, changed)
  self = next
  :placed(room.answer)
}

// Finds room for a task that has given up its slots in the middle of a wait.
//
// It has to get just what leaving and arriving would give it, unless that misses the visit that's
// due. So it's tried with a newcomer's wait first, since its own deadline could lead to other slots
// even where the newcomer's are in time. A refusal then stands, as its own wait has no more time.
fn Yard.find_room_again(self, now: ChangeSlot, task: Task, effort: Size) -> Room {
  proved require now >= @schedule.timeline.start and task.window_start() <= now < task.deadline()
  proved require every other in @schedule.tasks { other.id != task.id }
  claim if succeeds {
    result.answer is :took_spare | :replanned(_)
      and result.schedule.tasks == @schedule.standing_at(now) + [task]
      and result.schedule.timeline.start == now
      and @can_hand_over_to(result.schedule)
  }

  var room = @find_room(now, Task.newcomer(task.id, task.gap, now), effort)
  is_in_time = room.schedule.amend(@schedule.tasks.size, task)
  if is_in_time { room } else { @find_room(now, task, effort) }
}

// Has `changed` take over from the task at this index, if its slots will do.
fn Yard.keep_slots(edit self, now: ChangeSlot, index: Size, changed: Task) -> Bool {
  proved require now >= @schedule.timeline.start and @is_starting(changed, now)
  proved require index < @schedule.tasks.size and @schedule.tasks[index].id == changed.id
  spec standing = (old @schedule).standing_at(now)
  claim if (old @schedule).timeline.serves(changed) { result }
  claim if result {
    @schedule.tasks == standing[..index] + [changed] + standing[index + 1..]
      and @schedule.timeline.start == now
  } else {
    identical(self, old self)
  }

  claim identical(@breaks, old @breaks)
    and every slot: Slot { @owner(slot) == (old self).owner(slot) }
  claim every gap: Gap { @has_vacancy_for(gap) == (old self).has_vacancy_for(gap) }

  var next = @schedule.carried_on(now, now)
  if not next.amend(index, changed) { return false }
  @change_over(next, @breaks, @vacancy)
  true
}

pub type Booking = took_spare | replanned | refused(Refusal)

// Books a break, which is judged on the yard as it stands in the slot `now`.
pub fn Yard.book(edit self, now: ChangeSlot, span: Span, effort: Size) -> Booking {
  proved require now >= @schedule.timeline.start and span.is_in_reach(now)
  spec before = old @schedule
  claim before break_planner.plan(_, _, _, allowed) { allowed == effort }
  claim never panics except [rotation.distance_of, "deep recursion"]
  claim every task in before.tasks { @holds(task) }
  claim every slot in 0..now { @owner(slot) == (old self).owner(slot) }
  claim if result is :refused(_) {
    identical(self, old self)
  } else {
    @schedule.tasks == before.standing_at(now)
      and @schedule.timeline.start == now
      and every slot: Int {
        @breaks.has(slot) == ((old @breaks).has(slot) or span.has(slot))
      }
  }

  // If its slots have no visit, nobody moves, and the lead-in is lengthened just to its end.
  claim (result is :took_spare)
    == every slot in span.first..=span.last { (old self).owner(slot) is none }
  claim if result is :took_spare {
    (every slot: Slot { @owner(slot) == (old self).owner(slot) })
      and @schedule.timeline.rotation_start()
        == max(span.last + 1, before.timeline.rotation_start())
  }

  // It's only refused for a reason that's true.
  claim if result is :refused(refusal) {
    refusal.is_true(before.standing_at(now), now, (old @breaks).plus(now, span).ahead(now))
      and refusal is :cannot_span(_, _) | :no_changeover | :out_of_effort
  }

  claim if result is :refused(:out_of_effort) { break_planner.has_tried_everything() }

  booked = @breaks.plus(now, span)
  if @schedule.timeline.is_idle_in(span) {
    @change_over(@schedule.carried_on(now, span.last + 1), booked)
    return :took_spare
  }

  tasks = @schedule.tasks_at(now)
  planned = break_planner.plan(tasks, now, booked.ahead(now), effort) catch refusal {
    proof schedule.carrying_on_is_possible(@schedule, @breaks, tasks, none, now)
    return :refused(refusal)
  }

  @change_over(take planned.schedule, booked)
  :replanned
}

// Makes any of these slots that are a break's spare. Returns false if there are none.
pub fn Yard.cancel(edit self, now: ChangeSlot, span: Span) -> Bool {
  proved require now >= @schedule.timeline.start and span.is_in_reach(now)
  claim result == any slot in span.first..=span.last { (old @breaks).has(slot) }
  claim never panics except [rotation.distance_of]
  claim result or identical(self, old self)
  claim every slot: Int {
    @breaks.has(slot) == ((old @breaks).has(slot) and not span.has(slot))
  }

  // Nobody moves, the lead-in is no shorter, and no room that a departure made is lost.
  claim every task in old @schedule.tasks { @holds(task) }
  claim every task in @schedule.tasks { (old self).holds(task) }
  claim every slot: Slot { @owner(slot) == (old self).owner(slot) }
  claim @schedule.timeline.start <= now and @schedule.has_shape_of(old @schedule)
  claim every gap: Gap { @has_vacancy_for(gap) == (old self).has_vacancy_for(gap) }

  booked = @breaks.minus(now, span) else return false
  @change_over(@schedule.carried_on(now, now), booked, @vacancy)
  true
}

pub spec fn Yard.has_vacancy_for(self, gap: Int) -> Bool {
  @vacancy is some(left) and left.gap <= gap
}

// Whether a task is in the yard, on the terms that it was admitted with or last changed to.
pub spec fn Yard.holds(self, task: Task) -> Bool {
  any held in @schedule.tasks { held == Task { ..task, waiting_since: held.waiting_since } }
}

// Every change of schedule goes through here.
fn Yard.change_over(
  edit self,
  take next: Schedule,
  take booked: Breaks,
  take vacancy: Vacancy? = none,
) {
  proved require next.timeline.start >= @schedule.timeline.start
  proved require every task in next.tasks { may_join(self, task, next.timeline.start) }
  proved require if vacancy is some(left) { left.is_open_in(next, booked) }
  proved require next.spans(booked) and every slot: Slot {
    if booked.has(slot) {
      if slot < next.timeline.start { @breaks.has(slot) } else { next.timeline.owner(slot) is none }
    }
  }

  claim @schedule == old next and identical(@breaks, old booked) and @vacancy == old vacancy
  claim every slot in 0..@schedule.timeline.start { @owner(slot) == (old self).owner(slot) }

  // The new schedule serves each window that begins in a task's current wait or later. An earlier
  // window has the visit just before that wait, or else ended before the changeover.
  prove every task in next.tasks {
    is_always_served(@past + [@schedule.timeline], next.timeline, task)
      and has_true_wait(@past + [@schedule.timeline], next.timeline, task, next.timeline.start)
  } by {
    changeover_keeps_gap(self, next, task)
  }

  self = Yard {
    schedule: next,
    breaks: booked,
    vacancy,
    past: proof_only(@past + [@schedule.timeline]),
  }
}

// A task's gap either starts to count, or goes on counting from the old schedule.
spec fn may_join(yard: Yard, task: Task, now: Slot) -> Bool {
  yard.is_starting(task, now)
    or any before in yard.schedule.tasks { yard.schedule.hands_over(before, task, now) }
}
