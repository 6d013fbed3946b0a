// A task, and the ranges of the numbers that describe it.

// With 18 digits, a slot and a few gaps can be added up in 64 bits.
pub const max_number = 999_999_999_999_999_999

// A gap of 3 means that any 3 slots in a row must include a visit.
pub type Gap = Int where 1 <= it <= max_number

pub type Slot = Int where 0 <= it

// A slot in which tasks may arrive or leave. Visits go on beyond the last of these.
pub type ChangeSlot = Int where 0 <= it <= max_number

// A slot from which a rotation may be planned: a change's, or the one after a break.
pub type PlanSlot = Int where 0 <= it <= max_number + 1

pub type TaskId = u32

// A task's next visit has to come in one window of its gap's length, which runs from
// `window_start()` until just before `deadline()`. That window opens when its wait begins, unless
// its gap has been changed during the wait.
pub data Task {
  id: TaskId,
  gap: Gap,
  arrived: ChangeSlot = 0,
  waiting_since: PlanSlot = 0,  // The slot after its latest visit, or else that of its arrival.
  latest_change: ChangeOfGap? = none,
}

pub data ChangeOfGap {
  slot: ChangeSlot,
  counted_from: ChangeSlot,  // Where the first window of the new gap begins.
  earlier_deadline: Slot,    // The deadline before any of this slot's changes.
} where counted_from <= slot < earlier_deadline

// A task that arrives in the slot `now`.
pub fn Task.newcomer(id: TaskId, gap: Gap, now: ChangeSlot) -> Task {
  claim result.id == id and result.gap_since() == now and result.deadline() == now + gap

  Task { id, gap, arrived: now, waiting_since: now }
}

// Its gap holds for every window from this slot on.
pub fn Task.gap_since(self) -> ChangeSlot {
  if @latest_change is some(change) { change.counted_from } else { @arrived }
}

pub fn Task.window_start(self) -> PlanSlot { max(@waiting_since, @gap_since()) }

// The first slot in which a visit would come too late.
pub fn Task.deadline(self) -> Slot {
  claim result == max(@waiting_since, @gap_since()) + @gap

  @window_start() + @gap
}

// The deadline that it had before any change of its gap in the slot `now`.
pub fn Task.deadline_before_changes(self, now: ChangeSlot) -> Slot {
  if @latest_change is some(change) and change.slot == now {
    change.earlier_deadline
  } else {
    @deadline()
  }
}

// Whether the changes of its gap in the slot `now` have made its deadline later.
pub spec fn Task.was_put_off(self, now: ChangeSlot) -> Bool {
  @deadline_before_changes(now) < @deadline()
}

// The same task, in the same wait, with another gap from the slot `now` on.
pub fn Task.with_gap(self, now: ChangeSlot, gap: Gap) -> Task {
  proved require @window_start() <= now < @deadline()
  claim result == Task { ..self, gap, latest_change: result.latest_change }
  claim @waiting_since <= result.gap_since() <= now < result.deadline()
  claim result.deadline_before_changes(now) == @deadline_before_changes(now)

  // A shorter gap is counted from now, but the visit that was due stays due. So does the one that
  // was due before this slot's changes, unless the gap allows longer since the latest visit.
  claim if gap < @gap {
    earlier = max(@deadline_before_changes(now), @waiting_since + gap)
    result.deadline() == min(min(@deadline(), now + gap), earlier)
  }

  // A longer one is counted from the latest visit, but brings no visit forward.
  claim if gap >= @gap { result.deadline() == max(@deadline(), @waiting_since + gap) }

  earlier_deadline = @deadline_before_changes(now)
  was_due = if gap < @gap { min(@deadline(), earlier_deadline) } else { @deadline() }

  // No gap calls for a visit sooner than one gap after the latest, or allows one later than one gap
  // from now.
  (soonest, latest) = (@waiting_since + gap, now + gap)
  deadline = min(max(was_due, soonest), latest)
  change = ChangeOfGap { slot: now, counted_from: deadline - gap, earlier_deadline }
  Task { ..self, gap, latest_change: change }
}

// The gaps that are replaced in the slot in which they were set never let a task wait longer. This
// is only here to be proved.
pub fn replaced_gaps_gain_no_time(task: Task, now: ChangeSlot, replaced: [Gap], gap: Gap) -> Bool {
  proved require task.window_start() <= now < task.deadline()
  proved require task.latest_change?.slot != now
  claim result

  var changed = task
  for earlier in replaced {
    // So far, the visit is due no later than if the latest of them had been the only one.
    invariant changed.deadline() <= task.with_gap(now, changed.gap).deadline()

    changed = changed.with_gap(now, earlier)
  }

  changed.with_gap(now, gap).deadline() <= task.with_gap(now, gap).deadline()
}

// Stands where a check would fail. Each call is proved to be out of reach.
pub fn ruled_out(why: Str) -> never {
  proved require false

  panic("{why}")
}
