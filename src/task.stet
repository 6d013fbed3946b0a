// A task, and the ranges of the numbers that describe it.

// With 18 digits, a slot and a few gaps can be added up in 64 bits.
pub const max_number = 999_999_999_999_999_999

// A gap of 3 means that any 3 slots in a row must include a visit.
pub type Gap = Int where 1 <= it <= max_number

pub type Slot = Int where 0 <= it

// A slot in which tasks may arrive or leave. Visits go on beyond the last of these.
pub type ChangeSlot = Int where 0 <= it <= max_number

// A slot from which a rotation may be planned: a change's, or the one after a break.
pub type PlanSlot = Int where 0 <= it <= max_number + 1

pub type TaskId = u32

// waiting_since is the slot in which the task arrived, or else the one after its latest visit.
//
// A gap that has been changed is counted from gap_since, which is also waiting_since until the next
// visit. The wait that the change found under way really began in carried_since.
pub data Task {
  id: TaskId,
  gap: Gap,
  arrived: Slot = 0,
  waiting_since: Slot = 0,
  gap_since: Slot = 0,
  carried_since: Slot = 0,
  last_changes: GapChanges? = none,
}

// A slot in which a task's gap was changed, and the deadline that the first of those changes found.
pub data GapChanges { slot: Slot, deadline: Slot } where slot < deadline

// The first slot in which a visit would come too late.
pub fn Task.deadline(self) -> Slot { @waiting_since + @gap }

// The slot in which its wait really began, whatever has happened to its gap since.
pub fn Task.unvisited_since(self) -> Slot {
  if @waiting_since == @gap_since { @carried_since } else { @waiting_since }
}

// The deadline that it had before any change of its gap in the slot `now`.
pub fn Task.deadline_before_changes(self, now: ChangeSlot) -> Slot {
  proved require @waiting_since <= now

  if @last_changes is some(changes) and changes.slot == now {
    changes.deadline
  } else {
    @deadline()
  }
}

// Whether the changes of its gap in the slot `now` have made its deadline later.
pub spec fn Task.was_put_off(self, now: ChangeSlot) -> Bool {
  @last_changes is some(changes)
    and changes.slot == now
    and changes.deadline < @waiting_since + @gap
}

// The same task, in the same wait, with another gap from the slot `now` on.
pub fn Task.with_gap(self, now: ChangeSlot, gap: Gap) -> Task {
  proved require @unvisited_since() <= @waiting_since <= now < @waiting_since + @gap
  claim result.id == @id and result.arrived == @arrived and result.gap == gap
  claim result.unvisited_since() == @unvisited_since()
  claim @unvisited_since() <= result.gap_since
    and result.gap_since == result.waiting_since <= now < result.deadline()
  claim result.deadline_before_changes(now) == @deadline_before_changes(now)

  // A shorter gap is counted from now, but the visit that was due stays due. So does the one that
  // was due before this slot's changes, unless the gap allows longer since the latest visit.
  claim if gap < @gap {
    earlier = max(@deadline_before_changes(now), @unvisited_since() + gap)
    result.deadline() == min(min(@deadline(), now + gap), earlier)
  }

  // A longer one is counted from the latest visit, but brings no visit forward.
  claim if gap >= @gap {
    result.deadline() == max(@deadline(), @unvisited_since() + gap)
  }

  carried_since = @unvisited_since()
  last_changes = GapChanges { slot: now, deadline: @deadline_before_changes(now) }
  deadline = if gap < @gap { min(@deadline(), last_changes.deadline) } else { @deadline() }
  gap_since = (deadline - gap).clamp(carried_since, now)
  Task { ..self, gap, waiting_since: gap_since, gap_since, carried_since, last_changes }
}

// The gaps that are replaced in the slot in which they were set never let a task wait longer. This
// is only here to be proved.
pub fn replaced_gaps_gain_no_time(task: Task, now: ChangeSlot, replaced: [Gap], gap: Gap) -> Bool {
  proved require task.unvisited_since() <= task.waiting_since <= now < task.waiting_since + task.gap
  proved require task.last_changes?.slot != now
  claim result

  var changed = task
  for earlier in replaced {
    // So far, the visit is due no later than if the latest of them had been the only one.
    invariant changed.deadline() <= task.with_gap(now, changed.gap).deadline()

    changed = changed.with_gap(now, earlier)
  }

  changed.with_gap(now, gap).deadline() <= task.with_gap(now, gap).deadline()
}

// Stands where a check would fail. Each call is proved to be out of reach.
pub fn ruled_out(why: Str) -> never {
  proved require false

  panic("{why}")
}
