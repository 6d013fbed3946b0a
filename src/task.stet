// A task, and the ranges of the numbers that describe it.

// With 18 digits, a slot and a few gaps can be added up in 64 bits.
pub const max_number = 999_999_999_999_999_999

// A gap of 3 means that any 3 slots in a row must include a visit.
pub type Gap = Int where 1 <= it <= max_number

pub type Slot = Int where 0 <= it

// A slot in which tasks may arrive or leave. Visits go on beyond the last of these.
pub type ChangeSlot = Int where 0 <= it <= max_number

// A slot from which a rotation may be planned: a change's, or the one after a break.
pub type PlanSlot = Int where 0 <= it <= max_number + 1

pub type TaskId = u32

// waiting_since is the slot in which the task arrived, or else the one after its latest visit.
pub data Task { id: TaskId, gap: Gap, arrived: Slot = 0, waiting_since: Slot = 0 }

// The first slot in which a visit would come too late.
pub fn Task.deadline(self) -> Slot { @waiting_since + @gap }

// Stands where a check would fail. Each call is proved to be out of reach.
pub fn ruled_out(why: Str) -> never {
  proved require false

  panic("{why}")
}
