// Keeps its own count of each task's wait, from the dispatcher's visits alone.
import ./breaks { Span }
import ./dispatcher { Dispatcher }
import ./model { can_get_past, load_is_at_most }
import ./task { Slot, TaskId }
import ./yard { Yard }

// A task has to be visited within `within` slots. `unchanged` has the gap and the `within` that it
// had before this slot's changes of gap.
pub data Wait { gap: Int, within: Int, waited: Int = 0, unchanged: (Int, Int)? = none }

// `resting` has the slots of the breaks.
pub data Watcher { now: Slot = 0, waits: Map<TaskId, Wait> = Map(), resting: Set<Int> = Set() }

pub fn Watcher.watch(edit self, yard: Yard, slots: Size) {
  var dispatcher = Dispatcher.new(yard.schedule.timeline, @now)
  for _ in 0..slots {
    is_break = @resting.has(dispatcher.slot)
    expect yard.breaks.covers(dispatcher.slot) == is_break
    visit = dispatcher.next()
    expect visit is none or not is_break
    if visit is some(visited) { expect @waits.has(visited) }
    for id, edit wait in @waits {
      wait = if visit == id {
        Wait { gap: wait.gap, within: wait.gap }
      } else {
        Wait { gap: wait.gap, within: wait.within - 1, waited: wait.waited + 1 }
      }

      expect wait.within > 0
    }
  }

  @now += slots
}

pub fn Watcher.admit(edit self, id: TaskId, gap: Int) { @waits[id] = Wait { gap, within: gap } }

pub fn Watcher.change_gap(edit self, id: TaskId, gap: Int) {
  wait = @waits[id]
  (first_gap, first_within) = wait.unchanged else (wait.gap, wait.within)
  within = min(
    within_after(wait.gap, wait.within, wait.waited, gap),
    within_after(first_gap, first_within, wait.waited, gap),
  )
  @waits[id] = Wait { gap, within, waited: wait.waited, unchanged: (first_gap, first_within) }
}

// Within how many slots a visit is due, once one line has changed the gap.
fn within_after(old_gap: Int, within: Int, waited: Int, gap: Int) -> Int {
  if gap < old_gap { min(within, gap) } else { max(within, gap - waited) }
}

pub fn slots_in(span: Span) -> Set<Int> {
  Set.of(List.filled_by(span.last + 1 - span.first, offset => span.first + offset))
}

// Whether any order of visits at all would serve these waits, around these breaks.
pub fn Watcher.can_be_served(self) -> Bool {
  end = (@resting.keys().max() else -1) + 1
  closed = List.filled_by(max(end - @now, 0), offset => @resting.has(@now + offset))
  gaps = @waits.map((_, wait) => wait.gap)
  load_is_at_most(gaps, 1, 1) and can_get_past(gaps, @waits.map((_, wait) => wait.within), closed)
}
