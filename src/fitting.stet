// Fits visits around the breaks in one pass, which suits a yard or a break that's too large to
// search.
import ./deadlines { are_waiting }
import ./search
import ./task { ChangeSlot, Task }

// Proposes a visit for each slot of `closed`: an index of `tasks`, or else tasks.size for nobody.
//
// The shortest gaps go first. Each visit gets the latest free slot that's in time, which leaves the
// early ones to the longer gaps.
pub fn visits(tasks: [Task], now: ChangeSlot, closed: [Bool]) -> List<Size>? {
  proved require are_waiting(tasks, now)
  claim if result is some(found) { found.size == closed.size }
  claim never panics

  // Going on beyond the breaks keeps too many tasks from falling due just after them.
  end = closed.size + search.horizon(tasks.size)
  var free = FreeSlots.new(closed, end), found = List.filled(closed.size, Size(tasks.size))
  order = List
    .filled_by(tasks.size, index => Size(index))
    .sorted_by(index => (tasks[index].gap, tasks[index].deadline()))
  for index in order {
    var previous = -1, due = tasks[index].deadline() - 1 - now
    while due < end {
      slot = free.take_latest(due)
      if slot <= previous { return none }
      if slot < found.size { found[slot] = index }
      (previous, due) = (slot, slot + tasks[index].gap)
    }
  }

  found
}

// Slots are counted from now. A free one links to itself, and any other to an earlier one or to -1,
// with no free slot in between.
type FreeSlots { links: List<Int> }
  claim every slot, link in @links { -1 <= link <= slot }

fn FreeSlots.new(closed: [Bool], count: Int) -> FreeSlots {
  FreeSlots {
    links: List.filled_by(count, slot => if closed.get(slot) == true { slot - 1 } else { slot }),
  }
}

// Takes the latest free slot that isn't after `due`. Returns -1 if there's none.
fn FreeSlots.take_latest(edit self, due: Int) -> Int {
  proved require 0 <= due < @links.size
  claim -1 <= result <= due and @links.size == old @links.size

  var slot = due
  while slot >= 0 and @links[slot] != slot {
    // Each link that's followed is made to skip the next, so long runs are soon crossed quickly.
    link = @links[slot]
    if link >= 0 { @links[slot] = @links[link] }
    slot = @links[slot]
  }

  if slot >= 0 { @links[slot] = slot - 1 }
  slot
}
