// Hands out one visit in each slot. Its only state is four counters, however many tasks there are
// and however long the rotation is.
import ./task { Slot, TaskId }
import ./timeline { Timeline }

// lane and round stay at the rotation's first slot until the lead-in is over. root counts the
// stored lanes that this round has passed.
pub type Dispatcher {
  pub readonly timeline: read Timeline,
  pub readonly slot: Slot,
  lane: Int,
  round: Int,
  root: Int,
} where slot >= timeline.start, 0 <= lane < timeline.rotation.lane_count, round >= 0
  claim max(@slot, @timeline.rotation_start())
    == @timeline.rotation.origin + @round * @timeline.rotation.lane_count + @lane
  claim @timeline.rotation.stored.is_count_below(@root, @lane)

pub fn Dispatcher.new(timeline: Timeline, slot: Slot) -> Dispatcher {
  require slot >= timeline.start, timeline.rotation.origin <= timeline.rotation_start()
  claim result.timeline == timeline and result.slot == slot

  offset = max(slot, timeline.rotation_start()) - timeline.rotation.origin
  lane_count = timeline.rotation.lane_count
  (lane, round) = (offset % lane_count, offset / lane_count)
  Dispatcher { timeline, slot, lane, round, root: timeline.rotation.stored.count_below(lane) }
}

// Returns the task to visit in the current slot, or none if it's spare, and moves on to the next.
pub fn Dispatcher.next(edit self) -> TaskId? {
  claim result == @timeline.owner(old @slot)
  claim @slot == old @slot + 1 and @timeline == old @timeline
  claim never allocates

  if @slot < @timeline.rotation_start() {
    @slot += 1
    return @timeline.lead_in[@slot - 1 - @timeline.start]
  }

  var visit: TaskId? = none
  if @timeline.rotation.stored.has(@lane, @root) {
    visit = @timeline.rotation.visit_in(@root, @round)
    @root += 1
  }

  @slot += 1
  if @lane + 1 < @timeline.rotation.lane_count {
    @lane += 1
  } else {
    @lane = 0
    @root = 0
    @round += 1
  }

  visit
}
