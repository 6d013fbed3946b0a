// An endless rotation, stored in space that depends on its tasks and not on its length.
//
// Slots are dealt to a number of lanes in turn, and one pass over the lanes is a round. A lane is
// spare, or belongs to one task, or is split between its even and its odd rounds. Each half can be
// split again, so a lane is a binary tree that's walked by the round's bits, lowest first. A leaf
// at depth k comes up once in every lane_count * 2^k slots, and no slot can have two tasks.
import ./family { in_family }
import ./task { Gap, Slot, TaskId }

// A visit to a task in the first slot, and again in each period after it.
pub data Beat { task: TaskId, first: Slot, period: Gap }

// A split says how far ahead its half for even rounds is stored. The other half follows that one.
type Node = spare | visit(TaskId) | split(Distance)
type Distance = u32 where it >= 1

// Round 0 begins in the slot `origin`. The first used_lanes nodes are the roots of the first lanes,
// and every later lane is spare.
pub type Rotation {
  pub readonly origin: Slot,
  pub readonly lane_count: Gap,
  used_lanes: Size,
  nodes: List<Node>,
}

// Each period has to be lane_count times a power of two, and no two beats may ever meet. Memory is
// needed for each lane up to the highest that has a beat, so fill the low lanes first.
pub fn Rotation.new(origin: Slot, lane_count: Gap, beats: [Beat]) -> Rotation {
  var used_lanes = 0
  for beat in beats {
    used_lanes = max(used_lanes, (beat.first - origin) % lane_count + 1)
  }

  var nodes = List.filled(used_lanes, Node.spare)
  for beat in beats {
    offset = beat.first - origin
    rounds = beat.period / lane_count
    add_leaf(edit nodes, offset % lane_count, offset / lane_count, rounds, beat.task)
  }

  Rotation { origin, lane_count, used_lanes, nodes }
}

// Gives a task one round of a lane, and the same lane again each time that `rounds` have passed.
fn add_leaf(edit nodes: List<Node>, lane: Int, round: Int, rounds: Int, task: TaskId) {
  require rounds.is_power_of_two()

  var at = lane
  for depth in 0..rounds.trailing_zeros() {
    if nodes[at] is :spare {
      nodes[at] = :split(u32(nodes.size - at))
      nodes.grow_by(2, :spare)
    }

    :split(distance) = nodes[at] else panic("two beats meet")
    at += Int(distance) + ((round >> depth) & 1)
  }

  if nodes[at] is not :spare { panic("two beats meet") }
  nodes[at] = :visit(task)
}

// The task that a slot belongs to, or none if it's spare. This is what a rotation means.
pub spec fn Rotation.owner(self, slot: Int) -> TaskId? {
  offset = slot - @origin
  if offset < 0 or offset % @lane_count >= @used_lanes { return none }
  leaf_owner(@nodes, offset % @lane_count, offset / @lane_count)
}

spec fn leaf_owner(nodes: [Node], at: Int, round: Int) -> TaskId? {
  decreases nodes.size - at

  if not (0 <= at < nodes.size) or round < 0 { return none }
  match nodes[at] {
    :spare => none
    :visit(task) => task
    :split(distance) => leaf_owner(nodes, at + distance + round % 2, round / 2)
  }
}

pub fn Rotation.visit_at(self, slot: Slot) -> TaskId? {
  require slot >= @origin
  claim result == @owner(slot)

  @visit_in((slot - @origin) % @lane_count, (slot - @origin) / @lane_count)
}

// Like visit_at, but it needs no division, for a caller that counts lanes and rounds itself.
pub inline fn Rotation.visit_in(self, lane: Int, round: Int) -> TaskId? {
  require 0 <= lane < @lane_count, round >= 0
  claim result == @owner(@origin + round * @lane_count + lane)

  if lane >= @used_lanes { return none }
  var at = lane, bits = round
  loop {
    invariant bits >= 0 and leaf_owner(@nodes, at, bits) == leaf_owner(@nodes, lane, round)

    match @nodes[at] {
      :spare => return none
      :visit(task) => return task
      :split(distance) => {
        at += Int(distance) + (bits & 1)
        bits >>= 1
      }
    }
  }
}

// The longest period of base's family that's within the gap.
pub fn round_down(gap: Gap, base: Gap) -> Gap {
  require base <= gap
  claim base <= result <= gap < 2 * result and result % base == 0
  claim in_family(base, result)

  var period = base
  while period <= gap / 2 { period *= 2 }

  period
}

// The first slot from `from` on that's a whole number of periods away from `slot`.
pub fn next_repeat(slot: Int, period: Gap, from: Slot) -> Slot {
  claim from <= result < from + period and (result - slot) % period == 0

  from + (slot - from).floor_mod(period)
}

// `count` spare slots in a row, which come up again after each period.
pub data SpareRun { first: Slot, count: Gap = 1, period: Gap }

// Lists the spare slots in one period from `from`, lowest lane first.
pub fn Rotation.spare_runs(self, from: Slot) -> List<SpareRun> {
  var runs = List<SpareRun>()
  for lane in 0..@used_lanes {
    @add_spare_leaves(lane, @origin + lane, @lane_count, from, edit runs)
  }

  unused = @lane_count - @used_lanes
  if unused > 0 {
    // If `from` falls among the unused lanes, the later ones come up before the earlier ones.
    first = next_repeat(@origin + @used_lanes, @lane_count, from)
    count = min(unused, from + @lane_count - first)
    runs.push(SpareRun { first, count, period: @lane_count })
    if count < unused {
      runs.push(SpareRun { first: from, count: unused - count, period: @lane_count })
    }
  }

  runs
}

fn Rotation.add_spare_leaves(
  self,
  at: Int,
  slot: Slot,
  period: Gap,
  from: Slot,
  edit runs: List<SpareRun>,
) {
  match @nodes[at] {
    :spare => runs.push(SpareRun { first: next_repeat(slot, period, from), period })
    :visit(_) => {}
    :split(distance) => {
      @add_spare_leaves(at + distance, slot, 2 * period, from, edit runs)
      @add_spare_leaves(at + distance + 1, slot + period, 2 * period, from, edit runs)
    }
  }
}

// Says whether a task has this slot, and the same leaf comes up again after each period.
pub fn Rotation.has_beat(self, task: TaskId, slot: Slot, period: Gap) -> Bool {
  claim result == @recurs(task, slot, period)

  offset = slot - @origin
  if offset < 0 or offset % @lane_count >= @used_lanes or period % @lane_count != 0 { return false }
  var at = offset % @lane_count, round = offset / @lane_count, rounds = period / @lane_count
  loop {
    match @nodes[at] {
      :spare => return false
      :visit(owner) => return owner == task
      :split(distance) => {
        if rounds % 2 != 0 { return false }
        (at, round, rounds) = (at + Int(distance) + round % 2, round / 2, rounds / 2)
      }
    }
  }
}

pub spec fn Rotation.recurs(self, task: TaskId, slot: Int, period: Int) -> Bool {
  offset = slot - @origin
  offset >= 0
    and offset % @lane_count < @used_lanes
    and period % @lane_count == 0
    and leaf_recurs(@nodes, offset % @lane_count, task, offset / @lane_count, period / @lane_count)
}

spec fn leaf_recurs(nodes: [Node], at: Int, task: TaskId, round: Int, rounds: Int) -> Bool {
  decreases nodes.size - at

  if not (0 <= at < nodes.size) or round < 0 or rounds < 0 { return false }
  match nodes[at] {
    :spare => false
    :visit(owner) => owner == task
    :split(distance) =>
      rounds % 2 == 0 and leaf_recurs(nodes, at + distance + round % 2, task, round / 2, rounds / 2)
  }
}

// A slot that recurs is the task's, and recurs again a period later. So it does for ever.
pub proof fn beat_goes_on(rotation: Rotation, task: TaskId, slot: Int, period: Int) {
  require period > 0, rotation.recurs(task, slot, period)
  claim rotation.owner(slot) == task and rotation.recurs(task, slot + period, period)

  offset = slot - rotation.origin
  lanes = rotation.lane_count
  leaf_goes_on(rotation.nodes, offset % lanes, task, offset / lanes, period / lanes)
}

proof fn leaf_goes_on(nodes: [Node], at: Int, task: TaskId, round: Int, rounds: Int) {
  require leaf_recurs(nodes, at, task, round, rounds)
  claim leaf_owner(nodes, at, round) == task
  claim leaf_recurs(nodes, at, task, round + rounds, rounds)
  decreases nodes.size - at

  if nodes[at] is :split(distance) {
    leaf_goes_on(nodes, at + distance + round % 2, task, round / 2, rounds / 2)
  }
}
