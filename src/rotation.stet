// An endless rotation, stored in space that depends on its tasks and not on its length.
//
// Slots are dealt to a number of lanes in turn, and one pass over the lanes is a round. A lane is
// spare, or belongs to one task, or is split between its even and its odd rounds. Each half can be
// split again, so a lane is a binary tree that's walked by the round's bits, lowest first. A leaf
// at depth k comes up once in every lane_count * 2^k slots, and no slot can have two tasks.
part proofs/spare, proofs/tree

import ./family { divides, in_family, meet }
import ./lane_index { Lanes }
import ./task { Gap, Slot, TaskId, max_number }

// A visit to a task in the first slot, and again in each period after it.
pub data Beat { task: TaskId, first: Slot, period: Gap }

// A split says how far ahead its half for even rounds is stored. The other half follows that one.
type Node = spare | visit(TaskId) | split(Distance)
type Distance = u32 where it >= 1

// Round 0 begins in the slot `origin`. The first nodes are the roots of the stored lanes, and every
// other lane is spare.
pub type Rotation {
  pub readonly origin: Slot,
  pub readonly lane_count: Gap,
  pub readonly stored: Lanes,
  nodes: List<Node>,
}
  claim @stored.are_below(@lane_count)
  claim every root in 0..@stored.count() { is_subtree(@nodes, root, @lane_count) }

pub fn Rotation.new(origin: Slot, lane_count: Gap, beats: [Beat]) -> Rotation {
  proved require every at, beat in beats {
    beat.first >= origin and in_family(lane_count, beat.period) and every other in beats[..at] {
      not meet(other.first, other.period, beat.first, beat.period)
    }
  }

  claim result.origin == origin and result.lane_count == lane_count

  // Its size depends on how many beats there are, and not on their periods or where they fall.
  claim result.nodes.size <= 128 * beats.size

  // It has every beat, and no other visit.
  claim every beat in beats { result.recurs(beat.task, beat.first, beat.period) }
  claim every slot: Int {
    if result.owner(slot) is some(task) {
      any beat in beats {
        beat.task == task and divides(beat.period, slot - beat.first)
      }
    }
  }

  stored = Lanes(beats.map(beat => (beat.first - origin) % lane_count), lane_count)
  var nodes = List.filled(stored.count(), Node.spare)
  var shares: ProofOnly<List<Share>> = proof_only(
    range_list(0, stored.count()).map(root => root_share(stored, origin, lane_count, root))
  )
  for at, beat in beats {
    invariant is_tree(nodes, shares, lane_count) and has_roots(shares, origin, lane_count, stored)

    // No leaf lies more than 59 splits deep, and each split adds two nodes.
    invariant nodes.size <= stored.count() + 118 * at

    offset = beat.first - origin
    root = stored.find(offset % lane_count) else task.ruled_out("a beat's lane isn't stored")
    proof family.family_divides(lane_count, beat.period)
    spec before = nodes
    add_leaf(
      edit nodes,
      edit shares,
      root,
      offset / lane_count,
      beat.period / lane_count,
      beat,
      proof_only(beats[..at]),
      proof_only(lane_count),
    )
    prove every done in beats[..at] { has_leaf(nodes, stored, origin, lane_count, done) } by {
      early = done.first - origin
      if stored.root_of(early % lane_count) is some(its_root) {
        leaf_stays(before, nodes, its_root, done.task, early / lane_count, done.period / lane_count)
      }
    }
  }

  prove every root in 0..stored.count() { is_subtree(nodes, root, lane_count) } by {
    each_node_is_a_subtree(nodes, shares, lane_count, root)
  }

  rotation = Rotation { origin, lane_count, stored, nodes }
  proof has_just_the_beats(rotation, shares, beats)
  rotation
}

// Gives a beat one round of a lane, and the same lane again each time that `rounds` have passed.
// Only the proof uses `shares`, `earlier` and `base`.
fn add_leaf(
  edit nodes: List<Node>,
  edit shares: ProofOnly<List<Share>>,
  root: Int,
  round: Int,
  rounds: Int,
  beat: Beat,
  earlier: ProofOnly<List<Beat>>,
  base: ProofOnly<Int>,
) {
  proved require is_tree(nodes, shares, base) and comes_from(nodes, shares, earlier)
  proved require 0 <= root < nodes.size and is_on_the_way(shares[root], round, rounds, beat)
  proved require every other in earlier {
    not meet(other.first, other.period, beat.first, beat.period)
  }

  claim is_tree(nodes, shares, base) and comes_from(nodes, shares, earlier + [beat])
  claim has_grown(old nodes, nodes) and (old shares).is_prefix_of(shares)
  claim leaf_recurs(nodes, root, beat.task, round, rounds)
  claim nodes.size <= old nodes.size + 118

  proof few_halvings(rounds)
  var at = root, bits = round, left = rounds
  while left > 1 {
    invariant is_tree(nodes, shares, base) and comes_from(nodes, shares, earlier + [beat])
    invariant nodes.size + 2 * halvings(left) <= old nodes.size + 118
    invariant every later in at..nodes.size {
      nodes[later] is :spare or is_explained(nodes[later], shares[later], earlier)
    }

    spec share = shares[at]
    proof halves_are_on_the_way(share, bits, left, beat)
    proof if nodes[at] is not :spare {
      is_split_for_others(nodes[at], share, bits, left, beat, earlier)
    }

    if nodes[at] is :spare {
      spec before = nodes
      nodes[at] = :split(distance_of(nodes.size - at))
      nodes.grow_by(2, :spare)
      shares = proof_only(shares + [share.half(0), share.half(1)])
      proof way_stays(before, nodes, root, round, rounds, at, bits, left)
    }

    :split(distance) = nodes[at] else task.ruled_out("two beats meet")
    proof way_goes_on(nodes, root, round, rounds, at, bits, left)
    (at, bits, left) = (at + Int(distance) + bits % 2, bits / 2, left / 2)
  }

  proof if nodes[at] is not :spare {
    is_split_for_others(nodes[at], shares[at], bits, left, beat, earlier)
  }

  if nodes[at] is not :spare { task.ruled_out("two beats meet") }
  spec before = nodes
  nodes[at] = :visit(beat.task)
  proof {
    family.multiple(beat.period, bits)
    way_stays(before, nodes, root, round, rounds, at, bits, left)
    way_ends_in_leaf(nodes, root, round, rounds, at, bits, left, beat.task)
  }
}

// A rotation would need tens of gigabytes to get this far.
fn distance_of(count: Int) -> Distance {
  claim result == count

  Distance.of(count) else panic("a rotation has more than 4 billion nodes")
}

// The task that a slot belongs to, or none if it's spare. This is what a rotation means.
pub spec fn Rotation.owner(self, slot: Int) -> TaskId? {
  offset = slot - @origin
  if offset < 0 { return none }
  leaf_owner(@nodes, try @stored.root_of(offset % @lane_count), offset / @lane_count)
}

spec fn leaf_owner(nodes: [Node], at: Int, round: Int) -> TaskId? {
  decreases nodes.size - at

  if not (0 <= at < nodes.size) or round < 0 { return none }
  match nodes[at] {
    :spare => none
    :visit(task) => task
    :split(distance) => leaf_owner(nodes, at + distance + round % 2, round / 2)
  }
}

pub fn Rotation.visit_at(self, slot: Slot) -> TaskId? {
  require slot >= @origin
  claim result == @owner(slot)

  @visit_in(try @stored.find((slot - @origin) % @lane_count), (slot - @origin) / @lane_count)
}

// Like visit_at, but it needs no division and no search, for a caller that counts the stored lanes
// and the rounds itself.
pub inline fn Rotation.visit_in(self, root: Int, round: Int) -> TaskId? {
  proved require 0 <= root < @stored.count() and round >= 0
  claim result == @owner(@origin + round * @lane_count + @stored.lane_of(root))

  var at = root, bits = round
  spec var period: Int = @lane_count
  loop {
    invariant is_subtree(@nodes, at, period)
    invariant bits >= 0 and leaf_owner(@nodes, at, bits) == leaf_owner(@nodes, root, round)

    match @nodes[at] {
      :spare => return none
      :visit(task) => return task
      :split(distance) => {
        at += Int(distance) + (bits & 1)
        bits >>= 1
        spec period *= 2
      }
    }
  }
}

// The longest period of base's family that's within the gap.
pub fn round_down(gap: Gap, base: Gap) -> Gap {
  require base <= gap
  claim base <= result <= gap < 2 * result and result % base == 0
  claim in_family(base, result)

  var period = base
  while period <= gap / 2 { period *= 2 }

  period
}

// The first slot from `from` on that's a whole number of periods away from `slot`.
pub fn next_repeat(slot: Int, period: Gap, from: Slot) -> Slot {
  claim from <= result < from + period and (result - slot) % period == 0
  claim divides(period, result - slot)

  from + (slot - from).floor_mod(period)
}

// `count` spare slots in a row, which come up again after each period.
pub data SpareRun { first: Slot, count: Gap = 1, period: Gap }

// These slots begin in the period from `from`, and no task ever has one of them.
pub spec fn Rotation.leaves_spare(self, run: SpareRun, from: Int) -> Bool {
  in_family(@lane_count, run.period)
    and from <= run.first
    and run.first + run.count <= from + run.period
    and every first in run.first..run.first + run.count { @is_always_spare(first, run.period) }
}

pub spec fn Rotation.is_always_spare(self, first: Int, period: Int) -> Bool {
  every slot: Int { not divides(period, slot - first) or @owner(slot) is none }
}

// Lists the spare slots in one period from `from`, lowest lane first.
pub fn Rotation.spare_runs(self, from: Slot) -> List<SpareRun> {
  proved require @origin <= from <= 2 * max_number
  claim every run in result { @leaves_spare(run, from) }

  var runs = List<SpareRun>(), unlisted = 0
  for root in 0..@stored.count() {
    invariant unlisted == if root == 0 { 0 } else { @stored.lane_of(root - 1) + 1 }

    lane = @stored.lane_of(root)
    if unlisted < lane { @add_spare_lanes(unlisted, lane, from, edit runs) }
    @add_spare_leaves(root, @origin + lane, @lane_count, from, edit runs)
    unlisted = lane + 1
  }

  if unlisted < @lane_count { @add_spare_lanes(unlisted, @lane_count, from, edit runs) }
  runs
}

// Adds the lanes from `lowest` until just before `until`, none of which is stored.
fn Rotation.add_spare_lanes(self, lowest: Int, until: Int, from: Slot, edit runs: List<SpareRun>) {
  proved require @origin <= from <= 2 * max_number and 0 <= lowest < until <= @lane_count
  proved require every lane in lowest..until { @stored.root_of(lane) is none }
  proved require every run in runs { @leaves_spare(run, from) }
  claim every run in runs { @leaves_spare(run, from) }

  // If `from` falls among these lanes, the later ones come up before the earlier ones.
  first = next_repeat(@origin + lowest, @lane_count, from)
  count = min(until - lowest, from + @lane_count - first)
  proof unused_lanes_are_spare(self, first, count, lowest)
  runs.push(SpareRun { first, count, period: @lane_count })
  if lowest + count < until {
    proof unused_lanes_are_spare(self, from, until - lowest - count, lowest + count)
    runs.push(SpareRun { first: from, count: until - lowest - count, period: @lane_count })
  }
}

fn Rotation.add_spare_leaves(
  self,
  at: Int,
  slot: Slot,
  period: Gap,
  from: Slot,
  edit runs: List<SpareRun>,
) {
  proved require @origin <= from <= 2 * max_number and @reaches(at, slot, period)
  proved require every run in runs { @leaves_spare(run, from) }
  claim every run in runs { @leaves_spare(run, from) }
  decreases @nodes.size - at

  match @nodes[at] {
    :spare => {
      first = next_repeat(slot, period, from)
      proof spare_leaf_is_spare(self, at, slot, period, first)
      runs.push(SpareRun { first, period })
    }
    :visit(_) => {}
    :split(distance) => {
      proof half_is_reached(self, at, slot, period, distance, 0)
      proof half_is_reached(self, at, slot, period, distance, 1)
      @add_spare_leaves(at + distance, slot, 2 * period, from, edit runs)
      @add_spare_leaves(at + distance + 1, slot + period, 2 * period, from, edit runs)
    }
  }
}

// Says whether a task has this slot, and the same leaf comes up again after each period.
pub fn Rotation.has_beat(self, task: TaskId, slot: Slot, period: Gap) -> Bool {
  claim result == @recurs(task, slot, period)

  offset = slot - @origin
  if offset < 0 or period % @lane_count != 0 { return false }
  root = @stored.find(offset % @lane_count) else return false
  var at = root, round = offset / @lane_count, rounds = period / @lane_count
  spec var node_period: Int = @lane_count
  loop {
    invariant round >= 0 and is_subtree(@nodes, at, node_period)

    match @nodes[at] {
      :spare => return false
      :visit(owner) => return owner == task
      :split(distance) => {
        if rounds % 2 != 0 { return false }
        (at, round, rounds) = (at + Int(distance) + round % 2, round / 2, rounds / 2)
        spec node_period *= 2
      }
    }
  }
}

pub spec fn Rotation.recurs(self, task: TaskId, slot: Int, period: Int) -> Bool {
  offset = slot - @origin
  offset >= 0
    and period % @lane_count == 0
    and @stored.root_of(offset % @lane_count) is some(root)
    and leaf_recurs(@nodes, root, task, offset / @lane_count, period / @lane_count)
}

spec fn leaf_recurs(nodes: [Node], at: Int, task: TaskId, round: Int, rounds: Int) -> Bool {
  decreases nodes.size - at

  if not (0 <= at < nodes.size) or round < 0 or rounds < 0 { return false }
  match nodes[at] {
    :spare => false
    :visit(owner) => owner == task
    :split(distance) =>
      rounds % 2 == 0 and leaf_recurs(nodes, at + distance + round % 2, task, round / 2, rounds / 2)
  }
}

// A slot that recurs is the task's, and recurs again a period later. So it does for ever.
pub proof fn beat_goes_on(rotation: Rotation, task: TaskId, slot: Int, period: Int) {
  require period > 0, rotation.recurs(task, slot, period)
  claim rotation.owner(slot) == task and rotation.recurs(task, slot + period, period)

  offset = slot - rotation.origin
  lane_count = rotation.lane_count
  if rotation.stored.root_of(offset % lane_count) is some(root) {
    leaf_goes_on(rotation.nodes, root, task, offset / lane_count, period / lane_count)
  }
}

proof fn leaf_goes_on(nodes: [Node], at: Int, task: TaskId, round: Int, rounds: Int) {
  require leaf_recurs(nodes, at, task, round, rounds)
  claim leaf_owner(nodes, at, round) == task
  claim leaf_recurs(nodes, at, task, round + rounds, rounds)
  decreases nodes.size - at

  if nodes[at] is :split(distance) {
    leaf_goes_on(nodes, at + distance + round % 2, task, round / 2, rounds / 2)
  }
}
