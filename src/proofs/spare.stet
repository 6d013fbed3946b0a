// The slots that are listed as spare really are.
part of rotation

// The walk for this slot, and for each repeat of it, comes to this node.
spec fn Rotation.reaches(self, at: Int, first: Int, period: Int) -> Bool {
  is_subtree(@nodes, at, period)
    and in_family(@lane_count, period)
    and @origin <= first < @origin + period
    and every slot: Int {
      if slot >= first and divides(period, slot - first) {
        @owner(slot) == leaf_owner(@nodes, at, (slot - first) / period)
      }
    }
}

proof fn half_is_reached(
  rotation: Rotation,
  at: Int,
  first: Int,
  period: Int,
  distance: Distance,
  bit: Int,
) {
  require rotation.reaches(at, first, period), rotation.nodes[at] == :split(distance), 0 <= bit <= 1

  spec half = if bit == 0 { first } else { first + period }
  claim rotation.reaches(at + distance + bit, half, 2 * period)
}

proof fn spare_leaf_is_spare(rotation: Rotation, at: Int, first: Int, period: Int, repeat: Int) {
  require rotation.reaches(at, first, period),
    rotation.nodes[at] is :spare,
    divides(period, repeat - first)
  claim rotation.is_always_spare(repeat, period)
}

// `from` is in the lane `lowest`.
proof fn unused_lanes_are_spare(rotation: Rotation, from: Int, count: Int, lowest: Int) {
  spec lanes = rotation.lane_count

  require lowest >= 0, lowest + count <= lanes, divides(lanes, from - rotation.origin - lowest)
  require every lane in lowest..lowest + count { rotation.stored.root_of(lane) is none }

  claim every first in from..from + count { rotation.is_always_spare(first, lanes) } by {
    unused_lane_is_spare(rotation, first, lowest + first - from)
  }
}

proof fn unused_lane_is_spare(rotation: Rotation, first: Int, lane: Int) {
  spec lanes = rotation.lane_count

  require 0 <= lane < lanes, divides(lanes, first - rotation.origin - lane)
  require rotation.stored.root_of(lane) is none

  claim rotation.is_always_spare(first, lanes)
}
