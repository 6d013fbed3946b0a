// The slots that are listed as spare really are.
part of rotation

// The walk for this slot, and for each repeat of it, comes to this node.
spec fn Rotation.reaches(self, at: Int, first: Int, period: Int) -> Bool {
  is_subtree(@nodes, at, period)
    and in_family(@lane_count, period)
    and @origin <= first < @origin + period
    and every slot: Int {
      if slot >= first and divides(period, slot - first) {
        @owner(slot) == leaf_owner(@nodes, at, (slot - first) / period)
      }
    }
}

proof fn lane_reaches_root(rotation: Rotation, lane: Int) {
  require 0 <= lane < rotation.used_lanes
  claim rotation.reaches(lane, rotation.origin + lane, rotation.lane_count)

  (first, period) = (rotation.origin + lane, rotation.lane_count)
  prove every slot: Int {
    if slot >= first and divides(period, slot - first) {
      rotation.owner(slot) == leaf_owner(rotation.nodes, lane, (slot - first) / period)
    }
  } by {
    family.quotient(period, slot - first)
    division_is_unique(slot - rotation.origin, period, (slot - first) / period, lane)
  }
}

proof fn half_is_reached(
  rotation: Rotation,
  at: Int,
  first: Int,
  period: Int,
  distance: Distance,
  bit: Int,
) {
  require rotation.reaches(at, first, period), rotation.nodes[at] == :split(distance), 0 <= bit <= 1

  spec half = if bit == 0 { first } else { first + period }
  claim rotation.reaches(at + distance + bit, half, 2 * period)

  prove every slot: Int {
    if slot >= half and divides(2 * period, slot - half) {
      rotation.owner(slot)
        == leaf_owner(rotation.nodes, at + distance + bit, (slot - half) / (2 * period))
    }
  } by {
    round = (slot - half) / (2 * period)
    family.quotient(2 * period, slot - half)
    division_is_unique(slot - first, period, 2 * round + bit, 0)
    family.quotient(period, slot - first)
  }
}

proof fn spare_leaf_is_spare(rotation: Rotation, at: Int, first: Int, period: Int, repeat: Int) {
  require rotation.reaches(at, first, period),
    rotation.nodes[at] is :spare,
    divides(period, repeat - first)
  claim rotation.is_always_spare(repeat, period)

  prove every slot: Int {
    if divides(period, slot - repeat) { rotation.owner(slot) is none }
  } by {
    family.multiples_add(period, repeat - first, slot - repeat)
    if rotation.origin <= slot < first { family.no_short_multiple(period, slot - first) }
  }
}

// `from` is in the lane that comes `skipped` after the last used one.
proof fn unused_lanes_are_spare(rotation: Rotation, from: Int, count: Int, skipped: Int) {
  spec lanes = rotation.lane_count

  require skipped >= 0, rotation.used_lanes + skipped + count <= lanes
  require divides(lanes, from - rotation.origin - rotation.used_lanes - skipped)

  claim every first in from..from + count { rotation.is_always_spare(first, lanes) } by {
    unused_lane_is_spare(rotation, first, rotation.used_lanes + skipped + first - from)
  }
}

proof fn unused_lane_is_spare(rotation: Rotation, first: Int, lane: Int) {
  spec lanes = rotation.lane_count

  require rotation.used_lanes <= lane < lanes, divides(lanes, first - rotation.origin - lane)

  claim rotation.is_always_spare(first, lanes)

  prove every slot: Int {
    if divides(lanes, slot - first) and slot >= rotation.origin { rotation.owner(slot) is none }
  } by {
    family.multiples_add(lanes, slot - first, first - rotation.origin - lane)
    family.quotient(lanes, slot - rotation.origin - lane)
    division_is_unique(slot - rotation.origin, lanes, (slot - rotation.origin - lane) / lanes, lane)
  }
}
