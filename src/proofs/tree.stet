// A rotation's trees hold just the beats that they were built from.
part of rotation

// A node that comes up once in each period, and all that's below it.
spec fn is_subtree(nodes: [Node], at: Int, period: Int) -> Bool {
  decreases nodes.size - at

  if not (0 <= at < nodes.size and period <= max_number) { return false }
  :split(distance) = nodes[at] else return true
  is_subtree(nodes, at + distance, 2 * period) and is_subtree(nodes, at + distance + 1, 2 * period)
}

// The slots that reach one node: the first, and another after each period.
spec data Share { first: Int, period: Int }

spec fn Share.half(self, bit: Int) -> Share {
  Share { first: @first + bit * @period, period: 2 * @period }
}

spec fn is_tree(nodes: [Node], shares: [Share], base: Int) -> Bool {
  shares.size == nodes.size and every at, share in shares {
    in_family(base, share.period)
      and share.period <= max_number
      and if nodes[at] is :split(distance) {
        at + distance + 1 < nodes.size
          and shares[at + distance] == share.half(0)
          and shares[at + distance + 1] == share.half(1)
      } else {
        true
      }
  }
}

spec fn root_share(stored: Lanes, origin: Int, lane_count: Int, root: Int) -> Share {
  require 0 <= root < stored.count()

  Share { first: origin + stored.lane_of(root), period: lane_count }
}

spec fn has_roots(shares: [Share], origin: Int, lane_count: Int, stored: Lanes) -> Bool {
  stored.count() <= shares.size and every root in 0..stored.count() {
    shares[root] == root_share(stored, origin, lane_count, root)
  }
}

// How deep the leaf lies for a beat that comes up once in this many rounds.
spec fn halvings(rounds: Int) -> Int {
  claim result >= 0
  decreases rounds

  if rounds <= 1 { 0 } else { 1 + halvings(rounds / 2) }
}

proof fn few_halvings(rounds: Int) {
  require rounds <= max_number
  claim halvings(rounds) <= 59
}

proof fn each_node_is_a_subtree(nodes: [Node], shares: [Share], base: Int, at: Int) {
  require is_tree(nodes, shares, base), 0 <= at < nodes.size
  claim is_subtree(nodes, at, shares[at].period)
  decreases nodes.size - at

  if nodes[at] is :split(distance) {
    each_node_is_a_subtree(nodes, shares, base, at + distance)
    each_node_is_a_subtree(nodes, shares, base, at + distance + 1)
  }
}

// A leaf is one of the beats, and a split has one somewhere below it.
spec fn is_explained(node: Node, share: Share, beats: [Beat]) -> Bool {
  any beat in beats {
    divides(share.period, beat.first - share.first) and match node {
      :spare => false
      :visit(task) => beat.task == task and beat.period == share.period
      :split(_) => beat.period > share.period
    }
  }
}

spec fn comes_from(nodes: [Node], shares: [Share], beats: [Beat]) -> Bool {
  shares.size == nodes.size
    and every at, node in nodes { node is :spare or is_explained(node, shares[at], beats) }
}

spec fn has_leaf(nodes: [Node], stored: Lanes, origin: Int, lane_count: Gap, beat: Beat) -> Bool {
  offset = beat.first - origin
  root = stored.root_of(offset % lane_count) else return false
  leaf_recurs(nodes, root, beat.task, offset / lane_count, beat.period / lane_count)
}

// Only spare nodes have changed.
spec fn has_grown(before: [Node], nodes: [Node]) -> Bool {
  before.size <= nodes.size and every at, node in before { node is :spare or nodes[at] == node }
}

// The beat has one of this share's rounds, and another each time that `rounds` have passed.
spec fn is_on_the_way(share: Share, round: Int, rounds: Int, beat: Beat) -> Bool {
  round >= 0
    and rounds >= 1
    and in_family(share.period, beat.period)
    and beat.first == share.first + round * share.period
    and beat.period == rounds * share.period
}

// The walk from the node `from` comes to the node `to`, with so much of the round left to read.
spec fn leads_down(
  nodes: [Node],
  from: Int,
  round: Int,
  rounds: Int,
  to: Int,
  bits: Int,
  left: Int,
) -> Bool {
  decreases nodes.size - from

  if not (0 <= from < nodes.size) or round < 0 or rounds < 0 { return false }
  if from == to { return round == bits and rounds == left }
  nodes[from] is :split(distance)
    and rounds % 2 == 0
    and leads_down(nodes, from + distance + round % 2, round / 2, rounds / 2, to, bits, left)
}

proof fn way_stays(
  before: [Node],
  nodes: [Node],
  from: Int,
  round: Int,
  rounds: Int,
  to: Int,
  bits: Int,
  left: Int,
) {
  require has_grown(before, nodes), leads_down(before, from, round, rounds, to, bits, left)
  claim leads_down(nodes, from, round, rounds, to, bits, left)
  decreases before.size - from

  if from != to and before[from] is :split(distance) {
    way_stays(before, nodes, from + distance + round % 2, round / 2, rounds / 2, to, bits, left)
  }
}

proof fn way_goes_on(
  nodes: [Node],
  from: Int,
  round: Int,
  rounds: Int,
  to: Int,
  bits: Int,
  left: Int,
) {
  require leads_down(nodes, from, round, rounds, to, bits, left),
    left % 2 == 0,
    0 <= to < nodes.size
  claim from <= to
  claim if nodes[to] is :split(distance) and to + distance + 1 < nodes.size {
    leads_down(nodes, from, round, rounds, to + distance + bits % 2, bits / 2, left / 2)
  }

  decreases nodes.size - from

  if from != to and nodes[from] is :split(distance) {
    way_goes_on(nodes, from + distance + round % 2, round / 2, rounds / 2, to, bits, left)
  }
}

proof fn way_ends_in_leaf(
  nodes: [Node],
  from: Int,
  round: Int,
  rounds: Int,
  to: Int,
  bits: Int,
  left: Int,
  task: TaskId,
) {
  require leads_down(nodes, from, round, rounds, to, bits, left),
    0 <= to < nodes.size,
    nodes[to] == :visit(task)
  claim leaf_recurs(nodes, from, task, round, rounds)
  decreases nodes.size - from

  if from != to and nodes[from] is :split(distance) {
    way_ends_in_leaf(
      nodes,
      from + distance + round % 2,
      round / 2,
      rounds / 2,
      to,
      bits,
      left,
      task,
    )
  }
}

proof fn leaf_stays(before: [Node], nodes: [Node], at: Int, task: TaskId, round: Int, rounds: Int) {
  require has_grown(before, nodes), leaf_recurs(before, at, task, round, rounds)
  claim leaf_recurs(nodes, at, task, round, rounds)
  decreases before.size - at

  if before[at] is :split(distance) {
    leaf_stays(before, nodes, at + distance + round % 2, task, round / 2, rounds / 2)
  }
}

proof fn halves_are_on_the_way(share: Share, round: Int, rounds: Int, beat: Beat) {
  require is_on_the_way(share, round, rounds, beat), rounds > 1
  claim rounds % 2 == 0 and is_on_the_way(share.half(round % 2), round / 2, rounds / 2, beat)
  claim divides(share.period, beat.first - share.first) and 2 * share.period <= beat.period

  family.family_divides(2 * share.period, beat.period)
}

// Since the beat meets no earlier one, its way leads through none of their leaves, and doesn't end
// above one.
proof fn is_split_for_others(
  node: Node,
  share: Share,
  round: Int,
  rounds: Int,
  beat: Beat,
  earlier: [Beat],
) {
  require is_on_the_way(share, round, rounds, beat), is_explained(node, share, earlier)
  require every other in earlier { not meet(other.first, other.period, beat.first, beat.period) }
  claim node is :split(_) and rounds > 1

  prove every other in earlier {
    if divides(share.period, other.first - share.first) {
      divides(share.period, other.first - beat.first)
    }
  }
}

proof fn leaf_is_a_beat(
  nodes: [Node],
  shares: [Share],
  base: Int,
  beats: [Beat],
  at: Int,
  round: Int,
  slot: Int,
) {
  require is_tree(nodes, shares, base), comes_from(nodes, shares, beats), 0 <= at < nodes.size
  require round >= 0, slot == shares[at].first + round * shares[at].period
  claim if leaf_owner(nodes, at, round) is some(task) {
    any beat in beats {
      beat.task == task and divides(beat.period, slot - beat.first)
    }
  }

  decreases nodes.size - at

  if nodes[at] is :split(distance) {
    leaf_is_a_beat(nodes, shares, base, beats, at + distance + round % 2, round / 2, slot)
  }
}

proof fn has_just_the_beats(rotation: Rotation, shares: [Share], beats: [Beat]) {
  spec (origin, lanes) = (rotation.origin, rotation.lane_count)

  require is_tree(rotation.nodes, shares, lanes), has_roots(shares, origin, lanes, rotation.stored)
  require comes_from(rotation.nodes, shares, beats)
  require every beat in beats {
    beat.first >= origin
      and in_family(lanes, beat.period)
      and has_leaf(rotation.nodes, rotation.stored, origin, lanes, beat)
  }

  claim every beat in beats { rotation.recurs(beat.task, beat.first, beat.period) } by {
    family.family_divides(lanes, beat.period)
  }

  claim every slot: Int {
    if rotation.owner(slot) is some(task) {
      any beat in beats {
        beat.task == task and divides(beat.period, slot - beat.first)
      }
    }
  } by {
    offset = slot - origin
    if rotation.stored.root_of(offset % lanes) is some(root) {
      leaf_is_a_beat(rotation.nodes, shares, lanes, beats, root, offset / lanes, slot)
    }
  }
}
