import random
import ./spelling { spelled }

fn visits(rotation: Rotation, count: Int) -> Text {
  spelled(List.filled_by(count, i => rotation.visit_at(rotation.origin + i)))
}

test "a lane can be whole, shared or spare" {
  beats = [
    Beat { task: 1, first: 10, period: 3 },
    Beat { task: 2, first: 11, period: 6 },
    Beat { task: 3, first: 20, period: 12 },
  ]

  expect visits(Rotation.new(10, 3, beats), 24) == "12-1--12-13-12-1--12-13-"
}

test "a rotation with no beats is all spare" { expect visits(Rotation.new(0, 1, []), 3) == "---" }

test "a very long rotation takes little room" {
  deep = Rotation.new(0, 1, [Beat { task: 7, first: 5, period: 1 << 59 }])
  expect deep.nodes.size == 119
  expect deep.visit_at(5 + (1 << 59)) == 7 and deep.visit_at(5 + (1 << 58)) is none

  lanes = task.max_number
  wide = Rotation.new(0, lanes, [Beat { task: 7, first: 0, period: lanes }])
  expect wide.nodes.size == 1 and wide.visit_at(lanes) == 7 and wide.visit_at(lanes - 1) is none
}

type LaneCount = Int where 1 <= it <= 5
type Depth = Int where 0 <= it <= 3

// Keeps the drawn beats that don't meet an earlier one.
fn separate_beats(origin: Slot, lane_count: LaneCount, drawn: [(Depth, u8)]) -> List<Beat> {
  var beats = List<Beat>()
  for (depth, offset) in drawn {
    beat = Beat { task: u32(beats.size), first: origin + offset, period: lane_count << depth }
    if beats.all(other => (other.first - beat.first) % min(other.period, beat.period) != 0) {
      beats.push(beat)
    }
  }

  beats
}

test "each slot goes to the beat that falls on it" (
  origin: u8,
  lane_count: LaneCount,
  drawn: List<(Depth, u8)>,
) {
  beats = separate_beats(origin, lane_count, drawn)
  rotation = Rotation.new(origin, lane_count, beats)
  for slot in Int(origin)..Int(origin) + 100 {
    expected = beats.first_where(beat => (slot - beat.first) % beat.period == 0)
    expect rotation.visit_at(slot) == expected?.task
  }
}

test "the spare runs cover each spare slot once, and no other" (
  from: u8,
  lane_count: LaneCount,
  drawn: List<(Depth, u8)>,
) {
  rotation = Rotation.new(0, lane_count, separate_beats(0, lane_count, drawn))
  runs = rotation.spare_runs(from)
  expect runs.all(run => from <= run.first and run.first + run.count <= from + run.period)
  for slot in Int(from)..Int(from) + 100 {
    covering = runs.count(run => (slot - run.first).floor_mod(run.period) < run.count)
    expect covering == Int(rotation.visit_at(slot) is none)
  }
}

// Each change builds the rotation again, and an arrival reads all of its spare runs.
test "however many lanes there are, and wherever the beats fall, there's little to store or list" (
  seed: u64,
) {
  var rng = random.new(seed), beats = List<Beat>()
  lane_count = each(1000, 100_000, task.max_number / 8)
  for id in 0..rng.below(20) {
    period = lane_count << rng.below(4)
    beat = Beat { task: u32(id), first: rng.below(period), period }
    if beats.all(other => (other.first - beat.first) % lane_count != 0) { beats.push(beat) }
  }

  rotation = Rotation.new(0, lane_count, beats)
  runs = rotation.spare_runs(rng.below(task.max_number))
  expect rotation.nodes.size + runs.size <= 2 + 30 * beats.size

  // Nothing is left out for that.
  length = 8 * lane_count
  expect beats.all(beat => rotation.visit_at(beat.first + length) == beat.task)
  expect runs.sum(run => run.count * (length / run.period))
    == length - beats.sum(beat => length / beat.period)
}

// An arrival takes the first that will do, so the order decides its slot.
test "spare lanes are listed lowest first, whether or not they're stored" (
  from: u16,
  drawn: List<u8>,
) {
  used = Set.of(drawn.first_items(12).map(lane => Int(lane))).keys()
  rotation = Rotation.new(0, 256, used.map(first => Beat { task: 0, first, period: 256 }))
  listed = rotation.spare_runs(from).flat_map(run => {
    List.filled_by(run.count, offset => (run.first + offset) % 256)
  })

  expect listed == List.filled_by(256, lane => lane).filter(lane => not used.has(lane))
}
