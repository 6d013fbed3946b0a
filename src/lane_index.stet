// Which of a rotation's lanes are stored. Each has a root, and those are numbered from the lowest.
//
// Planners fill the low lanes first, so all of those are stored, and found at once. But a
// newcomer's spare slot can be in any lane, so a higher one is only stored if it's in use.
import ./task { Gap }

// A lane counts as low if it's below this many times the number of beats.
const low_lanes_per_beat = 8

// The lanes below `low` are stored, and so are those in `high`.
pub type Lanes { low: Size, high: List<Int> }
  claim every at, lane in @high {
    @low <= lane and every earlier in 0..at { @high[earlier] < lane }
  }

// `used` has the lane of each beat.
pub fn Lanes.new(used: [Int], lane_count: Gap) -> Lanes {
  proved require every lane in used { 0 <= lane < lane_count }
  claim result.are_below(lane_count) and every lane in used { result.root_of(lane) is not none }
  claim result.count() <= 9 * used.size

  limit = low_lanes_per_beat * used.size
  var low = 0, high = List<Int>()
  for at, lane in used {
    invariant every done in used[..at] { done < low or high.has(done) }
    invariant low <= limit and every kept in high { limit <= kept < lane_count }

    if lane < limit { low = max(low, lane + 1) } else { high.push(lane) }
  }

  high.sort()
  high.dedup()
  Lanes { low, high }
}

pub spec fn Lanes.are_below(self, lane_count: Int) -> Bool {
  @low <= lane_count and every lane in @high { lane < lane_count }
}

pub spec fn Lanes.root_of(self, lane: Int) -> Int? {
  if lane < @low { lane } else { @low + try @high.find(lane) }
}

pub fn Lanes.count(self) -> Int { @low + @high.size }

pub fn Lanes.lane_of(self, root: Int) -> Int {
  proved require 0 <= root < @count()
  claim @root_of(result) == root

  if root < @low { root } else { @high[root - @low] }
}

// How many of the stored lanes are below this one. If it's stored itself, that's its root.
pub inline fn Lanes.count_below(self, lane: Int) -> Int {
  proved require lane >= 0
  claim @is_count_below(result, lane)

  if lane < @low { lane } else { @low + @high.partition_point(stored => stored < lane) }
}

pub spec fn Lanes.is_count_below(self, count: Int, lane: Int) -> Bool {
  0 <= count <= @count()
    and (count == 0 or @lane_of(count - 1) < lane)
    and (count == @count() or lane <= @lane_of(count))
}

// Whether a lane is stored. `below` of the stored ones are lower.
pub inline fn Lanes.has(self, lane: Int, below: Int) -> Bool {
  proved require lane >= 0 and @is_count_below(below, lane)
  claim @root_of(lane) == if result { below } else { none }

  below < @low or @high.get(below - @low) == lane
}

// Returns the lane's root, or none if it isn't stored.
pub inline fn Lanes.find(self, lane: Int) -> Int? {
  proved require lane >= 0
  claim result == @root_of(lane)

  below = @count_below(lane)
  if @has(lane, below) { below } else { none }
}
