// The positions that a search has seen. A position has a counter for each task, from 1 to its gap.
// Each is packed into a few words of one list, so adding one needs no allocation of its own.
import ./task { Gap }

const initial_slots = 64

// The table has open addressing and is at most half full. It holds 0, or a position's number + 1.
pub type Positions {
  fields: List<Field>,
  width: Size,
  words: List<u64>,
  table: List<Size>,
  pub readonly size: Size = 0,
}

// Where a counter is kept. None crosses from one word to the next.
data Field { word: Size, shift: Size }

pub fn Positions.new(gaps: [Gap]) -> Positions {
  var fields = List<Field>(), word = 0, shift = 0
  for gap in gaps {
    bits = u64(gap).bit_width()
    if shift + bits > 64 { (word, shift) = (word + 1, 0) }
    fields.push(Field { word, shift })
    shift += bits
  }

  Positions { fields, width: word + 1, words: [], table: List.filled(initial_slots, 0) }
}

// Returns a position's number. They count up from 0, so a new position gets the old size.
pub fn Positions.number_of(edit self, counters: [Int]) -> Size {
  require counters.size == @fields.size

  // The position is packed where it would be kept, and dropped again if it isn't new.
  end = @words.size
  @words.grow_by(@width, 0)
  for index, field in @fields {
    @words[end + field.word] |= u64(counters[index]) << field.shift
  }

  slot = @find_slot(@size)
  if @table[slot] != 0 {
    @words.truncate(end)
    return @table[slot] - 1
  }

  @size += 1
  @table[slot] = @size
  if 2 * @size > @table.size { @grow() }
  @size - 1
}

fn Positions.packed(self, number: Size) -> [u64] { @words[number * @width..(number + 1) * @width] }

// Returns the slot of an equal position, or else the empty one where this one belongs.
fn Positions.find_slot(self, number: Size) -> Size {
  position = @packed(number)
  mask = @table.size - 1
  var slot = Int(hash(position) & u64(mask))
  while @table[slot] != 0 and @packed(@table[slot] - 1) != position { slot = (slot + 1) & mask }
  slot
}

fn Positions.grow(edit self) {
  @table = List.filled(2 * @table.size, 0)
  for number in 0..@size { @table[@find_slot(number)] = number + 1 }
}

// The factor is odd, with its bits well mixed. Folding the product lets high bits reach low ones.
fn hash(words: [u64]) -> u64 {
  factor: u64 = 0xd6e8_feb8_6659_fd93
  var mixed: u64 = 0
  for word in words {
    mixed = ((mixed ^ word) *% factor) ^ (mixed ^ word).mul_high(factor)
  }

  mixed
}
