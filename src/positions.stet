// The positions that a search has seen. A position has a counter for each task, from 1 to its gap.
// Each is packed into a few words of one list, so adding one needs no allocation of its own.
part proofs/positions

import ./task { Gap }

const initial_slots = 64

// `known` has the positions in the order of their numbers. Only the proofs use it, and `gaps`.
pub type Positions {
  fields: List<Field>,
  store: Store,
  pub readonly size: Size = 0,
  pub readonly gaps: ProofOnly<List<Gap>>,
  pub readonly known: ProofOnly<List<List<Int>>> = proof_only([]),
}
  claim @known.size == @size and @store.words.size == @size * @store.width
  claim is_layout(@fields, @gaps, @store.width)
  claim @store.width > 0
    and @store.table.size > 0
    and every entry in @store.table { entry <= @size }
  claim every number, counters in @known {
    is_packed(@store.words, number * @store.width, @fields, counters)
  }

// Where a counter is kept. None crosses from one word to the next.
data Field { word: Size, shift: Size, bits: Size }

// Each position takes `width` words. The table has open addressing and is at most half full. It
// holds 0, or a position's number + 1.
type Store { width: Size, words: List<u64> = [], table: List<Size> }

pub fn Positions.new(gaps: [Gap]) -> Positions {
  claim result.size == 0 and result.gaps == gaps

  var fields = List<Field>(), word = 0, shift = 0
  for index, gap in gaps {
    invariant 0 <= word and 0 <= shift <= 64 and is_layout(fields, gaps[..index], word + 1)
    invariant every field in fields { field.word < word or field.shift + field.bits <= shift }

    bits = u64(gap).bit_width()
    if shift + bits > 64 { (word, shift) = (word + 1, 0) }
    fields.push(Field { word, shift, bits })
    shift += bits
  }

  store = Store { width: word + 1, table: List.filled(initial_slots, 0) }
  Positions { fields, store, gaps: proof_only(gaps) }
}

// Returns a position's number. They count up from 0, so a new position gets the old size.
pub fn Positions.number_of(edit self, counters: [Int]) -> Size {
  require counters.size == @fields.size
  proved require every index, gap in @gaps { 0 <= counters[index] <= gap }

  // One position is never taken for another.
  claim result <= old @size and result < @size and @known[result] == counters
  claim @known == if result == old @size { old @known + [counters] } else { old @known }
  claim @gaps == old @gaps
  claim never panics

  // The position is packed where it would be kept, and dropped again if it isn't new.
  end = @store.words.size
  @store.words.grow_by(@store.width, 0)
  pack(edit @store.words[end..], @fields, counters)

  prove every number, known in @known {
    is_packed(@store.words, number * @store.width, @fields, known)
  }

  slot = @store.find_slot(@size)
  if @store.table[slot] != 0 {
    @store.words.truncate(end)
    return @store.table[slot] - 1
  }

  @size += 1
  @known = proof_only(@known + [counters])
  @store.table[slot] = @size
  if 2 * @size > @store.table.size { @store.grow(@size) }
  @size - 1
}

inline fn pack(edit words: [u64], fields: [Field], counters: [Int]) {
  proved require are_apart(fields, words.size) and counters.size == fields.size
  proved require every index, field in fields { 0 <= counters[index] < 1 << field.bits }
  proved require every word in words { word == 0 }
  claim is_packed(words, 0, fields, counters)

  for index, field in fields {
    invariant every at in 0..index {
      counter_in(words[fields[at].word], fields[at]) == counters[at]
    }

    invariant every at in index..fields.size { is_clear_from(words[fields[at].word], fields[at]) }

    spec before = words[field.word]
    words[field.word] |= u64(counters[index]) << field.shift
    prove every other in fields {
      is_written(before, words[field.word], field, u64(counters[index]), other)
    } by {
      writing_keeps_others(before, field, u64(counters[index]), other)
    }
  }
}

// The words of this many positions are there.
spec fn Store.holds(self, count: Int) -> Bool { count * @width <= @words.size }

fn Store.packed(self, number: Size) -> [u64] {
  proved require @holds(number + 1)

  @words[number * @width..(number + 1) * @width]
}

// Returns the slot of an equal position, or else the empty one where this one belongs.
fn Store.find_slot(self, number: Size) -> Size {
  proved require @table.size > 0 and @holds(number + 1) and every entry in @table { @holds(entry) }
  claim result < @table.size
  claim @table[result] == 0 or @packed(@table[result] - 1) == @packed(number)

  position = @packed(number)
  mask = @table.size - 1
  var slot = Int(hash(position) & u64(mask))
  while @table[slot] != 0 and @packed(@table[slot] - 1) != position { slot = (slot + 1) & mask }
  slot
}

fn Store.grow(edit self, count: Size) {
  proved require @table.size > 0 and @holds(count)
  claim @words == old @words and @width == old @width and @table.size > 0
  claim every entry in @table { entry <= count }

  @table = List.filled(2 * @table.size, 0)
  for number in 0..count { @table[@find_slot(number)] = number + 1 }
}

// The factor is odd, with its bits well mixed. Folding the product lets high bits reach low ones.
fn hash(words: [u64]) -> u64 {
  factor: u64 = 0xd6e8_feb8_6659_fd93
  var mixed: u64 = 0
  for word in words {
    mixed = ((mixed ^ word) *% factor) ^ (mixed ^ word).mul_high(factor)
  }

  mixed
}
