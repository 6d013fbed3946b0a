// Packing loses nothing, so two positions with the same words are the same.
part of positions

spec fn fits_a_word(field: Field) -> Bool {
  1 <= field.bits <= 63 and field.shift + field.bits <= 64
}

spec fn are_apart(fields: [Field], width: Int) -> Bool {
  every at, field in fields {
    field.word < width and fits_a_word(field) and every earlier in fields[..at] {
      earlier.word < field.word
        or (earlier.word == field.word and earlier.shift + earlier.bits <= field.shift)
    }
  }
}

spec fn is_layout(fields: [Field], gaps: [Gap], width: Int) -> Bool {
  fields.size == gaps.size
    and are_apart(fields, width)
    and every index, field in fields { gaps[index] < 1 << field.bits }
}

spec fn counter_in(word: u64, field: Field) -> Int {
  opaque

  if fits_a_word(field) { Int((word >> field.shift) & ((u64(1) << field.bits) - 1)) } else { 0 }
}

spec fn is_clear_from(word: u64, field: Field) -> Bool {
  fits_a_word(field) and word >> field.shift == 0
}

spec fn is_packed(words: [u64], start: Int, fields: [Field], counters: [Int]) -> Bool {
  counters.size == fields.size and every index, field in fields {
    0 <= start + field.word < words.size
      and counter_in(words[start + field.word], field) == counters[index]
  }
}

// The field has its value, the fields below it are as they were, and those above it are clear.
spec fn is_written(before: u64, after: u64, field: Field, value: u64, other: Field) -> Bool {
  counter_in(after, field) == value
    and (other.shift + other.bits > field.shift
      or counter_in(after, other) == counter_in(before, other))
    and (field.shift + field.bits > other.shift or is_clear_from(after, other))
}

proof fn writing_keeps_others(word: u64, field: Field, value: u64, other: Field) {
  require is_clear_from(word, field), fits_a_word(other), value < u64(1) << field.bits
  claim is_written(word, word | (value <<% field.shift), field, value, other)

  after = word | (value <<% field.shift)
  prove (after >> field.shift) & ((u64(1) << field.bits) - 1) == value by bits
  prove if other.shift + other.bits <= field.shift {
    (after >> other.shift) & ((u64(1) << other.bits) - 1)
      == (word >> other.shift) & ((u64(1) << other.bits) - 1)
  } by bits
}
