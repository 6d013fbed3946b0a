test "positions are numbered as a plain list would number them" (gaps: List<Gap>, drawn: List<u8>) {
  var positions = Positions.new(gaps), plain = List<List<Int>>()
  for bits in drawn + drawn {
    counters =
      List.filled_by(gaps.size, at => if (bits >> (at % 8)) & 1 == 1 { gaps[at] } else { 1 })
    plain.push_unique(counters)
    expect positions.number_of(counters) == plain.find(counters)
    expect positions.size == plain.size
  }
}

test "numbers survive as the table grows" {
  var positions = Positions.new([task.max_number, 100, task.max_number])
  for _ in 0..2 {
    for n in 0..5000 {
      expect positions.number_of([task.max_number, n % 100 + 1, n / 100 + 1]) == n
    }
  }
}
