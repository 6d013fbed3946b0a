import random

fn span(first: ChangeSlot, last: ChangeSlot) -> Span { Span { first, last } }

fn Breaks.picture(self, now: ChangeSlot) -> Text {
  @ahead(now).map(is_closed => if is_closed { "#" } else { "-" }).join("")
}

test "breaks reach as far as the last one's end" {
  booked = Breaks().plus(1, span(3, 4)).plus(2, span(7, 7))
  expect booked.picture(2) == "-##--#" and booked.picture(7) == "#" and booked.picture(8) == ""
  expect booked.minus(3, span(5, 9))?.picture(3) == "##"
  expect booked.minus(3, span(5, 6)) is none and booked.minus(9, span(9, 20)) is none
}

test "breaks that touch or overlap are one, and are counted from the slot that it is" {
  booked = Breaks().plus(0, span(1, 2)).plus(0, span(5, 6)).plus(0, span(6, 7)).plus(0, span(8, 9))
  expect first_as_long(booked.ahead(0), 0, 2) == span(1, 2)
  expect first_as_long(booked.ahead(2), 2, 2) == span(5, 9)
  expect first_as_long(booked.ahead(6), 6, 4) == span(6, 9)
  expect first_as_long(booked.ahead(6), 6, 5) is none
}

test "booking and cancelling add slots to a set and take them out" (seed: u64) {
  var rng = random.new(seed), booked = Breaks(), slots = Set<Int>()
  for now in 0..30 {
    first = now + rng.below(12)
    named = span(first, first + rng.below(4))
    if rng.below(2) == 0 {
      booked = booked.plus(now, named)
      for slot in named.first..=named.last { slots.add(slot) }
    } else {
      count = slots.size
      slots.retain(slot => not (named.first <= slot <= named.last))
      left = booked.minus(now, named)
      expect (left is none) == (slots.size == count)
      booked = left else booked
    }

    for slot in now..now + 20 { expect booked.covers(slot) == slots.has(slot) }
    expect booked.ahead(now).is_empty() == slots.all(slot => slot < now)
  }
}
