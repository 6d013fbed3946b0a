// The visits that are printed between the changes add up to the yard's history.
part of main

spec fn timeline_lines(
  timeline: Timeline,
  booked: Breaks,
  start: Int,
  end: Int,
  names: [Text],
) -> [u8] {
  decreases end - start

  if end <= start { return [] }
  timeline_lines(timeline, booked, start, end - 1, names)
    + visit_line(end - 1, timeline.owner(end - 1), booked.has(end - 1), names)
}

proof fn history_goes_on(yard: Yard, now: Int, end: Int, names: [Text]) {
  require yard.schedule.timeline.start <= now <= end
  claim history_lines(yard, 0, end, names)
    == history_lines(yard, 0, now, names)
      + timeline_lines(yard.schedule.timeline, yard.breaks, now, end, names)
  decreases end

  if end > now { history_goes_on(yard, now, end - 1, names) }
}

proof fn history_is_unchanged(before: Yard, after: Yard, now: Int, names: [Text]) {
  require every slot in 0..now {
    after.owner(slot) == before.owner(slot) and after.breaks.has(slot) == before.breaks.has(slot)
  }

  claim history_lines(after, 0, now, names) == history_lines(before, 0, now, names)
  decreases now

  if now > 0 { history_is_unchanged(before, after, now - 1, names) }
}
