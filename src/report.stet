// Words a schedule or a refusal for people. Each text ends with a newline.
import unicode
import ./breaks { Breaks, Span }
import ./input { spare_name }
import ./planner { Method, Refusal }
import ./rotation { SpareRun }
import ./schedule { Schedule }
import ./task { Gap, Slot, TaskId }
import ./timeline { Route }
import ./yard { Arrival, Booking, GapChange, Yard }

// No task can have this as its name, since it would begin a comment.
pub const break_name = "#break"

// A longer rotation isn't spelled out slot by slot. Its table still says all that it does.
const longest_order = 100

// A longer name sticks out of its column, so that it doesn't add to every other row.
const widest_name_column = 40

pub fn opening(yard: Yard, how: Method, names: [Text]) -> Text {
  "slot 0: {yard.schedule.tasks.size.with_noun("task")} admitted, {method(how)}\n"
    + rotation_lines(yard, names)
}

pub fn refused_opening(count: Size, refusal: Refusal) -> Text {
  "slot 0: {count.with_noun("task")} refused, {reason(refusal)}\n"
}

// The yard is as it stands after the arrival.
pub fn arrival(now: Slot, name: Str, gap: Gap, answer: Arrival, yard: Yard, names: [Text]) -> Text {
  placement(now, name, gap, "admitted", answer, yard, names)
}

// The yard is as it stands after the change.
pub fn gap_change(
  now: Slot,
  name: Str,
  gap: Gap,
  answer: GapChange,
  yard: Yard,
  names: [Text],
) -> Text {
  match answer {
    :same_slots => "{arrival_heading(now, name, gap)} changed, in the same slots\n"
    :placed(placed) => placement(now, name, gap, "changed", placed, yard, names)
    :absent => absence(now, name)
  }
}

fn placement(
  now: Slot,
  name: Str,
  gap: Gap,
  verb: Str,
  answer: Arrival,
  yard: Yard,
  names: [Text],
) -> Text {
  (heading, routes) = (arrival_heading(now, name, gap), yard.schedule.routes)
  match answer {
    :took_spare => "{heading} {verb}, in spare slots: {route_text(routes[routes.size - 1])}\n"
    :replanned(how) => "{heading} {verb}, {method(how)}\n" + rotation_lines(yard, names)
    :refused(refusal) => refused_arrival(now, name, gap, refusal)
    :already_there => repeated_arrival(now, name, gap)
  }
}

fn route_text(route: Route) -> Text {
  once = if route.lead_in.is_empty() { "" } else { "once in {slot_list(route.lead_in)}, then " }
  noun = if route.visits.size == 1 { "slot" } else { "slots" }
  "{once}every {route.period} from {noun} {slot_list(route.visits)}"
}

pub fn refused_arrival(now: Slot, name: Str, gap: Gap, refusal: Refusal) -> Text {
  "{arrival_heading(now, name, gap)} refused, {reason(refusal)}\n"
}

pub fn repeated_arrival(now: Slot, name: Str, gap: Gap) -> Text {
  "{arrival_heading(now, name, gap)} refused, since it's already in the yard\n"
}

fn arrival_heading(now: Slot, name: Str, gap: Gap) -> Text { "slot {now}: {name} (gap {gap})" }

pub fn departure(now: Slot, name: Str, was_there: Bool, schedule: Schedule) -> Text {
  if not was_there { return absence(now, name) }
  "slot {now}: {name} left, which makes {spare_share(schedule)}\n"
}

fn absence(now: Slot, name: Str) -> Text {
  "slot {now}: {name} wasn't in the yard, so nothing changes\n"
}

// The yard is as it stands after the booking.
pub fn booking(now: Slot, span: Span, answer: Booking, yard: Yard, names: [Text]) -> Text {
  heading = break_heading(now, span)
  match answer {
    :took_spare => "{heading} granted, in spare slots\n"
    :replanned => "{heading} granted, {method(:around_breaks)}\n" + rotation_lines(yard, names)
    :refused(refusal) => refused_break(now, span, refusal)
  }
}

pub fn refused_break(now: Slot, span: Span, refusal: Refusal) -> Text {
  "{break_heading(now, span)} refused, {reason(refusal)}\n"
}

pub fn cancellation(now: Slot, span: Span, was_booked: Bool) -> Text {
  if not was_booked {
    return "slot {now}: no break in {span_text(span)}, so nothing changes\n"
  }

  "{break_heading(now, span)} cancelled\n"
}

fn break_heading(now: Slot, span: Span) -> Text { "slot {now}: break {span_text(span)}" }

pub fn closing(yard: Yard, names: [Text]) -> Text {
  "in the end: {yard.schedule.tasks.size.with_noun("task")}\n" + rotation_lines(yard, names)
}

fn method(how: Method) -> Text {
  match how {
    :doubling(base) => "by rounding gaps down to {base}, {2 * base}, {4 * base}, ..."
    :search => "by search"
    :around_breaks => "in a new plan"
  }
}

fn reason(refusal: Refusal) -> Text {
  why = match refusal {
    :overloaded(percent) => "the set needs more than all the slots (about {percent.to_fixed(1)}%)"
    :no_rotation(gaps) => "no rotation can serve gaps of {gaps.map(gap => "{gap}").join(", ")}"
    :cannot_span(gap, span) => "a gap of {gap} can't span the break in slots {span_text(span)}"
    :no_changeover =>
      "starting from this slot, every order of visits leaves a task waiting too long"
    :out_of_effort => "rounding found no plan, and the search ran out of effort"
  }

  "{refusal.verdict().name}: {why}"
}

fn span_text(span: Span) -> Text { "{span.first}-{span.last}" }

pub fn name_of(visit: TaskId?, slot: Slot, booked: Breaks, names: [Text]) -> Str {
  if visit is some(id) { names[id] } else if booked.covers(slot) { break_name } else { spare_name }
}

fn rotation_lines(yard: Yard, names: [Text]) -> Text {
  schedule = yard.schedule
  timeline = schedule.timeline
  start = timeline.rotation_start()
  length = schedule.length()
  var text = ""
  if not timeline.lead_in.is_empty() {
    visits = slot_names(yard, timeline.start, timeline.lead_in.size, names)
    text.add("  lead-in from slot {timeline.start}: {visits}\n")
  }

  text.add("  rotation from slot {start}: {spare_share(schedule)}\n")
  if length <= longest_order {
    text.add("  order: {slot_names(yard, start, length, names)}\n")
  }

  var rows: List<Row> = [Row { name: "task", gap: "gap", period: "every", slots: "from slots" }]
  for index, task in schedule.tasks {
    route = schedule.routes[index]
    slots = slot_list(route.visits)
    rows.push(Row { name: names[task.id], gap: "{task.gap}", period: "{route.period}", slots })
  }

  rows.append(spare_rows(timeline.rotation.spare_runs(start)))
  text + table_lines(rows)
}

fn slot_names(yard: Yard, from: Slot, count: Size, names: [Text]) -> Text {
  List
    .filled_by(count, offset => {
      name_of(yard.schedule.timeline.visit_at(from + offset), from + offset, yard.breaks, names)
    })
    .join(" ")
}

data Row { name: Text, gap: Text = "", period: Text, slots: Text }

fn table_lines(rows: [Row]) -> Text {
  var name_width = 0, gap_width = 0, period_width = 0
  for row in rows {
    name_width = max(name_width, min(unicode.display_width(row.name), widest_name_column))
    gap_width = max(gap_width, row.gap.size)
    period_width = max(period_width, row.period.size)
  }

  var text = ""
  for row in rows {
    text.add("  {unicode.pad_end(row.name, name_width)}  {row.gap.pad_start(gap_width)}")
    text.add("  {row.period.pad_start(period_width)}  {row.slots}\n")
  }

  text
}

fn spare_share(schedule: Schedule) -> Text {
  "{schedule.spare_count()} of every {schedule.length()} slots spare"
}

fn slot_list(slots: [Slot]) -> Text { slots.map(slot => "{slot}").join(" ") }

// There's a row for each period, in which slots that follow each other are written as 4-7.
fn spare_rows(take runs: List<SpareRun>) -> List<Row> {
  runs.sort_by(run => (run.period, run.first))
  runs.chunks_by(run => run.period).map(same_period => {
    var spans = List<(Slot, Slot)>()
    for run in same_period {
      last = run.first + run.count - 1
      if edit spans.last() is some(span) and span.1 + 1 == run.first {
        span.1 = last
      } else {
        spans.push((run.first, last))
      }
    }

    cells = spans.map(((first, last)) => if first == last { "{first}" } else { "{first}-{last}" })
    Row { name: spare_name, period: "{same_period[0].period}", slots: cells.join(" ") }
  })
}
