// Words a schedule or a refusal for people. Each text ends with a newline.
import unicode
import ./breaks { Breaks, Span }
import ./changes { Amendment, Objection, Outcome }
import ./input { Event, spare_name }
import ./planner { Method, Refusal }
import ./rotation { SpareRun }
import ./schedule { Schedule }
import ./task { Slot, TaskId }
import ./timeline { Route }
import ./yard { Yard }

// No task can have this as its name, since it would begin a comment.
pub const break_name = "#break"

// A longer rotation isn't spelled out slot by slot. Its table still says all that it does.
const longest_order = 100

// A longer name sticks out of its column, so that it doesn't add to every other row.
const widest_name_column = 40

pub fn opening(yard: Yard, how: Method, names: [Text]) -> Text {
  "slot 0: {yard.schedule.tasks.size.with_noun("task")} admitted, {method(how)}\n"
    + rotation_lines(yard, names)
}

pub fn refused_opening(count: Size, refusal: Refusal) -> Text {
  "slot 0: {count.with_noun("task")} refused, {reason(refusal)}\n"
}

// The yard is as it stands after the change.
pub fn change(event: Event, outcome: Outcome, yard: Yard, names: [Text]) -> Text {
  proved require event.is_valid(names.size)

  match outcome {
    :amended(how) => "{heading(event, names)} {verb(event)}{amendment(how, yard.schedule)}\n"
    :replanned(how) =>
      "{heading(event, names)} {verb(event)}, {method(how)}\n" + rotation_lines(yard, names)
    :refused(objection) => refused_change(event, objection, names)
    :no_such_task(id) => "slot {event.slot}: {names[id]} wasn't in the yard, so nothing changes\n"
    :no_such_break(span) => "slot {event.slot}: no break in {span_text(span)}, so nothing changes\n"
  }
}

pub fn refused_change(event: Event, objection: Objection, names: [Text]) -> Text {
  proved require event.is_valid(names.size)

  why = match objection {
    :already_there => "since it's already in the yard"
    :no_room(refusal) => reason(refusal)
  }

  "{heading(event, names)} refused, {why}\n"
}

fn heading(event: Event, names: [Text]) -> Text {
  proved require event.is_valid(names.size)

  match event.change {
    :arrive(id, gap) | :change_gap(id, gap) => "slot {event.slot}: {names[id]} (gap {gap})"
    :leave(id) => "slot {event.slot}: {names[id]}"
    :book(span) | :cancel(span) => "slot {event.slot}: break {span_text(span)}"
  }
}

fn verb(event: Event) -> Str {
  match event.change {
    :arrive(_, _) => "admitted"
    :leave(_) => "left"
    :change_gap(_, _) => "changed"
    :book(_) => "granted"
    :cancel(_) => "cancelled"
  }
}

// The rest of the line, after its verb.
fn amendment(how: Amendment, schedule: Schedule) -> Text {
  match how {
    :freed_slots => ", which makes {spare_share(schedule)}"
    :kept_slots => ", in the same slots"
    :took_spare_slots => ", in spare slots: {route_text(schedule.routes[schedule.routes.size - 1])}"
    :break_in_spare_slots => ", in spare slots"
    :cancelled_break => ""
  }
}

fn route_text(route: Route) -> Text {
  once = if route.lead_in.is_empty() { "" } else { "once in {slot_list(route.lead_in)}, then " }
  noun = if route.visits.size == 1 { "slot" } else { "slots" }
  "{once}every {route.period} from {noun} {slot_list(route.visits)}"
}

pub fn closing(yard: Yard, names: [Text]) -> Text {
  "in the end: {yard.schedule.tasks.size.with_noun("task")}\n" + rotation_lines(yard, names)
}

fn method(how: Method) -> Text {
  match how {
    :doubling(base) => "by rounding gaps down to {base}, {2 * base}, {4 * base}, ..."
    :search => "by search"
    :around_breaks => "in a new plan"
  }
}

fn reason(refusal: Refusal) -> Text {
  why = match refusal {
    :overloaded(percent) => "the set needs more than all the slots (about {percent.to_fixed(1)}%)"
    :no_rotation(gaps) => "no rotation can serve gaps of {gaps.map(gap => "{gap}").join(", ")}"
    :cannot_span(gap, span) => "a gap of {gap} can't span the break in slots {span_text(span)}"
    :no_changeover =>
      "starting from this slot, every order of visits leaves a task waiting too long"
    :out_of_effort => "rounding found no plan, and the search ran out of effort"
  }

  "{refusal.verdict().name}: {why}"
}

fn span_text(span: Span) -> Text { "{span.first}-{span.last}" }

pub fn name_of(visit: TaskId?, slot: Slot, booked: Breaks, names: [Text]) -> Str {
  if visit is some(id) { names[id] } else if booked.covers(slot) { break_name } else { spare_name }
}

fn rotation_lines(yard: Yard, names: [Text]) -> Text {
  schedule = yard.schedule
  timeline = schedule.timeline
  start = timeline.rotation_start()
  length = schedule.length()
  var text = ""
  if not timeline.lead_in.is_empty() {
    visits = slot_names(yard, timeline.start, timeline.lead_in.size, names)
    text.add("  lead-in from slot {timeline.start}: {visits}\n")
  }

  text.add("  rotation from slot {start}: {spare_share(schedule)}\n")
  if length <= longest_order {
    text.add("  order: {slot_names(yard, start, length, names)}\n")
  }

  var rows: List<Row> = [Row { name: "task", gap: "gap", period: "every", slots: "from slots" }]
  for index, task in schedule.tasks {
    route = schedule.routes[index]
    slots = slot_list(route.visits)
    rows.push(Row { name: names[task.id], gap: "{task.gap}", period: "{route.period}", slots })
  }

  rows.append(spare_rows(timeline.rotation.spare_runs(start)))
  text + table_lines(rows)
}

fn slot_names(yard: Yard, from: Slot, count: Size, names: [Text]) -> Text {
  List
    .filled_by(count, offset => {
      name_of(yard.schedule.timeline.visit_at(from + offset), from + offset, yard.breaks, names)
    })
    .join(" ")
}

data Row { name: Text, gap: Text = "", period: Text, slots: Text }

fn table_lines(rows: [Row]) -> Text {
  var name_width = 0, gap_width = 0, period_width = 0
  for row in rows {
    name_width = max(name_width, min(unicode.display_width(row.name), widest_name_column))
    gap_width = max(gap_width, row.gap.size)
    period_width = max(period_width, row.period.size)
  }

  var text = ""
  for row in rows {
    text.add("  {unicode.pad_end(row.name, name_width)}  {row.gap.pad_start(gap_width)}")
    text.add("  {row.period.pad_start(period_width)}  {row.slots}\n")
  }

  text
}

fn spare_share(schedule: Schedule) -> Text {
  "{schedule.spare_count()} of every {schedule.length()} slots spare"
}

fn slot_list(slots: [Slot]) -> Text { slots.map(slot => "{slot}").join(" ") }

// There's a row for each period, in which slots that follow each other are written as 4-7.
fn spare_rows(take runs: List<SpareRun>) -> List<Row> {
  runs.sort_by(run => (run.period, run.first))
  runs.chunks_by(run => run.period).map(same_period => {
    var spans = List<(Slot, Slot)>()
    for run in same_period {
      last = run.first + run.count - 1
      if edit spans.last() is some(span) and span.1 + 1 == run.first {
        span.1 = last
      } else {
        spans.push((run.first, last))
      }
    }

    cells = spans.map(((first, last)) => if first == last { "{first}" } else { "{first}-{last}" })
    Row { name: spare_name, period: "{same_period[0].period}", slots: cells.join(" ") }
  })
}
