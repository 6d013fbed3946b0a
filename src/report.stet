// Words a schedule or a refusal for people. Each text ends with a newline.
import unicode
import ./input { spare_name }
import ./planner { Method, Planned, Refusal }
import ./rotation { SpareRun }
import ./schedule { Schedule }
import ./task { Slot, TaskId }

// A longer rotation isn't spelled out slot by slot. Its table still says all that it does.
const longest_order = 100

pub fn opening(planned: Planned, names: [Text]) -> Text {
  count = planned.schedule.tasks.size.with_noun("task")
  "slot 0: {count} admitted, {method(planned.method)}\n" + rotation_lines(planned.schedule, names)
}

pub fn refused_opening(count: Size, refusal: Refusal) -> Text {
  "slot 0: {count.with_noun("task")} refused, {reason(refusal)}\n"
}

fn method(how: Method) -> Text {
  match how {
    :doubling(base) => "by rounding gaps down to {base}, {2 * base}, {4 * base}, ..."
    :search => "by search"
  }
}

fn reason(refusal: Refusal) -> Text {
  why = match refusal {
    :overloaded(percent) => "the set needs more than all the slots (about {percent.to_fixed(1)}%)"
    :no_rotation(gaps) => "no rotation can serve gaps of {gaps.map(gap => "{gap}").join(", ")}"
    :no_changeover =>
      "starting from this slot, every order of visits leaves a task waiting too long"
    :out_of_effort => "no doubling family would do, and the search ran out of effort"
  }

  "{refusal.verdict().name}: {why}"
}

pub fn name_of(visit: TaskId?, names: [Text]) -> Str {
  if visit is some(id) { names[id] } else { spare_name }
}

fn rotation_lines(schedule: Schedule, names: [Text]) -> Text {
  timeline = schedule.timeline
  start = timeline.rotation_start()
  length = schedule.length()
  var text = "  rotation from slot {start}: {spare_share(schedule)}\n"
  if length <= longest_order {
    order = List.filled_by(length, offset => name_of(timeline.visit_at(start + offset), names))
    text.add("  order: {order.join(" ")}\n")
  }

  var rows: List<List<Text>> = [["task", "gap", "every", "from slots"]]
  for index, task in schedule.tasks {
    route = schedule.routes[index]
    rows.push([names[task.id], "{task.gap}", "{route.period}", slot_list(route.visits)])
  }

  rows.append(spare_rows(timeline.rotation.spare_runs(start)))
  for line in unicode.format_table(rows, [:left, :right, :right]).lines() { text.add("  {line}\n") }
  text
}

fn spare_share(schedule: Schedule) -> Text {
  "{schedule.spare_count()} of every {schedule.length()} slots spare"
}

fn slot_list(slots: [Slot]) -> Text { slots.map(slot => "{slot}").join(" ") }

// There's a row for each period, in which slots that follow each other are written as 4-7.
fn spare_rows(take runs: List<SpareRun>) -> List<List<Text>> {
  runs.sort_by(run => (run.period, run.first))
  runs.chunks_by(run => run.period).map(same_period => {
    var spans = List<(Slot, Slot)>()
    for run in same_period {
      last = run.first + run.count - 1
      if edit spans.last() is some(span) and span.1 + 1 == run.first {
        span.1 = last
      } else {
        spans.push((run.first, last))
      }
    }

    cells = spans.map(((first, last)) => if first == last { "{first}" } else { "{first}-{last}" })
    [spare_name, "", "{same_period[0].period}", cells.join(" ")]
  })
}
