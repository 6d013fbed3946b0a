// Makes a change of any kind to the yard, and says what came of it in terms that suit them all.
import ./breaks { Span }
import ./input { Event }
import ./planner { Method, Refusal }
import ./task { TaskId }
import ./yard { Arrival, Yard }

pub type Outcome =
  | amended(Amendment)  // The rotation goes on, with this difference.
  | replanned(Method)
  | refused(Objection)
  | no_such_task(TaskId)
  | no_such_break(Span)

pub type Amendment =
  | freed_slots
  | kept_slots
  | took_spare_slots  // They're in the last row of the table.
  | break_in_spare_slots
  | cancelled_break

pub type Objection = already_there | no_room(Refusal)

pub fn make(edit yard: Yard, event: Event, effort: Size) -> Outcome {
  proved require event.slot >= yard.schedule.timeline.start and event.is_in_reach()

  now = event.slot
  match event.change {
    :arrive(id, gap) => outcome_of(yard.arrive(now, id, gap, effort))
    :leave(id) => if yard.leave(now, id) { :amended(:freed_slots) } else { :no_such_task(id) }
    :change_gap(id, gap) => match yard.change_gap(now, id, gap, effort) {
      :same_slots => :amended(:kept_slots)
      :placed(arrival) => outcome_of(arrival)
      :absent => :no_such_task(id)
    }
    :book(span) => match yard.book(now, span, effort) {
      :took_spare => :amended(:break_in_spare_slots)
      :replanned => :replanned(:around_breaks)
      :refused(refusal) => :refused(:no_room(refusal))
    }
    :cancel(span) => if yard.cancel(now, span) {
      :amended(:cancelled_break)
    } else {
      :no_such_break(span)
    }
  }
}

fn outcome_of(arrival: Arrival) -> Outcome {
  match arrival {
    :took_spare => :amended(:took_spare_slots)
    :replanned(method) => :replanned(method)
    :refused(refusal) => :refused(:no_room(refusal))
    :already_there => :refused(:already_there)
  }
}
