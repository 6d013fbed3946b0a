// A sound plan is laid out as a timeline that has its visits and no others.
part of schedule

// The visits that have been laid out: all of the first `done` routes', and `extra` of the next
// one's.
spec fn is_done(index: Int, at: Int, done: Int, extra: Int) -> Bool {
  index < done or (index == done and at < extra)
}

spec fn is_lead_in(lead_in: [TaskId?], tasks: [Task], plan: Plan, done: Int, extra: Int) -> Bool {
  lead_in.size == plan.rotation_start - plan.start
    and plan.routes.size == tasks.size
    and (every index, route in plan.routes {
      every at, slot in route.lead_in {
        not is_done(index, at, done, extra)
          or (plan.start <= slot < plan.rotation_start
            and lead_in[slot - plan.start] == tasks[index].id)
      }
    })
    and every offset, visit in lead_in {
      visit is none or any index, route in plan.routes {
        visit == tasks[index].id and route.lead_in.has(plan.start + offset)
      }
    }
}

spec fn is_beat_of(beat: Beat, task: Task, route: Route, first: Int) -> Bool {
  beat.task == task.id and beat.period == route.period and beat.first == first
}

spec fn are_beats(beats: [Beat], tasks: [Task], routes: [Route], done: Int, extra: Int) -> Bool {
  routes.size == tasks.size
    and (every index, route in routes {
      every at, first in route.visits {
        not is_done(index, at, done, extra)
          or any beat in beats { is_beat_of(beat, tasks[index], route, first) }
      }
    })
    and every beat in beats {
      any index, route in routes {
        any at, first in route.visits {
          is_done(index, at, done, extra) and is_beat_of(beat, tasks[index], route, first)
        }
      }
    }
}

spec fn never_meet(beats: [Beat]) -> Bool {
  every at, beat in beats {
    every other in beats[..at] { not meet(other.first, other.period, beat.first, beat.period) }
  }
}

proof fn one_more_beat(beats: [Beat], tasks: [Task], plan: Plan, index: Int, at: Int) {
  require plan.is_sound(tasks), 0 <= index < tasks.size, 0 <= at < plan.routes[index].visits.size
  require are_beats(beats, tasks, plan.routes, index, at), never_meet(beats)

  spec route = plan.routes[index]
  spec beat = Beat { task: tasks[index].id, first: route.visits[at], period: route.period }
  claim are_beats(beats + [beat], tasks, plan.routes, index, at + 1) and never_meet(beats + [beat])

  prove every done in 0..index { plan.routes[done].avoids(route) }
}

// Tasks that have a schedule aren't at a dead end, and so don't need more than all the slots.
pub proof fn scheduled_is_possible(schedule: Schedule) {
  spec (tasks, now) = (schedule.tasks, schedule.timeline.start)
  claim not deadlines.is_impossible(tasks, now) and not load.needs_more_than_all(gaps_of(tasks))

  (gaps, within) = (gaps_of(tasks), position_of(tasks, now))
  carrying_on_is_possible(schedule, Breaks(), tasks, none, now)
  if load.needs_more_than_all(gaps) { deadlines.overloaded_is_dead_end(gaps, within) }
}
