// A timeline that's safe for all of its tasks. The only way to get one is to have a plan checked.
import ./rotation { Beat, Rotation }
import ./task { Gap, Slot, Task, TaskId }
import ./timeline { Route, Timeline }

// What a planner proposes, with a route for each task. The lead-in runs from `start` until
// rotation_start. `origin` is where the rotation's rounds are counted from, which is before
// rotation_start if the rotation is already running.
pub data Plan {
  start: Slot,
  rotation_start: Slot,
  origin: Slot,
  lane_count: Gap,
  routes: List<Route>,
}

// The plan for a rotation that begins at once.
pub fn Plan.at_once(start: Slot, lane_count: Gap, take routes: List<Route>) -> Plan {
  Plan { start, rotation_start: start, origin: start, lane_count, routes }
}

pub type Schedule {
  pub readonly timeline: Timeline,
  pub readonly tasks: List<Task>,
  pub readonly routes: List<Route>,
}
  // No task ever waits beyond its gap.
  claim every task in @tasks { @timeline.serves(task) }

// Panics if the plan isn't safe, since that can only be a planner's bug.
pub fn Schedule.checked(take tasks: List<Task>, take plan: Plan) -> Schedule {
  require tasks.size == plan.routes.size
  claim result.tasks == old tasks and result.timeline.start == old plan.start

  timeline = lay_out(tasks, plan)
  for index, task in tasks {
    if not timeline.keeps(task, plan.routes[index]) { panic("a plan would leave a task waiting") }
  }

  Schedule { timeline, tasks, routes: take plan.routes }
}

fn lay_out(tasks: [Task], plan: Plan) -> Timeline {
  claim result.start == plan.start

  var lead_in = List<TaskId?>(), beats = List<Beat>()
  lead_in.grow_to(plan.rotation_start - plan.start, none)
  for index, route in plan.routes {
    id = tasks[index].id
    for slot in route.lead_in { lead_in[slot - plan.start] = id }
    for first in route.visits { beats.push(Beat { task: id, first, period: route.period }) }
  }

  rotation = Rotation.new(plan.origin, plan.lane_count, beats)
  Timeline { start: plan.start, lead_in, rotation }
}

// The number of slots after which the whole rotation repeats.
pub fn Schedule.length(self) -> Gap {
  var length = @timeline.rotation.lane_count
  for route in @routes { length = max(length, route.period) }
  length
}

// How many of the slots in one length of the rotation are spare.
pub fn Schedule.spare_count(self) -> Int {
  length = @length()
  length - @routes.sum(route => route.visits.size * (length / route.period))
}
