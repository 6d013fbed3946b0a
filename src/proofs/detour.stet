// A sound detour and a sound plan from its end make a sound plan.
part of detour

spec fn can_join(task: Task, slots: [Slot], onward: Route) -> Bool {
  first = onward.visits.first() else return false
  task.window_start() <= first <= 3 * max_number
    and rise_between(slots + onward.lead_in, task.window_start(), first)
    and keep_pace(task.window_start() - 1, slots + onward.lead_in, first, task.gap)
    and keep_pace(first, onward.visits, first + onward.period, task.gap)
}

spec fn is_joined(route: Route, task: Task, slots: [Slot], onward: Route) -> Bool {
  route.visits == onward.visits
    and route.period == onward.period
    and route.suits(task)
    and rise_between(route.lead_in, 0, 3 * max_number)
    and every slot in route.lead_in { slots.has(slot) or onward.lead_in.has(slot) }
}

proof fn joining_is_sound(detour: Detour, tasks: [Task], closed: [Bool], onward: Plan, plan: Plan) {
  require detour.is_sound(tasks, closed),
    onward.start == detour.end,
    onward.is_sound(detour.waiting)
  require plan == Plan { ..onward, start: detour.start, routes: plan.routes }
  require plan.routes.size == tasks.size
  require every index, route in plan.routes {
    is_joined(route, tasks[index], detour.slots[index], onward.routes[index])
  }

  claim plan.is_sound(tasks) and plan.keeps_clear(closed)
}
