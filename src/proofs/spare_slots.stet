part of spare_slots

spec fn is_part_of(route: Route, whole: Route) -> Bool {
  route.period == whole.period
    and (every slot in route.lead_in { whole.lead_in.has(slot) })
    and every slot in route.visits { whole.visits.has(slot) }
}
