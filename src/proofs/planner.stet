// What the search says of tasks in order of their gaps is true of them in their own order too.
part of planner

proof fn some_rule_out_all(tasks: [Task], now: Int, picks: [Int], gaps: [Int], within: [Int]) {
  require deadlines.is_easier(gaps, within, gaps_of(tasks), position_of(tasks, now), picks)
  require is_dead_end(gaps, within)
  claim is_impossible(tasks, now)

  deadlines.harder_is_dead_end(gaps, within, gaps_of(tasks), position_of(tasks, now), picks)
}

proof fn renumbered_is_safe(
  tasks: [Task],
  now: Int,
  by_gap: [Size],
  gaps: [Gap],
  within: [Int],
  order: Order,
  renumbered: Order,
) {
  require by_gap.size == tasks.size, gaps.size == tasks.size, order.is_safe(gaps, within)
  require by_gap.all_distinct(index => index)
  require every at, index in by_gap {
    index < tasks.size
      and gaps[at] == tasks[index].gap
      and within[at] == position_of(tasks, now)[index]
  }

  require renumbered.lead_in == order.lead_in.map(at => by_gap.get(at) else 0)
  require renumbered.cycle == order.cycle.map(at => by_gap.get(at) else 0)
  claim renumbered.is_safe(gaps_of(tasks), position_of(tasks, now))

  visits = order.lead_in + order.cycle + order.cycle
  new_visits = renumbered.lead_in + renumbered.cycle + renumbered.cycle
  prove every slot, index in new_visits { index < tasks.size } by {
    prove visits[slot] < by_gap.size
  }

  prove every at, index in by_gap {
    every from in 0..=order.lead_in.size + order.cycle.size {
      comes_within(new_visits, from, index, tasks[index].gap)
    }
  } by {
    prove comes_within(visits, from, at, gaps[at])
  }

  pigeonhole_in_range(by_gap, index => Int(index), 0, tasks.size)
}
