// Settings carry over between a list and its grown list, since only the costs differ.
part of margin

proof fn growth_keeps_levels(settings: Settings, grown: Settings, percent: Percent) {
  require grows_into(settings, grown, percent)

  claim keeps_levels(settings) == keeps_levels(grown)
}

proof fn growth_keeps_stack(settings: Settings, grown: Settings, percent: Percent, lowest: Int) {
  require grows_into(settings, grown, percent), 0 <= lowest <= settings.tasks.size

  claim most_bytes(settings, lowest) == most_bytes(grown, lowest)
  decreases settings.tasks.size - lowest

  if lowest < settings.tasks.size {
    growth_keeps_stack(settings, grown, percent, lowest + 1)
    growth_keeps_stack(settings, grown, percent, settings.thresholds[lowest] + 1)
  }
}

proof fn smaller_costs_work_less(tasks: [Task], grown: [Task], percent: Percent, time: Int) {
  require are_grown(grown, tasks, percent), time >= 0

  claim work(tasks, time) <= work(grown, time)
  decreases tasks.size

  if tasks.size > 0 {
    smaller_costs_work_less(tasks[..tasks.size - 1], grown[..tasks.size - 1], percent, time)
  }
}

// Any times that satisfy a task's inequalities still do if it costs less.
proof fn smaller_cost_keeps_response(task: Task, grown: Task, rivals: Rivals, response: Int) {
  require task.period == grown.period, task.cost <= grown.cost
  require responds_within(grown, rivals, response)

  claim responds_within(task, rivals, response)

  prove every jobs: Int, end: Int {
    if busy_period_ends(grown, rivals, jobs, end) { busy_period_ends(task, rivals, jobs, end) }
  }
}

proof fn smaller_costs_meet_deadlines(settings: Settings, grown: Settings, percent: Percent) {
  require grows_into(settings, grown, percent), meets_deadlines(grown)

  claim meets_deadlines(settings)

  prove every priority in 0..settings.tasks.size { meets_deadline(settings, priority) } by {
    task = settings.tasks[priority]
    easier = rivals_of(settings, priority)
    harder = rivals_of(grown, priority)
    cheaper_rivals_are_no_worse(easier, harder, percent)
    smaller_cost_keeps_response(task, grown.tasks[priority], harder, task.deadline)
    analysis.easier_rivals_keep_response(task, easier, harder, task.deadline)
  }
}

proof fn cheaper_rivals_are_no_worse(easier: Rivals, harder: Rivals, percent: Percent) {
  require are_grown(harder.higher, easier.higher, percent)
  require easier.waiting == harder.waiting, easier.blocking <= harder.blocking

  claim analysis.are_no_worse(easier, harder)

  waiting = easier.waiting
  prove every first_tick: Int, finish: Int {
    if 0 < first_tick <= finish {
      delay(easier, first_tick, finish) <= delay(harder, first_tick, finish)
    }
  } by {
    smaller_costs_work_less(easier.higher[..waiting], harder.higher[..waiting], percent, first_tick)
    smaller_costs_work_less(easier.higher[waiting..], harder.higher[waiting..], percent, finish)
  }
}

// Looking up the grown tasks by their ids, in any order, gives each listed task once.
proof fn listed_costs_return(tasks: [Task], grown_list: [Task], order: [Task], percent: Percent) {
  require every id, task in tasks { task.id == id }
  require are_grown(grown_list, tasks, percent), is_permutation(order, grown_list)

  claim every task in order {
    task.id < tasks.size and is_grown(task, tasks[task.id], percent)
  }

  claim is_permutation(order.map(task => counterpart(tasks, task)), tasks)

  prove grown_list.map(task => counterpart(tasks, task)) == tasks
}

spec fn counterpart(tasks: [Task], task: Task) -> Task { tasks.get(task.id) else task }

// A solution that has the room is one of the grown list too, and needs the same stack there.
proof fn room_solves_grown_list(tasks: [Task], grown_list: [Task], percent: Percent) {
  require every id, task in tasks { task.id == id }
  require are_grown(grown_list, tasks, percent)

  claim every other: Settings, grown: Settings {
    if is_solution(other, tasks) and grows_into(other, grown, percent) and meets_deadlines(grown) {
      is_solution(grown, grown_list) and most_bytes(grown, 0) == most_bytes(other, 0)
    }
  } by {
    growth_keeps_levels(other, grown, percent)
    growth_keeps_stack(other, grown, percent, 0)
    prove tasks.map(task => counterpart(grown_list, task)) == grown_list
    prove other.tasks.map(task => counterpart(grown_list, task)) == grown.tasks
  }
}
