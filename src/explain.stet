// The messages for a list that was read, but gets no settings.
import ./analysis { GaveUp }
import ./load
import ./proposal { MarginUndecided }
import ./search { Impossible }
import ./task_list { Task, TaskList }

pub fn impossible(list: TaskList, reason: Impossible) -> Text {
  cause = match reason {
    :overloaded => {
      "the processor's load is over 100% (about {load.percent(list.tasks).to_fixed(1)}%)"
    }
    :late_handlers(late) => "these handlers can be late: {names(list, late)}"
    :too_costly([task]) => "{list.name(task)} costs more than its deadline"
    :too_costly(tasks) => "these tasks cost more than their deadlines: {names(list, tasks)}"
    :none_can_be_lowest([task]) => "{list.name(task)} is late with only the handlers above it"
    :none_can_be_lowest(tasks) => "none of these can be below all the others: {names(list, tasks)}"
  }

  "no setting meets every deadline, since {cause}"
}

fn names(list: TaskList, tasks: [Task]) -> Text { tasks.map(task => list.name(task)).join(", ") }

pub fn undecided(reason: GaveUp) -> Text {
  "can't tell whether the deadlines can be met, since {why_gave_up(reason)}"
}

pub fn margin_undecided(reason: MarginUndecided) -> Text {
  doubt = "can't tell whether costs can grow by {reason.percent}%"
  "the deadlines can be met as listed, but {doubt}, since {why_gave_up(reason.cause)}"
}

fn why_gave_up(reason: GaveUp) -> Text {
  match reason {
    :too_many_steps => "a busy period takes more steps to analyze than --max-steps allows"
    :too_long => "a busy period lasts more than {analysis.max_busy_ticks} ticks"
  }
}
