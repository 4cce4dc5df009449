// Interrupt handlers. Their levels act just like fixed priorities and thresholds, above all of the
// tasks'. So once they're ranked, the analysis, the chain and the kernel treat them as tasks.
import ./settings { Settings }
import ./task_list { Task }

// Gives the handlers priorities by level, and on each level the first listed is highest. Each one's
// threshold is the top of its level, so only a higher level preempts it.
pub fn rank(handlers: [Task]) -> Settings {
  ranked = handlers.sorted_by(handler => (urgency(handler), -handler.id))
  var thresholds = List.filled_by(ranked.size, priority => Size(priority))
  for priority in reverse 1..ranked.size {
    if ranked[priority - 1].level == ranked[priority].level {
      thresholds[priority - 1] = thresholds[priority]
    }
  }

  Settings { tasks: ranked, thresholds }
}

// A task runs below every level.
fn urgency(task: Task) -> Int { task.level else -1 }
