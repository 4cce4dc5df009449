// Chooses the plan that the command prints. The program's central claims are here.
import ./analysis { GaveUp }
import ./handlers
import ./margin { Growth, Percent }
import ./plan { Plan }
import ./search { Impossible }
import ./solution
import ./task_list { TaskList }

// The list has settings, but the analysis gave up on finding room for its costs to grow.
pub data MarginUndecided { percent: Percent, cause: GaveUp }

// Returns the plan to print, and if a margin is wanted, whether it has that room.
pub fn propose(list: TaskList, wanted: Percent?, max_steps: Size) -> (Plan, Growth?) {
  claim never panics except [chain.heaviest, search.Search.add_preemptors]
  claim terminates

  // With a margin too, only an impossible list is called that, and the plan meets the deadlines of
  // the costs as listed in the least stack.
  claim if fails Impossible(_) { not solution.has_solution(list.tasks) }
  claim if succeeds {
    solution.is_solution(result.0.settings, list.tasks)
      and solution.no_solution_needs_less(list.tasks, result.0.heaviest.bytes)
  }

  // When tasks are blamed and any costs more than its deadline, exactly those that do are named.
  spec too_costly = list.tasks.filter(task => not task.is_handler() and task.cost > task.deadline)
  claim if fails Impossible(reason) and not too_costly.is_empty() {
    search.blamed_tasks(reason).is_empty() or search.blamed_tasks(reason) == too_costly
  }

  // The listed deadlines are only in doubt if they would be without a margin.
  claim (fails GaveUp(_)) == (find_plan(list, max_steps) failed GaveUp(_))
  claim if fails MarginUndecided(undecided) {
    solution.has_solution(list.tasks) and undecided.percent == wanted
  }

  // There's an answer just for the margin that's wanted, and it's true of the plan's own settings.
  claim if succeeds { result.1?.percent == wanted }
  claim if succeeds and result.1 is some(answer) {
    answer.fits == margin.has_room(result.0.settings, answer.percent)
  }

  // A yes comes with the grown list's settings, and a no only if none has the room in this stack.
  claim if succeeds and result.1 is some(answer) {
    if answer.fits {
      margin.is_best_once_grown(result.0.settings, list.tasks, answer.percent)
    } else {
      margin.room_needs_more(list.tasks, answer.percent, result.0.heaviest.bytes)
    }
  }

  // Without a yes, the plan is the usual one.
  claim if succeeds and result.1?.fits != true {
    last find_plan(list, max_steps) returned found and found == result.0
  }

  usual = find_plan(list, max_steps)
  percent = wanted else return (usual, none)

  // The least stack comes first, so a margin may not add to it (rule 7 in NOTES.md).
  roomy = margin.plan_with_room(list, percent, usual.heaviest.bytes, max_steps) catch cause {
    fail MarginUndecided { percent, cause }
  }

  growth = Growth { percent, fits: roomy is not none }
  (roomy else usual, growth)
}

fn find_plan(list: TaskList, max_steps: Size) -> Plan {
  // No sum of times overflows, and the check never refuses what the search chose. The two functions
  // that are left out add up stack sizes and count pairs, which fit for up to 2^31 tasks.
  claim never panics except [chain.heaviest, search.Search.add_preemptors]
  claim terminates

  // The tasks are only called impossible if no setting would do.
  claim if fails Impossible(_) { not solution.has_solution(list.tasks) }

  // The plan has each task and handler once, keeps the levels, and is the best that meets the
  // deadlines.
  claim if succeeds { is_permutation(result.settings.tasks, list.tasks) }
  claim if succeeds { handlers.keeps_levels(result.settings) }
  claim if succeeds {
    solution.no_solution_needs_less(list.tasks, result.heaviest.bytes)
      and solution.has_no_needless_preemption(result.settings, list.tasks)
      and solution.breaks_ties(list.tasks, result.settings.tasks, result.settings.thresholds)
  }

  settings = search.fewest_preemptions(list.tasks, max_steps)
  plan.check(settings, max_steps) else panic("the search chose settings that miss a deadline")
}
