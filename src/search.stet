// The search for priorities and thresholds.
//
// A round hands out priorities from the bottom up. Each placed task's threshold keeps rising with
// the priorities above it, so it blocks the tasks that are placed there. Any task that would meet
// its deadline at the next priority may take it. When none would, the longest blocker's threshold
// has to stop, and all the tasks that are left preempt it.
//
// Whether a task meets its deadline depends on who will preempt it, which isn't settled until later
// in the round. So a round assumes only the preemptions that have been found so far, and rounds are
// repeated until one finds no more. Each of the others adds a pair of tasks, so that has to happen.
//
// Every preemption that's found is one that no working setting can do without. Suppose that no task
// of a set can be the lowest of that set while task T blocks it. In a working setting, one of them
// is the lowest. If it were below T it would have to wait for T, and if it were above T but
// couldn't preempt it, T would block it. Either way it would be late, so it preempts T, and so do
// the others, which are higher still. This relies only on a task never getting faster from more
// rivals, more preemptions or more blocking.
//
// So any chain of the result is also a chain of every other working setting, and the result needs
// the least stack, whatever the sizes are. That's why nothing here looks at them.
// proofs/forced.stet proves this argument, and proofs/ending.stet that the rounds end.
//
// Handlers leave nothing to choose. No task can delay them, so they're checked first, by
// themselves. After that they're just more rivals, which preempt whichever task is tried.
part proofs/search, proofs/forced, proofs/fitting, proofs/ties, proofs/ending, proofs/levels
part proofs/refusals

import bitset { BitSet }
import ./analysis { Rivals, has_no_repeats, is_subset, is_sustainable, responds_within, work }
import ./chain { most_bytes }
import ./handlers { are_handlers, goes_first, has_no_handler, interrupts, keeps_levels }
import ./load
import ./plan { meets_deadline, meets_deadlines, rivals_of }
import ./settings { Settings, is_stacked }
import ./solution {
  agrees_below, breaks_ties, goes_lower, has_no_needless_preemption, has_preemptions_of,
  has_solution, is_solution, no_solution_needs_less, preempts, priority_in,
}
import ./task_list { Task }

// Why no setting meets every deadline.
pub type Impossible =
  | overloaded
  | late_handlers(List<Task>)  // the most urgent is first
  | too_costly(List<Task>)  // each costs more than its deadline, and they're in listed order
  | none_can_be_lowest(List<Task>)  // whichever of these is below the others, a deadline is missed

// The tasks that a reason names. Handlers don't count.
pub spec fn blamed_tasks(reason: Impossible) -> [Task] {
  match reason {
    :overloaded | :late_handlers(_) => []
    :too_costly(tasks) | :none_can_be_lowest(tasks) => tasks
  }
}

type Search {
  ranked_handlers: Settings,
  preemptors: List<BitSet>,  // for each task's id, the ids of those that are known to preempt it
  preemptions: Int = 0,      // the sum of those sets' sizes
  max_steps: Size,
}

// Whether the tasks have the costs that were listed, or those that a margin has raised.
pub type Costs = listed | grown

// Returns the settings that meet every deadline with the fewest preemptions. If there are none, it
// fails with the first reason that applies, so the order of its checks is rule 11 in NOTES.md.
pub fn fewest_preemptions(tasks: [Task], max_steps: Size, costs: Costs = :listed) -> Settings {
  require every task in tasks { task.id < tasks.size }
  proved require has_no_repeats(tasks)

  // The tasks are only called impossible if no setting would do.
  claim if fails Impossible(_) { not has_solution(tasks) }

  // If any task is listed with a cost that's more than its deadline, no other tasks are blamed.
  spec over_deadline = tasks.filter(task => not task.is_handler() and task.cost > task.deadline)
  claim if fails Impossible(reason) and costs is :listed and not over_deadline.is_empty() {
    blamed_tasks(reason).is_empty() or blamed_tasks(reason) == over_deadline
  }

  // No setting that meets the deadlines avoids any of these preemptions, or needs less stack.
  claim if succeeds { has_no_needless_preemption(result, tasks) }
  claim if succeeds { no_solution_needs_less(tasks, most_bytes(result, 0)) }

  claim if succeeds {
    is_permutation(result.tasks, tasks) and keeps_levels(result) and meets_deadlines(result)
  }

  claim if succeeds { breaks_ties(tasks, result.tasks, result.thresholds) }
  claim if succeeds { is_sustainable(result.tasks) }
  claim terminates

  if load.is_overloaded(tasks) {
    proof overload_has_no_solution(tasks)
    fail Impossible.overloaded
  }

  ranked_handlers = handlers.rank(tasks.filter(task => task.is_handler()))
  spec others = tasks.filter(task => not task.is_handler())
  proof rest_is_sustainable(tasks, others, ranked_handlers.tasks)
  late = plan.late_handlers(ranked_handlers, max_steps)
  if not late.is_empty() {
    proof late_handler_has_no_solution(tasks, ranked_handlers)
    fail Impossible.late_handlers(late)
  }

  // The rounds find no settings for these either, but they may blame other tasks, or give up. A
  // grown cost is no mistake in the list, so it's left to the rounds, even if they do give up.
  too_costly = tasks.filter(task => not task.is_handler() and task.cost > task.deadline)
  if costs is :listed and not too_costly.is_empty() {
    proof costly_task_has_no_solution(tasks, too_costly[0])
    fail Impossible.too_costly(too_costly)
  }

  // Only a round can find the last reason, `none_can_be_lowest`.
  by_deadline =
    tasks.filter(task => not task.is_handler()).sorted_by(task => (task.deadline, task.id))

  spec all = by_deadline + ranked_handlers.tasks
  proof order_is_ignored(tasks, all)
  proof parts_are_apart(tasks, by_deadline, ranked_handlers.tasks)

  preemptors = List.filled(tasks.size, BitSet.new())
  var search = Search { ranked_handlers, preemptors, max_steps }
  loop {
    decreases unknown_pairs(search.preemptors, by_deadline)

    known = search.preemptions
    spec earlier = search.preemptors
    settings = search.round(by_deadline)
    proof known_preemptions_are_needed(tasks, all, settings, search.preemptors)
    if search.preemptions == known { return settings }
    proof fewer_pairs_are_unknown(search.preemptors, earlier, by_deadline)
  }
}

fn Search.round(edit self, by_deadline: [Task]) -> Settings {
  spec all = by_deadline + (old @ranked_handlers).tasks

  proved require is_sustainable(all), has_no_repeats(all), all.size <= Size.max_items()
  proved require is_by_deadline(by_deadline), has_no_handler(by_deadline)
  proved require are_handlers(@ranked_handlers.tasks),
    keeps_levels(@ranked_handlers),
    meets_deadlines(@ranked_handlers)
  proved require are_all_forced(@preemptors, all)

  claim @preemptors.size == old @preemptors.size
  claim are_all_forced(@preemptors, all)
  claim if fails Impossible(_) { not has_solution(all) }
  claim if succeeds { is_permutation(result.tasks, all) and keeps_levels(result) }
  claim if succeeds { are_all_known(@preemptors, result.tasks, result.thresholds) }
  claim if succeeds { breaks_ties(all, result.tasks, result.thresholds) }
  claim if succeeds and @preemptions == old @preemptions { meets_deadlines(result) }
  claim knows_all_of(@preemptors, old @preemptors)
  claim @preemptions == old @preemptions or has_new_pair(@preemptors, old @preemptors, by_deadline)
  claim terminates

  var unplaced = copy by_deadline, tasks = List<Task>(), thresholds = List<Size>()
  var blockers = Heap<Blocker>()
  while not unplaced.is_empty() {
    decreases 2 * unplaced.size + blockers.items().size

    // No task is lost, and the heap holds those whose thresholds are rising.
    invariant is_permutation(tasks + unplaced, by_deadline) and is_by_deadline(unplaced)
    invariant is_partial(tasks, thresholds, by_deadline.size)
    invariant are_the_rising(blockers.items(), tasks, thresholds, by_deadline.size)
    invariant is_heap(blockers.items(), is_longer)

    // Each preemption so far is known, and every solution has all those that are known.
    invariant are_all_known(@preemptors, tasks, thresholds)
    invariant stopped_are_preempted(@preemptors, tasks, thresholds, unplaced)
    invariant are_all_forced(@preemptors, all) and @preemptors.size == old @preemptors.size

    // The placed tasks will meet their deadlines, unless the round counts a new preemption.
    invariant placed_will_fit(all, old @preemptors, tasks, thresholds)
    invariant knows_all_of(@preemptors, old @preemptors) and @preemptions >= old @preemptions
    invariant @preemptions > old @preemptions or knows_all_of(old @preemptors, @preemptors)

    // Each priority so far went to the task that should go lowest, of those that could take it.
    invariant breaks_ties(all, tasks, thresholds)

    // The count only changes with a new pair, which is why the rounds end.
    invariant @preemptions == old @preemptions
      or has_new_pair(@preemptors, old @preemptors, by_deadline)

    proof round_is_split(by_deadline, tasks, unplaced, @ranked_handlers.tasks)

    blocking = blockers.peek()?.cost else 0
    if @find_lowest(unplaced, blocking) is some(index) {
      proof next_breaks_ties(
        all, tasks, thresholds, unplaced, @ranked_handlers.tasks, index, @preemptors, blocking,
      )
      proof next_will_fit(
        all,
        old @preemptors,
        tasks,
        thresholds,
        unplaced,
        @ranked_handlers.tasks,
        index,
        @preemptors,
        blocking,
      )
      task = unplaced.remove(index)
      blockers.push(Blocker { priority: tasks.size, cost: task.cost }, is_longer)
      tasks.push(task)
      thresholds.push(by_deadline.size - 1)
    } else {
      spec before_pop = blockers.items()
      longest = blockers.pop(is_longer) else {
        proof stuck_has_no_solution(all, tasks, unplaced, @ranked_handlers.tasks, @preemptors)
        fail Impossible.none_can_be_lowest(unplaced)
      }

      proof all_preempt_blocker(
        all, tasks, unplaced, @ranked_handlers.tasks, @preemptors, longest.priority,
      )
      proof others_keep_rising(before_pop, blockers.items(), tasks, thresholds, by_deadline.size)
      thresholds[longest.priority] = tasks.size - 1
      @add_preemptors(tasks[longest.priority], unplaced)
    }
  }

  lower = Settings { tasks, thresholds }
  settings = lower.below(@ranked_handlers)
  proof handlers_go_on_top(settings, lower, @ranked_handlers)
  proof stacking_keeps_ties(all, settings, lower, @ranked_handlers)

  settings
}

fn Search.add_preemptors(edit self, started: Task, rivals: [Task]) {
  claim @preemptors.size == old @preemptors.size
  claim @preemptions >= old @preemptions
  claim @preemptions > old @preemptions or knows_all_of(old @preemptors, @preemptors)
  claim @preemptions == old @preemptions
    or any task in rivals { not is_known(old @preemptors, task.id, started.id) }
  claim terminates
  claim every rival: Size, id: Size {
    is_known(@preemptors, rival, id)
      == (is_known(old @preemptors, rival, id)
        or (id == started.id and any task in rivals { task.id == rival }))
  }

  edit preemptors = @preemptors[started.id]
  for task in rivals {
    if preemptors.add(task.id) { @preemptions += 1 }
  }
}

// A placed task whose threshold is still rising.
data Blocker { priority: Size, cost: Size }

fn is_longer(a: Blocker, b: Blocker) -> Bool { a.cost > b.cost }

// Returns the index of a task that meets its deadline below all the others, despite the blocking.
// They're in order of their deadlines, and the last is the likeliest.
fn Search.find_lowest(self, unplaced: [Task], blocking: Size) -> Size? {
  spec rest = unplaced + @ranked_handlers.tasks

  proved require is_sustainable(rest), has_no_repeats(rest), rest.size <= Size.max_items()
  proved require is_by_deadline(unplaced)
  proved require every task in unplaced { task.id < @preemptors.size }

  claim if succeeds and result is some(index) {
    index < unplaced.size
      and can_be_lowest(unplaced, @ranked_handlers.tasks, index, @preemptors, blocking)
  }

  claim if succeeds {
    every other in 0..unplaced.size {
      if can_be_lowest(unplaced, @ranked_handlers.tasks, other, @preemptors, blocking) {
        result is some(index) and other <= index
      }
    }
  }

  // Whichever is lowest has to wait for at least one job of each of the others, and each handler.
  least_response = blocking
    + analysis.released_work(unplaced, 1)
    + analysis.released_work(@ranked_handlers.tasks, 1)

  var higher = List<Task>()
  for index, task in reverse unplaced {
    if task.deadline < least_response {
      prove every earlier in 0..=index {
        not can_be_lowest(unplaced, @ranked_handlers.tasks, earlier, @preemptors, blocking)
      } by {
        lowest_waits_for_all(unplaced, @ranked_handlers.tasks, earlier, @preemptors, blocking)
      }

      break
    }

    preemptors = @preemptors[task.id]
    higher.clear()
    for done, rival in unplaced {
      invariant higher == waiters(unplaced[..done], task, preemptors)

      if rival.id != task.id and not preemptors.has(rival.id) { higher.push(rival) }
    }

    waiting = higher.size
    for done, rival in unplaced {
      invariant higher
        == waiters(unplaced, task, preemptors) + interrupters(unplaced[..done], preemptors)

      if preemptors.has(rival.id) { higher.push(rival) }
    }

    higher.extend(@ranked_handlers.tasks)
    proof rivals_are_sustainable(unplaced, @ranked_handlers.tasks, index, preemptors)
    rivals = Rivals { blocking, higher, waiting }
    if analysis.response_time(task, rivals, @max_steps) is not none { return index }
  }

  none
}
