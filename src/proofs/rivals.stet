// A task never gets faster from more rivals, more preemptions or more blocking.
part of analysis

// How long the rivals hold up a job whose first tick ends at `first_tick`, and its last at
// `finish`.
pub spec fn delay(rivals: Rivals, first_tick: Int, finish: Int) -> Int {
  rivals.blocking
    + work(rivals.higher[..rivals.waiting], first_tick)
    + work(rivals.higher[rivals.waiting..], finish)
}

pub spec fn are_no_worse(easier: Rivals, harder: Rivals) -> Bool {
  every first_tick: Int, finish: Int {
    if 0 < first_tick <= finish {
      delay(easier, first_tick, finish) <= delay(harder, first_tick, finish)
    }
  }
}

pub proof fn easier_rivals_keep_response(
  task: Task,
  easier: Rivals,
  harder: Rivals,
  response: Int,
) {
  require are_no_worse(easier, harder), responds_within(task, harder, response)

  claim responds_within(task, easier, response)

  prove every job: Int {
    if job_responds_within(task, harder, job, response) {
      job_responds_within(task, easier, job, response)
    }
  }
}

pub spec fn has_no_repeats(tasks: [Task]) -> Bool {
  every j in 0..tasks.size {
    every i in 0..j { tasks[i].id != tasks[j].id }
  }
}

pub spec fn is_subset(some_tasks: [Task], tasks: [Task]) -> Bool {
  has_no_repeats(some_tasks) and every task in some_tasks { tasks.has(task) }
}

// A subset releases no more work in any stretch of time.
pub proof fn subset_works_less(some_tasks: [Task], tasks: [Task], from: Int, to: Int) {
  require is_subset(some_tasks, tasks), 0 <= from <= to

  claim work(some_tasks, to) - work(some_tasks, from) <= work(tasks, to) - work(tasks, from)
  claim work(some_tasks, to) <= work(tasks, to)
  decreases some_tasks.size

  if some_tasks.last() is some(task) and tasks.find(task) is some(index) {
    subset_works_less(some_tasks[..some_tasks.size - 1], tasks.without(index), from, to)
  }
}

// `demoted` are higher tasks of `harder` that only block in `easier`, which takes one job at most.
pub proof fn fewer_rivals_are_no_worse(easier: Rivals, harder: Rivals, demoted: [Task]) {
  require is_subset(easier.higher + demoted, harder.higher)
  require is_subset(easier.higher[easier.waiting..], harder.higher[harder.waiting..])
  require easier.blocking <= harder.blocking + work(demoted, 1)

  claim are_no_worse(easier, harder)

  prove every first_tick: Int, finish: Int {
    if 0 < first_tick <= finish {
      delay(easier, first_tick, finish) <= delay(harder, first_tick, finish)
    }
  } by {
    work_grows(demoted, 1, first_tick)
    subset_works_less(easier.higher + demoted, harder.higher, 0, first_tick)
    subset_works_less(
      easier.higher[easier.waiting..],
      harder.higher[harder.waiting..],
      first_tick,
      finish,
    )
  }
}
