// Busy-period analysis of one task, after Wang and Saksena, with Regehr's correction.
//
// A task's worst case begins when a lower task that it can't preempt has just started, and it and
// all the higher tasks are released together, and then again as often as they may be. Each of its
// jobs is checked until the processor has caught up, since a later one can be the slowest.
part proofs/analysis, proofs/rivals

import ./task_list { Task, max_ticks }

// The analysis stops at this time, so that its sums fit in 64 bits.
pub const max_busy_ticks = 1000 * max_ticks

// All that can delay a task.
pub data Rivals {
  blocking: Size,  // the longest cost of a lower task that it can't preempt
  higher: [Task],  // the tasks of higher priority, which all go first until it has started
  waiting: Size,   // how many of those, from the front, have to wait once it has started
} where waiting <= higher.size

// A busy period can have too many jobs to follow, and then there's no answer. That happens at or
// very near full load, or if one task's cost spans millions of another's periods.
pub type GaveUp = too_many_steps | too_long

// The cost of all the jobs that these tasks can release before `time`.
pub spec fn work(tasks: [Task], time: Int) -> Int {
  tasks.sum(task => time.ceil_div(task.period) * task.cost)
}

// These tasks never get far ahead of the processor, as is so whenever their load is at most 100%.
pub spec fn is_sustainable(tasks: [Task]) -> Bool {
  every time: Int {
    if time >= 0 { work(tasks, time) <= time + max_ticks }
  }
}

// The job numbered `job`, from 0, has started by `start` and ended by `finish`. A rival that's
// released just at `start` goes first.
pub spec fn job_fits(task: Task, rivals: Rivals, job: Int, start: Int, finish: Int) -> Bool {
  backlog = rivals.blocking + job * task.cost
  before_start = work(rivals.higher[..rivals.waiting], start + 1)
  before_finish = work(rivals.higher[rivals.waiting..], finish)

  0 <= start
    and backlog + work(rivals.higher, start + 1) <= start
    and start + task.cost <= finish
    and backlog + task.cost + before_start + before_finish <= finish
}

pub spec fn job_responds_within(task: Task, rivals: Rivals, job: Int, response: Int) -> Bool {
  any start: Int, finish: Int {
    job_fits(task, rivals, job, start, finish) and finish <= job * task.period + response
  }
}

// By `time`, the processor can have done `backlog` and all that the tasks have released.
spec fn is_done_by(backlog: Int, tasks: [Task], time: Int) -> Bool {
  backlog + work(tasks, time) <= time
}

spec fn has_caught_up(task: Task, rivals: Rivals, jobs: Int, time: Int) -> Bool {
  0 < time and is_done_by(rivals.blocking + jobs * task.cost, rivals.higher, time)
}

// The processor has caught up by `end`, and the task has released no more than `jobs` jobs.
pub spec fn busy_period_ends(task: Task, rivals: Rivals, jobs: Int, end: Int) -> Bool {
  0 < end <= jobs * task.period
    and rivals.blocking + jobs * task.cost + work(rivals.higher, end) <= end
}

// The busy period ends, and each job in it finishes at most `response` after its release.
pub spec fn responds_within(task: Task, rivals: Rivals, response: Int) -> Bool {
  any jobs: Int, end: Int {
    busy_period_ends(task, rivals, jobs, end)
      and every job in 0..jobs { job_responds_within(task, rivals, job, response) }
  }
}

// Returns the task's longest time from a release to the end of that job, or none if it can miss
// its deadline.
pub fn response_time(task: Task, rivals: Rivals, max_steps: Size) -> Int? fails GaveUp {
  proved require is_sustainable([task]), is_sustainable(rivals.higher)

  // No sum overflows.
  claim never panics
  claim terminates
  claim if succeeds and result is some(response) {
    response <= task.deadline and responds_within(task, rivals, response)
  }

  // It's no more cautious than it has to be. The inequalities have no solution with a shorter
  // response, or if it refuses the task, with one that meets the deadline.
  claim if succeeds and result is some(response) { not responds_within(task, rivals, response - 1) }
  claim if succeeds and result is none { not responds_within(task, rivals, task.deadline) }

  proof slice_is_sustainable(rivals.higher, 0, rivals.waiting)
  proof slice_is_sustainable(rivals.higher, rivals.waiting, rivals.higher.size)
  proof slow_job_counts(task, rivals, 0, 0, -1)

  var steps_left = max_steps, worst = 0, job = 0, previous_finish = 0
  loop {
    decreases max_busy_ticks + 1 - job
    invariant 0 <= job and 0 <= previous_finish and worst <= task.deadline
    invariant every earlier in 0..job { job_responds_within(task, rivals, earlier, worst) }
    invariant is_in_busy_period(task, rivals, job)
    invariant not responds_within(task, rivals, worst - 1)

    release = job * task.period
    if release > max_busy_ticks { fail GaveUp.too_long }
    due = release + task.deadline
    prove job * task.cost == work([task], release) <= release + max_ticks
    backlog = rivals.blocking + job * task.cost

    proof starts_after_previous(task, rivals, job, previous_finish)
    prove if responds_within(task, rivals, task.deadline) {
      job_responds_within(task, rivals, job, task.deadline)
    }

    // The job starts when the processor first has a tick to spare for it.
    first_tick = try catch_up(backlog + 1, rivals.higher, previous_finish + 1, due, edit steps_left)
    start = first_tick - 1

    committed = backlog + task.cost + released_work(rivals.higher[..rivals.waiting], first_tick)
    preempting = rivals.higher[rivals.waiting..]
    prove every other_start: Int, other_finish: Int {
      if job_fits(task, rivals, job, other_start, other_finish) {
        start + task.cost <= other_finish and is_done_by(committed, preempting, other_finish)
      }
    } by {
      work_grows(rivals.higher[..rivals.waiting], first_tick, other_start + 1)
    }

    finish = try catch_up(committed, preempting, start + task.cost, due, edit steps_left)
    prove job_fits(task, rivals, job, start, finish)
    worst = max(worst, finish - release)

    // The rivals that had to wait run next, and may push the busy period into the next job.
    next_release = release + task.period
    idle = catch_up(backlog + task.cost, rivals.higher, finish, next_release, edit steps_left)
    if idle is some(end) {
      prove busy_period_ends(task, rivals, job + 1, end)
      return worst
    }

    prove every end: Int { not busy_period_ends(task, rivals, job + 1, end) } by {
      if has_caught_up(task, rivals, job + 1, end) { fits_once_caught_up(task, rivals, job, end) }
    }

    job += 1
    previous_finish = finish
  }
}

// Returns the first time from `earliest` to `latest` by which the processor can have done
// `backlog` and all that the tasks have released, or none if there's no such time.
fn catch_up(backlog: Int, tasks: [Task], earliest: Int, latest: Int, edit steps_left: Size) -> Int?
    fails GaveUp {
  proved require is_sustainable(tasks), 0 <= backlog <= 3 * max_busy_ticks
  proved require earliest >= 0, latest <= max_busy_ticks + max_ticks

  claim never panics
  claim if succeeds and result is some(time) {
    earliest <= time <= latest and backlog + work(tasks, time) <= time
  }

  claim if succeeds {
    every other in earliest..=latest {
      if is_done_by(backlog, tasks, other) { result is some(time) and time <= other }
    }
  }

  var time = earliest
  while time <= latest {
    // No step jumps over an answer.
    invariant every sooner in earliest..time { not is_done_by(backlog, tasks, sooner) }

    if steps_left == 0 { fail GaveUp.too_many_steps }
    steps_left -= 1

    needed = backlog + released_work(tasks, time)
    if needed <= time { return time }
    prove every sooner in time..needed { not is_done_by(backlog, tasks, sooner) } by {
      work_grows(tasks, time, sooner)
    }

    time = needed
  }

  none
}

pub fn released_work(tasks: [Task], time: Int) -> Int {
  proved require is_sustainable(tasks), 0 <= time <= max_busy_ticks + max_ticks

  claim never panics
  claim result == work(tasks, time)
  claim 0 <= result <= time + max_ticks

  var total = 0
  for done, task in tasks {
    invariant 0 <= total and total == work(tasks[..done], time)

    proof slice_is_sustainable(tasks, 0, done + 1)
    total += time.ceil_div(task.period) * task.cost
  }

  total
}
