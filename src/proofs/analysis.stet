// Lemmas on work, and on why the analysis finds the least solution of its inequalities.
part of analysis

pub proof fn work_grows(tasks: [Task], earlier: Int, later: Int) {
  require 0 <= earlier <= later

  claim 0 <= work(tasks, earlier) <= work(tasks, later)
}

pub proof fn slice_is_sustainable(tasks: [Task], from: Int, to: Int) {
  require is_sustainable(tasks), 0 <= from <= to <= tasks.size

  claim is_sustainable(tasks[from..to])

  prove every time: Int {
    if time >= 0 { work(tasks[from..to], time) <= work(tasks, time) }
  }
}

// A job is over by any time at which the processor has caught up with it.
proof fn fits_once_caught_up(task: Task, rivals: Rivals, job: Int, time: Int) {
  require job >= 0, has_caught_up(task, rivals, job + 1, time)

  claim job_fits(task, rivals, job, time - task.cost, time)

  work_grows(rivals.higher, time - task.cost + 1, time)
  work_grows(rivals.higher[..rivals.waiting], time - task.cost + 1, time)
}

// No start and finish that satisfy the job's inequalities end before this time.
spec fn runs_until(task: Task, rivals: Rivals, job: Int, time: Int) -> Bool {
  every start: Int, finish: Int {
    if job_fits(task, rivals, job, start, finish) { time <= finish }
  }
}

proof fn starts_after_previous(task: Task, rivals: Rivals, job: Int, previous_finish: Int) {
  require job >= 0
  require if job == 0 {
    previous_finish == 0
  } else {
    runs_until(task, rivals, job - 1, previous_finish)
  }

  claim every start: Int, finish: Int {
    if job_fits(task, rivals, job, start, finish) { previous_finish <= start }
  } by {
    if job > 0 {
      work_grows(rivals.higher, start, start + 1)
      fits_once_caught_up(task, rivals, job - 1, start)
    }
  }
}

// The busy period can't end before this job.
spec fn is_in_busy_period(task: Task, rivals: Rivals, job: Int) -> Bool {
  every jobs: Int, end: Int {
    if busy_period_ends(task, rivals, jobs, end) { job < jobs }
  }
}

proof fn slow_job_counts(task: Task, rivals: Rivals, job: Int, finish: Int, response: Int) {
  require job >= 0, is_in_busy_period(task, rivals, job), runs_until(task, rivals, job, finish)
  require job * task.period + response < finish

  claim not responds_within(task, rivals, response)
}

pub proof fn longer_response_holds(task: Task, rivals: Rivals, response: Int, longer: Int) {
  require responds_within(task, rivals, response), response <= longer

  claim responds_within(task, rivals, longer)
}

pub proof fn first_job_waits_for_all(task: Task, rivals: Rivals, response: Int) {
  require responds_within(task, rivals, response)

  claim rivals.blocking + work(rivals.higher, 1) + task.cost <= response

  prove every start: Int, finish: Int {
    if job_fits(task, rivals, 0, start, finish) {
      rivals.blocking + work(rivals.higher, 1) + task.cost <= finish
    }
  } by {
    work_grows(rivals.higher, 1, start + 1)
  }
}
