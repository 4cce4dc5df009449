import ./helpers { all_thresholds, classic_settings, classic_tasks }

test "a preempted task's threshold still holds off the tasks below it" {
  settings = classic_settings()
  var kernel = Kernel.new(settings)
  kernel.release(0, 35)
  kernel.run_until(1)
  kernel.release(1, 20)
  kernel.run_until(2)
  expect kernel.frames == [0]

  kernel.release(2, 20)
  kernel.run_until(3)
  expect kernel.frames == [0, 2] and kernel.stack_pointer == 500

  kernel.run_until(23)
  expect kernel.frames == [0] and kernel.stack_pointer == 400

  kernel.finish_run()
  expect kernel.worst_responses == [55, 74, 20]
  expect kernel.peak_stack == 500 and kernel.stack_pointer == 0 and kernel.finished_jobs == 3
}

type Priority = Int where 0 <= it <= 2
type Cost = Int where 1 <= it <= 4
type Step = release(Priority, Cost) | wait(Cost)

// The model has no stack. In each tick it runs the job with the highest precedence, which goes by
// a job's priority until it has started, and is then just above its threshold.
data ModelJob { priority: Priority, released: Int, left: Int, has_started: Bool = false }

test "it agrees with a model that goes one tick at a time" (steps: List<Step>) {
  for thresholds in all_thresholds(3) {
    settings = Settings { tasks: classic_tasks(), thresholds }
    var kernel = Kernel.new(settings)
    var jobs = List<ModelJob>(), now = 0, worst = [0; 3], peak = 0
    for step in steps {
      match step {
        :release(priority, cost) => {
          kernel.release(priority, cost)
          jobs.push(ModelJob { priority, released: now, left: cost })
        }
        :wait(ticks) => {
          kernel.run_until(now + ticks)
          for _ in 0..ticks {
            now += 1
            index = jobs.find_max_by(job => {
              precedence = if job.has_started {
                2 * thresholds[job.priority] + 1
              } else {
                2 * job.priority
              }

              (precedence, -job.released)
            }) else continue

            jobs[index].has_started = true
            jobs[index].left -= 1
            started = jobs.filter(job => job.has_started)
            peak = max(peak, started.sum(job => settings.tasks[job.priority].stack))
            if jobs[index].left == 0 {
              done = jobs.remove(index)
              worst[done.priority] = max(worst[done.priority], now - done.released)
            }
          }
        }
      }

      expect kernel.worst_responses == worst and kernel.peak_stack == peak
      expect kernel.is_idle() == jobs.is_empty()
    }
  }
}
