// A simulated kernel for one processor, with fixed priorities, preemption thresholds and one stack
// that all tasks share. It knows nothing of the analysis. Its clock jumps from event to event.
import bitset { BitSet }
import ./chain
import ./settings { Settings }
import ./task_list { Ticks }

data Job { released: Int, ticks_left: Int }

pub type Kernel {
  pub readonly settings: read Settings,
  pub readonly now: Int = 0,
  jobs: List<Deque<Job>>,   // each priority's unfinished jobs, oldest first
  ready: BitSet,            // the priorities that have any
  frames: List<Size> = [],  // the priorities that have started a job, with the running one last
  stack_pointer: Int = 0,
  pub readonly peak_stack: Int = 0,
  pub readonly worst_responses: List<Int>,
  pub readonly finished_jobs: Int = 0,
}
  claim chain.is_chain(@settings, @frames)
  claim @stack_pointer == chain.weight(@settings, @frames)
  claim @stack_pointer <= @peak_stack

  // Whatever is released, and whenever, the stack never outgrows the requirement.
  claim @peak_stack <= chain.most_bytes(@settings, 0)

pub fn Kernel.new(settings: Settings) -> Kernel {
  count = settings.tasks.size
  Kernel {
    settings,
    jobs: List.filled(count, Deque<Job>()),
    ready: BitSet.new(),
    worst_responses: List.filled(count, 0),
  }
}

pub fn Kernel.is_idle(self) -> Bool { @ready.is_empty() }

// Queues a job. It doesn't start until the next dispatch, so several can arrive together.
pub fn Kernel.release(edit self, priority: Size, cost: Ticks) {
  @jobs[priority].push_back(Job { released: @now, ticks_left: cost })
  @ready.add(priority)
}

// Starts the highest ready task, unless the running task's threshold holds it off.
pub fn Kernel.dispatch(edit self) {
  highest = @ready.last() else return
  if @frames.last() is some(running) and not @settings.can_preempt(highest, running) { return }

  @stack_pointer += @settings.tasks[highest].stack
  @frames.push(highest)
  @peak_stack = max(@peak_stack, @stack_pointer)
  proof chain.fits_in_most_bytes(@settings, @frames, 0)
}

// Lets time pass. A job that ends just at `time` is finished, but the next isn't started, so that
// the releases at `time` get their chance first.
pub fn Kernel.run_until(edit self, time: Int) {
  require time >= @now

  while @now < time and not @is_idle() { @run_one_job(time - @now) }
  @now = time
}

// Finishes every job, and sets the clock back to 0 for another run. The measurements are kept.
pub fn Kernel.finish_run(edit self) {
  @run_until(Int.max_value())
  @now = 0
}

fn Kernel.run_one_job(edit self, available_ticks: Int) {
  @dispatch()
  running = @frames.last() else panic("a task is ready, so one is running")
  edit queue = @jobs[running]
  ticks = min(queue[0].ticks_left, available_ticks)
  queue[0].ticks_left -= ticks
  @now += ticks
  if queue[0].ticks_left > 0 { return }

  @worst_responses[running] = max(@worst_responses[running], @now - queue[0].released)
  @finished_jobs += 1
  queue.pop_front()
  if queue.is_empty() { @ready.remove(running) }

  @frames.pop()
  @stack_pointer -= @settings.tasks[running].stack
}
