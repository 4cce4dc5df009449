// The stack requirement. All tasks share one stack, where a task's frame sits on the frame of the
// task that it preempted. So at any moment the stack holds a chain: a list of priorities, from the
// bottom up, in which each exceeds the threshold of the one before.
import ./settings { Settings }

pub data Chain { priorities: List<Size>, bytes: Int }

pub spec fn is_chain(settings: Settings, priorities: [Size]) -> Bool {
  (every priority in priorities { priority < settings.tasks.size })
    and every i in 1..priorities.size { priorities[i] > settings.thresholds[priorities[i - 1]] }
}

pub spec fn frame_bytes(settings: Settings, priority: Int) -> Int {
  if 0 <= priority < settings.tasks.size { settings.tasks[priority].stack } else { 0 }
}

pub spec fn weight(settings: Settings, priorities: [Size]) -> Int {
  priorities.sum(priority => frame_bytes(settings, priority))
}

// Returns the heaviest chain, whose weight is the stack requirement.
pub fn heaviest(settings: Settings) -> Chain {
  claim is_chain(settings, result.priorities)
  claim result.bytes == weight(settings, result.priorities)
  claim result.bytes == most_bytes(settings, 0)

  count = settings.tasks.size

  // most[p] is the weight of the heaviest chain that has no priority below p.
  var most = List.filled(count + 1, 0)
  for priority in reverse 0..count {
    invariant every p in priority..=count { most[p] == most_bytes(settings, p) }

    with_this = settings.tasks[priority].stack + most[settings.thresholds[priority] + 1]
    most[priority] = max(with_this, most[priority + 1])
  }

  var priorities = List<Size>(), next = 0
  while next < count {
    invariant if priorities.last() is some(top) { next > settings.thresholds[top] }
    invariant weight(settings, priorities) + most_bytes(settings, next) == most[0]

    if most[next] > most[next + 1] {
      priorities.push(next)
      next = settings.thresholds[next] + 1
    } else {
      next += 1
    }
  }

  Chain { priorities, bytes: most[0] }
}

// A chain with no priority below `lowest` either starts at that priority or skips it.
pub spec fn most_bytes(settings: Settings, lowest: Int) -> Int {
  claim result >= 0
  decreases settings.tasks.size - lowest

  if not (0 <= lowest < settings.tasks.size) { return 0 }
  max(
    frame_bytes(settings, lowest) + most_bytes(settings, settings.thresholds[lowest] + 1),
    most_bytes(settings, lowest + 1),
  )
}

pub proof fn no_chain_is_heavier(settings: Settings, priorities: [Size]) {
  require is_chain(settings, priorities)

  claim weight(settings, priorities) <= heaviest(settings).bytes

  fits_in_most_bytes(settings, priorities, 0)
}

pub proof fn fits_in_most_bytes(settings: Settings, priorities: [Size], lowest: Int) {
  require is_chain(settings, priorities), 0 <= lowest <= settings.tasks.size
  require priorities.size == 0 or priorities[0] >= lowest

  claim weight(settings, priorities) <= most_bytes(settings, lowest)
  decreases settings.tasks.size - lowest

  if priorities.size > 0 {
    if priorities[0] == lowest {
      fits_in_most_bytes(settings, priorities[1..], settings.thresholds[lowest] + 1)
    } else {
      fits_in_most_bytes(settings, priorities, lowest + 1)
    }
  }
}

pub proof fn higher_chains_weigh_less(settings: Settings, low: Int, high: Int) {
  require 0 <= low <= high

  claim most_bytes(settings, high) <= most_bytes(settings, low)
  decreases high - low

  if low < high { higher_chains_weigh_less(settings, low + 1, high) }
}

pub proof fn raising_thresholds_never_adds_stack(before: Settings, after: Settings) {
  require after.tasks == before.tasks
  require every p in 0..before.tasks.size { after.thresholds[p] >= before.thresholds[p] }

  claim heaviest(after).bytes <= heaviest(before).bytes

  // Higher thresholds allow no new chain.
  no_chain_is_heavier(before, heaviest(after).priorities)
}
