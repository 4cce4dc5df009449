import ./helpers { classic_tasks, plenty_of_steps, tasks_of }

// The response time of the first task, with all the others above it.
fn lowest_response(tasks: [Task], blocking: Size, waiting: Size) -> Int? {
  response_time(tasks[0], Rivals { blocking, higher: tasks[1..], waiting }, plenty_of_steps)
}

test "Wang and Saksena's example" {
  tasks = classic_tasks()
  expect lowest_response(tasks, blocking: 0, waiting: 1) == 95
  expect lowest_response(tasks[1..], blocking: 35, waiting: 1) == 75
  expect lowest_response(tasks[2..], blocking: 20, waiting: 0) == 40

  // The lowest task is late with full preemption, and the highest with none.
  expect lowest_response(tasks, blocking: 0, waiting: 0) is none
  expect lowest_response(tasks[2..], blocking: 35, waiting: 0) is none
}

test "Lehoczky's example, where the fifth job is the slowest" {
  expect lowest_response(tasks_of([(100, 118, 62, 0), (70, 70, 26, 0)]), 0, 0) == 118
  expect lowest_response(tasks_of([(100, 117, 62, 0), (70, 70, 26, 0)]), 0, 0) is none
}

// This is the case from the CAN bus that was analyzed wrongly for years. The first job takes 12.
test "a job that ends early can still delay the next one, through the rivals that it held up" {
  tasks = tasks_of([(14, 14, 4, 0), (14, 14, 4, 0), (10, 10, 4, 0)])
  expect lowest_response(tasks, blocking: 0, waiting: 2) == 14
}

test "a rival that's released as a job would start goes first, but not as it ends" {
  expect lowest_response(tasks_of([(99, 99, 1, 0), (5, 5, 2, 0)]), blocking: 3, waiting: 1) == 8
  expect lowest_response(tasks_of([(99, 99, 3, 0), (5, 5, 2, 0)]), blocking: 0, waiting: 0) == 5
}

test "it gives up on a busy period that never ends" {
  rivals = Rivals { blocking: 1, higher: [], waiting: 0 }
  expect response_time(tasks_of([(5, 9, 5, 0)])[0], rivals, 1000) fails :too_many_steps

  huge = tasks_of([(max_ticks - 1, max_ticks, max_ticks - 1, 0)])
  expect response_time(huge[0], rivals, plenty_of_steps) fails :too_long
}

test "it follows a busy period right up to its limit" {
  // Each job makes up one tick of the blocking, and job 2,000 is released at 10^18.
  tasks = tasks_of([(max_ticks / 2, max_ticks, max_ticks / 2 - 1, 0)])
  expect lowest_response(tasks, blocking: 2001, waiting: 0) == max_ticks / 2 + 2000
  expect lowest_response(tasks, blocking: 2002, waiting: 0) fails :too_long
}
