import ./helpers { listing, plenty_of_steps, random_tasks, with_handlers }
import ./proposal { propose }

// Checks that the tasks that a refusal names are impossible with just the list's handlers, and
// returns how many it names. The search is the judge, since it's proved to say that only if no
// setting would do.
fn expect_fair_blame(tasks: [Task]) -> Int? {
  list = task_list.parse(listing(tasks))
  _ = propose(list, none, plenty_of_steps) catch Impossible(reason) {
    if reason is :overloaded | :late_handlers(_) { return none }
    words = impossible(list, reason).replace(",", "").words().map(word => "{word}")
    named = list.tasks.filter(task => words.has(list.name(task)))
    expect named.all(task => not task.is_handler())

    kept = task_list.parse(listing(named + list.tasks.filter(task => task.is_handler())))
    expect propose(kept, none, plenty_of_steps) fails :none_can_be_lowest(_)
    return named.size
  }

  none
}

test "the tasks that a refusal names are impossible even without the other tasks" {
  var sizes_alone = Set<Int>(), sizes_under_handlers = Set<Int>()
  for seed in 0..2000 {
    alone = random_tasks(seed, 2 + seed % 5)
    if expect_fair_blame(alone) is some(size) { sizes_alone.add(size) }

    under_handlers = with_handlers(seed, random_tasks(seed, 3 + seed % 4), 2)
    if expect_fair_blame(under_handlers) is some(size) { sizes_under_handlers.add(size) }
  }

  expect sizes_alone.keys().sorted() == [2, 3, 4, 5, 6]
  expect sizes_under_handlers.keys().sorted() == [1, 2, 3, 4]
}
