import ./helpers { listing, plenty_of_steps, random_tasks, with_handlers }
import ./proposal { propose }

// The search is the judge, since it's proved to say that only if no setting would do.
test "the tasks that the reason names are impossible even without the others" {
  var sizes = Set<Int>()
  for seed in 0..2000 {
    list = task_list.parse(listing(random_tasks(seed, 2 + seed % 5)))
    _ = propose(list, none, plenty_of_steps) catch Impossible(reason) {
      if reason is :overloaded { continue }
      words = impossible(list, reason).replace(",", "").words().map(word => "{word}")
      named = list.tasks.filter(task => words.has(list.name(task)))
      expect propose(task_list.parse(listing(named)), none, plenty_of_steps) fails Impossible(_)
      sizes.add(named.size)
      continue
    }
  }

  expect sizes.keys().sorted() == [2, 3, 4, 5, 6]
}

test "the tasks that are blamed under handlers are impossible with just those handlers" {
  var sizes = Set<Int>()
  for seed in 0..2000 {
    list = task_list.parse(listing(with_handlers(seed, random_tasks(seed, 3 + seed % 4), 2)))
    _ = propose(list, none, plenty_of_steps) catch Impossible(reason) {
      if reason is not :none_can_be_lowest(_) { continue }
      words = impossible(list, reason).replace(",", "").words().map(word => "{word}")
      named = list.tasks.filter(task => words.has(list.name(task)))
      expect named.all(task => not task.is_handler())

      kept = named + list.tasks.filter(task => task.is_handler())
      expect propose(
        task_list.parse(listing(kept)),
        none,
        plenty_of_steps,
      ) fails :none_can_be_lowest(_)
      sizes.add(named.size)
      continue
    }
  }

  expect sizes.keys().sorted() == [1, 2, 3, 4]
}
