import ./helpers { listing, plenty_of_steps, random_tasks, with_handlers }
import ./model
import ./settings { Settings }

// How the settings for a margin came about.
type Choice = usual_has_room | changed | needs_more_stack | no_setting_has_room

// Checks what's proposed for a margin, with the model as the judge of every deadline.
fn expect_right_margin(tasks: [task_list.Task], percent: Percent) -> Choice? {
  list = task_list.parse(listing(tasks))
  usual = find_plan(list, plenty_of_steps) catch Impossible(_) { return none }
  (proposed, growth) = propose(list, percent, plenty_of_steps)
  expect model.is_on_time(proposed.settings) and model.obeys_levels(proposed.settings)
  expect proposed.settings.tasks.sorted_by(task => task.id) == tasks
  expect proposed.heaviest.bytes == usual.heaviest.bytes

  grown = Settings { ..proposed.settings, tasks: model.grown(proposed.settings.tasks, percent) }
  expect growth == Growth { percent, fits: model.is_on_time(grown) }

  grown_list = task_list.parse(listing(model.grown(tasks, percent)))
  preferred = find_plan(grown_list, plenty_of_steps) catch Impossible(_) {
    expect proposed.settings == usual.settings
    return :no_setting_has_room
  }

  if preferred.heaviest.bytes > usual.heaviest.bytes {
    expect proposed.settings == usual.settings
    return :needs_more_stack
  }

  expect grown == preferred.settings
  if proposed.settings == usual.settings { :usual_has_room } else { :changed }
}

test "with a margin, the settings are on time, and the answer is the model's" {
  choices = List.filled_by(6000, seed => {
    tasks = with_handlers(seed, random_tasks(seed, 3 + seed % 4), seed % 3)
    expect_right_margin(tasks, Percent([1, 5, 10, 25, 100][seed % 5]))
  })

  // The sample would show little if it missed one of the ways.
  for choice in Choice.all { expect choices.count(made => made == choice) > 20 }
}
