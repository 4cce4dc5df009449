test "comments, blank lines, tabs and Windows line endings are allowed" {
  list =
    parse(concat([byte_order_mark, "# in ", [0xB5], "s\r\n\r\na\t1 2 3 4\r\n mètre 5 6 7 0# x"]))
  expect list.tasks == [
    Task { id: 0, period: 1, deadline: 2, cost: 3, stack: 4 },
    Task { id: 1, period: 5, deadline: 6, cost: 7, stack: 0 },
  ]

  expect list.name(list.tasks[1]) == "mètre"
}

test "any task reads back as it was written" (task: Task) {
  list = parse("a {task.period} {task.deadline} {task.cost} {task.stack}")
  expect list.tasks == [Task { ..task, id: 0 }]
}

test "a time that's out of range is refused, and its column is named" {
  bad = each("0", "-1", "+1", "1.5", "1ms", "1000000000000001", "99999999999999999999")
  expect parse("a {bad} 1 1 1") fails :line(1, :bad_time(:period))
  expect parse("a 1 {bad} 1 1") fails :line(1, :bad_time(:deadline))
  expect parse("a 1 1 {bad} 1") fails :line(1, :bad_time(:cost))
}

test "other mistakes are refused with their line's number" {
  expect parse("\na 1 1 1") fails :line(2, :not_five_fields)
  expect parse("a 1 1 1 1 1") fails :line(1, :not_five_fields)
  expect parse("a 1 1 1 4294967296") fails :line(1, :bad_stack)
  expect parse("a 1 1 1 1\n#\na 2 2 2 2") fails :line(3, :repeated_name(1))
  expect parse(concat([[0xFF], " 1 1 1 1"])) fails :line(1, :unprintable_name)
  expect parse(concat([[0x1B], "[2J 1 1 1 1"])) fails :line(1, :unprintable_name)
  expect parse("# nothing\n") fails :no_tasks
}

test "damaged input is read or refused, and never crashes" (position: u8, new_byte: u8?) {
  var input = copy "# tasks\na 10 10 2 64\nb 20 30 5 128 # slow\n".bytes
  index = Int(position) % input.size
  if new_byte is some(byte) { input[index] = byte } else { input.truncate(index) }
  list = parse(input) catch _ { return }
  for task in list.tasks { expect not list.name(task).is_empty() }
}
