import unicode
import ./helpers { line_of }

test "comments, blank lines, tabs and Windows line endings are allowed" {
  list =
    parse(concat([byte_order_mark, "# in ", [0xB5], "s\r\n\r\na\t1 2 3 4\r\n mètre 5 6 7 0# x"]))
  expect list.tasks == [
    Task { id: 0, period: 1, deadline: 2, cost: 3, stack: 4 },
    Task { id: 1, period: 5, deadline: 6, cost: 7, stack: 0 },
  ]

  expect list.name(list.tasks[1]) == "mètre"
}

test "any task or handler reads back as it was written" (task: Task) {
  list = parse("{line_of("a", task)}\nb 1 1 1 1")
  expect list.tasks.size == 2 and list.tasks[0] == Task { ..task, id: 0 }
}

test "handlers and tasks may be mixed, but can't share a name, and there has to be a task" {
  list = parse("a 1 1 1 1 irq=255#x\nb 1 1 1 1 # irq=1\nc 1 1 1 1\tirq=0\r\n")
  expect list.tasks.map(task => task.level) == [255, none, 0]
  expect parse("a 1 1 1 1 irq=1\na 1 1 1 1") fails :line(2, :repeated_name(1))
  expect parse("a 1 1 1 1 irq=1\nb 1 1 1 1 irq=2") fails :no_tasks
}

test "nothing but one level can follow the stack size" {
  bad = each(
    "1",
    "irq",
    "irq=",
    "irq=256",
    "irq=-1",
    "irq=+1",
    "irq=1.0",
    "IRQ=1",
    "irq = 1",
    "irq=1 irq=1",
    "irq=1 x",
    "irq=99999999999999999999",
  )
  expect parse("a 1 1 1 1\nb 1 1 1 1 {bad}") fails :line(2, :bad_extra_field)
}

data Line { task: Task?, comment: Text? }

// All that Unicode counts as the end of a line. Editors and terminals each show some of them so.
const line_endings: List<Text> = [
  "\n",
  "\r\n",
  "\r",
  "\u{b}",
  "\u{c}",
  "\u{85}",
  "\u{2028}",
  "\u{2029}",
]

fn written(line: Line, name: Str) -> Text {
  var text = ""
  if line.task is some(task) { text.add(line_of(name, task)) }

  if line.comment is some(comment) {
    text.push('#')
    for c in comment.chars {
      if not c.is_unsafe_to_print() { text.push_char(c) }
    }
  }

  text
}

test "however a line ends, every listed task is read, or else the list is refused" (
  lines: [Line; 5],
) {
  ending = each(line_endings)
  position = each(0..5)
  var input = "", listed = List<(Text, Task)>()
  for index, line in lines {
    input.add(written(line, "t{index}") + if index == position { ending } else { "\n" })
    if line.task is some(task) { listed.push(("t{index}", Task { ..task, id: listed.size })) }
  }

  list = parse(input) catch _ {
    expect listed.all(((_, task)) => task.level is not none) or not ending.ends_with("\n")
    return
  }

  expect list.tasks.map(task => ("{list.name(task)}", task)) == listed
}

test "a comment may end in extra CRs, or have the byte that Windows uses for an ellipsis" {
  expect parse(concat(["a 1 1 1 1 # x\r\r\n# ", [0x85], " y\nb 1 1 1 1 # z\r"])).tasks.size == 2
}

test "of a line's mistakes, the one that's checked first is reported" {
  expect parse("a 0 # \rb") fails :line(1, :break_in_comment)
  expect parse("\u{1b} 0") fails :line(1, :too_few_fields)
  expect parse("\u{1b} 0 0 0 x x") fails :line(1, :bad_extra_field)
  expect parse("\u{1b} 0 0 0 x") fails :line(1, :unprintable_name)
  expect parse("a 0 0 0 x") fails :line(1, :bad_time(:period))
  expect parse("a 1 0 0 x") fails :line(1, :bad_time(:deadline))
  expect parse("a 1 1 0 x") fails :line(1, :bad_time(:cost))
  expect parse("a 1 1 1 1\na 1 1 1 x") fails :line(2, :bad_stack)
}

test "a zero byte is blamed on the comment only if the line has no other mistake" {
  expect parse("\u{0} # \u{0}") fails :line(1, :too_few_fields)
  expect parse("a\u{0} 1 1 1 1 # \u{0}") fails :line(1, :unprintable_name)
  expect parse("a 1 1 1\u{0} 1 # \u{0}") fails :line(1, :bad_time(:cost))
  expect parse("a 1 1 1 1\u{0} # \u{0}") fails :line(1, :bad_stack)
  expect parse("a 1 1 1 1 irq=1\u{0} # \u{0}") fails :line(1, :bad_extra_field)
  expect parse("a 1 1 1 1 # \u{0}\rb") fails :line(1, :break_in_comment)
  expect parse("a 1 1 1 1\na 1 1 1 1 # \u{0}") fails :line(2, :repeated_name(1))
}

test "a zero byte in a comment comes before a later line's mistake, or a lack of tasks" {
  expect parse("# \u{0}\na 1 1") fails :line(1, :zero_in_comment)
  expect parse("\n#\u{0}") fails :line(2, :zero_in_comment)
}

test "a time that's out of range is refused, and its column is named" {
  bad = each("0", "-1", "+1", "1.5", "1ms", "1000000000000001", "99999999999999999999")
  expect parse("a {bad} 1 1 1") fails :line(1, :bad_time(:period))
  expect parse("a 1 {bad} 1 1") fails :line(1, :bad_time(:deadline))
  expect parse("a 1 1 {bad} 1") fails :line(1, :bad_time(:cost))
}

test "other mistakes are refused with their line's number" {
  expect parse("\na 1 1 1") fails :line(2, :too_few_fields)
  expect parse("a 1 1 1 1 1") fails :line(1, :bad_extra_field)
  expect parse("a 1 1 1 irq=1") fails :line(1, :bad_stack)
  expect parse("a 1 1 1 4294967296") fails :line(1, :bad_stack)
  expect parse("a 1 1 1 1\n#\na 2 2 2 2") fails :line(3, :repeated_name(1))
  expect parse(concat([[0xFF], " 1 1 1 1"])) fails :line(1, :unprintable_name)
  expect parse(concat([[0x1B], "[2J 1 1 1 1"])) fails :line(1, :unprintable_name)
  expect parse("# nothing\n") fails :no_tasks
}

test "a task can't be listed twice by adding something invisible to its name" {
  // Joining two files leaves a byte-order mark in the middle, and pasting leaves no-break spaces.
  expect parse("adc 9 9 1 64\n\u{feff}adc 9 9 1 64") fails :line(2, :repeated_name(1))
  expect parse("adc 9 9 1 64\nadc\u{a0} 9 9 1 64") fails :line(2, :unprintable_name)
}

test "a character makes a new name if it can be seen, however it's spelled, and not otherwise" {
  set_time_limit(120s)
  for code in 0..=0x10FFFF {
    c = Char.of(u32(code)) else continue
    with_and_without = "1 1 1 1 1\n1{c} 1 1 1 1"
    if c.is_space() or unicode.is_default_ignorable(c) {
      expect parse(with_and_without) fails :line(2, _)
      expect parse("{c} 1 1 1 1") fails :line(_, :too_few_fields | :unprintable_name)
    } else if unicode.is_printable(c) and c != '#' {
      expect parse(with_and_without).names == ["1", "1{c}"]
      expect parse("{c} 1 1 1 1\n{unicode.nfd("{c}")} 1 1 1 1") fails :line(2, :repeated_name(1))
    }
  }
}

test "damaged input is read or refused, and never crashes" (position: u8, new_byte: u8?) {
  var input = copy "# tasks\na 10 10 2 64\nb 20 30 5 128 # slow\nc 9 9 1 8 irq=25\n".bytes
  index = Int(position) % input.size
  if new_byte is some(byte) { input[index] = byte } else { input.truncate(index) }
  list = parse(input) catch _ { return }
  for task in list.tasks { expect not list.name(task).is_empty() }
}
