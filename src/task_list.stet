// The engineer's list of tasks, and the text format that it's read from:
//
//     # name    period  deadline  cost  stack
//     sample    250     250       40    128
//     adc       250     250       20    96     irq=2
part proofs/task_list

import unicode

// Times are in any one unit. This is 11 days in nanoseconds, and leaves the analysis room to add
// up a thousand such times in 64 bits.
pub const max_ticks = 1_000_000_000_000_000
const max_stack_bytes = 4_294_967_295
const max_level = 255

pub type Ticks = Int where 1 <= it <= max_ticks
pub type StackBytes = Int where 0 <= it <= max_stack_bytes
pub type Level = Int where 0 <= it <= max_level

// A task holds no name, so that the search can copy it cheaply. `id` is its position in the list.
// An interrupt handler is a Task that has a level.
pub data Task {
  id: Size,
  period: Ticks,
  deadline: Ticks,
  cost: Ticks,
  stack: StackBytes,
  level: Level? = none,
}

pub fn Task.is_handler(self) -> Bool { @level is not none }

pub type TaskList { pub readonly tasks: List<Task>, names: List<Text> }
  claim every id, task in @tasks { task.id == id }
  claim @names.size == @tasks.size

pub fn TaskList.name(self, task: Task) -> Str { @names[task.id] }

pub type Problem =
  | break_in_comment
  | zero_in_comment
  | too_few_fields
  | unprintable_name
  | repeated_name(first_line: Int)
  | bad_time(TimeColumn)
  | bad_stack
  | bad_extra_field

pub type TimeColumn = period | deadline | cost
pub type Invalid = no_tasks | line(number: Int, Problem)

Problem is Shown {
  fn text(self) -> Text {
    match self {
      :break_in_comment => "the comment has a line break in it, but lines must end in LF or CR LF"
      :zero_in_comment => "the comment has a zero byte in it, so the list may be damaged"
      :too_few_fields => "expected a name, a period, a deadline, a cost and a stack size"
      :unprintable_name => "the name must be printable UTF-8, with no kind of space"
      :repeated_name(first_line) => "the name was already used on line {first_line}"
      :bad_time(column) => "the {column.name} must be a whole number from 1 to {max_ticks}"
      :bad_stack => "the stack size must be a whole number from 0 to {max_stack_bytes}"
      :bad_extra_field => "only irq=LEVEL can follow the stack size, where LEVEL is a whole number from 0 to {max_level}"
    }
  }
}

Invalid is Shown {
  fn text(self) -> Text {
    match self {
      :no_tasks => "no tasks are listed"
      :line(number, problem) => "line {number}: {problem}"
    }
  }
}

const byte_order_mark: [u8; 3] = [0xEF, 0xBB, 0xBF]

// It takes bytes, so that a comment may be in any encoding.
pub fn parse(input: [u8]) -> TaskList {
  // Zero bytes are a sign of damage, and may have replaced whole lines.
  claim if succeeds { not input.has(0) }

  var tasks = List<Task>(), names = List<Text>(), first_lines = Map<Text, Int>(), number = 0
  body = input.strip_prefix(byte_order_mark) else input
  proof zero_is_in_a_line(body)
  for line in body.split('\n') {
    invariant if input.has(0) {
      any unread in _rest.remaining() { unread.has(0) }
    }

    number += 1
    entry = parse_line(line, tasks.size, first_lines) catch problem {
      fail Invalid.line(number, problem)
    }

    Entry { name, name_as_seen, task } = take entry else continue
    first_lines[name_as_seen] = number
    names.push(name)
    tasks.push(task)
  }

  if tasks.all(task => task.is_handler()) { fail Invalid.no_tasks }
  TaskList { tasks, names }
}

// Returns the number of the last line, if it has no line ending.
pub fn unended_line(input: [u8]) -> Int? {
  if input.last() == '\n' { return none }
  input.count(byte => byte == '\n') + 1
}

// What a line lists. Two names count as the same if they're equal as seen.
data Entry { name: Text, name_as_seen: Text, task: Task }

// Returns none if the line lists nothing. `first_lines` has each earlier name as seen, with its
// line's number. Only a line's first mistake is reported, so the checks are in NOTES.md's order.
fn parse_line(line: [u8], id: Size, first_lines: Map<Text, Int>) -> Entry? {
  claim if succeeds { not line.has(0) }

  (content, comment) = line.cut('#')
  if comment is some(text) and has_line_break(text) { fail Problem.break_in_comment }

  proof zero_is_in_a_word(content)
  fields = content.words().list()
  entry: Entry? = if fields.is_empty() { none } else { parse_fields(fields, id) }
  if entry is some(listed) and first_lines.get(listed.name_as_seen) is some(first) {
    fail Problem.repeated_name(first)
  }

  if comment is some(text) and text.has(0) { fail Problem.zero_in_comment }
  entry
}

// An editor may show what follows the break as a line of its own, so it could be a task.
fn has_line_break(comment: [u8]) -> Bool {
  comment.trim_end().utf8_lossy().char_list().any(c => {
    c is '\r' | '\u{b}' | '\u{c}' | '\u{85}' | '\u{2028}' | '\u{2029}'
  })
}

fn parse_fields(fields: [[u8]], id: Size) -> Entry {
  // A zero byte in a field is refused as a mistake in that field.
  claim if succeeds {
    every field in fields { not field.has(0) }
  }

  [name, period, deadline, cost, stack, ..] = fields else fail Problem.too_few_fields
  level: Level? = match fields[5..] {
    [] => none
    [field] => parse_level(field) else fail Problem.bad_extra_field
    else => fail Problem.bad_extra_field
  }

  text = name.utf8() else fail Problem.unprintable_name
  name_as_seen = as_seen(text)
  if text.char_list().any(c => c.is_unsafe_to_print() or c.is_space()) or name_as_seen.is_empty() {
    fail Problem.unprintable_name
  }

  task = Task {
    id,
    period: parse_ticks(period) else fail Problem.bad_time(:period),
    deadline: parse_ticks(deadline) else fail Problem.bad_time(:deadline),
    cost: parse_ticks(cost) else fail Problem.bad_time(:cost),
    stack: parse_stack(stack) else fail Problem.bad_stack,
    level,
  }

  Entry { name: text, name_as_seen, task }
}

// Returns the name without its invisible characters, and with one spelling for each accent.
fn as_seen(name: Str) -> Text {
  var visible = ""
  for c in name.chars {
    if not unicode.is_default_ignorable(c) { visible.push_char(c) }
  }

  unicode.nfc(visible)
}

fn parse_ticks(field: [u8]) -> Ticks? { Ticks.of(try field.parse_digits(10)) }

fn parse_stack(field: [u8]) -> StackBytes? { StackBytes.of(try field.parse_digits(10)) }

fn parse_level(field: [u8]) -> Level? {
  digits = try field.strip_prefix("irq=")
  Level.of(try digits.parse_digits(10))
}
