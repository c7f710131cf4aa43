// Writes the report's line for each migration and stretch. There can be millions, so they go
// straight into one buffer.
import printf
import ./core_set { for_each_bit }
import ./digits { put_number, put_text, put_thousandths }
import ./journal { Reason }
import ./load { load_per_weight }
import ./observer { Findings, Migration }
import ./roster { Roster }
import ./scenario { Scenario, Workload }
import ./units { Core, ShortId, TaskId }
import ./waste { Cause, Stretch }

const page_bytes = 64 * 1024

// Text that's waiting to be printed. The buffer is kept longer than the text.
pub type Page { buffer: List<u8> = [], size: Size = 0, has_printed: Bool = false }

pub fn Page.new() -> Page { Page {} }

fn Page.flush<E>(edit self, print: fn([u8]) fails E) {
  if @size == 0 { return }
  print(@buffer[..@size])
  (@size, @has_printed) = (0, true)
}

// Prints what's left, and then a blank line if there were any others.
pub fn Page.finish<E>(edit self, print: fn([u8]) fails E) {
  @flush(print)
  if @has_printed { print("\n") }
}

// A short text that's padded, so that copying it takes the same steps whatever its size.
data Label { bytes: [u8; 32], size: u8 }

fn Label.new(text: [u8]) -> Label {
  var bytes = [u8(0); 32]
  bytes[..text.size].copy_from(text)
  Label { bytes, size: u8(text.size) }
}

inline fn put_label(edit out: [u8], at: Size, label: Label) -> Size {
  out[at..at + 32].copy_from(label.bytes)
  at + Int(label.size)
}

const reason_labels: List<Label> = Reason.all.map(reason => Label(" ({reason.label}, refill "))
const cause_labels: List<Label> = Cause.all.map(cause => Label(" ({cause.label})\n"))

// How a workload's tasks are named. The start is whatever doesn't fit in a label.
data Name { start: List<u8>, end: Label, first_task: u32, is_numbered: Bool }

fn Name.new(workload: Workload, first_task: ShortId) -> Name {
  is_numbered = workload.count > 1
  text = printf.replace_control_chars(workload.name) + if is_numbered { "#" } else { "" }
  end = text.bytes.last_items(32)
  Name { start: text.bytes[..text.size - end.size], end: Label(end), first_task, is_numbered }
}

inline fn Name.put(self, edit out: [u8], start: Size, task: TaskId) -> Size {
  var at = start
  if not @start.is_empty() { at = put_text(edit out, at, @start) }
  at = put_label(edit out, at, @end)
  if @is_numbered { put_number(edit out, at, u64(task - Int(@first_task))) } else { at }
}

// What the lines call one of a workload's tasks, such as web#2.
pub fn task_name(workload: Workload, first_task: ShortId, task: TaskId) -> Text {
  name = Name.new(workload, first_task)

  // The label, the number and its padding come to under 64 bytes.
  var out = List.filled(name.start.size + 64, u8(0))
  size = name.put(edit out, 0, task)
  out[..size].utf8() else panic("a name is text")
}

data CoreName { digits: u32, size: u8 }

pub type Printer { roster: Roster, names: List<Name>, cores: List<CoreName>, longest_line: Size }

pub fn Printer.new(scenario: Scenario) -> Printer {
  first_tasks = scenario.first_tasks()
  names = List.filled_by(first_tasks.size, at => Name.new(scenario.workloads[at], first_tasks[at]))
  cores = List.filled_by(scenario.topology.core_count, core => {
    text = "{core}"
    CoreName { digits: u32(text.bytes.load_le64_padded()), size: u8(text.size) }
  })

  // A line's words, numbers and padding come to under 256 bytes, and each listed core takes five.
  longest_line = 256 + (names.map(name => name.start.size).max() else 0) + 5 * cores.size
  Printer { roster: scenario.roster(), names, cores, longest_line }
}

inline fn Printer.put_core(self, edit out: [u8], at: Size, core: Core) -> Size {
  out.store_le32(at, @cores[core].digits)
  at + Int(@cores[core].size)
}

inline fn Printer.put_task(self, edit out: [u8], at: Size, task: TaskId) -> Size {
  @names[@roster.workload_of(task)].put(edit out, at, task)
}

inline fn Printer.add_migration(self, edit page: Page, move: Migration) {
  edit out = page.buffer[..]
  var at = put_thousandths(edit out, page.size, u64(move.time))
  at = put_text(edit out, at, ": ")
  at = @put_task(edit out, at, move.task)
  at = put_text(edit out, at, " moved from core ")
  at = @put_core(edit out, at, move.from)
  at = put_text(edit out, at, " to core ")
  at = @put_core(edit out, at, move.to)
  at = put_label(edit out, at, reason_labels[Int(move.reason)])
  at = put_thousandths(edit out, at, u64(move.refill))
  if move.reason != :wake_up {
    at = put_text(edit out, at, ", gap ")
    at = put_thousandths(edit out, at, u64(move.gap) * 1000 / load_per_weight)
    at = put_text(edit out, at, " to ")
    at = put_thousandths(edit out, at, u64(move.gap_after()) * 1000 / load_per_weight)
  }

  page.size = put_text(edit out, at, ")\n")
}

// Writes cores in the form that `CoreSet.parse` reads, after a space.
inline fn Printer.put_cores(self, edit out: [u8], start: Size, parts: [Stretch]) -> Size {
  var at = start
  for index, part in parts {
    var follows = part.cores <<% 1, precedes = part.cores >> 1  // another of the cores
    if index > 0 and parts[index - 1].word + 1 == part.word {
      follows |= parts[index - 1].cores >> 63
    }

    if index + 1 < parts.size and parts[index + 1].word == part.word + 1 {
      precedes |= parts[index + 1].cores <<% 63
    }

    for_each_bit(part.cores & ~(follows & precedes), place => {
      out[at] = if ((follows >> place) & 1) == 1 { '-' } else { ',' }
      at = @put_core(edit out, at + 1, Int(part.word) * 64 + place)
    })
  }

  out[start] = ' '
  at
}

// Takes all the parts of one line.
inline fn Printer.add_stretch(self, edit page: Page, parts: [Stretch]) {
  stretch = parts[0]
  edit out = page.buffer[..]
  var at = put_thousandths(edit out, page.size, u64(stretch.onset.time()))
  at = put_text(edit out, at, " to ")
  at = put_thousandths(edit out, at, u64(stretch.end))
  has_one_core = (parts.size == 1) & (stretch.cores.count_ones() == 1)
  at = put_text(edit out, at, ": cores") - Int(has_one_core)
  at = @put_cores(edit out, at, parts)
  at = put_text(edit out, at, " idled while ")
  at = @put_task(edit out, at, stretch.onset.task())
  at = put_text(edit out, at, " waited on core ")
  at = @put_core(edit out, at, stretch.task_core)
  page.size = put_label(edit out, at, cause_labels[Int(stretch.onset.cause())])
}

// Takes all the findings, and prints each page that they fill. At one moment, migrations come
// first.
pub simd fn Printer.add<E>(self, edit page: Page, edit found: Findings, print: fn([u8]) fails E) {
  if page.buffer.is_empty() { page.buffer = List.filled(page_bytes + @longest_line, u8(0)) }
  var moves = found.migrations[..], stretches = found.stretches[..]
  while moves.size + stretches.size > 0 {
    if stretches.is_empty() or (not moves.is_empty() and moves[0].time <= stretches[0].end) {
      @add_migration(edit page, moves[0])
      moves = moves[1..]
    } else {
      parts = waste.first_line(stretches)
      @add_stretch(edit page, parts)
      stretches = stretches[parts.size..]
    }

    if page.size >= page_bytes { page.flush(print) }
  }

  found.clear()
}
