// A record of what the kernel did, from which the rest of the report is worked out. It's packed
// into words, since there are tens of millions of events.
import ./bit_field { BitField }
import ./units { Core, JobId, Micros, TaskId, core_bits, task_bits, time_bits }

pub table Reason | label: Str {
  wake_up        | "wake-up"
  idle_pull      | "idle pull"
  periodic       | "periodic pull"
}

// `gap` is that between the two queues before a pull, and `load` is the task's. A wake-up has 0s.
pub data Move {
  task: TaskId,
  from: Core,
  to: Core,
  reason: Reason,
  has_run: Bool,
  gap: Size = 0,
  load: Size = 0,
}

pub type Event =
  | idled_or_resumed(Core)
  | began_wait(waiter: JobId, task: TaskId, core: Core)
  | ended_wait(waiter: JobId)
  | left_hot_task(Core)   // An idle core ended its search by passing over one.
  | woke_elsewhere(Move)  // The new core was idle, and resumes.
  | pulled(waiter: JobId, Move)

// An event's first word has its kind, a waiter and its time, which leave no bit to spare. So the
// three events that have no waiter share a kind, and put a change and a core in the waiter's place.
const kind_field = BitField.lowest(2)
const waiter_field = BitField.above(kind_field, task_bits)
const time_field = BitField.above(waiter_field, time_bits)
const change_field = BitField.above(kind_field, 2)
const core_field = BitField.above(change_field, core_bits)

const core_kind = 0
const began_kind = 1
const ended_kind = 2
const pulled_kind = 3

const idle_change = 0
const woke_change = 1
const left_hot_change = 2

// A `began_wait` or a `woke_elsewhere` has a second word, with the task and the core that it's on
// or has left. A pull's also has the rest of its move, whose gap and load then take a word each.
const from_field = BitField.lowest(core_bits)
const task_field = BitField.above(from_field, task_bits)
const to_field = BitField.above(task_field, core_bits)
const reason_field = BitField.above(to_field, 2)
const has_run_field = BitField.above(reason_field, 1)

const growth = 1024

// The words after the first `size` mean nothing.
pub type Journal { words: List<u64> = [], pub readonly size: Size = 0 }

pub fn Journal.new() -> Journal { Journal {} }

// Makes room for this many words, and for a step that goes a little beyond them.
pub fn Journal.reserve(edit self, count: Size) { @words.grow_to(count + growth, 0) }

pub fn Journal.clear(edit self) { @size = 0 }

// Adds the first `count` of these words.
inline fn Journal.put<n>(edit self, words: [u64; n], count: Size) {
  at = @size
  if at + n > @words.size { @grow() }
  edit room = @words[at..at + n]
  for index in 0..n { room[index] = words[index] }
  @size = at + count
}

fn Journal.grow(edit self) { @words.grow_by(growth, 0) }

inline fn waiter_word(time: Micros, kind: Int, waiter: JobId) -> u64 {
  time_field.pack(time) | waiter_field.pack(waiter) | kind_field.pack(kind)
}

inline fn core_word(time: Micros, change: Int, core: Core) -> u64 {
  time_field.pack(time)
    | core_field.pack(core)
    | change_field.pack(change)
    | kind_field.pack(core_kind)
}

inline fn task_word(task: TaskId, from: Core) -> u64 {
  task_field.pack(task) | from_field.pack(from)
}

pub inline fn Journal.add_idled_or_resumed(edit self, time: Micros, core: Core) {
  @put([core_word(time, idle_change, core)], 1)
}

pub inline fn Journal.add_left_hot_task(edit self, time: Micros, core: Core) {
  @put([core_word(time, left_hot_change, core)], 1)
}

// Adds a `woke_elsewhere`, or if the two cores are the same an `idled_or_resumed`, with no branch.
pub inline fn Journal.add_wake_up(edit self, time: Micros, task: TaskId, from: Core, to: Core) {
  moves = Int(from != to)
  change = idle_change + moves * (woke_change - idle_change)
  @put([core_word(time, change, to), task_word(task, from)], 1 + moves)
}

pub inline fn Journal.add_began_wait(
  edit self,
  time: Micros,
  waiter: JobId,
  task: TaskId,
  core: Core,
) {
  @put([waiter_word(time, began_kind, waiter), task_word(task, core)], 2)
}

pub inline fn Journal.add_ended_wait(edit self, time: Micros, waiter: JobId) {
  @put([waiter_word(time, ended_kind, waiter)], 1)
}

pub inline fn Journal.add_pulled(edit self, time: Micros, waiter: JobId, move: Move) {
  second = task_word(move.task, move.from)
    | to_field.pack(move.to)
    | reason_field.pack(Int(move.reason))
    | has_run_field.pack(Int(move.has_run))
  @put([waiter_word(time, pulled_kind, waiter), second, u64(move.gap), u64(move.load)], 4)
}

inline fn unpack_wake_up(first: u64, second: u64) -> Move {
  Move {
    task: task_field.unpack(second),
    from: from_field.unpack(second),
    to: core_field.unpack(first),
    reason: :wake_up,
    has_run: true,
  }
}

inline fn unpack_pull(second: u64, gap: u64, load: u64) -> Move {
  Move {
    task: task_field.unpack(second),
    from: from_field.unpack(second),
    to: to_field.unpack(second),
    reason: Reason.all[reason_field.unpack(second)],
    has_run: has_run_field.unpack(second) == 1,
    gap: Size(gap),
    load: Size(load),
  }
}

pub inline fn Journal.replay<E>(self, visit: fn(Micros, Event) fails E) {
  var at = 0
  while at < @size {
    first = @words[at]
    (time, kind) = (Micros(time_field.unpack(first)), kind_field.unpack(first))
    if kind == core_kind {
      change = change_field.unpack(first)
      if change == idle_change {
        visit(time, :idled_or_resumed(core_field.unpack(first)))
        at += 1
      } else if change == woke_change {
        visit(time, :woke_elsewhere(unpack_wake_up(first, @words[at + 1])))
        at += 2
      } else {
        visit(time, :left_hot_task(core_field.unpack(first)))
        at += 1
      }
    } else if kind == ended_kind {
      visit(time, :ended_wait(waiter_field.unpack(first)))
      at += 1
    } else if kind == began_kind {
      (task, core) = (task_field.unpack(@words[at + 1]), from_field.unpack(@words[at + 1]))
      visit(time, :began_wait(waiter_field.unpack(first), task, core))
      at += 2
    } else {
      move = unpack_pull(@words[at + 1], @words[at + 2], @words[at + 3])
      visit(time, :pulled(waiter_field.unpack(first), move))
      at += 4
    }
  }
}
