// A record of what the kernel did, from which the rest of the report is worked out. It's packed
// into words, since there are tens of millions of events.
import ./units { Core, JobId, Micros, TaskId }

pub table Reason | label: Str {
  wake_up        | "wake-up"
  idle_pull      | "idle pull"
  periodic       | "periodic pull"
}

// `gap` is that between the two queues before a pull, and `load` is the task's. A wake-up has 0s.
pub data Move {
  task: TaskId,
  from: Core,
  to: Core,
  reason: Reason,
  has_run: Bool,
  gap: Size = 0,
  load: Size = 0,
}

pub type Event =
  | idled_or_resumed(Core)
  | began_wait(waiter: JobId, task: TaskId, core: Core)
  | ended_wait(waiter: JobId)
  | declined(Core)        // An idle core passed over a task because it was hot.
  | woke_elsewhere(Move)  // The new core was idle, and resumes.
  | pulled(waiter: JobId, Move)

// An event's first word has its time, a core or a waiter, and one of these kinds. A move has a
// second word, which is 0 in a `declined`, and a pull has two more.
const idle_kind = 0
const began_kind = 1
const ended_kind = 2
const move_kind = 3

pub type Journal { words: List<u64> = [] }

pub fn Journal.new() -> Journal { Journal {} }

pub fn Journal.size(self) -> Size { @words.size }

pub fn Journal.clear(edit self) { @words.clear() }

inline fn Journal.start(edit self, time: Micros, kind: u64, subject: TaskId) {
  @words.push((u64(time) << 24) | (u64(subject) << 2) | kind)
}

inline fn Move.packed(self) -> u64 {
  u64((@task << 29) | (@from << 16) | (@to << 3) | (Int(@reason) << 1) | Int(@has_run))
}

inline fn field(word: u64, start: Int, width: Int) -> Int {
  Int((word >> start) & ((u64(1) << width) - 1))
}

inline fn Move.unpacked(word: u64) -> Move {
  Move {
    task: field(word, 29, 22),
    from: field(word, 16, 13),
    to: field(word, 3, 13),
    reason: Reason.all[field(word, 1, 2)],
    has_run: field(word, 0, 1) == 1,
  }
}

pub inline fn Journal.add(edit self, time: Micros, event: Event) {
  match event {
    :idled_or_resumed(core) => @start(time, idle_kind, core)
    :began_wait(waiter, task, core) => {
      @start(time, began_kind, waiter)
      @words.push(u64((task << 13) | core))
    }
    :ended_wait(waiter) => @start(time, ended_kind, waiter)
    :declined(core) => {
      @start(time, move_kind, core)
      @words.push(0)
    }
    :woke_elsewhere(move) => {
      @start(time, move_kind, 0)
      @words.push(move.packed())
    }
    :pulled(waiter, move) => {
      @start(time, move_kind, waiter)
      @words.push(move.packed())
      @words.push(u64(move.gap))
      @words.push(u64(move.load))
    }
  }
}

// Adds a `woke_elsewhere`, or if the two cores are the same an `idled_or_resumed`, with no branch.
pub inline fn Journal.add_wake_up(edit self, time: Micros, task: TaskId, from: Core, to: Core) {
  @start(time, if from == to { idle_kind } else { move_kind }, to)
  @words.push(Move { task, from, to, reason: :wake_up, has_run: true }.packed())
  @words.truncate(@words.size - Int(from == to))
}

pub inline fn Journal.replay<E>(self, visit: fn(Micros, Event) fails E) {
  var at = 0
  while at < @words.size {
    word = @words[at]
    (time, subject) = (Micros(word >> 24), field(word, 2, 22))
    kind = field(word, 0, 2)
    if kind == idle_kind {
      visit(time, :idled_or_resumed(subject))
      at += 1
    } else if kind == ended_kind {
      visit(time, :ended_wait(subject))
      at += 1
    } else {
      second = @words[at + 1]
      at += 2
      if kind == began_kind {
        visit(time, :began_wait(subject, field(second, 13, 22), field(second, 0, 13)))
      } else if second == 0 {
        visit(time, :declined(subject))
      } else if Move.unpacked(second).reason == :wake_up {
        visit(time, :woke_elsewhere(Move.unpacked(second)))
      } else {
        (gap, load) = (Size(@words[at]), Size(@words[at + 1]))
        visit(time, :pulled(subject, Move { ..Move.unpacked(second), gap, load }))
        at += 2
      }
    }
  }
}
