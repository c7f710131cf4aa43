// A record of what the kernel did, from which the rest of the report is worked out. It's packed
// into words, since there are tens of millions of events.
import ./units { Core, JobId, Micros, TaskId }

pub table Reason | label: Str {
  wake_up        | "wake-up"
  idle_pull      | "idle pull"
  periodic       | "periodic pull"
}

// `gap` is that between the two queues before a pull, and `load` is the task's. A wake-up has 0s.
pub data Move {
  task: TaskId,
  from: Core,
  to: Core,
  reason: Reason,
  has_run: Bool,
  gap: Size = 0,
  load: Size = 0,
}

pub type Event =
  | idled_or_resumed(Core)
  | began_wait(waiter: JobId, task: TaskId, core: Core)
  | ended_wait(waiter: JobId)
  | left_hot_task(Core)   // An idle core ended its search by passing over one.
  | woke_elsewhere(Move)  // The new core was idle, and resumes.
  | pulled(waiter: JobId, Move)

// An event's first word has its time, a core or a waiter, and one of these kinds. A move has a
// second word, which is 0 in a `left_hot_task`, and a pull has two more.
const idle_kind = 0
const began_kind = 1
const ended_kind = 2
const move_kind = 3

const growth = 1024

// The words after the first `size` mean nothing.
pub type Journal { words: List<u64> = [], pub readonly size: Size = 0 }

pub fn Journal.new() -> Journal { Journal {} }

// Makes room for this many words, and for a step that goes a little beyond them.
pub fn Journal.reserve(edit self, count: Size) { @words.grow_to(count + growth, 0) }

pub fn Journal.clear(edit self) { @size = 0 }

// Adds the first `count` of these words.
inline fn Journal.put<n>(edit self, words: [u64; n], count: Size) {
  at = @size
  if at + n > @words.size { @grow() }
  edit room = @words[at..at + n]
  for index in 0..n { room[index] = words[index] }
  @size = at + count
}

fn Journal.grow(edit self) { @words.grow_by(growth, 0) }

inline fn heading(time: Micros, kind: u64, subject: JobId) -> u64 {
  (u64(time) << 24) | (u64(subject) << 2) | kind
}

inline fn Move.packed(self) -> u64 {
  u64((@task << 29) | (@from << 16) | (@to << 3) | (Int(@reason) << 1) | Int(@has_run))
}

inline fn field(word: u64, start: Int, width: Int) -> Int {
  Int((word >> start) & ((u64(1) << width) - 1))
}

inline fn Move.unpacked(word: u64) -> Move {
  Move {
    task: field(word, 29, 22),
    from: field(word, 16, 13),
    to: field(word, 3, 13),
    reason: Reason.all[field(word, 1, 2)],
    has_run: field(word, 0, 1) == 1,
  }
}

pub inline fn Journal.add(edit self, time: Micros, event: Event) {
  match event {
    :idled_or_resumed(core) => @put([heading(time, idle_kind, core)], 1)
    :began_wait(waiter, task, core) => {
      @put([heading(time, began_kind, waiter), u64((task << 13) | core)], 2)
    }
    :ended_wait(waiter) => @put([heading(time, ended_kind, waiter)], 1)
    :left_hot_task(core) => @put([heading(time, move_kind, core), 0], 2)
    :woke_elsewhere(move) => @put([heading(time, move_kind, 0), move.packed()], 2)
    :pulled(waiter, move) => {
      @put([heading(time, move_kind, waiter), move.packed(), u64(move.gap), u64(move.load)], 4)
    }
  }
}

// Adds a `woke_elsewhere`, or if the two cores are the same an `idled_or_resumed`, with no branch.
pub inline fn Journal.add_wake_up(edit self, time: Micros, task: TaskId, from: Core, to: Core) {
  move = Move { task, from, to, reason: :wake_up, has_run: true }
  moves = Int(from != to)
  @put([heading(time, u64(moves * move_kind), to), move.packed()], 1 + moves)
}

pub inline fn Journal.replay<E>(self, visit: fn(Micros, Event) fails E) {
  var at = 0
  while at < @size {
    word = @words[at]
    (time, subject) = (Micros(word >> 24), field(word, 2, 22))
    kind = field(word, 0, 2)
    if kind == idle_kind {
      visit(time, :idled_or_resumed(subject))
      at += 1
    } else if kind == ended_kind {
      visit(time, :ended_wait(subject))
      at += 1
    } else {
      second = @words[at + 1]
      at += 2
      if kind == began_kind {
        visit(time, :began_wait(subject, field(second, 13, 22), field(second, 0, 13)))
      } else if second == 0 {
        visit(time, :left_hot_task(subject))
      } else if Move.unpacked(second).reason == :wake_up {
        visit(time, :woke_elsewhere(Move.unpacked(second)))
      } else {
        (gap, load) = (Size(@words[at]), Size(@words[at + 1]))
        visit(time, :pulled(subject, Move { ..Move.unpacked(second), gap, load }))
        at += 2
      }
    }
  }
}
