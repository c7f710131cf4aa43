// Finds every stretch when a core idled while work waited elsewhere. It compares 64 cores at a time
// with how they were, and keeps those whose stretches began alike together.
import ./backlog { Backlog }
import ./bit_field { BitField }
import ./core_set { for_each_bit }
import ./units { Core, JobId, Micros, TaskId, task_bits, time_bits }

// Why an idle core isn't running any of the waiting tasks.
pub table Cause | label: Str  | explanation: Str {
  pinned        | "pinned"    | "no waiting task is permitted on it"
  unnoticed     | "unnoticed" | "the work came after it last looked"
  cache_hot     | "cache-hot" | "it left a task whose caches were warm"
}

pub const cause_count = Cause.all.size

// How a stretch began, packed in the order that lines are sorted by. The task is one that was
// waiting then, and that the idle core could have run unless the cause is `pinned`.
pub type Onset { bits: u64 }

const task_field = BitField.lowest(task_bits)
const cause_field = BitField.above(task_field, 2)
const time_field = BitField.above(cause_field, time_bits)

fn Onset.new(time: Micros, cause: Cause, task: TaskId) -> Onset {
  Onset { bits: time_field.pack(time) | cause_field.pack(Int(cause)) | task_field.pack(task) }
}

pub fn Onset.time(self) -> Micros { time_field.unpack(@bits) }

pub fn Onset.cause(self) -> Cause { Cause.all[cause_field.unpack(@bits)] }

pub fn Onset.task(self) -> TaskId { task_field.unpack(@bits) }

// Cores whose stretches began alike and ended together are reported as one. This has those in one
// word of a CoreSet, and `is_continued` says that the next Stretch has more.
pub data Stretch {
  onset: Onset,
  end: Micros,
  cores: u64,
  task_core: u16,
  word: u8,
  is_continued: Bool = false,
}

// Some of a word's cores, whose stretches began alike and are still going.
data Cohort { onset: Onset = Onset { bits: 0 }, cores: u64 = 0, task_core: u16 = 0 }

// What's kept for the 64 cores of one word of a CoreSet.
data Block {
  by_cause: [u64; cause_count] = [0; cause_count],  // which are in a stretch of each cause
  used_cohorts: u64 = 0,
  cohort_of: [u8; 64] = [0; 64],
  cohorts: [Cohort; 64] = [Cohort {}; 64],
}

pub type Waste {
  pub readonly wanted_idle_cores: Int = 0,  // those that some waiting task is permitted
  blocks: List<Block>,
}

pub fn Waste.new(core_count: Size) -> Waste {
  Waste { blocks: List.filled(core_count.ceil_div(64), Block {}) }
}

// Records the state that one word's cores are in from now on, and adds the stretches that this ends
// to `ended`. src/holdovers.stet says what holdovers are.
pub inline fn Waste.observe(
  edit self,
  now: Micros,
  word: Size,
  idle: u64,
  with_holdovers: u64,
  backlog: Backlog,
  edit ended: List<Stretch>,
  locate: fn(JobId) -> (TaskId, Core),
) {
  edit block = @blocks[word]
  wasted = if backlog.count > 0 { idle } else { 0 }
  wanted = idle & backlog.wanted[word]
  by_cause = [wasted & ~wanted, wanted & ~with_holdovers, wanted & with_holdovers]
  var changed: u64 = 0, was_wasted: u64 = 0
  for cause in 0..cause_count {
    changed |= by_cause[cause] ^ block.by_cause[cause]
    was_wasted |= block.by_cause[cause]
  }

  if changed == 0 { return }
  @wanted_idle_cores += wanted.count_ones() - (was_wasted & ~block.by_cause[0]).count_ones()
  block.by_cause = by_cause
  block.end_stretches(changed & was_wasted, now, word, edit ended)

  var rest = changed & wanted
  while rest != 0 {
    (waiter, cores) = backlog.task_for_any(word, rest)
    rest &= ~cores
    (task, core) = locate(waiter)
    if (cores & ~with_holdovers) != 0 {
      block.begin(cores & ~with_holdovers, Onset(now, :unnoticed, task), core)
    }

    if (cores & with_holdovers) != 0 {
      block.begin(cores & with_holdovers, Onset(now, :cache_hot, task), core)
    }
  }

  if (changed & by_cause[0]) != 0 {
    (task, core) = locate(backlog.any_task() else panic("some task is waiting"))
    block.begin(changed & by_cause[0], Onset(now, :pinned, task), core)
  }
}

inline fn Block.begin(edit self, cores: u64, onset: Onset, task_core: Core) {
  cohort = (~@used_cohorts).trailing_zeros()
  @used_cohorts |= u64(1) << cohort
  @cohorts[cohort] = Cohort { onset, cores, task_core: u16(task_core) }
  for_each_bit(cores, at => @cohort_of[at] = u8(cohort))
}

inline fn Block.end_stretches(
  edit self,
  cores: u64,
  now: Micros,
  word: Size,
  edit ended: List<Stretch>,
) {
  var rest = cores
  while rest != 0 {
    number = Int(@cohort_of[rest.trailing_zeros()])
    edit cohort = @cohorts[number]
    leaving = cohort.cores & rest
    rest &= ~leaving
    cohort.cores &= ~leaving
    @used_cohorts &= ~(u64(Int(cohort.cores == 0)) << number)
    ended.push(Stretch {
      onset: cohort.onset,
      end: now,
      cores: leaving,
      task_core: cohort.task_core,
      word: u8(word),
    })
  }
}

// Takes the stretches that ended at one moment, in the order of their words, and brings together
// those that share a line.
pub fn gather(edit ended: [Stretch]) {
  ended.sort_with((first, second) => first.onset.bits < second.onset.bits)
  for at in 1..ended.size {
    ended[at - 1].is_continued = ended[at - 1].onset == ended[at].onset
  }
}

// The parts of the first line, among stretches that have been gathered.
pub inline fn first_line(stretches: [Stretch]) -> [Stretch] {
  var size = 1
  while stretches[size - 1].is_continued { size += 1 }
  stretches[..size]
}

pub inline fn Stretch.add_to(self, edit by_core: [[Int; cause_count]]) {
  (cause, length) = (Int(@onset.cause()), @end - @onset.time())
  for_each_bit(@cores, at => by_core[Int(@word) * 64 + at][cause] += length)
}
