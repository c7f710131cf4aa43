// Finds every stretch when a core idled while work waited elsewhere. It compares 64 cores at a time
// with how they were, and does more only for a core whose state has changed.
import ./backlog { Backlog }
import ./core_set { CoreSet, lowest_core }
import ./holdovers { Holdovers }
import ./units { Core, Micros, TaskId }

// Why an idle core isn't running any of the waiting tasks.
pub table Cause | label: Str  | explanation: Str {
  pinned        | "pinned"    | "no waiting task is permitted on it"
  unnoticed     | "unnoticed" | "the work came after it last looked"
  cache_hot     | "cache-hot" | "it left a task whose caches were warm"
}

const cause_count = Cause.all.size

// How a stretch began. The task is one that was waiting then, and that the idle core could have run
// unless the cause is `pinned`.
pub data Onset { time: Micros, cause: Cause, task: TaskId, task_core: Core }

// Cores whose stretches began alike and ended together are reported as one.
pub data Stretch { onset: Onset, end: Micros, cores: List<Core> }

pub type Waste {
  pub readonly by_core: List<[Int; cause_count]>,  // the total time, by cause
  // The wasted time that the waiting tasks could have filled, at most, since each needs one core.
  pub readonly fillable: Int = 0,
  pub readonly ended: List<Stretch> = [],  // since the last `forget_ended`
  masks: List<[u64; cause_count]>,  // which cores are in a stretch of each cause, 64 at a time
  onsets: List<Onset?>,  // by core
  ending: List<(Onset, Core)> = [],  // scratch space
}

pub fn Waste.new(core_count: Size) -> Waste {
  Waste {
    by_core: List.filled(core_count, [0; cause_count]),
    masks: List.filled(core_count.ceil_div(64), [u64(0); cause_count]),
    onsets: List.filled(core_count, none),
  }
}

// Records the state that the machine is in from `now` until `until`. A core is marked in
// `holdovers` if it found only hot tasks when it last looked.
pub fn Waste.observe(
  edit self,
  now: Micros,
  until: Micros,
  idle: CoreSet,
  holdovers: Holdovers,
  backlog: Backlog,
  core_of: fn(TaskId) -> Core,
) {
  var wanted_idle_cores = 0
  for index in 0..@masks.size {
    wasted = if backlog.count > 0 { idle.words[index] } else { 0 }
    wanted = wasted & backlog.wanted[index]
    if wanted != 0 { wanted_idle_cores += wanted.count_ones() }

    hot = wanted & holdovers.cores[index]
    masks = [wasted & ~wanted, wanted & ~hot, hot]  // in the order of the causes
    var changed: u64 = 0
    for cause in 0..cause_count { changed |= masks[cause] ^ @masks[index][cause] }
    @masks[index] = masks

    while changed != 0 {
      core = lowest_core(index, changed)
      changed &= changed - 1
      @end_stretch(core, now)
      position = masks.find_where(mask => ((mask >> (core & 63)) & 1) == 1) else continue
      task = backlog.task_for(core) else backlog.any_task() else panic("some task is waiting")
      @onsets[core] = Onset {
        time: now,
        cause: Cause.all[position],
        task,
        task_core: core_of(task),
      }
    }
  }

  @fillable += min(wanted_idle_cores, backlog.count) * (until - now)
  @gather_ended(now)
}

// Ends the stretches that are still going when the simulation does.
pub fn Waste.finish(edit self, now: Micros) {
  for core in 0..@onsets.size { @end_stretch(core, now) }
  @gather_ended(now)
}

pub fn Waste.forget_ended(edit self) { @ended.clear() }

fn Waste.end_stretch(edit self, core: Core, now: Micros) {
  onset = @onsets[core].take() else return
  @by_core[core][Int(onset.cause)] += now - onset.time
  @ending.push((onset, core))
}

fn Waste.gather_ended(edit self, now: Micros) {
  if @ending.is_empty() { return }
  @ending.sort_by(((onset, _)) => (onset.time, Int(onset.cause), onset.task))
  for alike in @ending.chunks_by(((onset, _)) => onset) {
    @ended.push(Stretch { onset: alike[0].0, end: now, cores: alike.map(((_, core)) => core) })
  }

  @ending.clear()
}
