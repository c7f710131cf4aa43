// What the user asks to have simulated: a machine, its tasks and the kernel's settings.
import random
import ./affinities { Affinities, AffinityId }
import ./core_set { CoreSet }
import ./roster { Roster }
import ./topology { Topology }
import ./units { Core, Micros, ShortId, Weight }

// A time that's drawn afresh on each use, from `least` to `most` inclusive.
pub data Span { least: Micros, most: Micros } where least <= most

pub fn Span.exactly(time: Micros) -> Span { Span { least: time, most: time } }

pub fn Span.is_fixed(self) -> Bool { @least == @most }

pub fn Span.draw(self, edit rng: random.Rng) -> Micros {
  if @is_fixed() { @least } else { rng.between(@least, @most) }
}

// A burst of work and the sleep that follows it. With no sleep, the task exits after the work.
pub data Phase { run: Span, sleep: Span? }

// Some tasks that are all described in the same way.
pub data Workload {
  name: Text,
  count: Size = 1,
  weight: Weight = 1024,
  affinity: AffinityId = 0,
  start: Span = Span.exactly(0),
  first_core: Core? = none,  // With none, the kernel chooses.
  phases: List<Phase> = [],  // After the last comes the first.
}

// How far a waking task looks for an idle core.
pub type WakeScope = nearby | anywhere

pub data Settings {
  duration: Micros = 1_000_000,
  tick: Micros = 4000,
  seed: Int = 1,
  wake: WakeScope = :nearby,
}

// It has something to run, and is permitted some core, as well as any that it's told to start on.
pub spec fn Workload.can_start(self, affinities: Affinities, core_count: Size) -> Bool {
  @phases.size > 0
    and (any core: Core { core < core_count and affinities.has(@affinity, core) })
    and if @first_core is some(first) { first < core_count and affinities.has(@affinity, first) }
}

// An isolated core is only for the tasks that start on it, and they may use no other.
pub spec fn Workload.may_use(self, core: Core, isolated: CoreSet) -> Bool {
  if @first_core is some(first) and isolated.has(first) {
    core == first
  } else {
    not isolated.has(core)
  }
}

pub type Scenario {
  pub readonly topology: Topology,
  pub readonly affinities: Frozen<Affinities>,
  pub readonly workloads: List<Workload>,
  pub readonly settings: Settings,
  pub readonly isolated: CoreSet,
}
  claim @topology.is_whole()
  claim every workload in @workloads { workload.can_start(@affinities.value, @topology.core_count) }
  claim every workload in @workloads {
    every core: Core {
      if core < @topology.core_count and @affinities.has(workload.affinity, core) {
        workload.may_use(core, @isolated)
      }
    }
  }

pub fn Scenario.new(
  take topology: Topology,
  take affinities: Affinities,
  take workloads: List<Workload>,
  settings: Settings,
) -> Scenario {
  proved require topology.is_whole()
  proved require every workload in workloads { workload.can_start(affinities, topology.core_count) }

  isolated = CoreSet.empty(topology.core_count)
  Scenario { topology, affinities: Frozen.of(affinities), workloads, settings, isolated }
}

// The workload at this position is permitted only isolated cores, and doesn't start on one.
pub data Stranded { workload: Size }

// Keeps each task that starts on an isolated core to that one, and all the others off those cores.
// The affinities' order decides which task a search finds, so they're numbered afresh, just as if
// each task's line had listed the cores that it's left with.
pub fn Scenario.with_isolated(take self, isolated: CoreSet) -> Scenario {
  spec written = old self
  claim if succeeds {
    result.isolated == isolated
      and result.workloads.size == written.workloads.size
      and every index, workload in result.workloads {
        written.narrows_to(index, isolated, workload, result.affinities.value)
      }
  }

  claim fails == any index in 0..written.workloads.size {
    every core: Core { not written.leaves(index, isolated, core) }
  }

  core_count = @topology.core_count
  var shared_cores = CoreSet.full(core_count)
  shared_cores.remove_all(isolated)
  var affinities = Affinities.new(core_count, []), ids = Map<CoreSet, AffinityId>()
  var workloads = take @workloads
  for index, edit workload in workloads {
    invariant core_count <= 64 * affinities.word_count
    invariant every set, id in ids { affinities.holds(id, set) }
    invariant every done in 0..index {
      written.narrows_to(done, isolated, workloads[done], affinities)
        and any core: Core { written.leaves(done, isolated, core) }
    }

    cores = if workload.first_core is some(first) and isolated.has(first) {
      @affinities.cores_among(workload.affinity, CoreSet.of(core_count, [first]))
    } else {
      @affinities.cores_among(workload.affinity, shared_cores)
    }

    prove every core: Core { cores.has(core) == written.leaves(index, isolated, core) }
    if cores.is_empty() { fail Stranded { workload: index } }
    workload.affinity = ids.get_or_insert_by(cores, () => affinities.add(cores))
    prove written.narrows_to(index, isolated, workload, affinities)
  }

  Scenario {
    topology: @topology,
    affinities: Frozen.of(affinities),
    workloads,
    settings: @settings,
    isolated,
  }
}

// Whether the workload at this position is permitted a core, and isolation leaves it that core.
spec fn Scenario.leaves(self, index: Size, isolated: CoreSet, core: Core) -> Bool {
  @workloads.get(index) is some(workload)
    and core < @topology.core_count
    and @affinities.has(workload.affinity, core)
    and workload.may_use(core, isolated)
}

// `narrowed` is the workload at this position, with just the cores that isolation leaves it.
spec fn Scenario.narrows_to(
  self,
  index: Size,
  isolated: CoreSet,
  narrowed: Workload,
  affinities: Affinities,
) -> Bool {
  @workloads.get(index) is some(workload)
    and narrowed == Workload { ..workload, affinity: narrowed.affinity }
    and narrowed.affinity < affinities.count()
    and every core: Core {
      core >= @topology.core_count
        or affinities.has(narrowed.affinity, core) == @leaves(index, isolated, core)
    }
}

// The tasks are numbered in the order of their workloads.
pub spec fn Scenario.first_task(self, workload: Size) -> Int {
  @workloads[..min(workload, @workloads.size)].sum(earlier => earlier.count)
}

pub spec fn Scenario.has_task(self, workload: Size, task: Int) -> Bool {
  workload < @workloads.size and 0 <= task - @first_task(workload) < @workloads[workload].count
}

// The cores that no task line permits together with another, so that no task can come or go.
pub fn Scenario.cores_set_apart(self) -> CoreSet {
  var words = CoreSet.full(@topology.core_count).words
  for affinity in 0..@affinities.count() {
    if @affinities.core_count(affinity) == 1 { continue }
    @affinities.for_each_word(affinity, (index, cores) => words[index] &= ~cores)
  }

  CoreSet.of_words(words)
}

// The number of each workload's first task.
pub fn Scenario.first_tasks(self) -> List<ShortId> {
  var next = 0
  @workloads.map(workload => {
    next += workload.count
    ShortId(next - workload.count)
  })
}

pub fn Scenario.roster(self) -> Roster { Roster.new(@workloads.map(workload => workload.count)) }

pub fn Scenario.task_count(self) -> Size { @workloads.sum(workload => workload.count) }
