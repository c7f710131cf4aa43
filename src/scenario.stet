// What the user asks to have simulated: a machine, its tasks and the kernel's settings.
import random
import ./affinities { Affinities, AffinityId }
import ./core_set { CoreSet }
import ./roster { Roster }
import ./topology { Topology }
import ./units { Core, Micros, Weight }

// A time that's drawn afresh on each use, from `least` to `most` inclusive.
pub data Span { least: Micros, most: Micros } where least <= most

pub fn Span.exactly(time: Micros) -> Span { Span { least: time, most: time } }

pub fn Span.is_fixed(self) -> Bool { @least == @most }

pub fn Span.draw(self, edit rng: random.Rng) -> Micros {
  if @is_fixed() { @least } else { rng.between(@least, @most) }
}

// A burst of work and the sleep that follows it. With no sleep, the task exits after the work.
pub data Phase { run: Span, sleep: Span? }

// Some tasks that are all described in the same way.
pub data Workload {
  name: Text,
  count: Size = 1,
  weight: Weight = 1024,
  affinity: AffinityId = 0,
  start: Span = Span.exactly(0),
  first_core: Core? = none,  // With none, the kernel chooses.
  phases: List<Phase> = [],  // After the last comes the first.
}

// How far a waking task looks for an idle core.
pub type WakeScope = nearby | anywhere

pub data Settings {
  duration: Micros = 1_000_000,
  tick: Micros = 4000,
  seed: Int = 1,
  wake: WakeScope = :nearby,
}

// It has something to run, and is permitted some core, as well as any that it's told to start on.
pub spec fn Workload.can_start(self, affinities: Affinities, core_count: Size) -> Bool {
  @phases.size > 0
    and (any core: Core { core < core_count and affinities.has(@affinity, core) })
    and if @first_core is some(first) { affinities.has(@affinity, first) }
}

pub type Scenario {
  pub readonly topology: Topology,
  pub readonly affinities: Frozen<Affinities>,
  pub readonly workloads: List<Workload>,
  pub readonly settings: Settings,
}
  claim @topology.is_whole()
  claim every workload in @workloads { workload.can_start(@affinities.value, @topology.core_count) }

pub fn Scenario.new(
  take topology: Topology,
  take affinities: Affinities,
  take workloads: List<Workload>,
  settings: Settings,
) -> Scenario {
  proved require topology.is_whole()
  proved require every workload in workloads { workload.can_start(affinities, topology.core_count) }

  Scenario { topology, affinities: Frozen.of(affinities), workloads, settings }
}

// The workload at this position is permitted only isolated cores, and doesn't start on one.
pub data Stranded { workload: Size }

// Keeps each task that starts on an isolated core to that one, and all the others off those cores.
// The affinities' order decides which task a search finds, so they're numbered afresh, just as if
// each task's line had listed the cores that it's left with.
pub fn Scenario.with_isolated(take self, isolated: CoreSet) -> Scenario {
  var affinities = Affinities.new(@topology.core_count, []), ids = Map<CoreSet, AffinityId>()
  var workloads = take @workloads
  for index, edit workload in workloads {
    var cores = @affinities.cores(workload.affinity)
    cores.remove_all(isolated)
    if workload.first_core is some(first) and isolated.has(first) {
      cores = CoreSet.of(@topology.core_count, [first])
    }

    if cores.is_empty() { fail Stranded { workload: index } }
    workload.affinity = ids.get_or_insert_by(cores, () => affinities.add(cores))
  }

  Scenario.new(@topology, affinities, workloads, @settings)
}

// The tasks are numbered in the order of their workloads.
pub spec fn Scenario.first_task(self, workload: Size) -> Int {
  @workloads[..min(workload, @workloads.size)].sum(earlier => earlier.count)
}

pub spec fn Scenario.has_task(self, workload: Size, task: Int) -> Bool {
  workload < @workloads.size and 0 <= task - @first_task(workload) < @workloads[workload].count
}

pub fn Scenario.roster(self) -> Roster { Roster.new(@workloads.map(workload => workload.count)) }

pub fn Scenario.task_count(self) -> Size { @workloads.sum(workload => workload.count) }
