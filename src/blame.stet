// Adds up who waited, where and why. When a task joins a queue, its clocks' reading is taken off
// the totals, and when it leaves, their new reading is added.
import ./affinities { AffinityId }
import ./observer { Waiter }
import ./scenario { Scenario }
import ./stand_ins { StandIns }
import ./units { Core, JobId, Micros, ShortCore, ShortId, TaskId }
import ./wait_clocks { WaitClocks }
import ./wait_times { WaitTimes }

// One wait, with the core where it began.
pub data Wait {
  task: TaskId = 0,
  since: Micros = 0,
  core: Core = 0,
  times: WaitTimes = WaitTimes {},
}

pub data Blame {
  by_workload: List<WaitTimes>,
  by_queue: List<WaitTimes>,
  longest: List<Wait>,  // by workload, though it means nothing for one that has no waiting time
}

// The positions of the rows that have any waiting time, in the order that the report shows them.
pub fn ranked(rows: [WaitTimes]) -> List<Size> {
  waited = rows.map(row => row.waited())
  List
    .filled_by(rows.size, at => Size(at))
    .filter(at => waited[at] > 0)
    .sorted_by(at => (rows[at].all_busy - waited[at], -waited[at], at))
}

// Where a task is waiting, and the affinity whose clocks it reads.
data Place { core: ShortCore, affinity: ShortId, stand_in: ShortId }

// A job that isn't waiting has no place.
data OpenWait { first_core: ShortCore = 0, place: Place? = none, times: WaitTimes = WaitTimes {} }

pub type Ledger {
  pub readonly totals: Blame,  // complete only while no task is waiting
  open: List<OpenWait> = [],   // by job
  clocks: WaitClocks,
  stand_ins: StandIns,
  reading: WaitTimes = WaitTimes {},  // scratch space
}

pub fn Ledger.new(scenario: Scenario) -> Ledger {
  Ledger {
    totals: Blame {
      by_workload: List.filled(scenario.workloads.size, WaitTimes {}),
      by_queue: List.filled(scenario.topology.core_count, WaitTimes {}),
      longest: List.filled(scenario.workloads.size, Wait {}),
    },
    clocks: WaitClocks.new(scenario.topology, scenario.affinities),
    stand_ins: StandIns.new(scenario.affinities),
  }
}

// Records the state that one word's cores are in from now on.
pub fn Ledger.observe(edit self, now: Micros, word: Size, idle: u64, with_holdovers: u64) {
  visits = @clocks.observe(now, word, idle, with_holdovers)
  if @stand_ins.observe(word, idle, visits, @open.size) { @follow_stand_ins(now) }
}

fn Ledger.follow_stand_ins(edit self, now: Micros) {
  for job in 0..@open.size {
    place = @open[job].place else continue
    if place.stand_in != @stand_ins.get(place.affinity) { @move(now, job, place.core) }
  }
}

pub fn Ledger.begin_wait(edit self, now: Micros, job: JobId, affinity: AffinityId, core: Core) {
  if job >= @open.size { @open.grow_to(job + 1, OpenWait {}) }
  @open[job].first_core = u16(core)
  @join(now, job, affinity, core)
}

pub fn Ledger.move(edit self, now: Micros, job: JobId, to: Core) {
  affinity = @leave(now, job)
  @join(now, job, affinity, to)
}

pub fn Ledger.end_wait(edit self, now: Micros, job: JobId, waiter: Waiter) {
  @leave(now, job)
  OpenWait { first_core, times, .. } = @open[job]
  @totals.by_workload[waiter.workload].add(times)

  edit longest = @totals.longest[waiter.workload]
  if longest.is_outdone_by(times.waited(), waiter.since, waiter.task) {
    longest = Wait { task: waiter.task, since: waiter.since, core: first_core, times }
  }

  @open[job].times.clear()
}

fn Wait.is_outdone_by(self, waited: Int, since: Micros, task: TaskId) -> Bool {
  (-waited, since, task) < (-@times.waited(), @since, @task)
}

fn Ledger.join(edit self, now: Micros, job: JobId, affinity: AffinityId, core: Core) {
  stand_in = @stand_ins.get(affinity)
  @open[job].place = Place { core: u16(core), affinity: u32(affinity), stand_in: u32(stand_in) }
  @clocks.join(now, stand_in, core)
  @clocks.read(now, stand_in, core, edit @reading)
  @open[job].times.subtract(@reading)
  @totals.by_queue[core].subtract(@reading)
}

// Returns the job's affinity.
fn Ledger.leave(edit self, now: Micros, job: JobId) -> ignorable AffinityId {
  Place { core, affinity, stand_in } = @open[job].place.take() else panic("the job is waiting")
  @clocks.read(now, stand_in, core, edit @reading)
  @clocks.leave(stand_in, core)
  @open[job].times.add(@reading)
  @totals.by_queue[core].add(@reading)
  affinity
}
