// Follows the kernel's journal, to find the stretches and add up the waits and migrations. Nothing
// here affects what the kernel does.
import ./affinities { Affinities }
import ./backlog { Backlog }
import ./blame { Blame, Ledger }
import ./core_set { CoreSet, bit }
import ./holdovers { Holdovers }
import ./journal { Journal, Move, Reason }
import ./roster { Roster }
import ./scenario { Scenario }
import ./topology { Topology }
import ./units { Core, JobId, Micros, TaskId, max_cores }
import ./waste { Stretch, Waste, cause_count }

pub const reason_count = Reason.all.size

// A pull took a task with this `load` across this `gap` between two queues' loads.
pub data Migration {
  time: Micros,
  refill: Size,
  gap: Size,
  load: u32,
  task: u32,
  from: u16,
  to: u16,
  reason: Reason,
}

pub fn Migration.gap_after(self) -> Int { (@gap - 2 * Int(@load)).abs() }

// Which kinds of line the report has, and whether it has the tables of blame.
pub data Listing { stretches: Bool = true, migrations: Bool = true, blame: Bool = false }

// What the report lists. Each list is in order of time.
pub data Findings { migrations: List<Migration> = [], stretches: List<Stretch> = [] }

pub fn Findings.is_empty(self) -> Bool { @migrations.is_empty() and @stretches.is_empty() }

pub fn Findings.clear(edit self) {
  @migrations.clear()
  @stretches.clear()
}

// Totals for a workload's tasks. The times are in microseconds.
pub data Delays { waited: Int = 0, longest_wait: Int = 0, migrations: Int = 0 }

pub data Observations {
  delays: List<Delays>,  // by workload
  // By the smallest group that has both cores, and then by reason.
  migration_counts: List<[Int; reason_count]>,
  wasted: List<[Int; cause_count]>,  // the total time, by core and cause
  // The wasted time that the waiting tasks could have filled, at most, since each needs one core.
  fillable: Int = 0,
  blame: Blame? = none,  // once the run has finished, if it was asked for
}

pub data Waiter { since: Micros = 0, task: u32 = 0, workload: u32 = 0, core: u16 = 0 }

pub type Observer {
  pub readonly totals: Observations,
  pub readonly waiters: List<Waiter> = [],  // by job
  listing: Listing,
  topology: read Topology,
  affinities: Frozen<Affinities>,
  affinity_of: List<u32>,  // by workload
  roster: Roster,
  now: Micros = 0,
  idle: List<u64>,
  just_left_hot: List<u64>,  // the cores that have left a hot task at this moment
  backlog: Backlog,
  holdovers: Holdovers,
  waste: Waste,
  ledger: Ledger?,
  // Only the cores in this range of words may have changed at this moment.
  first_touched: Size = max_cores,
  end_touched: Size = 0,
}

pub fn Observer.new(scenario: Scenario, listing: Listing) -> Observer {
  core_count = scenario.topology.core_count
  affinities = scenario.affinities
  Observer {
    totals: Observations {
      delays: List.filled(scenario.workloads.size, Delays {}),
      migration_counts: List.filled(scenario.topology.groups.size, [0; reason_count]),
      wasted: List.filled(core_count, [0; cause_count]),
    },
    listing,
    topology: scenario.topology,
    affinities,
    affinity_of: scenario.workloads.map(workload => u32(workload.affinity)),
    roster: scenario.roster(),
    idle: CoreSet.full(core_count).words,
    just_left_hot: CoreSet.empty(core_count).words,
    backlog: Backlog.new(affinities.value),
    holdovers: Holdovers.new(affinities),
    waste: Waste.new(core_count),
    ledger: if listing.blame { Ledger.new(scenario) } else { none },
  }
}

// One event can end thousands of stretches, so findings are handed on whenever there are this many.
const max_findings = 2000

// A journal may end anywhere, even within a moment. `hand_on` has to empty the findings.
pub simd fn Observer.follow<E>(
  edit self,
  journal: Journal,
  edit found: Findings,
  hand_on: fn(edit Findings) fails E,
) {
  journal.replay((time, event) => {
    @advance(time, edit found)
    if found.stretches.size + found.migrations.size >= max_findings { hand_on(edit found) }
    match event {
      :idled_or_resumed(core) => @idle_or_resume(core)
      :began_wait(waiter, task, core) => @begin_wait(waiter, task, core)
      :ended_wait(waiter) => @end_wait(waiter)
      :left_hot_task(core) => {
        @just_left_hot[core >> 6] |= bit(core)
        @touch(core >> 6, (core >> 6) + 1)
      }
      :woke_elsewhere(move) => {
        @idle_or_resume(move.to)
        @migrate(move, edit found)
      }
      :pulled(waiter, move) => {
        @move_waiter(waiter, move.to)
        @migrate(move, edit found)
      }
    }
  })
}

// Notes that nothing more happens before this time.
pub inline fn Observer.advance(edit self, time: Micros, edit found: Findings) {
  if (@end_touched > 0) & (time > @now) { @update_stretches(edit found.stretches) }
  @totals.fillable += min(@waste.wanted_idle_cores, @backlog.count) * (time - @now)
  @now = time
}

// Ends the stretches that are still going when the simulation does.
pub fn Observer.finish(edit self, edit found: Findings) {
  require @backlog.count == 0  // The kernel ends every wait.

  @update_stretches(edit found.stretches)
  @totals.blame = @ledger.take()?.totals
}

inline fn Observer.idle_or_resume(edit self, core: Core) {
  @idle[core >> 6] ^= bit(core)
  if @backlog.count > 0 { @touch(core >> 6, (core >> 6) + 1) }
}

inline fn Observer.touch(edit self, first: Size, end: Size) {
  @first_touched = min(@first_touched, first)
  @end_touched = max(@end_touched, end)
}

simd fn Observer.update_stretches(edit self, edit ended: List<Stretch>) {
  start = ended.size
  for word in @first_touched..@end_touched {
    idle = @idle[word]
    @update_marks(word, idle)
    @waste.observe(@now, word, idle, @holdovers.cores[word], @backlog, edit ended, waiter => {
      (TaskId(@waiters[waiter].task), Core(@waiters[waiter].core))
    })

    if edit @ledger is some(ledger) { ledger.observe(@now, word, idle, @holdovers.cores[word]) }
  }

  (@first_touched, @end_touched) = (max_cores, 0)
  if ended.size > start + 1 { waste.gather(edit ended[start..]) }
  for stretch in ended[start..] { stretch.add_to(edit @totals.wasted) }
  if not @listing.stretches { ended.clear() }
}

// A core is marked when it leaves a hot task, and stays so only while it's idle and some task that
// it may run is waiting. `Kernel.may_take_hot` differs, since only being given a task ends that.
inline fn Observer.update_marks(edit self, word: Size, idle: u64) {
  was_marked = @holdovers.marked[word]
  marked = (was_marked | replace(edit @just_left_hot[word], 0)) & idle & @backlog.wanted[word]
  if marked != was_marked { @holdovers.set_marked(word, marked) }
}

inline fn Observer.begin_wait(edit self, waiter: JobId, task: TaskId, core: Core) {
  workload = @roster.workload_of(task)
  affinity = Int(@affinity_of[workload])
  if waiter >= @waiters.size { @waiters.grow_to(waiter + 1, Waiter {}) }
  @waiters[waiter] = Waiter {
    since: @now,
    task: u32(task),
    workload: u32(workload),
    core: u16(core),
  }

  if edit @ledger is some(ledger) { ledger.begin_wait(@now, waiter, affinity, core) }
  @holdovers.begin_wait(waiter, affinity)
  if @backlog.add(waiter, affinity) { @touch_affinity(affinity, is_alone: @backlog.count == 1) }
}

inline fn Observer.move_waiter(edit self, waiter: JobId, to: Core) {
  if edit @ledger is some(ledger) { ledger.move(@now, waiter, to) }
  @waiters[waiter].core = u16(to)
}

inline fn Observer.end_wait(edit self, waiter: JobId) {
  Waiter { since, workload, .. } = @waiters[waiter]
  affinity = Int(@affinity_of[workload])
  if edit @ledger is some(ledger) { ledger.end_wait(@now, waiter, @waiters[waiter]) }
  was_holdover = @holdovers.end_wait(waiter, affinity)
  if @backlog.remove(waiter, affinity) or was_holdover {
    @touch_affinity(affinity, is_alone: @backlog.count == 0)
  }

  edit delays = @totals.delays[workload]
  delays.waited += @now - since
  delays.longest_wait = max(delays.longest_wait, @now - since)
}

// The only waiting task matters to every core, and any other just to those that it's permitted.
inline fn Observer.touch_affinity(edit self, affinity: Size, is_alone: Bool) {
  extent = @affinities.extents[affinity]
  @touch(if is_alone { 0 } else { extent.first }, if is_alone { @idle.size } else { extent.end })
}

inline fn Observer.migrate(edit self, move: Move, edit found: Findings) {
  distance = @topology.distance(move.from, move.to)
  @totals.delays[@roster.workload_of(move.task)].migrations += 1
  @totals.migration_counts[distance.within][Int(move.reason)] += 1
  if not @listing.migrations { return }
  found.migrations.push(Migration {
    time: @now,
    refill: if move.has_run { distance.refill } else { 0 },
    gap: move.gap,
    load: u32(move.load),
    task: u32(move.task),
    from: u16(move.from),
    to: u16(move.to),
    reason: move.reason,
  })
}
