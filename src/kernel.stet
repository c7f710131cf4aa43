// The simulated kernel. It jumps from each moment when something happens to the next.
part balancing, placement

import random
import ./affinities { Affinities, AffinityId }
import ./backlog { Backlog }
import ./burst_ends { BurstEnds, no_end }
import ./core_set { CoreSet, bit, lowest_core }
import ./group_loads { GroupLoads }
import ./journal { Journal, Move, Reason }
import ./load { Load }
import ./run_queue { Entity, RunQueue, Slots }
import ./scenario { Scenario }
import ./timers { Timers }
import ./topology { GroupId }
import ./units { Core, Micros, TaskId }

pub data Task {
  workload: Size,
  affinity: AffinityId,
  core: Core? = none,  // where it is, or last was
  phase: Size = 0,
  work_left: Micros = 0,
  stall_left: Size = 0,  // the time that it has to spend refilling caches before it can work
  last_ran: Micros? = none,
  rng: random.Rng,     // Each task has its own, so its pattern doesn't depend on the scheduling.
  off_queue: Entity?,  // This holds the entity whenever no queue does.
}

fn Task.queued_core(self) -> Core { @core else panic("a task that's on a queue has a core") }

// Totals for a workload's tasks. The times are in microseconds.
pub data Usage { worked: Int = 0, stalled: Int = 0 }

pub data CoreState { accounted_until: Micros = 0, worked: Int = 0, stalled: Int = 0 }

pub data CoreUsage { worked: Int, stalled: Int, load: Int }

// What a finished kernel has added up.
pub data Accounts { usage: List<Usage>, cores: List<CoreUsage>, search_counts: SearchCounts }

pub type Kernel {
  pub readonly scenario: Scenario,
  pub readonly now: Micros = 0,
  pub readonly tasks: List<Task> = [],
  pub readonly usage: List<Usage>,  // by workload
  pub readonly queues: List<RunQueue>,
  pub readonly cores: List<CoreState>,
  pub journal: Journal = Journal.new(),
  pub readonly search_counts: SearchCounts = SearchCounts {},
  backlog: Backlog,
  pub readonly loads: GroupLoads,
  affinities: Affinities,
  surroundings: List<Surroundings>,  // by core
  idle: CoreSet,
  // the cores that will look for work in this step, if they're still idle
  looking: List<Core> = [],
  pub readonly declined: CoreSet,  // the idle cores that have passed over a task because it was hot
  slots: Slots,
  rng: random.Rng,  // for the kernel's own choices
  next_tick: Micros = 0,
  wake_ups: Timers = Timers.new(),  // by task
  burst_ends: BurstEnds,
  has_chores: Bool = false,  // whether `do_chores` may have anything to do
}

pub fn Kernel.new(scenario: Scenario) -> Kernel {
  core_count = scenario.topology.core_count
  task_count = scenario.task_count()
  permitted = Affinities.new(core_count, scenario.affinities.map(cores => copy cores.value))
  var kernel = Kernel {
    scenario,
    usage: List.filled(scenario.workloads.size, Usage {}),
    queues: List.filled_by(core_count, core => RunQueue.new(core, scenario.settings.tick)),
    cores: List.filled(core_count, CoreState {}),
    backlog: Backlog.new(task_count, permitted),
    loads: GroupLoads.new(scenario.topology),
    affinities: permitted,
    surroundings: List.filled_by(core_count, core => Surroundings.new(scenario, core)),
    idle: CoreSet.full(core_count),
    declined: CoreSet.empty(core_count),
    burst_ends: BurstEnds.new(core_count),
    slots: Slots.new(task_count),
    rng: random.stream(scenario.settings.seed, task_count),
  }

  for index, workload in scenario.workloads {
    for _ in 0..workload.count { kernel.add_task(index) }
  }

  kernel
}

fn Kernel.add_task(edit self, index: Size) {
  id = @tasks.size
  workload = @scenario.workloads[index]
  var rng = random.stream(@scenario.settings.seed, id)
  start = workload.start.draw(edit rng)
  entity = Entity.new(id, @scenario.affinities[workload.affinity], workload.weight, start)
  @tasks.push(Task { workload: index, affinity: workload.affinity, rng, off_queue: entity })
  @wake_ups.add(0, start, id)
}

pub fn Kernel.is_finished(self) -> Bool { @now == @scenario.settings.duration }

// Does all that's due before `end`, but stops early once the journal has this many words.
pub fn Kernel.run(edit self, end: Micros, journal_words: Size) {
  while @now < end and @journal.size() < journal_words { @step() }
}

pub fn Kernel.accounts(self) -> Accounts {
  cores = List.filled_by(@cores.size, core => {
    CoreUsage {
      worked: @cores[core].worked,
      stalled: @cores[core].stalled,
      load: @queues[core].load,
    }
  })

  Accounts { usage: @usage, cores, search_counts: @search_counts }
}

// Does the next thing that's due now, and moves the clock on if nothing else is.
inline fn Kernel.step(edit self) {
  if @burst_ends.next_time() == @now {
    @end_burst(@burst_ends.next_core())
  } else if @wake_ups.next_time() == @now {
    if @wake_ups.pop(near => @tasks.prefetch(near)) is some(id) { @wake(id) }
  } else {
    @tick()
  }

  if @has_chores and @next_time() > @now { @do_chores() }
  @now = @next_time()
  if @is_finished() { @close_accounts() }
}

inline fn Kernel.next_time(self) -> Micros {
  min(min(@next_tick, @wake_ups.next_time()), @burst_ends.next_time())
}

// Does what has to wait until everything else at this moment has happened.
fn Kernel.do_chores(edit self) {
  @balance_idle_cores()
  @declined.retain_shared(@idle, @backlog.wanted)
  @has_chores = @declined.words.any(cores => cores != 0)
}

// Balancing comes before preemption, since a task that has just been preempted is hot.
fn Kernel.tick(edit self) {
  @next_tick = min(@now + @scenario.settings.tick, @scenario.settings.duration)
  for core in 0..@queues.size {
    @account(core)
    @publish(core)
  }

  @looking = @idle.list()
  @has_chores = true
  @balance_idle_cores()
  for core in 0..@queues.size {
    if @backlog.count > 0 and not @idle.has(core) { @balance_busy_core(core) }
  }

  for core in 0..@queues.size { _ = @reschedule(core) }
}

// Credits the running task with the time since this was last called.
fn Kernel.account(edit self, core: Core) {
  edit state = @cores[core]
  elapsed = @now - state.accounted_until
  if elapsed == 0 { return }
  state.accounted_until = @now
  id = @queues[core].running?.task else return
  edit task = @tasks[id]
  stalled = min(elapsed, task.stall_left)
  worked = elapsed - stalled
  task.stall_left -= stalled
  task.work_left -= worked
  task.last_ran = @now
  state.stalled += stalled
  state.worked += worked
  @usage[task.workload].stalled += stalled
  @usage[task.workload].worked += worked
  @queues[core].advance(@now)
}

// When the running task will finish its work, if it isn't preempted.
fn Kernel.burst_end(self, core: Core) -> Int? {
  id = try @queues[core].running?.task
  @cores[core].accounted_until + @tasks[id].stall_left + @tasks[id].work_left
}

fn Kernel.end_burst(edit self, core: Core) {
  @account(core)
  entity = @queues[core].stop()
  id = entity.task
  edit task = @tasks[id]
  task.off_queue = entity

  phases = @scenario.workloads[task.workload].phases
  if phases[task.phase].sleep is some(sleep) {
    task.phase = (task.phase + 1) % phases.size
    wake_time = @now + sleep.draw(edit task.rng)
    if wake_time < @scenario.settings.duration { @wake_ups.add(@now, wake_time, id) }
  }

  if not @reschedule(core) {
    @burst_ends.set(core, no_end)
    @looking.push(core)
    @has_chores = true
  }
}

fn Kernel.wake(edit self, id: TaskId) {
  core = @choose_core(@tasks[id])
  last = @tasks[id].core else core
  @account(core)
  if core != last {
    @journal.add(@now, :woke_elsewhere(@migrate(id, last, core, :wake_up)))
  }

  edit task = @tasks[id]
  entity = task.off_queue.take() else panic("only a task that's off the queues has an alarm")
  task.core = core
  task.work_left = @scenario.workloads[task.workload].phases[task.phase].run.draw(edit task.rng)
  @queues[core].wake(entity, @queues[last].floor, @now, edit @slots)
  @begin_wait(id)
  _ = @reschedule(core)
}

// Charges a task for the caches that it leaves behind, and describes the move. If it's still
// refilling after an earlier move, the two refills overlap.
fn Kernel.migrate(edit self, id: TaskId, from: Core, to: Core, reason: Reason) -> Move {
  edit task = @tasks[id]
  distance = @scenario.topology.distance(from, to)
  refill = if task.last_ran is none { 0 } else { distance.refill }
  task.stall_left = max(task.stall_left, refill)
  task.core = to
  Move { task: id, from, to, reason, has_run: task.last_ran is not none }
}

// Follows each change to a queue. Returns true if it gave the core to another task.
fn Kernel.reschedule(edit self, core: Core) -> Bool {
  is_due = @queues[core].is_switch_due()
  if is_due {
    if @queues[core].running?.task is some(preempted) { @begin_wait(preempted) }
    @end_wait(@queues[core].switch(@now, edit @slots))
    @burst_ends.set(core, @burst_end(core) else no_end)
  }

  @publish(core)
  is_due
}

// Updates what the other cores can see of this one.
fn Kernel.publish(edit self, core: Core) {
  @loads.update(core, @queues[core].load, @queues[core].waiting.size > 0)
  if @idle.has(core) != (@queues[core].running is none) {
    @journal.add(@now, :idled_or_resumed(core))
  }

  if @queues[core].running is none { @idle.add(core) } else { @idle.remove(core) }
}

fn Kernel.begin_wait(edit self, id: TaskId) {
  @backlog.add(id, @tasks[id].affinity)
  @journal.add(@now, :began_wait(id, id, @tasks[id].queued_core()))
}

fn Kernel.end_wait(edit self, id: TaskId) {
  @backlog.remove(id, @tasks[id].affinity)
  @journal.add(@now, :ended_wait(id))
}

fn Kernel.close_accounts(edit self) {
  for core in 0..@queues.size {
    @account(core)
    @publish(core)
    for id in @queues[core].waiting.map(entity => entity.task) { @end_wait(id) }
  }
}
