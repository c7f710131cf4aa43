// The simulated kernel. It jumps from each moment when something happens to the next.
part balancing, placement

import random
import ./affinities { Affinities, AffinityId }
import ./backlog { Backlog }
import ./core_set { CoreSet }
import ./group_loads { GroupLoads }
import ./holdovers { Holdovers }
import ./load { Load }
import ./run_queue { Entity, RunQueue, Slots }
import ./scenario { Scenario }
import ./timers { Timers }
import ./topology { GroupId }
import ./units { Core, Micros, TaskId }
import ./waste { Stretch, Waste, cause_count }

pub data Task {
  workload: Size,
  number: Size,  // among its workload's tasks
  affinity: AffinityId,
  core: Core? = none,  // where it is, or last was
  phase: Size = 0,
  work_left: Micros = 0,
  stall_left: Size = 0,  // the time that it has to spend refilling caches before it can work
  last_ran: Micros? = none,
  waiting_since: Micros = 0,
  rng: random.Rng,     // Each task has its own, so its pattern doesn't depend on the scheduling.
  off_queue: Entity?,  // This holds the entity whenever no queue does.
}

fn Task.queued_core(self) -> Core { @core else panic("a task that's on a queue has a core") }

// Totals for a workload's tasks. The times are in microseconds.
pub data Usage {
  worked: Int = 0,
  stalled: Int = 0,
  waited: Int = 0,
  longest_wait: Int = 0,
  migrations: Int = 0,
}

pub data CoreState { accounted_until: Micros = 0, worked: Int = 0, stalled: Int = 0 }

pub table Reason | label: Str {
  wake_up        | "wake-up"
  idle_pull      | "idle pull"
  periodic       | "periodic pull"
}

const reason_count = Reason.all.size

// The gap between two queues' loads, before and after a pull.
pub data Narrowing { before: Int, after: Int }

pub data Migration {
  time: Micros,
  task: TaskId,
  from: Core,
  to: Core,
  reason: Reason,
  refill: Size,
  gap: Narrowing?,
}

pub type Kernel {
  pub readonly scenario: Scenario,
  pub readonly now: Micros = 0,
  pub readonly tasks: List<Task> = [],
  pub readonly usage: List<Usage>,  // by workload
  pub readonly queues: List<RunQueue>,
  pub readonly cores: List<CoreState>,
  pub readonly migrations: List<Migration> = [],  // those of the latest step
  // By the smallest group that has both cores, and then by reason.
  pub readonly migration_counts: List<[Int; reason_count]>,
  waste: Waste,
  pub readonly ended: List<Stretch> = [],         // in the latest step
  pub readonly wasted: List<[Int; cause_count]>,  // the total time, by core and cause
  // The wasted time that the waiting tasks could have filled, at most, since each needs one core.
  pub readonly fillable: Int = 0,
  pub readonly search_counts: SearchCounts = SearchCounts {},
  backlog: Backlog,
  pub readonly loads: GroupLoads,
  idle: CoreSet,
  // the cores that will look for work in this step, if they're still idle
  looking: List<Core> = [],
  pub readonly declined: CoreSet,  // the idle cores that have passed over a task because it was hot
  holdovers: Holdovers,            // The cores in `declined` are marked.
  slots: Slots,
  rng: random.Rng,  // for the kernel's own choices
  next_tick: Micros = 0,
  wake_ups: Timers = Timers.new(),    // by task
  burst_ends: Timers = Timers.new(),  // by core
}

pub fn Kernel.new(scenario: Scenario) -> Kernel {
  core_count = scenario.topology.core_count
  task_count = scenario.workloads.sum(workload => workload.count)
  permitted = Affinities.new(core_count, scenario.affinities.map(cores => copy cores.value))
  var kernel = Kernel {
    scenario,
    usage: List.filled(scenario.workloads.size, Usage {}),
    queues: List.filled_by(core_count, core => RunQueue.new(core, scenario.settings.tick)),
    cores: List.filled(core_count, CoreState {}),
    migration_counts: List.filled(scenario.topology.groups.size, [0; reason_count]),
    waste: Waste.new(core_count),
    wasted: List.filled(core_count, [0; cause_count]),
    backlog: Backlog.new(task_count, permitted),
    loads: GroupLoads.new(scenario.topology),
    idle: CoreSet.full(core_count),
    declined: CoreSet.empty(core_count),
    holdovers: Holdovers.new(task_count, Frozen.of(permitted)),
    slots: Slots.new(task_count),
    rng: random.stream(scenario.settings.seed, task_count),
  }

  for index, workload in scenario.workloads {
    for number in 0..workload.count { kernel.add_task(index, number) }
  }

  kernel
}

fn Kernel.add_task(edit self, index: Size, number: Size) {
  id = @tasks.size
  workload = @scenario.workloads[index]
  var rng = random.stream(@scenario.settings.seed, id)
  start = workload.start.draw(edit rng)
  entity = Entity.new(id, @scenario.affinities[workload.affinity], workload.weight, start)
  @tasks.push(Task { workload: index, number, affinity: workload.affinity, rng, off_queue: entity })
  @wake_ups.add(start, id)
}

pub fn Kernel.is_finished(self) -> Bool { @now == @scenario.settings.duration }

// Does all that's due now, and moves the clock on to the next moment when something may be.
pub fn Kernel.step(edit self) {
  require not @is_finished()

  @migrations.clear()
  @ended.clear()
  while @burst_ends.pop_due(@now, _ => {}) is some(core) {
    if @burst_end(core) == @now { @end_burst(core) }  // Otherwise its task was preempted.
  }

  while @wake_ups.pop_due(@now, near => @tasks.prefetch(near)) is some(id) { @wake(id) }
  if @now == @next_tick { @tick() } else { @balance_idle_cores() }
  @declined.retain_shared(@idle, @backlog.wanted)

  next = @burst_ends.next_time(@wake_ups.next_time(@next_tick))
  @observe()  // last, so that a task that has just begun to wait counts as a holdover
  @fillable += min(@waste.wanted_idle_cores, @backlog.count) * (next - @now)
  @now = next
  if @is_finished() { @close_accounts() }
}

fn Kernel.observe(edit self) {
  start = @ended.size
  for word, declined in @declined.words {
    if declined != @holdovers.marked[word] { @holdovers.set_marked(word, declined) }
    idle = if @is_finished() { 0 } else { @idle.words[word] }
    @waste.observe(@now, word, idle, @holdovers.cores[word], @backlog, edit @ended, id => {
      (id, @tasks[id].queued_core())
    })
  }

  if @ended.size > start + 1 { waste.gather(edit @ended[start..]) }
  for stretch in @ended[start..] { stretch.add_to(edit @wasted) }
}

// Balancing comes before preemption, since a task that has just been preempted is hot.
fn Kernel.tick(edit self) {
  @next_tick = min(@now + @scenario.settings.tick, @scenario.settings.duration)
  for core in 0..@queues.size {
    @account(core)
    @publish(core)
  }

  @looking = @idle.list()
  @balance_idle_cores()
  for core in 0..@queues.size {
    if @backlog.count > 0 and not @idle.has(core) { @balance_busy_core(core) }
  }

  for core in 0..@queues.size {
    if not @reschedule(core) { @set_burst_alarm(core) }
  }
}

// Credits the running task with the time since this was last called.
fn Kernel.account(edit self, core: Core) {
  edit state = @cores[core]
  elapsed = @now - state.accounted_until
  if elapsed == 0 { return }
  state.accounted_until = @now
  id = @queues[core].running?.task else return
  edit task = @tasks[id]
  stalled = min(elapsed, task.stall_left)
  worked = elapsed - stalled
  task.stall_left -= stalled
  task.work_left -= worked
  task.last_ran = @now
  state.stalled += stalled
  state.worked += worked
  @usage[task.workload].stalled += stalled
  @usage[task.workload].worked += worked
  @queues[core].advance(@now)
}

// When the running task will finish its work, if it isn't preempted.
fn Kernel.burst_end(self, core: Core) -> Int? {
  id = try @queues[core].running?.task
  @cores[core].accounted_until + @tasks[id].stall_left + @tasks[id].work_left
}

// A burst that outlasts the next tick gets its alarm then, so no stale alarm outlives a tick.
fn Kernel.set_burst_alarm(edit self, core: Core) {
  if @burst_end(core) is some(end) and end <= @next_tick { @burst_ends.add(end, core) }
}

fn Kernel.end_burst(edit self, core: Core) {
  @account(core)
  entity = @queues[core].stop()
  id = entity.task
  edit task = @tasks[id]
  task.off_queue = entity

  phases = @scenario.workloads[task.workload].phases
  if phases[task.phase].sleep is some(sleep) {
    task.phase = (task.phase + 1) % phases.size
    wake_time = @now + sleep.draw(edit task.rng)
    if wake_time < @scenario.settings.duration { @wake_ups.add(wake_time, id) }
  }

  if not @reschedule(core) { @looking.push(core) }
}

fn Kernel.wake(edit self, id: TaskId) {
  core = @choose_core(@tasks[id])
  last = @tasks[id].core else core
  @account(core)
  if core != last { @migrate(id, last, core, :wake_up, none) }

  edit task = @tasks[id]
  entity = task.off_queue.take() else panic("only a task that's off the queues has an alarm")
  task.core = core
  task.work_left = @scenario.workloads[task.workload].phases[task.phase].run.draw(edit task.rng)
  @queues[core].wake(entity, @queues[last].floor, @now, edit @slots)
  @begin_wait(id)
  _ = @reschedule(core)
}

// Charges a task for the caches that it leaves behind, and records the move. If it's still
// refilling after an earlier move, the two refills overlap.
fn Kernel.migrate(edit self, id: TaskId, from: Core, to: Core, reason: Reason, gap: Narrowing?) {
  edit task = @tasks[id]
  distance = @scenario.topology.distance(from, to)
  refill = if task.last_ran is none { 0 } else { distance.refill }
  task.stall_left = max(task.stall_left, refill)
  task.core = to
  @usage[task.workload].migrations += 1
  @migration_counts[distance.within][Int(reason)] += 1
  @migrations.push(Migration { time: @now, task: id, from, to, reason, refill, gap })
}

// Follows each change to a queue. Returns true if it gave the core to another task.
fn Kernel.reschedule(edit self, core: Core) -> Bool {
  is_due = @queues[core].is_switch_due()
  if is_due {
    if @queues[core].running?.task is some(preempted) { @begin_wait(preempted) }
    @end_wait(@queues[core].switch(@now, edit @slots))
    @set_burst_alarm(core)
  }

  @publish(core)
  is_due
}

// Updates what the other cores can see of this one.
fn Kernel.publish(edit self, core: Core) {
  @loads.update(core, @queues[core].load, @queues[core].waiting.size)
  if @queues[core].running is none { @idle.add(core) } else { @idle.remove(core) }
}

fn Kernel.begin_wait(edit self, id: TaskId) {
  @tasks[id].waiting_since = @now
  @backlog.add(id, @tasks[id].affinity)
  @holdovers.begin_wait(id, @tasks[id].affinity)
}

fn Kernel.end_wait(edit self, id: TaskId) {
  @backlog.remove(id, @tasks[id].affinity)
  @holdovers.end_wait(id, @tasks[id].affinity)
  wait = @now - @tasks[id].waiting_since
  edit usage = @usage[@tasks[id].workload]
  usage.waited += wait
  usage.longest_wait = max(usage.longest_wait, wait)
}

fn Kernel.close_accounts(edit self) {
  @observe()
  for core in 0..@queues.size {
    @account(core)
    @publish(core)
    for id in @queues[core].waiting.map(entity => entity.task) { @end_wait(id) }
  }
}
