// The simulated kernel. It jumps from each moment when something happens to the next.
import random
import ./run_queue { Entity, RunQueue, Slots }
import ./scenario { Scenario }
import ./timers { Timers }
import ./units { Core, Micros, TaskId }

pub data Task {
  workload: Size,
  number: Size,        // among its workload's tasks
  core: Core? = none,  // where it is, or last was
  phase: Size = 0,
  work_left: Micros = 0,
  waiting_since: Micros = 0,
  rng: random.Rng,     // Each task has its own, so its pattern doesn't depend on the scheduling.
  off_queue: Entity?,  // This holds the entity whenever no queue does.
}

// The microseconds that a workload's tasks have spent, in total.
pub data Usage { worked: Int = 0, waited: Int = 0, longest_wait: Int = 0 }

pub data CoreState { accounted_until: Micros = 0, worked: Int = 0 }

pub type Kernel {
  pub readonly scenario: Scenario,
  pub readonly now: Micros = 0,
  pub readonly tasks: List<Task> = [],
  pub readonly usage: List<Usage>,  // by workload
  pub readonly queues: List<RunQueue>,
  pub readonly cores: List<CoreState>,
  slots: Slots,
  next_tick: Micros = 0,
  wake_ups: Timers = Timers.new(),    // by task
  burst_ends: Timers = Timers.new(),  // by core
}

pub fn Kernel.new(scenario: Scenario) -> Kernel {
  core_count = scenario.topology.core_count
  var kernel = Kernel {
    scenario,
    usage: List.filled(scenario.workloads.size, Usage {}),
    queues: List.filled_by(core_count, core => RunQueue.new(core, scenario.settings.tick)),
    cores: List.filled(core_count, CoreState {}),
    slots: Slots.new(scenario.workloads.sum(workload => workload.count)),
  }

  for index, workload in scenario.workloads {
    for number in 0..workload.count { kernel.add_task(index, number) }
  }

  kernel
}

fn Kernel.add_task(edit self, index: Size, number: Size) {
  id = @tasks.size
  workload = @scenario.workloads[index]
  var rng = random.stream(@scenario.settings.seed, id)
  start = workload.start.draw(edit rng)
  entity = Entity.new(id, @scenario.affinities[workload.affinity], workload.weight, start)
  @tasks.push(Task { workload: index, number, rng, off_queue: entity })
  @wake_ups.add(start, id)
}

pub fn Kernel.is_finished(self) -> Bool { @now == @scenario.settings.duration }

// Does all that's due now, and moves the clock on to the next moment when something may be.
pub fn Kernel.step(edit self) {
  require not @is_finished()

  while @burst_ends.pop_due(@now) is some(core) {
    if @burst_end(core) == @now { @end_burst(core) }  // Otherwise its task was preempted.
  }

  while @wake_ups.pop_due(@now) is some(id) { @wake(id) }
  if @now == @next_tick { @tick() }

  @now = @burst_ends.next_time(@wake_ups.next_time(@next_tick))
  if @is_finished() { @close_accounts() }
}

fn Kernel.tick(edit self) {
  @next_tick = min(@now + @scenario.settings.tick, @scenario.settings.duration)
  for core in 0..@queues.size {
    @account(core)
    if not @switch_if_due(core) { @set_burst_alarm(core) }
  }
}

// Credits the running task with the time since this was last called.
fn Kernel.account(edit self, core: Core) {
  edit state = @cores[core]
  elapsed = @now - state.accounted_until
  if elapsed == 0 { return }
  state.accounted_until = @now
  id = @queues[core].running?.task else return
  edit task = @tasks[id]
  task.work_left -= elapsed
  state.worked += elapsed
  @usage[task.workload].worked += elapsed
  @queues[core].advance(@now)
}

// When the running task will finish its work, if it isn't preempted.
fn Kernel.burst_end(self, core: Core) -> Int? {
  id = try @queues[core].running?.task
  @cores[core].accounted_until + @tasks[id].work_left
}

// A burst that outlasts the next tick gets its alarm then, so stale alarms can't pile up.
fn Kernel.set_burst_alarm(edit self, core: Core) {
  if @burst_end(core) is some(end) and end <= @next_tick { @burst_ends.add(end, core) }
}

fn Kernel.end_burst(edit self, core: Core) {
  @account(core)
  entity = @queues[core].stop()
  id = entity.task
  edit task = @tasks[id]
  task.off_queue = entity

  phases = @scenario.workloads[task.workload].phases
  if phases[task.phase].sleep is some(sleep) {
    task.phase = (task.phase + 1) % phases.size
    wake_time = @now + sleep.draw(edit task.rng)
    if wake_time < @scenario.settings.duration { @wake_ups.add(wake_time, id) }
  }

  _ = @switch_if_due(core)
}

fn Kernel.wake(edit self, id: TaskId) {
  workload = @scenario.workloads[@tasks[id].workload]
  core =
    @tasks[id].core else workload.first_core else @scenario.affinities[workload.affinity].list()[0]
  @account(core)

  edit task = @tasks[id]
  entity = task.off_queue.take() else panic("only a task that's off the queues has an alarm")
  task.core = core
  task.work_left = @scenario.workloads[task.workload].phases[task.phase].run.draw(edit task.rng)
  task.waiting_since = @now
  @queues[core].wake(entity, @queues[core].floor, @now, edit @slots)
  _ = @switch_if_due(core)
}

// Returns true if it gave the core to another task. The core has to be accounted for already.
fn Kernel.switch_if_due(edit self, core: Core) -> Bool {
  if not @queues[core].is_switch_due() { return false }
  if @queues[core].running?.task is some(preempted) { @tasks[preempted].waiting_since = @now }
  @count_wait(@queues[core].switch(@now, edit @slots))
  @set_burst_alarm(core)
  true
}

fn Kernel.count_wait(edit self, id: TaskId) {
  wait = @now - @tasks[id].waiting_since
  edit usage = @usage[@tasks[id].workload]
  usage.waited += wait
  usage.longest_wait = max(usage.longest_wait, wait)
}

fn Kernel.close_accounts(edit self) {
  for core in 0..@queues.size {
    @account(core)
    for id in @queues[core].waiting.map(entity => entity.task) { @count_wait(id) }
  }
}
