// The simulated kernel. It jumps from each moment when something happens to the next.
part balancing, placement

import random
import ./affinities { AffinityId }
import ./backlog { Backlog }
import ./burst_ends { BurstEnds, no_end }
import ./core_set { CoreMask, CoreSet, bit, for_each_bit, lowest_core }
import ./dice { Dice }
import ./group_loads { GroupLoads, reading_of }
import ./journal { Journal, Move, Reason }
import ./load { Demand, Load }
import ./run_queue { Job, Queue, RunQueues, never_ran }
import ./scenario { Scenario, Span }
import ./timers { Timers }
import ./topology { GroupId }
import ./units { Core, JobId, Micros, ShortCore, ShortWeight, TaskId, max_cores, max_time }

// With no more tasks than this, their records stay in the nearest cache without being prefetched.
const max_cached_tasks = 256

pub const no_core = max_cores

// What a task keeps while it sleeps. It fits in a cache line. While the task is awake, only `rng`
// is up to date, and its Job has the rest.
pub data Task {
  rng: random.Rng,  // Each task has its own, so its pattern doesn't depend on the scheduling.
  asleep_since: Micros,
  virtual_time: Int = 0,
  epoch: u32 = 0,
  demand: Demand = Demand.new(),
  stage: u32,
  core: u16 = no_core,  // where it last ran
}

// The time that some tasks spent on cores, in microseconds.
pub data Usage { worked: Int = 0, stalled: Int = 0 }

// One phase of a workload. Time is added to `usage` as soon as it's owed, and what's still owed at
// the end is taken off.
pub data Stage {
  run: Dice,
  sleep: Dice,
  usage: Usage = Usage {},
  next: u32,
  workload: u32,
  weight: ShortWeight,
  affinity: u32,
}

// The first `count` of these cores ran out of work at `time`, and have yet to look for more.
data JustIdled {
  cores: List<ShortCore>,
  count: u32 = 0,
  time: Micros = 0,
  may_be_wanted: Bool = false,  // If it's false, no waiting task is permitted on any of them.
}

pub data CoreUsage { worked: Int, stalled: Int, load: Int }

// What a finished kernel has added up, by workload and by core.
pub data Accounts { usage: List<Usage>, cores: List<CoreUsage>, search_counts: SearchCounts }

pub type Kernel {
  pub readonly scenario: read Scenario,
  pub readonly now: Micros = 0,
  pub readonly tasks: List<Task> = [],
  stages: List<Stage> = [],
  pub readonly queues: RunQueues,
  pub journal: Journal = Journal.new(),
  search_counts: SearchCounts = SearchCounts {},
  backlog: Backlog,
  pub readonly loads: GroupLoads,
  wake_map: WakeMap,
  idle: CoreMask,
  busy_times: List<Int>,  // by core: the times when it went idle, less those when it resumed
  just_idled: JustIdled,
  searches: List<Search> = [],  // scratch space
  // The cores that have ended a search by leaving a hot task, and haven't been given a task since.
  // That can outlast the `cache-hot` stretch, which the observer works out for itself.
  pub readonly may_take_hot: CoreMask,
  rng: random.Rng,  // for the kernel's own choices
  next_tick: Micros = 0,
  burst_ends: BurstEnds,
  pub readonly wake_ups: Timers = Timers.new(),  // by task
}
  // A task has one alarm at most, and none while it's awake, so it can't be woken twice.
  claim every task: TaskId {
    @wake_ups.count(task) + Int(@queues.awake.get(task) is not none) <= Int(task < @tasks.size)
  }
  // A task stays among its workload's stages, which all have the cores that it's permitted.
  claim every stage in @stages {
    stage.workload < @scenario.workloads.size
      and stage.affinity == @scenario.workloads[stage.workload].affinity
      and stage.next < @stages.size
      and @stages[stage.next].workload == stage.workload
  }
  claim every id, task in @tasks {
    task.stage < @stages.size and @scenario.has_task(@stages[task.stage].workload, id)
  }
  claim every id: TaskId {
    if @queues.awake.get(id) is some(burst) {
      id < @tasks.size
        and burst.stage == @tasks[id].stage
        and burst.stage < @stages.size
        and burst.affinity == @stages[burst.stage].affinity
    }
  }
  // It may always go back to the core where it last ran.
  claim every task in @tasks {
    task.core >= no_core
      or (task.stage < @stages.size
        and @queues.affinities.has(@stages[task.stage].affinity, task.core))
  }
  claim identical(@queues.affinities, @scenario.affinities)
  claim group_loads.describes(@loads.nodes, @scenario.topology)
  claim @loads.readings.size == @queues.by_core.size == @scenario.topology.core_count

// A task runs, and waits, only on a core that its own workload is permitted.
pub proof fn Kernel.keeps_to_permitted_cores(self, core: Core, id: JobId) {
  require core < @queues.by_core.size, @queues.by_core[core].count(id) > 0

  task = @queues.jobs[id].task
  workload = @stages[@tasks[task].stage].workload
  claim @scenario.has_task(workload, task)
  claim @scenario.affinities.has(@scenario.workloads[workload].affinity, core)
}

// An isolated core has only the tasks that were started on it, and they're on no other.
pub proof fn Kernel.keeps_cores_isolated(self, core: Core, id: JobId) {
  require core < @queues.by_core.size, @queues.by_core[core].count(id) > 0

  task = @queues.jobs[id].task
  workload = @stages[@tasks[task].stage].workload
  first_core = @scenario.workloads[workload].first_core
  claim @scenario.has_task(workload, task)
  claim if @scenario.isolated.has(core) { first_core == core }
  claim if first_core is some(first) and @scenario.isolated.has(first) { core == first }
}

spec fn Kernel.is_set_apart(self, core: Int) -> Bool {
  0 <= core < max_cores and @loads.set_apart.has(core)
}

// The groups' totals are up to date with every queue. That's so between steps, and whenever the
// kernel compares groups.
pub spec fn Kernel.is_published(self) -> Bool { @is_published_but(-1, -1) }

spec fn Kernel.is_published_but(self, first: Int, second: Int) -> Bool {
  every core, queue in @queues.by_core {
    core == first
      or core == second
      or @loads.readings[core]
        == reading_of(queue.load, queue.waiting.ranks.size > 0, @is_set_apart(core))
  }
}

// A group's load is then exactly the sum of its queues' loads, leaving out those set apart.
pub proof fn Kernel.has_exact_group_load(self, group: GroupId) {
  require @is_published(), @loads.has_total(group)
  claim @loads.load(group) == range_list(0, @queues.by_core.size).sum(core => {
    if group_loads.is_within(@loads.nodes, core, group) and not @is_set_apart(core) {
      @queues.by_core.get(core)?.load else 0
    } else {
      0
    }
  })
}

// The task's alarm has just gone off, and it isn't on a queue yet.
spec fn Kernel.is_waking(self, task: TaskId) -> Bool {
  task < @tasks.size and @wake_ups.count(task) == 0 and @queues.awake.get(task) is none
}

spec fn Kernel.may_run(self, task: TaskId, core: Core) -> Bool {
  task < @tasks.size and @queues.affinities.has(@stages[@tasks[task].stage].affinity, core)
}

pub fn Kernel.new(scenario: Scenario) -> Kernel {
  claim result.is_published()

  core_count = scenario.topology.core_count
  var kernel = Kernel {
    scenario,
    queues: RunQueues.new(core_count, scenario.affinities, scenario.settings.tick),
    backlog: Backlog.new(scenario.affinities.value),
    loads: GroupLoads.new(scenario.topology, scenario.cores_set_apart()),
    wake_map: WakeMap.new(scenario),
    just_idled: JustIdled { cores: List.filled(core_count, ShortCore(0)) },
    busy_times: List.filled(core_count, 0),
    idle: CoreMask.of(CoreSet.full(core_count)),
    may_take_hot: CoreMask.of(CoreSet.empty(core_count)),
    burst_ends: BurstEnds.new(core_count),
    rng: random.stream(scenario.settings.seed, scenario.task_count()),
  }

  kernel.tasks.reserve_exact(scenario.task_count())
  for index in 0..scenario.workloads.size { kernel.add_workload(index) }

  kernel
}

fn Kernel.add_workload(edit self, index: Size) {
  proved require @tasks.size == @scenario.first_task(index)
  claim @tasks.size == @scenario.first_task(index + 1)

  workload = @scenario.workloads[index]
  first = @stages.size
  is_fixed = workload.phases.all(phase => phase.run.is_fixed() and phase.sleep?.is_fixed() != false)
  for number, phase in workload.phases {
    sleep = phase.sleep else Span.exactly(max_time)  // A task exits by sleeping past the end.
    @stages.push(Stage {
      run: Dice.new(phase.run, may_waste_numbers: is_fixed),
      sleep: Dice.new(sleep, may_waste_numbers: is_fixed),
      next: u32(first + (number + 1) % workload.phases.size),
      workload: u32(index),
      weight: u32(workload.weight),
      affinity: u32(workload.affinity),
    })
  }

  for id in @tasks.size..@tasks.size + workload.count {
    var rng = random.stream(@scenario.settings.seed, id)
    start = workload.start.draw(edit rng)
    @tasks.push(Task { rng, asleep_since: start, stage: u32(first) })
    @wake_ups.add(0, start, id)
  }
}

pub fn Kernel.is_finished(self) -> Bool { @now == @scenario.settings.duration }

// Does all that's due before `end`, but stops early once the journal has this many words.
pub simd fn Kernel.run(edit self, end: Micros, journal_words: Size) {
  require @now < end <= @scenario.settings.duration
  proved require @is_published()
  claim @is_published()

  while @now < end and @journal.size < journal_words { @step() }
  if @is_finished() { @close_accounts() }
}

pub fn Kernel.accounts(self) -> Accounts {
  var usage = List.filled(@scenario.workloads.size, Usage {})
  for stage in @stages {
    usage[stage.workload].worked += stage.usage.worked
    usage[stage.workload].stalled += stage.usage.stalled
  }

  cores = List.filled_by(@busy_times.size, core => {
    queue = @queues.by_core[core]
    busy = @busy_times[core] + if queue.is_idle() { 0 } else { @now }
    CoreUsage { worked: busy - queue.stalled, stalled: queue.stalled, load: queue.load }
  })

  Accounts { usage, cores, search_counts: @search_counts }
}

// Does the next thing that's due now, and moves the clock on if nothing else is.
inline fn Kernel.step(edit self) {
  proved require @is_published()
  claim @is_published()

  if @tasks.size > max_cached_tasks { @prefetch_burst_end() }
  if @burst_ends.next_time == @now {
    @end_burst()
  } else if @wake_ups.next_time() == @now {
    @wake()
  } else {
    @tick()
  }

  var next = @next_time()
  if @just_idled.may_be_wanted & (next > @now) {
    @balance_just_idled()
    next = @next_time()
  }

  @now = next
}

inline fn Kernel.prefetch_burst_end(self) {
  queue = @queues.by_core[@burst_ends.next_core()]
  job = @queues.jobs.get(queue.running) else return
  queue.waiting.ranks.prefetch(0)
  @tasks.prefetch(job.task)
  @stages.prefetch(job.stage)
}

// Each wake-up gets one link further along the chains that the next two will follow.
inline fn Kernel.prefetch_wake_ups(self) {
  (first, second) = @wake_ups.next_two() else return
  later = @tasks[second]
  @queues.by_core.prefetch(later.core)
  @wake_map.by_core.prefetch(later.core)
  @stages.prefetch(later.stage)

  task = @tasks[first]
  queue = @queues.by_core.get(task.core) else return
  @queues.jobs.prefetch(queue.running)
  queue.waiting.ranks.prefetch(0)
  @queues.affinities.prefetch(@stages[task.stage].affinity, task.core >> 6)
}

inline fn Kernel.next_time(self) -> Micros {
  min(min(@next_tick, @wake_ups.next_time()), @burst_ends.next_time)
}

// Balancing comes before preemption, since a task that has just been preempted is hot. Unless this
// is inline, the whole of `run` compiles to slower code.
inline fn Kernel.tick(edit self) {
  proved require @is_published()
  claim @is_published()

  core_count = @queues.by_core.size
  @next_tick = min(@now + @scenario.settings.tick, @scenario.settings.duration)
  @account_all()
  @just_idled.count = 0
  if @backlog.count == 0 { return }

  // A core that's set apart never searches. An idle one needs no test, since it's never wanted: the
  // tasks that it's permitted can wait only on its own queue, which is empty.
  for word, wanted in @backlog.wanted {
    for_each_bit(wanted & @idle.words[word], at => @searches.push(Search.idle(word * 64 + at)))
  }

  @balance_idle_cores()
  if @backlog.count == 0 { return }
  turn = @now / @scenario.settings.tick
  for core in 0..core_count {
    if not @idle.has(core) and not @loads.set_apart.has(core) {
      @balance_busy_core(core, turn + core)
    }
  }

  for core in 0..core_count {
    if not @queues.by_core[core].waiting.is_empty() and @queues.is_preemption_due(core) {
      @switch(core)
      @publish(core)
    }
  }
}

simd fn Kernel.account_all(edit self) {
  proved require @is_published()
  claim @is_published()

  for word, all in @scenario.topology.groups[@scenario.topology.root()].cores.words {
    for_each_bit(all & ~@idle.words[word], at => {
      // Only the core in hand is ever out of date. The proof is slow without these two steps.
      invariant @is_published()

      @queues.advance(word * 64 + at, @now)
      prove @is_published_but(word * 64 + at, -1)  // until the next line
      @publish(word * 64 + at)
    })
  }
}

simd fn Kernel.end_burst(edit self) {
  proved require @is_published()
  claim @is_published()

  core = @burst_ends.next_core()
  job = @queues.finish(core, @now)
  stage = @stages[job.stage]
  edit task = @tasks[job.task]
  task.asleep_since = @now
  task.virtual_time = job.virtual_time
  task.epoch = job.epoch
  task.demand = job.demand
  task.stage = stage.next
  task.core = u16(core)
  wake_time = @now + stage.sleep.draw(edit task.rng)
  if wake_time < @scenario.settings.duration { @wake_ups.add(@now, wake_time, job.task) }

  if @queues.by_core[core].waiting.is_empty() { @go_idle(core) } else { @switch(core) }
  @publish(core)
}

// The core will look for work if it's wanted once all else at this moment has happened.
inline fn Kernel.go_idle(edit self, core: Core) {
  @burst_ends.set(core, no_end)
  @idle.add(core)
  @busy_times[core] += @now
  @journal.add_idled_or_resumed(@now, core)
  earlier = @just_idled.count * u32(Int(@just_idled.time == @now))
  @just_idled.cores[earlier] = u16(core)
  (@just_idled.count, @just_idled.time) = (earlier + 1, @now)
  @just_idled.may_be_wanted |= @backlog.wants(core)
}

inline fn Kernel.resume(edit self, core: Core) {
  @idle.remove(core)
  @busy_times[core] -= @now
  @may_take_hot.remove(core)
}

simd fn Kernel.wake(edit self) {
  proved require @is_published()
  claim @is_published()

  id = @wake_ups.pop(near => @tasks.prefetch(near)) else return
  if @tasks.size > max_cached_tasks { @prefetch_wake_ups() }
  last = Core.of(@tasks[id].core) else return @start(id)
  (core, within) =
    @idle_core_near(last, @stages[@tasks[id].stage].affinity) else return @join(last, id)
  job = Job { ..@new_job(id, last), stall_left: @scenario.topology.refill_below(within, core) }
  @stages[job.stage].usage.stalled += job.stall_left
  @occupy(core, job)
}

// Wakes a task for the first time.
simd fn Kernel.start(edit self, id: TaskId) {
  proved require @is_waking(id)
  proved require @is_published()
  claim @is_published()

  stage = @stages[@tasks[id].stage]
  core = @scenario.workloads[stage.workload].first_core else @core_for_new(stage.affinity)
  if @idle.has(core) { @occupy(core, @new_job(id, core)) } else { @join(core, id) }
}

// Draws a task's next burst.
inline fn Kernel.new_job(edit self, id: TaskId, last: Core) -> Job {
  edit task = @tasks[id]
  edit stage = @stages[task.stage]
  work = stage.run.draw(edit task.rng)
  stage.usage.worked += work
  Job {
    virtual_time: @queues.by_core[last].in_this_epoch(task.virtual_time, task.epoch),
    updated: task.asleep_since,
    last_ran: if task.core == no_core { never_ran } else { task.asleep_since },
    work_left: work,
    demand: task.demand,
    weight: stage.weight,
    task: u32(id),
    affinity: stage.affinity,
    stage: task.stage,
    core: u16(last),
  }
}

// Gives a new job to an idle core.
inline fn Kernel.occupy(edit self, core: Core, job: Job) {
  proved require @is_waking(job.task) and @may_run(job.task, core)
  proved require job.stage == @tasks[job.task].stage and job.affinity == @stages[job.stage].affinity
  proved require @is_published()
  claim @is_published()

  @burst_ends.set(core, @now + job.stall_left + job.work_left)
  @queues.start(core, job, @now)
  @publish(core)
  @resume(core)
  @journal.add_wake_up(@now, job.task, job.core, core)
}

// Wakes a task on a busy core. Accounting comes first, since it may begin an epoch.
inline fn Kernel.join(edit self, core: Core, id: TaskId) {
  proved require @is_waking(id) and @may_run(id, core)
  proved require @is_published()
  claim @is_published()

  @queues.advance(core, @now)
  job = @new_job(id, core)
  @begin_wait(@queues.join(core, job, @now))
  if @queues.is_preemption_due(core) { @switch(core) } else { @set_burst_end(core) }
  @publish(core)
}

// Gives a core to the next task on its queue.
inline fn Kernel.switch(edit self, core: Core) {
  claim @queues.differs_only_at(core, old @queues)

  if not @queues.by_core[core].is_idle() { @begin_wait(@queues.by_core[core].running) }
  @end_wait(@queues.switch(core, @now))
  @set_burst_end(core)
}

// The running task's time has to have been accounted for.
inline fn Kernel.set_burst_end(edit self, core: Core) {
  job = @queues.jobs[@queues.by_core[core].running]
  @burst_ends.set(core, @now + job.stall_left + job.work_left)
}

// Updates what the other cores can see of this one.
inline fn Kernel.publish(edit self, core: Core) {
  queue = @queues.by_core[core]
  @loads.update(core, queue.load, not queue.waiting.is_empty())
}

inline fn Kernel.begin_wait(edit self, id: JobId) {
  job = @queues.jobs[id]
  if @backlog.add(id, job.affinity) { @just_idled.may_be_wanted |= @just_idled.time == @now }
  @journal.add_began_wait(@now, id, job.task, job.core)
}

inline fn Kernel.end_wait(edit self, id: JobId) {
  @journal.add_ended_wait(@now, id)
  @backlog.remove(id, @queues.jobs[id].affinity)
}

fn Kernel.close_accounts(edit self) {
  proved require @is_published()
  claim @is_published()

  @account_all()
  for core in 0..@queues.by_core.size {
    for id in @queues.by_core[core].jobs() {
      job = @queues.jobs[id]
      @stages[job.stage].usage.worked -= job.work_left
      @stages[job.stage].usage.stalled -= job.stall_left
      if id != @queues.by_core[core].running { @journal.add_ended_wait(@now, id) }
    }
  }
}
