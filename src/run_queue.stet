// The cores' run queues. As in Linux's fair scheduler, a task's virtual time passes while it runs,
// more slowly the more it weighs. The task with the earliest deadline in that time comes first.
//
// The rules about permitted cores and loads are kept here, so that no policy can break them.
part proofs/run_queue

import ./affinities { Affinities }
import ./job_heap { JobHeap, Rank, Slots, job_in, rank_of }
import ./load { Demand, Load }
import ./units { Core, JobId, Micros, ShortCore, ShortId, ShortWeight, TaskId, Weight, max_tasks }

const virtual_time_bits = 22

// A queue's virtual times are counted from the start of its epoch, which is this long. A task can't
// lead or lag its floor by more than the longest time at the least weight, which is under 15
// epochs, and its deadline is at most that much further on. So both fit in an Int, which holds 32.
const epoch_bits = 58

// The `last_ran` of a task that hasn't. It's so long ago that the task is never hot.
pub const never_ran = -(1 << 60)

pub const no_job = max_tasks

// One burst of a task's work, from when it wakes until it sleeps.
pub data Job {
  virtual_time: Int,
  updated: Micros,  // when `demand` was last brought up to date
  last_ran: Int,
  work_left: Micros,
  stall_left: Micros = 0,  // the time that it has to spend refilling caches before it can work
  stalled_since_work: Micros = 0,  // the time that it has spent on that since it last did any
  demand: Demand,
  weight: ShortWeight,
  task: ShortId,
  affinity: u32,
  stage: u32,
  core: ShortCore,
}

pub inline fn Job.load(self) -> Load { @demand.load(Weight(@weight)) }

inline fn Job.virtual_length(self, time: Micros) -> Int {
  scaled = time << virtual_time_bits
  is_power_of_two = (@weight & (@weight - 1)) == 0
  if is_power_of_two { scaled >> @weight.trailing_zeros() } else { scaled / Int(@weight) }
}

// What its virtual time would be after one more tick of running. A job that's given a core may keep
// it for that long, so a light one has to wait until the heavy ones have had their part.
inline fn Job.deadline(self, tick: Micros) -> Int { @virtual_time + @virtual_length(tick) }

inline fn Job.rank(self, id: JobId, tick: Micros) -> Rank { rank_of(@deadline(tick), @task, id) }

// Counts the time since the last update as time spent running or waiting. Returns the load gained.
inline fn Job.catch_up(edit self, now: Micros) -> Int {
  before = @load()
  @demand = @demand.after_runnable(now - @updated)
  @updated = now
  @load() - before
}

// Each queue has its own virtual clock, so a newcomer keeps only its lead or lag over the floor.
inline fn Job.change_clocks(edit self, from_floor: Int, to_floor: Int, tick: Micros) {
  @virtual_time = to_floor + max(@virtual_time - from_floor, -@virtual_length(tick))
}

pub data Queue {
  waiting: JobHeap = JobHeap.new(),
  load: Int = 0,
  floor: Int = 0,    // what a newcomer's virtual time is set against
  stalled: Int = 0,  // the total time that tasks have stalled here
  running: u32 = no_job,
  epoch: u32 = 0,
}

pub inline fn Queue.is_idle(self) -> Bool { @running == no_job }

pub fn Queue.jobs(self) -> List<JobId> {
  var all = @waiting.ranks.map(rank => job_in(rank))
  if not @is_idle() { all.push(JobId(@running)) }
  all
}

// The jobs that are waiting, and then the one that's running.
pub spec fn Queue.ids(self) -> List<JobId> {
  if @running < no_job { @waiting.jobs() + [JobId(@running)] } else { @waiting.jobs() }
}

// How many times a job is here, running or waiting.
pub spec fn Queue.count(self, id: JobId) -> Int {
  @waiting.jobs().count_of(id) + Int(@running == id)
}

spec fn load_of(jobs: [Job], id: JobId) -> Int {
  if id < jobs.size { jobs[id].load() } else { 0 }
}

spec fn total_load(ids: [JobId], jobs: [Job]) -> Int { ids.sum(id => load_of(jobs, id)) }

spec fn Queue.has_exact_load(self, jobs: [Job]) -> Bool {
  opaque
  @load == total_load(@ids(), jobs)
}

// Converts a virtual time from an earlier epoch. One that lags too far to matter is brought closer.
pub inline fn Queue.in_this_epoch(self, virtual_time: Int, epoch: u32) -> Int {
  if epoch == @epoch { return virtual_time }
  Int(max(i128(virtual_time) - (i128(@epoch - epoch) << epoch_bits), -(1 << 62)))
}

// What stays the same from when a task wakes until it sleeps. Only proofs use it.
pub data Burst { job: JobId, stage: u32, affinity: u32 }

spec fn Job.burst(self, id: JobId) -> Burst {
  Burst { job: id, stage: @stage, affinity: @affinity }
}

pub type RunQueues {
  pub readonly by_core: List<Queue>,
  pub readonly jobs: List<Job> = [],
  pub readonly affinities: Frozen<Affinities>,
  spare_jobs: List<ShortId> = [],
  slots: Slots = Slots.new(),
  tick: Micros,  // also the most running time that a task can save up
  pub readonly awake: ProofOnly<SpecMap<TaskId, Burst>> = proof_only(SpecMap<TaskId, Burst>()),
}
  // The recorded load is exactly the sum of the tasks' loads.
  claim every queue in @by_core { queue.has_exact_load(@jobs) }
  // A task runs, and waits, only on a core that it's permitted.
  claim every core, queue in @by_core {
    every id: JobId {
      if queue.count(id) > 0 {
        id < @jobs.size and @affinities.has(@jobs[id].affinity, core)
      }
    }
  }
  // A job is only ever on its own core's queue, and is there once.
  claim every core, queue in @by_core {
    every id: JobId {
      if queue.count(id) > 0 {
        queue.count(id) == 1 and id < @jobs.size and @jobs[id].core == core
      }
    }
  }
  // The tasks on the queues are exactly those that are awake, and each has one job.
  claim every queue in @by_core {
    every id, job in @jobs {
      if id < no_job and queue.count(id) > 0 { @awake.get(job.task) == job.burst(id) }
    }
  }
  claim every task: TaskId {
    if @awake.get(task) is some(burst) {
      @jobs.get(burst.job) is some(job)
        and job.task == task
        and job.core < @by_core.size
        and @by_core[job.core].count(burst.job) == 1
    }
  }
  claim every pub method except [start, join, finish] { identical(@awake, old @awake) }
  // Only a pull, which has to narrow a gap, moves a task from one queue to another.
  claim every pub method except [pull] {
    every task: TaskId {
      if (old @awake).get(task) is some(burst) {
        @jobs[burst.job].core == (old @jobs)[burst.job].core
      }
    }
  }
  // A record is used again only when its job is done, and by one new job.
  claim every queue in @by_core {
    every id in @spare_jobs { queue.count(id) == 0 }
  }
  claim @spare_jobs.all_distinct(id => id)
  claim every id in @spare_jobs { id < @jobs.size }
  claim @jobs.size <= no_job

// A task is never on two cores at once, or twice on one, whether it's running or waiting.
pub proof fn RunQueues.has_no_task_twice(
  self,
  core: Core,
  id: JobId,
  other_core: Core,
  other: JobId,
) {
  require core < @by_core.size, @by_core[core].count(id) > 0
  require other_core < @by_core.size, @by_core[other_core].count(other) > 0
  claim if @jobs[id].task == @jobs[other].task {
    core == other_core and id == other and @by_core[core].count(id) == 1
  }
}

// No other core's queue has changed since.
pub spec fn RunQueues.differs_only_at(self, core: Core, before: RunQueues) -> Bool {
  @by_core.size == before.by_core.size
    and every other, queue in @by_core { other == core or identical(queue, before.by_core[other]) }
}

// This job's task has woken since, and no other has woken or slept.
pub spec fn RunQueues.has_woken(self, job: Job, before: RunQueues) -> Bool {
  @awake.get(job.task) is some(burst)
    and burst.stage == job.stage
    and burst.affinity == job.affinity
    and every task: TaskId {
      task == job.task or @awake.get(task) == before.awake.get(task)
    }
}

pub fn RunQueues.new(core_count: Size, affinities: Frozen<Affinities>, tick: Micros) -> RunQueues {
  claim every task: TaskId { result.awake.get(task) is none }

  RunQueues { by_core: List.filled(core_count, Queue {}), affinities, tick }
}

pub inline fn RunQueues.waiting_job(self, core: Core, slot: Size) -> JobId {
  job_in(@by_core[core].waiting.ranks[slot])
}

pub fn RunQueues.slot_of(self, id: JobId) -> Size {
  @slots.find(@by_core[@jobs[id].core].waiting.ranks, id)
}

// Accounts for a busy core's time up to now. Call it before any other change.
pub inline fn RunQueues.advance(edit self, core: Core, now: Micros) {
  claim @differs_only_at(core, old self)

  edit queue = @by_core[core]
  edit job = @jobs[queue.running]
  elapsed = Micros(now - job.updated)
  if elapsed == 0 { return }
  stalled = min(elapsed, job.stall_left)
  job.stall_left -= stalled
  job.stalled_since_work = if elapsed > stalled { 0 } else { job.stalled_since_work + stalled }
  job.work_left -= elapsed - stalled
  job.last_ran = now
  job.virtual_time += job.virtual_length(elapsed)
  queue.stalled += stalled
  queue.load += job.catch_up(now)
  queue.raise_floor(job.virtual_time, job.virtual_length(@tick), edit @jobs)
  proof loads_stay_exact(old @by_core, old @jobs, @by_core, @jobs, @by_core[core].running)
}

// The jobs are the same, apart from their virtual times.
spec fn are_retimed(jobs: [Job], before: [Job]) -> Bool {
  jobs.size == before.size and every id in 0..jobs.size {
    jobs[id] == Job { ..before[id], virtual_time: jobs[id].virtual_time }
  }
}

// The floor follows the running job's virtual time, up to where a waiting job would come first. It
// never goes back within an epoch. `virtual_tick` is a tick's length to the running job.
inline fn Queue.raise_floor(edit self, running: Int, virtual_tick: Int, edit jobs: [Job]) {
  claim @waiting.jobs() == old @waiting.jobs(), are_retimed(jobs, old jobs)

  @floor = max(@floor, min(running, @waiting.first_deadline - virtual_tick))
  if @floor >= 1 << epoch_bits { @begin_epoch(edit jobs) }
}

// This visits the queue's tasks, but an epoch lasts for 19 hours of running at the least weight.
fn Queue.begin_epoch(edit self, edit jobs: [Job]) {
  claim @waiting.jobs() == old @waiting.jobs(), are_retimed(jobs, old jobs)

  epochs = @floor >> epoch_bits
  length = epochs << epoch_bits
  @epoch += u32(epochs)
  @floor -= length
  for id in @jobs() { jobs[id].virtual_time -= length }

  @waiting.turn_back(length)
}

// Takes a job for a task that has just started or woken, and whose virtual time is by the clock of
// `job.core`, and makes it ready for this core's queue.
inline fn RunQueues.admit(edit self, core: Core, edit job: Job, now: Micros) -> JobId {
  proved require @affinities.has(job.affinity, core)
  claim every queue in @by_core { queue.count(result) == 0 }
  claim every spare in @spare_jobs { spare != result }
  claim result < @jobs.size, @jobs.size == max(old @jobs.size, result + 1), result <= old @jobs.size
  claim @jobs[result] == job, job.core == core, @affinities.has(job.affinity, core)
  claim every id in 0..old @jobs.size { id == result or @jobs[id] == (old @jobs)[id] }

  job.change_clocks(@by_core[job.core].floor, @by_core[core].floor, @tick)
  job.demand = job.demand.after_sleeping(now - job.updated)
  job.updated = now
  job.core = u16(core)
  id = JobId(@spare_jobs.pop() else u32(@jobs.size))
  if id == @jobs.size { @jobs.push(job) } else { @jobs[id] = job }
  proof loads_stay_exact(old @by_core, old @jobs, @by_core, @jobs, id)
  id
}

// Gives an idle core a new job.
pub inline fn RunQueues.start(edit self, core: Core, woken: Job, now: Micros) {
  require @by_core[core].is_idle()
  proved require @affinities.has(woken.affinity, core)
  proved require @awake.get(woken.task) is none
  claim @differs_only_at(core, old self)
  claim @has_woken(woken, old self)

  var job = copy woken
  id = @admit(core, edit job, now)
  edit queue = @by_core[core]
  queue.load += job.load()
  queue.running = u32(id)
  @awake = proof_only(@awake.with_entry(job.task, job.burst(id)))
  proof loads_stay_exact(old @by_core, @jobs, @by_core, @jobs, id)
}

// Adds a new job to a busy core, and gives it the core if it's ahead of all the others. Returns the
// job that now has to wait.
pub inline fn RunQueues.join(edit self, core: Core, woken: Job, now: Micros) -> JobId {
  proved require @affinities.has(woken.affinity, core)
  proved require @awake.get(woken.task) is none
  claim @differs_only_at(core, old self)
  claim @has_woken(woken, old self)

  var job = copy woken
  id = @admit(core, edit job, now)
  edit queue = @by_core[core]
  queue.load += job.load()
  running = JobId(queue.running)
  is_ahead = job.deadline(@tick) < min(@jobs[running].deadline(@tick), queue.waiting.first_deadline)
  exchange = (id ^ running) * Int(is_ahead)  // A branch would be hard to guess.
  waiter = JobId(id ^ exchange)
  queue.running = u32(running ^ exchange)
  prove if is_ahead {
    waiter == running and queue.running == id
  } else {
    waiter == id and queue.running == running
  }

  queue.waiting.push(@jobs[waiter].rank(waiter, @tick), edit @slots)
  @awake = proof_only(@awake.with_entry(job.task, job.burst(id)))
  proof loads_stay_exact(old @by_core, @jobs, @by_core, @jobs, id)
  waiter
}

// Whether a waiting task should have a busy core, because its deadline is earlier.
pub inline fn RunQueues.is_preemption_due(self, core: Core) -> Bool {
  queue = @by_core[core]
  queue.waiting.first_deadline < @jobs[queue.running].deadline(@tick)
}

// Gives the core to the next job, and has the one that was running wait. Returns the new one.
pub inline fn RunQueues.switch(edit self, core: Core, now: Micros) -> JobId {
  claim @differs_only_at(core, old self)

  edit queue = @by_core[core]
  next = queue.waiting.pop(edit @slots)
  if not queue.is_idle() {
    queue.waiting.push(@jobs[queue.running].rank(queue.running, @tick), edit @slots)
  }

  queue.running = u32(next)
  queue.load += @jobs[next].catch_up(now)
  proof loads_stay_exact(old @by_core, old @jobs, @by_core, @jobs, next)
  next
}

// What a task takes with it when its job is done.
pub data Finished { task: ShortId, stage: u32, virtual_time: Int, epoch: u32, demand: Demand }

// Ends the running job, when it has done all its work. This takes the place of `advance`.
pub inline fn RunQueues.finish(edit self, core: Core, now: Micros) -> Finished {
  claim @differs_only_at(core, old self)
  claim (old @awake).get(result.task) is some(burst)
    and burst.stage == result.stage
    and @affinities.has(burst.affinity, core)
  claim every task: TaskId {
    @awake.get(task) == if task == result.task { none } else { (old @awake).get(task) }
  }

  edit queue = @by_core[core]
  id = ShortId(replace(edit queue.running, no_job))
  job = @jobs[id]
  elapsed = Micros(now - job.updated)
  queue.load -= job.load()
  queue.stalled += job.stall_left
  finished = Finished {
    task: job.task,
    stage: job.stage,
    virtual_time: job.virtual_time + job.virtual_length(elapsed),
    epoch: queue.epoch,
    demand: job.demand.after_runnable(elapsed),
  }

  queue.raise_floor(finished.virtual_time, job.virtual_length(@tick), edit @jobs)
  @spare_jobs.push(id)
  @awake = proof_only(@awake.without(finished.task))
  proof loads_stay_exact(old @by_core, old @jobs, @by_core, @jobs, id)
  finished
}

// Brings a waiting job's load up to date.
pub inline fn RunQueues.refresh(edit self, core: Core, slot: Size, now: Micros) {
  claim @differs_only_at(core, old self)

  id = @waiting_job(core, slot)
  @by_core[core].load += @jobs[id].catch_up(now)
  proof loads_stay_exact(old @by_core, old @jobs, @by_core, @jobs, id)
}

// All of a job's moves since it last worked share one refill, the longest. Returns the time added.
pub inline fn RunQueues.stall(edit self, id: JobId, refill: Micros) -> Int {
  before = @jobs[id].stall_left
  @jobs[id].stall_left = max(before, refill - @jobs[id].stalled_since_work)
  @jobs[id].stall_left - before
}

// Moves a waiting task to another queue, unless a rule forbids it. There's no other way for a
// waiting task to leave its queue, except to run.
pub inline fn RunQueues.pull(edit self, source: Core, slot: Size, target: Core) -> Bool {
  require target < @by_core.size

  spec moved = old @waiting_job(source, slot)
  spec moving = (old @jobs)[moved]
  spec source_load = old @by_core[source].load
  spec target_load = old @by_core[target].load
  spec gap = source_load - target_load

  // A task moves exactly if it's permitted there and the move narrows the gap between the queues.
  claim result
    == (@affinities.permits(moving.affinity, target)
      and (gap - 2 * moving.load()).abs() < gap.abs())
  claim @by_core[target].load == target_load + if result { moving.load() } else { 0 }

  // No load is lost, and a move never makes a queue as heavy as the heavier one was.
  claim @by_core[target].load + @by_core[source].load == target_load + source_load
  claim if result {
    max(@by_core[target].load, @by_core[source].load) < max(target_load, source_load)
  }

  // The job that leaves one queue is the one that arrives on the other, and their others all stay.
  claim if result {
    (old @by_core[source].waiting).adds(moved, @by_core[source].waiting)
      and @by_core[target].waiting.adds(moved, old @by_core[target].waiting)
  }

  claim every core, queue in @by_core { queue.running == (old @by_core)[core].running }

  // It's still the same task, with the same load and work. No other job or queue changes at all.
  claim if result {
    @jobs[moved] == Job { ..moving, core: u16(target), virtual_time: @jobs[moved].virtual_time }
  }

  claim @jobs.size == old @jobs.size, @by_core.size == old @by_core.size
  claim every id, job in @jobs { id == moved or job == (old @jobs)[id] }
  claim every core, queue in @by_core {
    core == source or core == target or identical(queue, (old @by_core)[core])
  }

  // A pull that's refused changes nothing.
  claim result or identical(self, old self)

  id = @waiting_job(source, slot)
  edit job = @jobs[id]
  load = job.load()
  if not @affinities.permits(job.affinity, target)
      or load >= @by_core[source].load - @by_core[target].load {
    return false
  }

  edit waiting = @by_core[source].waiting
  _ = if slot == 0 { waiting.pop(edit @slots) } else { waiting.remove(slot, edit @slots) }
  @by_core[source].load -= load
  job.change_clocks(@by_core[source].floor, @by_core[target].floor, @tick)
  job.core = u16(target)
  @by_core[target].load += load
  @by_core[target].waiting.push(job.rank(id, @tick), edit @slots)
  proof loads_stay_exact(old @by_core, old @jobs, @by_core, @jobs, id)
  true
}
