// One core's run queue. As in Linux's fair scheduler, a task's virtual time passes while it runs,
// more slowly the more it weighs, and the task that's furthest behind runs next.
//
// The rules about permitted cores and loads are kept here, so that no policy can break them.
import ./core_set { CoreSet }
import ./load { Demand, Load }
import ./units { Core, Micros, TaskId, Weight }

const virtual_time_bits = 22

// What the scheduler knows about a task. Each task has one, and it can be moved but not copied, so
// it can't be on two queues.
pub unique type Entity {
  pub readonly task: TaskId,
  permitted: Frozen<CoreSet>,
  weight: Weight,
  demand: Demand,
  updated: Micros,  // when `demand` was last brought up to date
  virtual_time: i128 = 0,
}

pub fn Entity.new(
  task: TaskId,
  permitted: Frozen<CoreSet>,
  weight: Weight,
  start: Micros,
) -> Entity {
  Entity { task, permitted, weight, demand: Demand.new(), updated: start }
}

pub fn Entity.load(self) -> Load { @demand.load(@weight) }

pub fn Entity.may_run_on(self, core: Core) -> Bool { @permitted.has(core) }

fn Entity.virtual_length(self, time: Micros) -> Int { (time << virtual_time_bits) / @weight }

// Counts the time since the last update as time spent running or waiting. Returns the load gained.
fn Entity.catch_up(edit self, now: Micros) -> Int {
  before = @load()
  @demand = @demand.after_runnable(now - @updated)
  @updated = now
  @load() - before
}

fn Entity.runs_before(self, other: Entity) -> Bool {
  (@virtual_time, @task) < (other.virtual_time, other.task)
}

// Where each waiting task is in its queue's heap, by task. All of a machine's queues share one.
pub type Slots { by_task: List<u32> }

pub fn Slots.new(task_count: Size) -> Slots { Slots { by_task: List.filled(task_count, u32(0)) } }

pub fn Slots.of(self, task: TaskId) -> Size { @by_task[task] }

spec fn total_load(entities: [Entity]) -> Int { entities.sum(entity => entity.load()) }

spec fn all_may_run_on(entities: [Entity], core: Core) -> Bool {
  every entity in entities { entity.may_run_on(core) }
}

// Restores the heap's order after the entity at `start` was added or replaced.
fn sift(edit heap: [Entity], start: Size, edit slots: Slots) {
  var at = start
  while at > 0 and heap[at].runs_before(heap[(at - 1) / 2]) {
    heap.swap(at, (at - 1) / 2)
    slots.by_task[heap[at].task] = u32(at)
    at = (at - 1) / 2
  }

  while 2 * at + 1 < heap.size {
    left = 2 * at + 1
    child = left + Int(left + 1 < heap.size and heap[left + 1].runs_before(heap[left]))
    if not heap[child].runs_before(heap[at]) { break }
    heap.swap(at, child)
    slots.by_task[heap[at].task] = u32(at)
    at = child
  }

  slots.by_task[heap[at].task] = u32(at)
}

pub type RunQueue {
  pub readonly core: Core,
  pub readonly running: Entity? = none,
  pub readonly waiting: List<Entity> = [],  // a binary heap, with the next to run first
  pub readonly load: Int = 0,
  pub readonly floor: i128 = 0,  // follows the least virtual time here, but never goes back
  max_credit: Micros,            // how much running time a task can save up by sleeping
}
  // The recorded load is exactly the sum of the tasks' loads.
  claim @load == total_load(@waiting) + if @running is some(entity) { entity.load() } else { 0 }
  // A task runs, and waits, only on a core that it's permitted.
  claim if @running is some(entity) { entity.may_run_on(@core) }
  claim all_may_run_on(@waiting, @core)

pub fn RunQueue.new(core: Core, max_credit: Micros) -> RunQueue { RunQueue { core, max_credit } }

// Accounts for the running task's time up to now. Call it before any other change.
pub fn RunQueue.advance(edit self, now: Micros) {
  edit running = @running else return
  running.virtual_time += running.virtual_length(now - running.updated)
  @load += running.catch_up(now)
  next = @waiting.first()?.virtual_time else running.virtual_time
  @floor = max(@floor, min(running.virtual_time, next))
}

// Adds a task that has just started or woken. `last_floor` is the floor of the queue that it was
// on.
pub fn RunQueue.wake(
  edit self,
  take entity: Entity,
  last_floor: i128,
  now: Micros,
  edit slots: Slots,
) {
  require entity.may_run_on(@core)

  entity.demand = entity.demand.after_sleeping(now - entity.updated)
  entity.updated = now
  @admit(entity, last_floor, edit slots)
}

// Each queue has its own virtual clock, so a newcomer keeps only its lead or lag over the floor.
fn RunQueue.admit(edit self, take entity: Entity, last_floor: i128, edit slots: Slots) {
  proved require entity.may_run_on(@core)

  lead = max(entity.virtual_time - last_floor, -entity.virtual_length(@max_credit))
  entity.virtual_time = @floor + lead
  @push(entity, edit slots)
}

fn RunQueue.push(edit self, take entity: Entity, edit slots: Slots) {
  proved require entity.may_run_on(@core)

  @load += entity.load()
  @waiting.push(entity)
  sift(edit @waiting, @waiting.size - 1, edit slots)
}

fn RunQueue.remove(edit self, slot: Size, edit slots: Slots) -> Entity {
  entity = @waiting.swap_remove(slot)
  if slot < @waiting.size { sift(edit @waiting, slot, edit slots) }
  @load -= entity.load()
  entity
}

// Whether the next task should have the core, because it's free or the task is further behind.
pub fn RunQueue.is_switch_due(self) -> Bool {
  next = @waiting.first() else return false
  running = @running else return true
  next.virtual_time < running.virtual_time
}

// Gives the core to the next task, and has the one that was running wait. Returns the new one.
pub fn RunQueue.switch(edit self, now: Micros, edit slots: Slots) -> TaskId {
  require @waiting.size > 0

  var next = @remove(0, edit slots)
  if @running is not none { @push(@stop(), edit slots) }
  _ = next.catch_up(now)
  task = next.task
  @load += next.load()
  @running = next
  task
}

// Takes the running task off the queue.
pub fn RunQueue.stop(edit self) -> Entity {
  entity = @running.take() else panic("only a busy core is stopped")
  @load -= entity.load()
  entity
}

// Brings a waiting task's load up to date.
pub fn RunQueue.refresh(edit self, slot: Size, now: Micros) {
  @load += @waiting[slot].catch_up(now)
}

// Takes a waiting task from another queue, unless a rule forbids it. There's no other way for a
// waiting task to leave its queue, except to run.
pub fn RunQueue.pull(edit self, edit source: RunQueue, slot: Size, edit slots: Slots) -> Bool {
  require slot < source.waiting.size

  spec entity = old source.waiting[slot]
  spec gap = old source.load - old @load

  // A task moves exactly if it's permitted here and the move narrows the gap between the queues.
  claim result == (entity.may_run_on(@core) and (gap - 2 * entity.load()).abs() < gap.abs())
  claim @load == old @load + if result { entity.load() } else { 0 }

  // No load is lost, and a move never makes a queue as heavy as the heavier one was.
  claim @load + source.load == old @load + old source.load
  claim if result { max(@load, source.load) < max(old @load, old source.load) }

  candidate = source.waiting[slot]
  if not candidate.may_run_on(@core) or candidate.load() >= source.load - @load { return false }
  @admit(source.remove(slot, edit slots), source.floor, edit slots)
  true
}
