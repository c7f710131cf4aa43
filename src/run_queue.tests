import ./core_set { CoreSet }
import ./load { load_per_weight }
import ./units { max_time, max_weight }

// Affinity 0 has both cores, and affinity 1 only core 0.
fn two_queues(tick: Micros) -> RunQueues {
  RunQueues.new(2, Frozen.of(Affinities(2, [CoreSet.full(2), CoreSet.of(2, [0])])), tick)
}

fn RunQueues.add(
  edit self,
  core: Core,
  task: TaskId,
  weight: Weight,
  now: Micros,
  affinity: u32 = 0,
) {
  job = Job {
    virtual_time: 0,
    updated: 0,
    last_ran: never_ran,
    work_left: max_time,
    demand: Demand.new(),
    weight: u32(weight),
    task: u32(task),
    affinity,
    stage: 0,
    core: u16(core),
  }

  if @by_core[core].is_idle() { @start(core, job, now) } else { _ = @join(core, job, now) }
}

fn RunQueues.running_task(self) -> Int { @jobs[@by_core[0].running].task }

test "tasks share a core in proportion to their weights" {
  var queues = two_queues(1000), turns = [0, 0, 0]
  for task, weight in [100, 200, 700] { queues.add(0, task, weight, 0) }
  for tick in 0..1000 {
    queues.advance(0, tick * 1000)
    if queues.is_preemption_due(0) { _ = queues.switch(0, tick * 1000) }
    turns[queues.running_task()] += 1
  }

  expect turns == [100, 200, 700]
  expect queues.by_core[0].load == 1000 * load_per_weight
}

test "a long sleep lowers a task's load, and earns it only a short turn" {
  var queues = two_queues(4000)
  queues.add(0, 0, 1024, 0)

  now = 2 * 32_768
  queues.advance(0, now)
  queues.add(0, 1, 1024, now)
  expect queues.by_core[0].load == (1024 + 256) * load_per_weight
  expect queues.running_task() == 1

  queues.advance(0, now + 4000)
  expect not queues.is_preemption_due(0)
  queues.advance(0, now + 4001)
  expect queues.is_preemption_due(0)
}

fn after_a_tick(job: Job) -> Int { job.virtual_time + (4000 << 22) / Int(job.weight) }

type Step = add(Weight) | pass(u16) | switch | stop | pull(u8)

test "the heap agrees with a search of every task" (crowd: u8, steps: List<Step>) {
  var queues = two_queues(4000), now = 0
  for task in 0..Int(crowd) % 40 { queues.add(0, steps.size + task * 7 % 40, 1024, 0) }
  for index, step in steps {
    waiting = queues.by_core[0].waiting.ranks.map(rank => job_in(rank))
    is_busy = not queues.by_core[0].is_idle()
    match step {
      :add(weight) => queues.add(0, index, weight, now)
      :pass(time) => {
        now += time
        if is_busy { queues.advance(0, now) }
      }
      :switch => {
        order = waiting.map(id => (after_a_tick(queues.jobs[id]), queues.jobs[id].task, id))
        if order.min() is some(least) { expect queues.switch(0, now) == least.2 }
      }
      :stop => if is_busy { _ = queues.finish(0, now) }
      :pull(slot) => if slot < waiting.size { _ = queues.pull(0, slot, 1) }
    }

    queue = queues.by_core[0]
    expect queue.load == queue.jobs().sum(id => queues.jobs[id].load())
    expect queue.jobs().all(id => after_a_tick(queues.jobs[id]) >= queue.floor)
    for slot, rank in queue.waiting.ranks {
      job = queues.jobs[job_in(rank)]
      expect rank == rank_of(after_a_tick(job), job.task, job_in(rank))
      expect queues.slot_of(job_in(rank)) == slot
      expect slot == 0 or queue.waiting.ranks[(slot - 1) / 2] < rank
    }
  }
}

// Whether the second queue takes the first one's first task. The first core has just been freed.
fn is_pulled(from: [Weight], to: [Weight], affinity: u32 = 0) -> Bool {
  var queues = two_queues(4000)
  queues.add(0, 8, max_weight, 0)
  for index, weight in from { queues.add(0, index, weight, 0, affinity) }
  for index, weight in to { queues.add(1, 4 + index, weight, 0) }
  _ = queues.finish(0, 0)
  queues.pull(0, 0, 1)
}

test "a pull has to narrow the gap, and not just mirror it" {
  expect is_pulled([5, 1], [])
  expect is_pulled([5, 5], [4])
  expect not is_pulled([5, 5], [5])
  expect not is_pulled([5], [])
  expect not is_pulled([1, 1], [9])
}

test "a pull has to be permitted" { expect not is_pulled([5, 1], [], affinity: 1) }
