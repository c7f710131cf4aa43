import ./load { load_per_weight }

fn entity(task: TaskId, weight: Weight) -> Entity {
  Entity.new(task, Frozen.of(CoreSet.full(2)), weight, 0)
}

test "tasks share a core in proportion to their weights" {
  var queue = RunQueue.new(0, 1000), slots = Slots.new(3), turns = [0, 0, 0], running = 0
  for task, weight in [100, 200, 700] { queue.wake(entity(task, weight), 0, 0, edit slots) }
  for tick in 0..1000 {
    queue.advance(tick * 1000)
    if queue.is_switch_due() { running = queue.switch(tick * 1000, edit slots) }
    turns[running] += 1
  }

  expect turns == [100, 200, 700]
  expect queue.load == 1000 * load_per_weight
}

test "a long sleep lowers a task's load, and earns it only a short turn" {
  var queue = RunQueue.new(0, 4000), slots = Slots.new(2)
  queue.wake(entity(0, 1024), 0, 0, edit slots)
  _ = queue.switch(0, edit slots)

  now = 2 * 32_768
  queue.advance(now)
  queue.wake(entity(1, 1024), queue.floor, now, edit slots)
  expect queue.load == (1024 + 256) * load_per_weight
  expect queue.is_switch_due() and queue.switch(now, edit slots) == 1

  queue.advance(now + 4000)
  expect not queue.is_switch_due()
  queue.advance(now + 4001)
  expect queue.is_switch_due()
}

type Step = add(Weight) | pass(u16) | switch | stop | drop(u8)

test "the heap agrees with a search of every task" (steps: List<Step>) {
  var queue = RunQueue.new(0, 4000), slots = Slots.new(steps.size), now = 0
  for index, step in steps {
    match step {
      :add(weight) => queue.wake(entity(index, weight), queue.floor, now, edit slots)
      :pass(time) => {
        now += time
        queue.advance(now)
      }
      :switch => if queue.waiting.map(one => (one.virtual_time, one.task)).min() is some(least) {
        expect queue.switch(now, edit slots) == least.1
      }
      :stop => if queue.running is not none { _ = queue.stop() }
      :drop(slot) => if slot < queue.waiting.size { _ = queue.remove(slot, edit slots) }
    }

    expect queue.load == queue.waiting.sum(one => one.load()) + (queue.running?.load() else 0)
    for slot, one in queue.waiting {
      expect slots.of(one.task) == slot
      expect slot == 0 or queue.waiting[(slot - 1) / 2].runs_before(one)
    }
  }
}

fn queue_of(core: Core, weights: [Weight], edit slots: Slots) -> RunQueue {
  var queue = RunQueue.new(core, 4000)
  for index, weight in weights {
    queue.wake(entity(4 * core + index, weight), 0, 0, edit slots)
  }

  queue
}

// Whether the second queue takes the first one's first task.
fn is_pulled(from: [Weight], to: [Weight]) -> Bool {
  var slots = Slots.new(8)
  var source = queue_of(0, from, edit slots), target = queue_of(1, to, edit slots)
  target.pull(edit source, 0, edit slots)
}

test "a pull has to narrow the gap, and not just mirror it" {
  expect is_pulled([5, 1], [])
  expect is_pulled([5, 5], [4])
  expect not is_pulled([5, 5], [5])
  expect not is_pulled([5], [])
  expect not is_pulled([1, 1], [9])
}
