// What a user can count on, whatever rules the kernel follows. These tests only watch the tasks.
import random
import ./generators { Shape, listed, random_machine, random_size, random_span }
import ./kernel { Usage }
import ./observer { Migration }
import ./parser
import ./runs { queue_sizes, roamer, simulated }
import ./stepping { Stepper }
import ./units { max_weight }

fn random_weight(edit rng: random.Rng) -> Int {
  if rng.chance(0.5) { 1 << rng.between(0, 18) } else { random_size(edit rng, 18) }
}

// The times are scaled by one unit, from a microsecond up to one that gives the longest run.
fn two_tasks_on_one_core(seed: Int) -> Text {
  var rng = random.new(seed)
  unit = [1, 10, 1000, 1_000_000_000][rng.below(4)]
  var text = "cores 1\nduration {1000 * unit}us\ntick {rng.between(1, 10) * unit}us\n"
  text.add("seed {rng.below(99)}\n")
  for name in ["a", "b"] {
    text.add("task {name} weight {random_weight(edit rng)} ")
    if rng.chance(0.5) { text.add("start {random_span(edit rng, unit)} ") }
    phase_count = rng.below(4)
    for _ in 0..phase_count {
      sleep = if rng.chance(0.4) { "1us" } else { random_span(edit rng, unit) }
      text.add("run {random_span(edit rng, unit)} sleep {sleep} ")
    }

    text.add(if phase_count == 0 { "run forever\n" } else { "\n" })
  }

  text
}

// Checks, at every moment, that each of two tasks has worked for its weight's share of the time
// that it has been awake, less two ticks and what rounding has spared the other. Unless a weight is
// a power of two, each moment's charge is rounded down, by less than weight / 2^22 us of running.
fn check_shares(text: Str) {
  scenario = parser.parse(text)
  weights = scenario.workloads.map(workload => Int(workload.weight))
  var stepper = Stepper.new(scenario), awake = [0, 0], worked = [0, 0], spared = [0, 0]
  while not stepper.kernel.is_finished() {
    start = stepper.kernel.now
    stepper.step()
    queues = stepper.kernel.queues
    for id in queues.by_core[0].jobs() {
      task = queues.jobs[id].task
      awake[task] += stepper.kernel.now - start
      if id != queues.by_core[0].running { continue }
      worked[task] += stepper.kernel.now - start
      if (1 << 22) % weights[task] != 0 { spared[task] += weights[task] }
    }

    for task in 0..2 {
      share = (awake[task] * weights[task]).ceil_div(weights.sum())
      expect worked[task] >= share - 2 * scenario.settings.tick - (spared[1 - task] >> 22)
    }
  }
}

test "two tasks on one core each get their share, however they sleep" (seed: Int) {
  set_time_limit(120s)
  check_shares(two_tasks_on_one_core(seed))
}

// Two dies. Each core has a task that's pinned to it, and the one on core 0 is heavy. A crowd of
// equal tasks starts on the other die's last core, and is also permitted the heavy task's neighbor.
test "however heavy a task is, its neighbor gets at least half as many tasks as a crowded core" (
  seed: Int,
) {
  var rng = random.new(seed)
  (near, far) = (rng.between(2, 20), rng.between(1, 20))
  (neighbor, crowded) = (rng.between(1, near - 1), near + far - 1)
  weight = random_size(edit rng, 12)
  var text = "cores {near + far}\nduration 400ms\n"
  text.add("cache L3 cores 0-{near - 1} cores {near}-{crowded} refill {rng.below(999)}us\n")
  text.add("task heavy cores 0 weight {rng.between(weight, max_weight)} run forever\n")
  for core in 1..=crowded {
    text.add("task pinned{core} cores {core} weight {weight} run forever\n")
  }

  text.add("task crowd count {rng.between(1, 90)} cores {neighbor},{crowded} on {crowded} ")
  text.add("weight {weight} run forever\n")

  sizes = queue_sizes(text + roamer)
  expect sizes[crowded] <= 2 * sizes[neighbor]
}

// An uneven machine. The tests permit no task a core in `apart` together with another.
data DividedMachine { text: Text, apart: List<Int>, others: List<Int>, is_isolated: Bool }

fn random_divided_machine(edit rng: random.Rng) -> DividedMachine {
  core_count = rng.between(3, if rng.chance(0.2) { 70 } else { 12 })
  shape = Shape { core_count, most_levels: 3, most_parts: 4 }
  machine = random_machine(edit rng, shape, (edit dice) => dice.below(500))
  var text = "cores {core_count}\nduration 30ms\ntick 1ms\n{machine.cache_lines}"

  apart = rng.sample(machine.cores, rng.between(1, core_count - 2))
  others = machine.cores.filter(core => not apart.has(core))
  is_isolated = rng.chance(0.5)
  if is_isolated { text.add("isolate {listed(apart)}\n") }
  DividedMachine { text, apart, others, is_isolated }
}

// The same number of tasks for each core that's set apart. Some start too late to run.
fn DividedMachine.tasks_apart(self, edit rng: random.Rng) -> Text {
  var text = ""
  for core in @apart {
    text.add("task own{core} count 3 {if @is_isolated { "on" } else { "cores" }} {core} ")
    text.add("weight {random_weight(edit rng)} start {["0us", "0us..30ms", "1s"][rng.below(3)]} ")
    text.add("run {random_span(edit rng, 100)} sleep {random_span(edit rng, 10)}\n")
  }

  text
}

test "equal tasks are shared evenly among the cores that aren't set apart" (seed: Int) {
  set_time_limit(120s)
  var rng = random.new(seed)
  machine = random_divided_machine(edit rng)
  var text = copy machine.text
  if rng.chance(0.5) { text.add(machine.tasks_apart(edit rng)) }
  text.add("task equal count {rng.between(1, 5 * machine.others.size)} run forever")
  if not machine.is_isolated { text.add(" cores {listed(machine.others)}") }

  scenario = parser.parse(text)
  var stepper = Stepper.new(scenario)
  while not stepper.kernel.is_finished() {
    stepper.step()
    sizes = machine.others.map(core => stepper.kernel.queues.by_core[core].jobs().size).sorted()
    expect sizes[sizes.size - 1] - sizes[0] <= 1
  }
}

// Every move, and the time that each of the first `count` task lines had on cores.
fn moves_and_usage(text: Str, count: Size) -> (List<Migration>, List<Usage>) {
  run = simulated(text)
  (run.migrations, copy run.usage[..count])
}

test "what runs on cores that are set apart changes nothing for the other tasks" (seed: Int) {
  set_time_limit(120s)
  var rng = random.new(seed)
  machine = random_divided_machine(edit rng)
  var text = copy machine.text
  count = rng.between(1, 4)
  for name in 0..count {
    cores = rng.sample(machine.others, rng.between(1, machine.others.size))
    text.add("task t{name} count {rng.between(1, 12)} cores {listed(cores)} ")
    if rng.chance(0.5) { text.add("on {cores[0]} ") }
    text.add("weight {random_weight(edit rng)} start {random_span(edit rng, 50)} ")
    text.add("run {random_span(edit rng, 200)} sleep {random_span(edit rng, 50)}\n")
  }

  (first, second) = (machine.tasks_apart(edit rng), machine.tasks_apart(edit rng))
  expect moves_and_usage(text + first, count) == moves_and_usage(text + second, count)
}
