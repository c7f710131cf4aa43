// A plain check of the whole kernel. It runs generated scenarios, and after each step it visits
// every core and every task to work out what the kernel only keeps running totals of.
import random
import ./generators { Cache, Shape, listed, random_machine }
import ./kernel { Accounts, Kernel }
import ./observer { Migration, Observations }
import ./parser
import ./stepping { Line, Stepper }
import ./waste { Cause }

// The scenario's text, its caches and each task's permitted cores, none of them from the parser.
data Sample { text: Text, caches: List<Cache>, permitted: List<List<Int>> }

fn random_cores(edit rng: random.Rng, core_count: Int) -> List<Int> {
  all = List.filled_by(core_count, core => core)
  if rng.chance(0.4) { all } else { rng.sample(all, rng.between(1, min(core_count, 5))) }
}

// An uneven machine, sometimes of more than 64 cores, whose refills may outlast a tick.
fn random_sample(seed: Int, isolates: Bool = false) -> Sample {
  var rng = random.new(seed)
  core_count = if rng.chance(0.1) { rng.between(63, 70) } else { rng.between(1, 9) }
  var text =
    "cores {core_count}\nduration 20ms\ntick {rng.between(2, 10) * 100}us\nseed {rng.below(99)}\n"
  if rng.chance(0.3) { text.add("wake anywhere\n") }

  shape = Shape { core_count, most_levels: 3, most_parts: 3 }
  machine = random_machine(edit rng, shape, (edit dice) => {
    dice.below(8) * if dice.chance(0.3) { 1000 } else { 100 }
  })

  text.add(machine.cache_lines)
  isolated = rng.sample(machine.cores, if isolates { rng.between(1, core_count) - 1 } else { 0 })
  if not isolated.is_empty() { text.add("isolate {listed(isolated)}\n") }

  var permitted = List<List<Int>>()
  for name in 0..rng.below(7) {
    cores = random_cores(edit rng, core_count)
    count = rng.between(1, 5)
    text.add("task t{name} count {count} cores {listed(cores)} start 0us..{rng.below(3)}ms ")
    text.add("weight {[1, 300, 1024, 262_144][rng.below(4)]} ")
    shared_cores = cores.filter(core => not isolated.has(core))
    has_first_core = rng.chance(0.5) or shared_cores.is_empty()
    if has_first_core { text.add("on {cores[0]} ") }
    text.add(match rng.below(4) {
      0 => "run forever\n"
      1 => "run 500us sleep 500us run 3ms\n"
      2 => "run 200us sleep 400us\n"  // Round times make events coincide.
      else => "run 1us..2ms sleep 1us..3ms\n"
    })

    is_isolated = has_first_core and isolated.has(cores[0])
    permitted.grow_by(count, if is_isolated { [cores[0]] } else { shared_cores })
  }

  Sample { text, caches: machine.caches, permitted }
}

// Where each task is, as (task, core), since when each has waited, and each one's load.
data Whereabouts {
  running: List<(Int, Int)> = [],
  waiting: List<(Int, Int)> = [],
  waiting_since: Map<Int, Int> = Map(),
  loads: Map<Int, Int> = Map(),
}

fn whereabouts(stepper: Stepper) -> Whereabouts {
  var found = Whereabouts {}
  for core, queue in stepper.kernel.queues.by_core {
    for id in queue.jobs() {
      task = Int(stepper.kernel.queues.jobs[id].task)
      found.loads[task] = stepper.kernel.queues.jobs[id].load()
      if id == queue.running {
        found.running.push((task, core))
      } else {
        found.waiting.push((task, core))
        found.waiting_since[task] = stepper.observer.waiters[id].since
      }
    }
  }

  found
}

// One step of the simulation. The tasks were where `after` has them from its start to its end.
data Step { start: Int, end: Int, before: Whereabouts, after: Whereabouts }

// The time at which each task's alarm will go off, as (task, time).
fn alarms(kernel: Kernel) -> List<(Int, Int)> {
  var timers = copy kernel.wake_ups, found = List<(Int, Int)>()
  while timers.next_time() <= kernel.scenario.settings.duration {
    time = timers.next_time()
    if timers.pop(_ => {}) is some(task) { found.push((task, time)) }
  }

  found
}

// Each task is on one queue or has one alarm, unless it has exited or will sleep to the end.
fn check_places(kernel: Kernel, seen: Whereabouts, workload_of: [Int]) {
  var places = List.filled(kernel.tasks.size, 0)
  for (task, _) in seen.running + seen.waiting + alarms(kernel) { places[task] += 1 }
  for task, count in places {
    if count == 1 { continue }
    time_left = kernel.scenario.settings.duration - kernel.tasks[task].asleep_since
    phases = kernel.scenario.workloads[workload_of[task]].phases
    expect count == 0 and phases.any(phase => (phase.sleep?.most else time_left) >= time_left)
  }
}

fn check_queues(kernel: Kernel, sample: Sample, not_set_apart: Set<Int>) {
  jobs = kernel.queues.jobs
  for core, queue in kernel.queues.by_core {
    for id in queue.jobs() {
      expect sample.permitted[jobs[id].task].has(core) and jobs[id].core == core
    }

    expect queue.load == queue.jobs().sum(id => jobs[id].load())
    expect not queue.is_idle() or queue.waiting.is_empty()
  }

  for id, group in kernel.scenario.topology.groups {
    if group.parent is none { continue }
    counted = group.members.filter(core => not_set_apart.has(core))
    expect kernel.loads.load(id) == counted.sum(core => kernel.queues.by_core[core].load)
    expect kernel.loads.crowded_cores(id)
      == counted.count(core => kernel.queues.by_core[core].waiting.ranks.size > 0)
  }
}

// No task waits for more than two ticks beside an idle core that it's permitted. `missed_since` has
// the time since which each (task, core) pair has been so.
fn check_no_long_miss(
  kernel: Kernel,
  sample: Sample,
  step: Step,
  edit missed_since: Map<(Int, Int), Int>,
) {
  earlier = replace(edit missed_since, Map())
  for (task, _) in step.after.waiting {
    for core in sample.permitted[task] {
      if not kernel.queues.by_core[core].is_idle() { continue }
      since = earlier.get((task, core)) else step.start
      expect step.end - since <= 2 * kernel.scenario.settings.tick
      missed_since[(task, core)] = since
    }
  }
}

fn Whereabouts.tasks_on(self, core: Int) -> Set<Int> {
  Set.of((@running + @waiting).filter(((_, place)) => place == core).map(((task, _)) => task))
}

// The cores that are permitted a task that was waiting, on a queue that no task has joined or left.
fn cores_with_an_offer(sample: Sample, moves: [Migration], step: Step) -> Set<Int> {
  var cores = Set<Int>()
  for (task, queue) in step.before.waiting {
    if moves.any(move => move.from == queue) { continue }
    if step.before.tasks_on(queue) == step.after.tasks_on(queue) {
      cores.extend(sample.permitted[task])
    }
  }

  cores
}

// While a core stays idle, it passes up work once at most, however the waits come and go. It does
// that if it says that it left a hot task, or if it's still idle after a tick that had an offer.
fn check_one_refusal(stepper: Stepper, sample: Sample, step: Step, edit refusals: [Int]) {
  kernel = stepper.kernel
  is_tick = step.start % kernel.scenario.settings.tick == 0
  offered = if is_tick { cores_with_an_offer(sample, stepper.migrations, step) } else { Set<Int>() }
  var left_hot = List<Int>()
  kernel.journal.replay((_, event) => {
    if event is :left_hot_task(core) { left_hot.push(core) }
  })

  for core, queue in kernel.queues.by_core {
    refusals[core] += max(
      left_hot.count(one => one == core),
      Int(queue.is_idle() and offered.has(core)),
    )
    expect refusals[core] <= 1
    if not queue.is_idle() { refusals[core] = 0 }
  }
}

// `last_ran` has the last time that each task was seen on a core.
fn check_moves(moves: [Migration], sample: Sample, step: Step, edit last_ran: Map<Int, Int>) {
  for move in moves { check_move(move, sample, last_ran) }
  for (task, _) in step.after.running { last_ran[task] = step.end }
}

fn check_move(move: Migration, sample: Sample, last_ran: Map<Int, Int>) {
  expect sample.permitted[move.task].has(move.to) and move.from != move.to
  expect move.reason == :wake_up or move.gap_after() < move.gap

  // A periodic pull takes only a task whose caches have gone cold.
  if move.reason == :periodic and last_ran.get(move.task) is some(time) {
    cold =
      sample.caches.filter(cache => cache.cores.has(move.to) and not cache.cores.has(move.from))
    expect move.time - time >= cold.sum(cache => cache.refill)
  }
}

// Works out the gap before each of a moment's pulls from the tasks on the two queues, by undoing
// the pulls from the last to the first. A task that was already waiting may have been brought up to
// date before a given pull or after it, so if its load changed at this moment, it allows either
// value.
fn check_gaps(moves: [Migration], before: Whereabouts, after: Whereabouts) {
  pulls = moves.filter(move => move.reason != :wake_up)
  var places = Map.of_pairs(after.running + after.waiting)
  for pull in reverse pulls {
    moved = Int(pull.task)
    expect places.put(moved, pull.from) == Int(pull.to)
    expect pull.load == after.loads[moved]

    var least = 0, most = 0
    for task, core in places {
      side = Int(core == pull.from) - Int(core == pull.to)
      if side == 0 { continue }
      fresh = side * after.loads[task]
      may_be_stale = task != moved and before.waiting_since.has(task)
      stale = if may_be_stale { side * before.loads[task] } else { fresh }
      least += min(stale, fresh)
      most += max(stale, fresh)
    }

    expect least <= pull.gap <= most
    expect (most - 2 * after.loads[moved]).abs() < most
  }
}

// Since a task last did any work: the longest refill of its moves, and how long it has stalled.
data Warming { longest_refill: Int = 0, stalled_since_work: Int = 0 }

// Between one bit of work and the next, a task stalls for exactly the longest refill of its moves.
fn check_stalls(stepper: Stepper, start: Int, edit by_task: [Warming]) {
  for move in stepper.migrations {
    edit warming = by_task[move.task]
    warming.longest_refill = max(warming.longest_refill, move.refill)
  }

  (queues, end) = (stepper.kernel.queues, stepper.kernel.now)
  for queue in queues.by_core {
    if queue.is_idle() { continue }
    job = queues.jobs[queue.running]
    works_from = job.updated + job.stall_left
    edit warming = by_task[job.task]
    warming.stalled_since_work += works_from.clamp(start, end) - start
    expect warming.stalled_since_work <= warming.longest_refill
    if works_from < end {
      expect warming.stalled_since_work == warming.longest_refill
      warming = Warming {}
    }
  }
}

// Why an idle core isn't running a waiting task. `left_hot_at` is when it passed over a hot one.
fn cause_of(core: Int, left_hot_at: Int?, sample: Sample, seen: Whereabouts) -> Cause {
  runnable = seen.waiting.map(((task, _)) => task).filter(task => sample.permitted[task].has(core))
  if runnable.is_empty() { return :pinned }
  time = left_hot_at else return :unnoticed
  if seen.waiting_since.any((task, since) => runnable.has(task) and since <= time) {
    :cache_hot
  } else {
    :unnoticed
  }
}

// A stretch on one core.
data Waste { start: Int, end: Int, cause: Cause }

// Adds to a core's stretches, and joins two that meet and have the same cause.
fn add_waste(edit stretches: List<Waste>, waste: Waste) {
  if edit stretches.last() is some(last) and last.end == waste.start and last.cause == waste.cause {
    last.end = waste.end
  } else {
    stretches.push(waste)
  }
}

fn times_by_cause(stretches: [Waste]) -> List<Int> {
  Cause.all.map(
    cause => stretches.filter(one => one.cause == cause).sum(one => one.end - one.start)
  )
}

// The stretches that the audit sees, and those that the observer reports. The lists are by core.
data Stretches {
  expected: List<List<Waste>>,
  reported: List<List<Waste>>,
  left_hot_at: List<Int?>,
  history: Map<Int, Whereabouts> = Map(),  // by each step's start
  fillable: Int = 0,
}

fn Stretches.new(core_count: Size) -> Stretches {
  no_waste = List.filled(core_count, List<Waste>())
  Stretches { expected: no_waste, reported: no_waste, left_hot_at: List.filled(core_count, none) }
}

fn Stretches.add_seen(edit self, kernel: Kernel, sample: Sample, step: Step) {
  (start, end, seen) = (step.start, step.end, step.after)
  @history[start] = seen
  var helpers = 0
  for core, queue in kernel.queues.by_core {
    @left_hot_at[core] = if kernel.may_take_hot.has(core) {
      @left_hot_at[core] else start
    } else {
      none
    }

    if not queue.is_idle() or seen.waiting.is_empty() { continue }
    cause = cause_of(core, @left_hot_at[core], sample, seen)
    helpers += Int(cause != :pinned)
    add_waste(edit @expected[core], Waste { start, end, cause })
  }

  @fillable += min(helpers, seen.waiting.size) * (end - start)
}

// A line names a task that was waiting when it began, and that fits its cause.
fn Stretches.add_reported(edit self, line: Line, sample: Sample) {
  onset = line.onset
  expect @history.get(onset.time)?.waiting.has((onset.task, onset.task_core)) == true
  for core in line.cores {
    expect sample.permitted[onset.task].has(core) == (onset.cause != :pinned)
    @reported[core].push(Waste { start: onset.time, end: line.end, cause: onset.cause })
  }
}

fn Stretches.check_totals(self, observed: Observations) {
  expect @reported == @expected
  expect observed.fillable == @fillable
  expect observed.wasted.map(times => copy times[..]) == @expected.map(times_by_cause)
}

// The time that each workload's tasks were seen on cores, and waiting for them.
data TaskTimes { on_core: List<Int>, waited: List<Int> }

fn TaskTimes.new(workload_count: Size) -> TaskTimes {
  TaskTimes { on_core: List.filled(workload_count, 0), waited: List.filled(workload_count, 0) }
}

fn TaskTimes.add_seen(edit self, step: Step, workload_of: [Int]) {
  for (task, _) in step.after.running { @on_core[workload_of[task]] += step.end - step.start }
  for (task, _) in step.after.waiting { @waited[workload_of[task]] += step.end - step.start }
}

fn TaskTimes.check_totals(self, accounts: Accounts, observed: Observations) {
  expect accounts.usage.map(usage => usage.worked + usage.stalled) == @on_core
  expect observed.delays.map(delays => delays.waited) == @waited
  expect accounts.cores.sum(core => core.worked + core.stalled) == @on_core.sum()
}

// Runs a simulation to its end, and visits each step once it's done.
fn for_each_step(edit stepper: Stepper, visit: fn(Stepper, Step)) {
  var before = Whereabouts {}
  while not stepper.kernel.is_finished() {
    start = stepper.kernel.now
    stepper.step()
    step = Step { start, end: stepper.kernel.now, before, after: whereabouts(stepper) }
    expect step.start < step.end
    visit(stepper, step)
    before = step.after
  }
}

fn audit(sample: Sample) {
  scenario = parser.parse(sample.text)
  not_set_apart = Set.of(sample.permitted.filter(cores => cores.size > 1).flatten())
  var workload_of = List<Int>()
  for index, workload in scenario.workloads { workload_of.grow_by(workload.count, index) }

  // Each of these belongs to one check.
  var stretches = Stretches.new(scenario.topology.core_count)
  var task_times = TaskTimes.new(scenario.workloads.size)
  var missed_since = Map<(Int, Int), Int>()
  var last_ran = Map<Int, Int>()
  var refusals = List.filled(scenario.topology.core_count, 0)
  var warming = List.filled(scenario.task_count(), Warming {})

  var run = Stepper.new(scenario)
  for_each_step(edit run, (stepper, step) => {
    check_queues(stepper.kernel, sample, not_set_apart)
    check_places(stepper.kernel, step.after, workload_of)
    check_no_long_miss(stepper.kernel, sample, step, edit missed_since)
    check_moves(stepper.migrations, sample, step, edit last_ran)
    check_one_refusal(stepper, sample, step, edit refusals)
    task_times.add_seen(step, workload_of)
    stretches.add_seen(stepper.kernel, sample, step)
    for line in stepper.ended { stretches.add_reported(line, sample) }

    // The last step goes on to close the accounts, so the loads and stalls that it saw are gone.
    if stepper.kernel.is_finished() { return }
    check_gaps(stepper.migrations, step.before, step.after)
    check_stalls(stepper, step.start, edit warming)
  })

  accounts = run.kernel.accounts()
  expect accounts.search_counts.most_examined <= 33
  stretches.check_totals(run.observer.totals)
  task_times.check_totals(accounts, run.observer.totals)
}

test "the kernel agrees with a visit to every core and task" (seed: Int) {
  set_time_limit(120s)
  audit(random_sample(seed))
}

test "the kernel agrees with that visit when some cores are isolated" (seed: Int) {
  set_time_limit(120s)
  audit(random_sample(seed, isolates: true))
}

test "the kernel agrees with that visit on 300 cores and 2,000 tasks" {
  set_time_limit(120s)
  var text = "cores 300\ncache L3 per 20 refill 3us\nduration 120us\ntick 10us\n"
  var rng = random.new(1), permitted = List<List<Int>>()
  for name in 0..100 {
    first = rng.below(289)
    cores = List.filled_by(12, at => first + at)
    text.add("task t{name} count 20 cores {listed(cores)} weight {rng.between(1, 4096)} ")
    text.add("start 0us..40us run 1us..9us sleep 10us..60us\n")
    permitted.grow_by(20, cores)
  }

  caches =
    List.filled_by(15, die => Cache { cores: List.filled_by(20, at => die * 20 + at), refill: 3 })
  audit(Sample { text, caches, permitted })
}
