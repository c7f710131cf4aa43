// The whole simulation, written plainly: it keeps no totals, indexes or timers, and visits every
// core and task instead. The real program has to give exactly its answers. The two share the
// parser, the tree of groups and the decay of a load, which have their own tests.
import printf
import random
import ./load { Demand }
import ./scenario { Scenario, Workload }
import ./units { Core }

data Task {
  workload: Int,
  number: Int,  // among all the scenario's tasks
  name: Text,
  rng: random.Rng,
  wakes_at: Int?,
  updated: Int,
  demand: Demand = Demand.new(),
  virtual_time: i128 = 0,
  core: Int? = none,
  phase: Int = 0,
  work_left: Int = 0,
  longest_refill: Int = 0,  // among its moves since it last did any work
  stalled_since_work: Int = 0,
  last_ran: Int? = none,
  waiting_since: Int = 0,
  first_queue: Int = 0,   // where its latest wait began
  blame: List<Int> = [],  // that wait's columns
}

fn Task.stall_left(self) -> Int { @longest_refill - @stalled_since_work }

const causes: List<Text> = ["pinned", "unnoticed", "cache-hot"]
const reasons: List<Text> = ["wake-up", "idle pull", "periodic pull"]
type Reason = wake_up | idle_pull | periodic

data Onset { time: Int, cause: Int, task: Int, task_core: Int }

data Cpu {
  is_set_apart: Bool = true,  // No task line permits it together with another core.
  running: Int? = none,
  heap: List<Int> = [],
  floor: i128 = 0,
  may_take_hot: Bool = false,  // It has left a hot task, and has been idle ever since.
  is_marked: Bool = false,     // Work that it could run has also been waiting ever since.
  holdovers: List<Int>? = none,
  onset: Onset? = none,
}

data Search { core: Int, reason: Reason, searched: Int, examined: Int = 0 }

pub data LongestWait { task: Int, since: Int, core: Int, columns: List<Int> }

// Each row has the columns that follow `waited`.
pub data Waits {
  by_workload: List<List<Int>>,
  by_queue: List<List<Int>>,
  longest: List<LongestWait?>,  // by workload
}

// Everything that a report is made from.
pub data Outcome {
  lines: Text = "",
  by_workload: List<[Int; 5]>,  // worked, stalled, waited, longest wait, migrations
  by_core: List<[Int; 6]>,      // worked, stalled, the waste of each cause, final load
  by_group: List<[Int; 3]>,     // the migrations for each reason
  searches: [Int; 3] = [0; 3],  // how many, the tasks examined, the most in one
  fillable: Int = 0,
  waits: Waits? = none,
}

type Model {
  scenario: Scenario,
  tasks: List<Task>,
  cpus: List<Cpu>,
  waiting: List<List<Int>>,  // by affinity
  rng: random.Rng,
  now: Int = 0,
  out: Outcome,
  levels: List<Text>,  // the names of the migrations table's rows
  waits: Waits,
}

pub fn outcome(scenario: Scenario) -> Outcome {
  var tasks = List<Task>(), stream = 0
  for index, workload in scenario.workloads {
    for number in 0..workload.count {
      var rng = random.stream(scenario.settings.seed, stream)
      stream += 1
      start = workload.start.draw(edit rng)
      if start >= scenario.settings.duration { continue }  // It has no part in the run.
      var name = printf.replace_control_chars(workload.name)
      if workload.count > 1 { name.add("#{number}") }
      tasks.push(Task {
        workload: index,
        number: stream - 1,
        name,
        rng,
        wakes_at: start,
        updated: start,
      })
    }
  }

  var levels = List<Text>()
  for group in scenario.topology.groups {
    if group.members.size > 1 { _ = levels.push_unique(group.name) }
  }

  var cpus = List.filled(scenario.topology.core_count, Cpu {})
  all_cores = List.filled_by(cpus.size, core => core)
  for workload in scenario.workloads {
    permitted = all_cores.filter(core => scenario.affinities.permits(workload.affinity, core))
    if permitted.size == 1 { continue }
    for core in permitted { cpus[core].is_set_apart = false }
  }

  no_time = List.filled(3 + levels.size, 0)
  var model = Model {
    scenario,
    rng: random.stream(scenario.settings.seed, stream),
    tasks,
    cpus,
    waiting: List.filled(scenario.affinities.count(), List<Int>()),
    out: Outcome {
      by_workload: List.filled(scenario.workloads.size, [0; 5]),
      by_core: List.filled(scenario.topology.core_count, [0; 6]),
      by_group: List.filled(scenario.topology.groups.size, [0; 3]),
    },
    levels,
    waits: Waits {
      by_workload: List.filled(scenario.workloads.size, no_time),
      by_queue: List.filled(scenario.topology.core_count, no_time),
      longest: List.filled(scenario.workloads.size, none),
    },
  }

  while model.now < scenario.settings.duration { model.step() }
  model.finish()
  Outcome { ..model.out, waits: model.waits }
}

fn Model.step(edit self) {
  tick = @scenario.settings.tick
  var looking = List<Int>()
  for core in 0..@cpus.size {
    has_ended = @burst_end(core) == @now
    if has_ended { @end_burst(core) }
    if has_ended or @now % tick == 0 { looking.push(core) }
  }

  for id in 0..@tasks.size {
    if @tasks[id].wakes_at == @now { @wake(id) }
  }

  for core in looking { @account(core) }
  @balance_idle_cores(looking)
  if @now % tick == 0 {
    for core in 0..@cpus.size { @balance_busy_core(core) }
    for core in 0..@cpus.size { @reschedule(core) }
  }

  var next = min((@now / tick + 1) * tick, @scenario.settings.duration)
  for core in 0..@cpus.size { next = min(next, @burst_end(core) else next) }
  for task in @tasks { next = min(next, task.wakes_at else next) }
  @observe(next)
  @now = next
}

fn Model.finish(edit self) {
  @end_stretches(List.filled(@cpus.size, none))
  for core in 0..@cpus.size {
    @account(core)
    @out.by_core[core][5] = @queue_load(core)
  }

  for id in @waiting.flatten() { @end_wait(id) }
  if not @out.lines.is_empty() { @out.lines.add("\n") }
}

fn Model.workload(self, id: Int) -> read Workload { @scenario.workloads[@tasks[id].workload] }

fn Model.may_run(self, id: Int, core: Int) -> Bool {
  @scenario.affinities.permits(@workload(id).affinity, core)
}

fn Model.is_idle(self, core: Int) -> Bool { @cpus[core].running is none }

fn Model.core_of(self, id: Int) -> Int { @tasks[id].core else panic("the task has started") }

fn Model.load(self, id: Int) -> Int { @tasks[id].demand.load(@workload(id).weight) }

fn Model.queue_load(self, core: Int) -> Int {
  @cpus[core].heap.sum(id => @load(id)) + (@cpus[core].running.map(id => @load(id)) else 0)
}

fn Model.members(self, group: Int) -> List<Int> {
  @scenario.topology.groups[group].members.map(core => Int(core))
}

fn Model.counted_members(self, group: Int) -> List<Int> {
  @members(group).filter(core => not @cpus[core].is_set_apart)
}

fn Model.parent(self, group: Int) -> Int? { @scenario.topology.groups[group].parent }

// Whether a group's average load is over this percentage of another's.
fn Model.exceeds(self, group: Int, other: Int, percent: Int = 100) -> Bool {
  (first, second) = (@counted_members(group), @counted_members(other))
  i128(first.sum(core => @queue_load(core))) * second.size * 100
    > i128(second.sum(core => @queue_load(core))) * first.size * percent
}

// The smallest group that has both cores, and the time to refill the caches below it.
fn Model.distance(self, from: Int, to: Int) -> (Int, Int) {
  var group = to, refill = 0
  while not @members(group).has(from) {
    refill += @scenario.topology.groups[group].refill
    group = @parent(group) else panic("the root has every core")
  }

  (group, refill)
}

fn Model.virtual_length(self, id: Int, time: Int) -> Int { (time << 22) / @workload(id).weight }

// A task's virtual time after one more whole tick of its own running.
fn Model.deadline(self, id: Int) -> i128 {
  @tasks[id].virtual_time + @virtual_length(id, @scenario.settings.tick)
}

fn Model.catch_up(edit self, id: Int) {
  @tasks[id].demand = @tasks[id].demand.after_runnable(@now - @tasks[id].updated)
  @tasks[id].updated = @now
}

fn Model.burst_end(self, core: Int) -> Int? {
  task = @tasks[try @cpus[core].running]
  task.updated + task.stall_left() + task.work_left
}

fn Model.account(edit self, core: Int) {
  id = @cpus[core].running else return
  elapsed = @now - @tasks[id].updated
  if elapsed == 0 { return }
  stalled = min(elapsed, @tasks[id].stall_left())
  for column, time in [elapsed - stalled, stalled] {
    @out.by_core[core][column] += time
    @out.by_workload[@tasks[id].workload][column] += time
  }

  @tasks[id].stalled_since_work += stalled
  if elapsed > stalled {
    (@tasks[id].longest_refill, @tasks[id].stalled_since_work) = (0, 0)
  }

  @tasks[id].work_left -= elapsed - stalled
  @tasks[id].last_ran = @now
  @tasks[id].virtual_time += @virtual_length(id, elapsed)
  @catch_up(id)

  // How far it has run past the point where a waiting task would come first.
  var overrun: i128 = 0
  for other in @cpus[core].heap { overrun = max(overrun, @deadline(id) - @deadline(other)) }
  @cpus[core].floor = max(@cpus[core].floor, @tasks[id].virtual_time - overrun)
}

fn Model.end_burst(edit self, core: Int) {
  @account(core)
  id = @cpus[core].running.take() else panic("the core is busy")
  phases = copy @workload(id).phases
  edit task = @tasks[id]
  if phases[task.phase].sleep is some(sleep) { task.wakes_at = @now + sleep.draw(edit task.rng) }
  task.phase = (task.phase + 1) % phases.size
  @reschedule(core)
}

fn Model.wake(edit self, id: Int) {
  core = @choose_core(id)
  last = @tasks[id].core else core
  @account(core)
  if core != last { @migrate(id, last, core, :wake_up, "") }

  run = @workload(id).phases[@tasks[id].phase].run
  edit task = @tasks[id]
  task.wakes_at = none
  task.work_left = run.draw(edit task.rng)
  task.demand = task.demand.after_sleeping(@now - task.updated)
  task.updated = @now
  @admit(id, last, core)
  @begin_wait(id)
  @reschedule(core)
}

fn Model.idle_core_in(self, group: Int, id: Int) -> Int? {
  @members(group).filter(core => @is_idle(core) and @may_run(id, core)).min()
}

fn Model.choose_core(self, id: Int) -> Int {
  topology = @scenario.topology
  last = @tasks[id].core else return @workload(id).first_core else @core_for_new(id)
  is_nearby = @scenario.settings.wake == :nearby
  var group = last
  loop {
    if @idle_core_in(group, id) is some(core) { return core }
    if is_nearby and group == topology.widest_shared_cache(last) { return last }
    group = @parent(group) else return last
  }
}

fn Model.core_for_new(self, id: Int) -> Int {
  var group: Int = @scenario.topology.root()
  while group >= @cpus.size {
    children = @scenario.topology.groups[group].children
    choices = children.filter(child => @members(child).any(core => @may_run(id, core)))
    group = choices[0]
    for child in choices {
      if @exceeds(group, child) { group = child }
    }
  }

  @idle_core_in(group, id) else @idle_core_in(@scenario.topology.root(), id) else group
}

fn Model.admit(edit self, id: Int, from: Int, to: Int) {
  credit = @virtual_length(id, @scenario.settings.tick)
  lead = max(@tasks[id].virtual_time - @cpus[from].floor, -credit)
  @tasks[id].virtual_time = @cpus[to].floor + lead
  @tasks[id].core = to
  @push(to, id)
}

fn Model.push(edit self, core: Int, id: Int) {
  @cpus[core].heap.push(id)
  @sift(core, @cpus[core].heap.size - 1)
}

fn Model.remove(edit self, core: Int, slot: Int) {
  _ = @cpus[core].heap.swap_remove(slot)
  if slot < @cpus[core].heap.size { @sift(core, slot) }
}

fn Model.runs_before(self, id: Int, other: Int) -> Bool {
  (@deadline(id), id) < (@deadline(other), other)
}

// A search looks at a queue in the order of its binary heap, so that order is part of the answer.
fn Model.sift(edit self, core: Int, start: Int) {
  var at = start
  loop {
    heap = @cpus[core].heap
    var next = at
    for child in 2 * at + 1..min(2 * at + 3, heap.size) {
      if @runs_before(heap[child], heap[next]) { next = child }
    }

    if at > 0 and @runs_before(heap[at], heap[(at - 1) / 2]) { next = (at - 1) / 2 }
    if next == at { return }
    @cpus[core].heap.swap(at, next)
    at = next
  }
}

fn Model.reschedule(edit self, core: Int) {
  if @cpus[core].heap.is_empty() { return }
  (next, running) = (@cpus[core].heap[0], @cpus[core].running)
  if running is some(id) and @deadline(id) <= @deadline(next) { return }
  @remove(core, 0)
  if running is some(id) {
    @push(core, id)
    @begin_wait(id)
  }

  @cpus[core].running = next
  @cpus[core].may_take_hot = false
  @catch_up(next)
  @end_wait(next)
}

fn Model.begin_wait(edit self, id: Int) {
  @tasks[id].waiting_since = @now
  @tasks[id].first_queue = @core_of(id)
  @tasks[id].blame = List.filled(3 + @levels.size, 0)
  @waiting[@workload(id).affinity].push(id)
}

fn Model.end_wait(edit self, id: Int) {
  affinity = @workload(id).affinity
  _ = @waiting[affinity].swap_remove(@waiting[affinity].find(id) else panic("it's waiting"))
  for edit cpu in @cpus {
    if edit cpu.holdovers is some(tasks) { tasks.retain(other => other != id) }
  }

  wait = @now - @tasks[id].waiting_since
  edit totals = @out.by_workload[@tasks[id].workload]
  totals[2] += wait
  totals[3] = max(totals[3], wait)
  if wait > 0 { @keep_if_longest(@tasks[id], wait) }
}

fn Model.keep_if_longest(edit self, task: Task, wait: Int) {
  if @waits.longest[task.workload] is some(best) {
    if wait < best.columns.sum() { return }
    is_later = (task.waiting_since, task.number) > (best.since, best.task)
    if wait == best.columns.sum() and is_later { return }
  }

  @waits.longest[task.workload] = LongestWait {
    task: task.number,
    since: task.waiting_since,
    core: task.first_queue,
    columns: task.blame,
  }
}

// The affinities are tried from left to right, as the leaves of a binary heap whose root is 1.
fn Model.task_for(self, core: Int, node: Int = 1) -> Int? {
  if node < @waiting.size {
    return @task_for(core, 2 * node) else @task_for(core, 2 * node + 1)
  }

  id = try (try @waiting.get(node - @waiting.size)).first()
  if @may_run(id, core) { id } else { none }
}

fn thousandths(number: Int) -> Text { "{number / 1000}.{(number % 1000).zero_pad(3)}" }

fn Model.migrate(edit self, id: Int, from: Int, to: Int, reason: Reason, gap: Str) {
  (within, cost) = @distance(from, to)
  refill = if @tasks[id].last_ran is none { 0 } else { cost }
  @tasks[id].longest_refill = max(@tasks[id].longest_refill, refill)
  @out.by_workload[@tasks[id].workload][4] += 1
  @out.by_group[within][Int(reason)] += 1
  @out.lines.add("{thousandths(@now)}: {@tasks[id].name} moved from core {from} to core {to} ")
  @out.lines.add("({reasons[Int(reason)]}, refill {thousandths(refill)}{gap})\n")
}

fn Model.busiest_group(self, domain: Int, except: Int?) -> Int? {
  var busiest: Int? = none
  for child in @scenario.topology.groups[domain].children {
    if child == except or @counted_members(child).all(core => @cpus[core].heap.is_empty()) {
      continue
    }

    if busiest is some(best) and not @exceeds(child, best) { continue }
    busiest = child
  }

  busiest
}

fn Model.busiest_core(self, group: Int) -> Int {
  if @busiest_group(group, none) is some(child) { @busiest_core(child) } else { group }
}

fn Model.balance_idle_cores(edit self, looking: [Int]) {
  cores = looking.filter(
    core => @is_idle(core) and not @cpus[core].is_set_apart and @task_for(core) is not none
  )
  var searches = cores.map(core => Search { core, reason: :idle_pull, searched: core })
  while not searches.is_empty() {
    var search = searches.remove(0)
    if @widen(edit search) { searches.push(search) } else { @count_search(search) }
  }
}

fn Model.widen(edit self, edit search: Search) -> Bool {
  last_resort = @task_for(search.core) else return false
  domain = @parent(search.searched) else {
    source = @core_of(last_resort)
    @account(source)
    slot = @cpus[source].heap.find(last_resort) else panic("it's on its core's queue")
    if not @try_pull(source, slot, edit search) {
      @cpus[search.core].may_take_hot = true
      @cpus[search.core].is_marked = true
    }

    return false
  }

  busiest = @busiest_group(domain, search.searched)
  search.searched = domain
  not (busiest is some(group) and @pull_from(@busiest_core(group), edit search))
}

fn Model.balance_busy_core(edit self, core: Int) {
  if @is_idle(core) or @cpus[core].is_set_apart { return }
  var local = core
  while @parent(local) is some(domain) {
    members = @members(domain)
    if (@now / @scenario.settings.tick + core) % min(members.size, 16) == 0
        and @busiest_group(domain, local) is some(busiest) {
      source = @busiest_core(busiest)
      if @exceeds(busiest, local, 117) {
        if not @even_out(source, core) {
          _ = @even_out(@rng.choice(members) else panic("a group has cores"), core)
        }
      } else if @queue_load(source) > 2 * @queue_load(core) {
        _ = @even_out(source, core)
      }
    }

    local = domain
  }
}

fn Model.even_out(edit self, source: Int, core: Int) -> Bool {
  if @cpus[source].heap.is_empty() or @queue_load(source) <= @queue_load(core) { return false }
  var search = Search { core, reason: :periodic, searched: core }
  has_moved = @pull_from(source, edit search)
  @count_search(search)
  has_moved
}

fn Model.pull_from(edit self, source: Int, edit search: Search) -> Bool {
  @account(source)
  var slot = 0, has_moved = false
  while slot < @cpus[source].heap.size and search.examined < 32 {
    if @try_pull(source, slot, edit search) { has_moved = true } else { slot += 1 }
    if has_moved and search.reason == :idle_pull { break }
  }

  has_moved
}

fn Model.try_pull(edit self, source: Int, slot: Int, edit search: Search) -> Bool {
  (id, target) = (@cpus[source].heap[slot], search.core)
  search.examined += 1
  if not @may_run(id, target) { return false }
  is_hot = @tasks[id].last_ran is some(time) and @now - time < @distance(source, target).1
  if is_hot and not @cpus[target].may_take_hot { return false }

  @catch_up(id)
  before = @queue_load(source) - @queue_load(target)
  after = (before - 2 * @load(id)).abs()
  if after >= before or (search.reason == :periodic and 5 * @load(id) > 4 * before) { return false }
  @remove(source, slot)
  @admit(id, source, target)
  gap = ", gap {thousandths(before * 1000 / 1024)} to {thousandths(after * 1000 / 1024)}"
  @migrate(id, source, target, search.reason, gap)
  @reschedule(target)
  true
}

fn Model.count_search(edit self, search: Search) {
  [count, examined, most] = @out.searches
  @out.searches = [count + 1, examined + search.examined, max(most, search.examined)]
}

// How a stretch that began on this core now would be described.
fn Model.onset(edit self, core: Int, any_task: Int?) -> Onset? {
  own_task = if @is_idle(core) { @task_for(core) } else { none }
  if own_task is none {
    @cpus[core].is_marked = false
    @cpus[core].holdovers = none
  } else if @cpus[core].is_marked and @cpus[core].holdovers is none {
    @cpus[core].holdovers = @waiting.flatten().filter(id => @may_run(id, core))
  }

  if not @is_idle(core) { return none }
  task = try (own_task else any_task)
  cause = Int(own_task is not none) + Int(@cpus[core].holdovers?.is_empty() == false)
  Onset { time: @now, cause, task, task_core: @core_of(task) }
}

fn Model.observe(edit self, until: Int) {
  var any_task: Int? = none
  for core in 0..@cpus.size { any_task = any_task else @task_for(core) }
  onsets = List.filled_by(@cpus.size, core => @onset(core, any_task))
  helpers = onsets.count(onset => (onset?.cause else 0) > 0)
  @out.fillable += min(helpers, @waiting.flatten().size) * (until - @now)
  @end_stretches(onsets)
  @blame(until - @now)
}

fn Model.blame(edit self, time: Int) {
  idle = List.filled_by(@cpus.size, core => core).filter(core => @is_idle(core))
  for id in @waiting.flatten() {
    column = @column_for(id, idle)
    @tasks[id].blame[column] += time
    @waits.by_workload[@tasks[id].workload][column] += time
    @waits.by_queue[@core_of(id)][column] += time
  }
}

// Why a task is waiting: all busy, pinned, cache-hot, or within one of the levels.
fn Model.column_for(self, id: Int, idle: [Int]) -> Int {
  if idle.is_empty() { return 0 }
  permitted = idle.filter(core => @may_run(id, core))
  if permitted.is_empty() { return 1 }
  if permitted.all(core => @is_in_stretch(core, "cache-hot")) { return 2 }

  var group = @core_of(id)
  while not @members(group).any(core => @may_run(id, core) and @is_in_stretch(core, "unnoticed")) {
    group = @parent(group) else panic("some permitted core is unnoticed")
  }

  3 + (@levels.find(@scenario.topology.groups[group].name) else panic("its own core is busy"))
}

fn Model.is_in_stretch(self, core: Int, cause: Str) -> Bool {
  @cpus[core].onset is some(onset) and causes[onset.cause] == cause
}

// Ends each stretch whose cause has changed, and begins the next.
fn Model.end_stretches(edit self, onsets: [Onset?]) {
  var ended = List<(Onset, Int)>()
  for core, edit cpu in @cpus {
    if cpu.onset?.cause == onsets[core]?.cause { continue }
    onset = replace(edit cpu.onset, onsets[core]) else continue
    @out.by_core[core][2 + onset.cause] += @now - onset.time
    ended.push((onset, core))
  }

  ended.sort_by(((onset, _)) => (onset.time, onset.cause, onset.task))
  for alike in ended.chunks_by(((onset, _)) => onset) {
    onset = alike[0].0
    cores = format_cores(alike.map(((_, core)) => core))
    @out.lines.add("{thousandths(onset.time)} to {thousandths(@now)}: ")
    @out.lines.add("{if alike.size == 1 { "core" } else { "cores" }} {cores} idled while ")
    @out.lines.add("{@tasks[onset.task].name} waited on core {onset.task_core} ")
    @out.lines.add("({causes[onset.cause]})\n")
  }
}

// Writes ascending cores in the form that `CoreSet.parse` reads.
pub fn format_cores(cores: [Core]) -> Text {
  var text = "", run_start = 0
  for at, core in cores {
    if cores.get(at + 1) == core + 1 { continue }
    if run_start > 0 { text.push(',') }
    if run_start < at { text.add("{cores[run_start]}-") }
    text.add_int(core)
    run_start = at + 1
  }

  text
}
