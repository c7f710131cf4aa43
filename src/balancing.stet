// Pulls waiting tasks from one queue to another. A core finds a queue to pull from by the groups'
// totals, and then looks at only the first few tasks there.
part of kernel

// The most tasks that one search looks at in the queues that it picks.
const scan_limit = 32

// The most ticks between a busy core's turns to balance one level.
const max_balance_interval = 16

// One core's attempt to find work.
data Search {
  core: Core,
  reason: Reason,
  searched: GroupId,  // the group around the core that has nothing more to offer
  examined: Size = 0,
}

fn Search.idle(core: Core) -> Search { Search { core, reason: :idle_pull, searched: core } }

pub data SearchCounts { searches: Int = 0, examined: Int = 0, most_examined: Int = 0 }

// This has to wait until everything else at this moment has happened.
simd fn Kernel.balance_just_idled(edit self) {
  proved require @is_published()
  claim @is_published()

  @just_idled.may_be_wanted = false
  var count = 0
  for index in 0..Int(@just_idled.count) {
    core = @just_idled.cores[index]
    @just_idled.cores[count] = core
    count += Int(@idle.has(core) & @backlog.wants(core))
  }

  if count == 1 {
    var search = Search.idle(@just_idled.cores[0])
    while @widen(edit search) {}
    return @count_search(search)
  }

  for index in 0..count { @searches.push(Search.idle(@just_idled.cores[index])) }
  @balance_idle_cores()
}

// The idle cores all widen their searches in step, so that a task goes to the nearest of them.
simd fn Kernel.balance_idle_cores(edit self) {
  proved require @is_published()
  claim @is_published()

  while not @searches.is_empty() {
    var unfinished = 0
    for index in 0..@searches.size {
      invariant @is_published()  // The proof is slow without this.

      var search = @searches[index]
      if @backlog.wants(search.core) and @widen(edit search) {
        @searches[unfinished] = search
        unfinished += 1
      } else {
        @count_search(search)
      }
    }

    @searches.truncate(unfinished)
  }
}

// Has an idle core that's wanted look one level further. Returns true if it has to go on.
inline fn Kernel.widen(edit self, edit search: Search) -> Bool {
  proved require @is_published()
  claim @is_published()

  domain = @loads.nodes[search.searched].parent
  if domain == 0 {
    @pull_from_index(edit search)
    return false
  }

  busiest = @loads.busiest_sibling(replace(edit search.searched, domain)) else return true
  not @pull_from(@loads.busiest_core(busiest), edit search)
}

// Tasks that can't come here may have hidden one that can, so ask the index for it.
simd fn Kernel.pull_from_index(edit self, edit search: Search) {
  proved require @is_published()
  claim @is_published()

  id = @backlog.task_for(search.core) else panic("the core is wanted")
  source = Core(@queues.jobs[id].core)
  @queues.advance(source, @now)
  has_moved = @try_pull(source, @queues.slot_of(id), edit search)
  @publish(source)
  if has_moved { return @publish(search.core) }

  @may_take_hot.add(search.core)
  @journal.add_left_hot_task(@now, search.core)
}

// A busy core balances each level above it in turn with that level's other cores, so wider levels
// are balanced less often.
fn Kernel.balance_busy_core(edit self, core: Core, turn: Int) {
  proved require @is_published()
  claim @is_published()

  var local: GroupId = core
  while local != @scenario.topology.root() {
    domain = @loads.nodes[local].parent
    interval = min(Int(@loads.nodes[domain].core_count), max_balance_interval)
    if turn % interval == 0 { @balance_domain(core, local, domain) }
    local = domain
  }
}

fn Kernel.balance_domain(edit self, core: Core, local: GroupId, domain: GroupId) {
  proved require @is_published()
  claim @is_published()

  // However heavy its own group is, it searches a busiest queue that has over twice its load.
  claim if (old @loads).busiest_sibling(local) is some(group) {
    picked = (old @loads).busiest_core(group)
    if (old @queues).by_core.get(picked) is some(queue)
        and (old @queues).by_core.get(core) is some(own)
        and 0 <= 2 * own.load < queue.load
        and not queue.waiting.is_empty() {
      Kernel.pull_from(source: picked) called
    }
  }

  busiest = @loads.busiest_sibling(local) else return
  source = @loads.busiest_core(busiest)
  if not @loads.outweighs(busiest, local) {
    // One heavy task can make this core's group look full, however little the core itself has.
    if @queues.by_core[source].load > 2 * @queues.by_core[core].load { _ = @even_out(source, core) }
    return
  }

  if @even_out(source, core) { return }

  // A queue whose tasks can't move would stay the busiest, and hide the others for good.
  other = @rng.choice(@scenario.topology.groups[domain].members) else panic("a group has cores")
  _ = @even_out(other, core)
}

// Returns true if it moved any tasks.
fn Kernel.even_out(edit self, source: Core, core: Core) -> Bool {
  proved require @is_published()
  claim @is_published()

  if @queues.by_core[source].waiting.is_empty()
      or @queues.by_core[source].load <= @queues.by_core[core].load {
    return false
  }

  var search = Search { core, reason: :periodic, searched: core }
  has_moved = @pull_from(source, edit search)
  @count_search(search)
  has_moved
}

// Looks at the front of a queue, where the tasks that will run soonest tend to be. Returns true
// if it moved any. An idle core stops at one, and leaves the rest to other idle cores.
simd fn Kernel.pull_from(edit self, source: Core, edit search: Search) -> Bool {
  proved require @is_published()
  claim @is_published()

  @queues.advance(source, @now)
  var slot = 0, has_moved = false
  while slot < @queues.by_core[source].waiting.ranks.size and search.examined < scan_limit {
    invariant @is_published_but(source, if has_moved { search.core } else { source })

    if @try_pull(source, slot, edit search) {
      has_moved = true
      if search.reason == :idle_pull { break }
    } else {
      slot += 1
    }
  }

  @publish(source)
  if has_moved { @publish(search.core) }
  has_moved
}

// Moves one waiting task to the searching core, if it may go there and should. The caller has to
// publish the source before that core, or a group's total would count the task twice, and might not
// fit.
simd fn Kernel.try_pull(edit self, source: Core, slot: Size, edit search: Search) -> Bool {
  // A busy core never takes a task whose caches are warm.
  claim if (result or not identical(@queues, old @queues))
      and not old @queues.by_core[search.core].is_idle() {
    not old @is_cache_hot(@queues.waiting_job(source, slot), source, search.core)
  }

  // No other queue changes, and nor does the searching core's unless the task moves.
  claim @queues.by_core.size == old @queues.by_core.size
  claim every core, queue in @queues.by_core {
    core == source
      or (result and core == search.core)
      or identical(queue, (old @queues.by_core)[core])
  }

  target = search.core
  search.examined += 1
  id = @queues.waiting_job(source, slot)
  if not @queues.affinities.permits(@queues.jobs[id].affinity, target) { return false }

  // An idle core passes over hot tasks only once, or it could stay idle for good.
  was_idle = @queues.by_core[target].is_idle()
  if @is_cache_hot(id, source, target) and not (was_idle and @may_take_hot.has(target)) {
    return false
  }

  // A busy core only pulls at a tick, so its own time has been accounted for.
  @queues.refresh(source, slot, @now)
  load = @queues.jobs[id].load()
  gap = @queues.by_core[source].load - @queues.by_core[target].load
  if search.reason == :periodic and not is_worth_moving(load, gap) { return false }
  if not @queues.pull(source, slot, target) { return false }

  Job { task, stage, last_ran, .. } = @queues.jobs[id]
  has_run = last_ran != never_ran
  if has_run {
    refill = @scenario.topology.distance(source, target).refill
    @stages[stage].usage.stalled += @queues.stall(id, refill)
  }

  move = Move { task, from: source, to: target, reason: search.reason, has_run, gap, load }
  @record_pull(id, move)
  if was_idle {
    @resume(target)
    @journal.add_idled_or_resumed(@now, target)
  }

  if was_idle or @queues.is_preemption_due(target) { @switch(target) }
  true
}

// The record has to be true of the queues: this task has arrived, and left them with this gap.
inline fn Kernel.record_pull(edit self, id: JobId, move: Move) {
  proved require move.from < @queues.by_core.size and move.to < @queues.by_core.size
  proved require @queues.by_core[move.to].count(id) == 1
  proved require move.task == @queues.jobs[id].task and move.load == @queues.jobs[id].load()
  proved require move.gap - 2 * move.load
    == @queues.by_core[move.from].load - @queues.by_core[move.to].load

  @journal.add_pulled(@now, id, move)
}

// Two queues can differ by about one task for good. Without a margin, each small change in their
// loads would send that task back across.
fn is_worth_moving(load: Load, lead: Int) -> Bool { 5 * load <= 4 * lead }

// A task is too hot to move until it has waited for as long as the move's whole refill.
fn Kernel.is_cache_hot(self, id: JobId, from: Core, to: Core) -> Bool {
  @now - @queues.jobs[id].last_ran < @scenario.topology.distance(from, to).refill
}

fn Kernel.count_search(edit self, search: Search) {
  @search_counts.searches += 1
  @search_counts.examined += search.examined
  @search_counts.most_examined = max(@search_counts.most_examined, search.examined)
}
