// Pulls waiting tasks from one queue to another. A core finds a queue to pull from by the groups'
// totals, and then looks at only the first few tasks there.
part of kernel

// The most tasks that one search looks at in the queues that it picks.
pub const scan_limit = 32

// One core's attempt to find work.
data Search {
  core: Core,
  searched: GroupId,  // the group around the core that has nothing more to offer
  examined: Size = 0,
}

pub data SearchCounts { searches: Int = 0, examined: Int = 0, most_examined: Int = 0 }

// The idle cores all widen their searches in step, so that a task goes to the nearest of them.
fn Kernel.balance_idle_cores(edit self) {
  var searches = List<Search>()
  for core in @looking {
    if @idle.has(core) and @backlog.wanted().has(core) {
      searches.push(Search { core, searched: core })
    }
  }

  @looking.clear()
  while not searches.is_empty() {
    var unfinished = 0
    for index in 0..searches.size {
      if @widen(edit searches[index]) {
        searches.swap(unfinished, index)
        unfinished += 1
      } else {
        @count_search(searches[index])
      }
    }

    searches.truncate(unfinished)
  }
}

// Has an idle core look one level further. Returns true if it has to go on.
fn Kernel.widen(edit self, edit search: Search) -> Bool {
  last_resort = @backlog.task_for(search.core) else return false
  domain = @scenario.topology.groups[search.searched].parent else {
    // Tasks that can't come here may have hidden one that can, so ask the index for it.
    source = @tasks[last_resort].queued_core()
    @account(source)
    if not @try_pull(source, @slots.of(last_resort), edit search) { @declined.add(search.core) }
    @publish(source)
    return false
  }

  busiest = @loads.busiest_core(@scenario.topology, domain, search.searched)
  search.searched = domain
  source = busiest else return true
  not @pull_from(source, edit search)
}

// Looks at the front of a queue, where the tasks that have waited longest tend to be. Returns true
// if it moved one.
fn Kernel.pull_from(edit self, source: Core, edit search: Search) -> Bool {
  @account(source)
  var slot = 0, has_moved = false
  while slot < @queues[source].waiting.size and search.examined < scan_limit and not has_moved {
    has_moved = @try_pull(source, slot, edit search)
    slot += 1
  }

  @publish(source)
  has_moved
}

// Moves one waiting task to the searching core, if it may go there and should.
fn Kernel.try_pull(edit self, source: Core, slot: Size, edit search: Search) -> Bool {
  target = search.core
  search.examined += 1
  id = @queues[source].waiting[slot].task
  if not @queues[source].waiting[slot].may_run_on(target) { return false }

  // An idle core passes over hot tasks only once, or it could stay idle for good.
  if @is_cache_hot(id, source, target) and not @declined.has(target) { return false }

  @queues[source].refresh(slot, @now)
  @account(target)
  before = @gap(source, target)
  has_moved = @queues.edit_two(source, target, (from, to) => to.pull(edit from, slot, edit @slots))
  if not has_moved { return false }
  @migrate(id, source, target, :idle_pull, Narrowing { before, after: @gap(source, target) })
  _ = @reschedule(target)
  true
}

fn Kernel.gap(self, first: Core, second: Core) -> Int {
  (@queues[first].load - @queues[second].load).abs()
}

// A task is too hot to move until it has waited for as long as the move would stall it.
fn Kernel.is_cache_hot(self, id: TaskId, from: Core, to: Core) -> Bool {
  @tasks[id].last_ran is some(time) and @now - time < @scenario.topology.distance(from, to).refill
}

fn Kernel.count_search(edit self, search: Search) {
  @search_counts.searches += 1
  @search_counts.examined += search.examined
  @search_counts.most_examined = max(@search_counts.most_examined, search.examined)
}
