// Clocks that say why a task has been waiting. They're read only when it joins or leaves a queue's
// waiting tasks, so no task is visited when a core goes idle or busy.
//
// A clock runs while some set of cores isn't empty. A waiting task has a chain of these sets, each
// inside the one before: the idle cores, those that it's permitted, those of them that are
// `unnoticed`, and those in each smaller group around its queue. The first that's empty says why it
// waits, so each column of the report is the difference between two neighboring clocks.
//
// Tasks of one affinity share their clocks, which form a tree like the machine's. It has only the
// groups where some of those tasks are waiting.
import ./affinities { Affinities, AffinityId }
import ./backlog { Backlog }
import ./topology { GroupId, Level, Topology, max_children }
import ./units { Core, Micros }
import ./wait_times { WaitTimes }

data Clock { core_count: Int = 0, offset: Int = 0 }

fn Clock.at_zero(now: Micros, core_count: Int) -> Clock {
  Clock { core_count, offset: if core_count > 0 { -now } else { 0 } }
}

fn Clock.reading(self, now: Micros) -> Int { @offset + now * Int(@core_count > 0) }

// Follows a change in one word of its set.
fn Clock.change(edit self, now: Micros, before: u64, after: u64) {
  reading = @reading(now)
  @core_count += after.count_ones() - before.count_ones()
  @offset += reading - @reading(now)
}

// `children` is in the order of the group's own, and has 0 for those where none of the tasks waits.
data Node {
  clock: Clock = Clock {},
  waiter_count: Size = 0,
  children: [u32; max_children] = [0; max_children],
}

// One of the groups around a core. `slot` is its place among its parent's children.
data Step { group: u16, level: Level, slot: u8 }

pub type WaitClocks {
  topology: read Topology,
  affinities: Frozen<Affinities>,
  paths: List<List<Step>>,  // by core, from the root down
  idle: List<u64>,
  unnoticed: List<u64>,
  any_idle: Clock = Clock {},
  in_use: Backlog,  // has one job for each affinity that has any tasks, with the same number
  // First comes one for each affinity, which follows its idle cores, and whose only child is for
  // the root. The rest follow an affinity's unnoticed cores in one group.
  nodes: List<Node>,
  free_nodes: List<u32> = [],
}

// No core is idle until `observe` says so.
pub fn WaitClocks.new(topology: Topology, affinities: Frozen<Affinities>) -> WaitClocks {
  WaitClocks {
    topology,
    affinities,
    paths: paths_to_cores(topology),
    idle: List.filled(affinities.word_count, u64(0)),
    unnoticed: List.filled(affinities.word_count, u64(0)),
    in_use: Backlog.new(affinities.value),
    nodes: List.filled(affinities.count(), Node {}),
  }
}

fn paths_to_cores(topology: Topology) -> List<List<Step>> {
  var paths = List.filled(topology.core_count, List<Step>())
  var slots = List.filled(topology.groups.size, u8(0))
  for id in reverse topology.core_count..topology.groups.size {
    group = topology.groups[id]
    step = Step { group: u16(id), level: topology.level_of(id), slot: slots[id] }
    for core in group.members { paths[core].push(step) }
    for slot, child in group.children { slots[child] = u8(slot) }
  }

  paths
}

// Has the clocks kept for one more task of this affinity that waits on this core.
pub simd fn WaitClocks.join(edit self, now: Micros, affinity: AffinityId, core: Core) {
  if @nodes[affinity].waiter_count == 0 {
    @nodes[affinity].clock = Clock.at_zero(now, @count_among(@idle, affinity, @topology.root()))
    @in_use.add(affinity, affinity)
  }

  var at = affinity
  @nodes[at].waiter_count += 1
  for step in @paths[core] {
    if @nodes[at].children[step.slot] == 0 {
      added = @free_nodes.pop() else u32(@nodes.size)
      if added == @nodes.size { @nodes.push(Node {}) }
      @nodes[added].clock = Clock.at_zero(now, @count_among(@unnoticed, affinity, step.group))
      @nodes[at].children[step.slot] = added
    }

    at = @nodes[at].children[step.slot]
    @nodes[at].waiter_count += 1
  }
}

// Undoes a `join`.
pub fn WaitClocks.leave(edit self, affinity: AffinityId, core: Core) {
  var at = affinity
  @nodes[at].waiter_count -= 1
  if @nodes[at].waiter_count == 0 { @in_use.remove(affinity, affinity) }
  for step in @paths[core] {
    child = @nodes[at].children[step.slot]
    @nodes[child].waiter_count -= 1
    if @nodes[child].waiter_count == 0 {
      @nodes[at].children[step.slot] = 0
      @free_nodes.push(child)
    }

    at = child
  }
}

// How many of these cores are in both the affinity and the group.
inline fn WaitClocks.count_among(self, cores: [u64], affinity: AffinityId, id: GroupId) -> Int {
  group = @topology.groups[id]
  extent = @affinities.extents[affinity]
  var count = 0
  for word in Int(max(group.extent.first, extent.first))..Int(min(group.extent.end, extent.end)) {
    count += (cores[word] & group.cores.words[word] & @affinities.word(affinity, word)).count_ones()
  }

  count
}

// Sets `times` to a reading for a task that has joined. The difference between two readings is what
// it waited between them, if it stayed.
pub fn WaitClocks.read(self, now: Micros, affinity: AffinityId, core: Core, edit times: WaitTimes) {
  var at = affinity, outer = @nodes[at].clock.reading(now), level: Level? = none
  times.clear()
  times.all_busy = now - @any_idle.reading(now)
  times.pinned = @any_idle.reading(now) - outer
  for step in @paths[core] {
    at = @nodes[at].children[step.slot]
    inner = @nodes[at].clock.reading(now)
    add_beside_idle_core(edit times, level, outer - inner)
    (outer, level) = (inner, step.level)
  }

  add_beside_idle_core(edit times, level, outer)
}

// Takes the level of the nearest permitted core that was unnoticed, if any was.
inline fn add_beside_idle_core(edit times: WaitTimes, nearest: Level?, time: Int) {
  if nearest is some(level) { times.add_within(level, time) } else { times.cache_hot += time }
}

// Records the state that one word's cores are in from now on, and returns how many affinities that
// visited. An idle core that a waiting task is permitted is unnoticed unless it has holdovers.
pub simd fn WaitClocks.observe(
  edit self,
  now: Micros,
  word: Size,
  idle: u64,
  with_holdovers: u64,
) -> Int {
  unnoticed = idle & ~with_holdovers
  was_idle = replace(edit @idle[word], idle)
  was_unnoticed = replace(edit @unnoticed[word], unnoticed)
  @any_idle.change(now, was_idle, idle)
  changed = (idle ^ was_idle) | (unnoticed ^ was_unnoticed)
  var visits = 0
  @in_use.for_each_affinity(word, changed, (affinity, cores) => {
    visits += 1
    @nodes[affinity].clock.change(now, was_idle & cores, idle & cores)
    change = Change { time: now, word, before: was_unnoticed & cores, after: unnoticed & cores }
    change.apply(edit @nodes, @nodes[affinity].children[0], @topology, @topology.root())
  })

  visits
}

// A change in one word of a set of cores.
data Change { time: Micros, word: Size, before: u64, after: u64 }

// Has the clocks follow it, from the node `at`, which is for this group, on down.
simd fn Change.apply(self, edit nodes: [Node], at: u32, topology: Topology, id: GroupId) {
  if at == 0 { return }
  group = topology.groups[id]
  cores = group.cores.words[@word]
  if ((@before ^ @after) & cores) == 0 { return }
  nodes[at].clock.change(@time, @before & cores, @after & cores)
  for slot, child in group.children {
    @apply(edit nodes, nodes[at].children[slot], topology, child)
  }
}
