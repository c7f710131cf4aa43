// Chooses a core for each task that starts or wakes.
part of kernel

const near_levels = 3

// Where a task that last ran on some core looks for an idle one. `near` has the smallest groups
// around that core, while they're within its word of a CoreSet, and then 0s. After those come the
// groups from `wider` up to `scope`, if it's no further up than that.
data Surroundings { near: [u64; near_levels], wider: u16, scope: u16 }

fn Surroundings.new(scenario: Scenario, core: Core) -> Surroundings {
  topology = scenario.topology
  scope = match scenario.settings.wake {
    :nearby => topology.widest_shared_cache(core)
    :anywhere => topology.root()
  }

  var near = [u64(0); near_levels], wider = topology.groups[core].parent else topology.groups.size
  for level in 0..near_levels {
    if wider > scope or topology.groups[wider].extent.size() > 1 { break }
    near[level] = topology.groups[wider].cores.words[core >> 6]
    wider = topology.groups[wider].parent else topology.groups.size
  }

  Surroundings { near, wider: u16(wider), scope: u16(scope) }
}

// A new task has nothing in any cache, so it can go wherever there's most room.
fn Kernel.core_for_new(self, affinity: AffinityId) -> Core {
  lightest = @loads.lightest_core(group => {
    @first_permitted(group, affinity, _ => u64.max_value()) is not none
  })

  if @idle.has(lightest) { return lightest }
  @first_permitted(@scenario.topology.root(), affinity, word => @idle.words[word]) else lightest
}

// A waking task takes the idle core that's nearest to its last. If there's none within its scope,
// it goes back to the last one, where its caches are warm.
inline fn Kernel.idle_core_near(self, last: Core, affinity: AffinityId) -> Core? {
  around = @surroundings[last]
  free = @idle.words[last >> 6] & @queues.affinities.word(affinity, last >> 6)
  var nearest: u64 = 0
  for level in reverse 0..near_levels {
    cores = free & around.near[level]
    nearest = if cores != 0 { cores } else { nearest }
  }

  nearest = if (free & bit(last)) != 0 { bit(last) } else { nearest }
  if nearest != 0 { return lowest_core(last >> 6, nearest) }

  var group = around.wider
  while group <= around.scope {
    if @first_permitted(group, affinity, word => @idle.words[word]) is some(core) { return core }
    if group == around.scope { break }
    group = @loads.nodes[group].parent
  }

  none
}

// The lowest of a group's cores that's permitted, and in the set whose words `among` gives.
inline fn Kernel.first_permitted(
  self,
  id: GroupId,
  affinity: AffinityId,
  among: fn(Size) -> u64,
) -> Core? {
  group = @scenario.topology.groups[id]
  for word in Int(group.extent.first)..Int(group.extent.end) {
    cores = among(word) & group.cores.words[word] & @queues.affinities.word(affinity, word)
    if cores != 0 { return lowest_core(word, cores) }
  }

  none
}
