// Chooses a core for each task that starts or wakes.
part of kernel

const near_levels = 3

// Where a task that last ran on some core looks for an idle one. `near` has the smallest groups
// around that core, while they're within its word of a CoreSet, and then 0s. The rest of its scope
// is covered by a chain of probes.
data Surroundings { near: [u64; near_levels], groups: [u16; near_levels], probe: u32 }

// One word of a group's cores. Probe 0 ends every chain.
data Probe { cores: u64 = 0, next: u32 = 0, group: u16 = 0, word: ShortWord = 0 }

type ShortWord = u16 where it < max_cores / 64

data WakeMap { by_core: List<Surroundings>, probes: List<Probe> }

fn WakeMap.new(scenario: Scenario) -> WakeMap {
  topology = scenario.topology
  var wider = topology.groups.map(group => group.parent)
  if scenario.settings.wake == :nearby {
    for core in 0..topology.core_count { wider[topology.widest_shared_cache(core)] = none }
  }

  var probes: List<Probe> = [Probe {}], chains = List.filled(wider.size, u32(0))
  for id in reverse topology.core_count..wider.size {
    chains[id] = wider[id].map(parent => chains[parent]) else 0
    for word, cores in reverse topology.groups[id].cores.words {
      if cores == 0 { continue }
      next = replace(edit chains[id], u32(probes.size))
      probes.push(Probe { cores, next, group: u16(id), word: u16(word) })
    }
  }

  by_core = List.filled_by(topology.core_count, core => {
    var near = [u64(0); near_levels], groups = [u16(0); near_levels], next = wider[core]
    for level in 0..near_levels {
      id = next else break
      if topology.groups[id].extent.size() > 1 { break }
      (near[level], groups[level]) = (topology.groups[id].cores.words[core >> 6], u16(id))
      next = wider[id]
    }

    Surroundings { near, groups, probe: next.map(id => chains[id]) else 0 }
  })

  WakeMap { by_core, probes }
}

// A new task has nothing in any cache, so it can go wherever there's most room.
fn Kernel.core_for_new(self, affinity: AffinityId) -> Core {
  proved require @is_published()
  proved require any core: Core {
    core < @scenario.topology.core_count and @queues.affinities.has(affinity, core)
  }

  claim @queues.affinities.has(affinity, result)

  lightest = @loads.lightest_core(group => @has_permitted(group, affinity))

  // Either it was asked about, or it's the root, and so the only core that there is to permit.
  prove @queues.affinities.has(affinity, lightest)

  if @idle.has(lightest) { return lightest }
  @first_permitted(@scenario.topology.root(), affinity, word => @idle.words[word]) else lightest
}

inline fn Kernel.has_permitted(self, id: GroupId, affinity: AffinityId) -> Bool {
  claim if result and id < @scenario.topology.core_count { @queues.affinities.has(affinity, id) }

  @first_permitted(id, affinity, _ => u64.max_value()) is not none
}

// A waking task takes the idle core that's nearest to its last. If there's none within its scope,
// it goes back to the last one, where its caches are warm.
// Also returns the smallest group that has both cores.
inline fn Kernel.idle_core_near(self, last: Core, affinity: AffinityId) -> (Core, GroupId)? {
  claim if result is some(found) { @queues.affinities.has(affinity, found.0) }

  around = @wake_map.by_core[last]
  free = @idle.words[last >> 6] & @queues.affinities.word(affinity, last >> 6)
  if (free & (bit(last) | around.near[0] | around.near[1] | around.near[2])) != 0 {
    var nearest = around.near[2], within = Int(around.groups[2])
    for level in reverse 0..2 {
      (cores, group) = (around.near[level], Int(around.groups[level]))
      nearest = if (free & cores) != 0 { cores } else { nearest }
      within = if (free & cores) != 0 { group } else { within }
    }

    nearest = if (free & bit(last)) != 0 { bit(last) } else { nearest }
    within = if (free & bit(last)) != 0 { last } else { within }
    return (lowest_core(last >> 6, nearest & free), within)
  }

  var next = around.probe
  while next != 0 {
    probe = @wake_map.probes[next]
    cores = @idle.words[probe.word] & probe.cores & @queues.affinities.word(affinity, probe.word)
    if cores != 0 { return (lowest_core(probe.word, cores), probe.group) }
    next = probe.next
  }

  none
}

// The lowest of a group's cores that's permitted, and in the set whose words `among` gives.
inline fn Kernel.first_permitted(
  self,
  id: GroupId,
  affinity: AffinityId,
  among: fn(Size) -> u64,
) -> Core? {
  claim if result is some(core) {
    @queues.affinities.has(affinity, core) and @scenario.topology.groups[id].cores.has(core)
  }

  group = @scenario.topology.groups[id]
  for word in Int(group.extent.first)..Int(group.extent.end) {
    cores = among(word) & group.cores.words[word] & @queues.affinities.word(affinity, word)
    if cores != 0 { return lowest_core(word, cores) }
  }

  none
}
