// Chooses a core for each task that starts or wakes.
part of kernel

fn Kernel.choose_core(self, task: Task) -> Core {
  permitted = @scenario.affinities[task.affinity].value
  match task.core {
    some(last) => @core_for_waking(last, permitted)
    none => @scenario.workloads[task.workload].first_core else @core_for_new(permitted)
  }
}

// A new task has nothing in any cache, so it can go wherever there's most room.
fn Kernel.core_for_new(self, permitted: CoreSet) -> Core {
  lightest = @loads.lightest_core(@scenario.topology, permitted)
  if @idle.has(lightest) { return lightest }
  @idle.first_shared(permitted, permitted) else lightest
}

// A waking task takes the idle core that's nearest to its last. If there's none within its scope,
// it goes back to the last one, where its caches are warm.
fn Kernel.core_for_waking(self, last: Core, permitted: CoreSet) -> Core {
  if @idle.has(last) { return last }
  topology = @scenario.topology
  scope = match @scenario.settings.wake {
    :nearby => topology.widest_shared_cache(last)
    :anywhere => topology.root()
  }

  var group: GroupId = last
  while group != scope {
    group = topology.groups[group].parent else panic("the scope is above the core")
    if @idle.first_shared(permitted, topology.groups[group].cores) is some(core) { return core }
  }

  last
}
