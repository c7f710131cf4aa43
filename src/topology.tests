fn cache(name: Str, cores: Str, refill: Size) -> Cache {
  Cache { name, cores: CoreSet.parse(8, cores) else panic("a valid list"), refill }
}

// Hardware threads are numbered apart, as on x86, and cores 3 and 7 share nothing.
fn uneven_machine() -> Topology {
  Topology.new(8, [
    cache("L3", "0-2,4-6", 300),
    cache("L1", "0,4", 1),
    cache("L2", "0,4", 20),
    cache("L2", "1,5", 40),
    cache("L1", "3", 2),
  ])
}

test "a move pays for each cache of its new core that the old one doesn't share" {
  machine = uneven_machine()
  expect machine.distance(0, 0).refill == 0
  expect machine.distance(0, 4).refill == 0
  expect machine.distance(1, 0).refill == 21
  expect machine.distance(0, 1).refill == 40
  expect machine.distance(3, 4).refill == 321
  expect machine.distance(4, 3).refill == 2
  expect machine.groups[machine.distance(0, 6).within].name == "L3"
  expect machine.groups[machine.distance(0, 7).within].name == "machine"
}

test "a core's widest shared cache" {
  machine = uneven_machine()
  expect machine.groups[machine.widest_shared_cache(4)].name == "L3"
  expect machine.widest_shared_cache(3) == machine.root()

  one_die = Topology.new(8, [cache("L2", "0-3", 1), cache("L3", "0-7", 1)])
  expect one_die.groups[one_die.widest_shared_cache(0)].name == "L3"
}

test "one core is a whole machine" { expect Topology.new(1, []).root() == 0 }

test "caches are accepted exactly if they nest, and then cost what they say" (masks: List<u8>) {
  used = masks.filter(mask => mask != 0)
  all_cores = CoreSet.full(8).list()
  caches = used.map(mask => {
    cores = CoreSet.of(8, all_cores.filter(core => ((mask >> core) & 1) == 1))
    Cache { name: "L", cores, refill: mask }
  })

  if used.any(a => used.any(b => not [0, a, b].has(a & b))) {
    expect Topology.new(8, caches) fails Overlap { .. }
    return
  }

  machine = Topology.new(8, caches)
  for from in all_cores {
    for to in all_cores {
      cold = caches.filter(one => one.cores.has(to) and not one.cores.has(from))
      expect machine.distance(from, to).refill == cold.sum(one => one.refill)
    }
  }
}

test "a wide cache is split into tiers that cost nothing to cross" {
  machine = Topology.new(600, [
    Cache { name: "L3", cores: CoreSet.parse(600, "0-299") else panic("valid"), refill: 7 },
  ])
  expect machine.groups.all(group => group.children.size <= 16)
  expect machine.groups[machine.widest_shared_cache(5)].members.size == 300
  expect machine.widest_shared_cache(300) == machine.root()
  for core in 1..600 {
    distance = machine.distance(core, 0)
    expect (machine.groups[distance.within].name, distance.refill)
      == if core < 300 { ("L3", 0) } else { ("machine", 7) }
  }
}

test "a level is named only if it's the nearest that two cores share" {
  caches = [("L3", [0, 1, 2]), ("L1", [0, 0, 0]), ("L2", [0, 1, 1]), ("same", [0, 1, 2])].map(
    ((name, cores)) => Cache {
      name,
      cores: CoreSet.of(4, cores.map(core => Core(core))),
      refill: 1,
    }
  )

  expect Topology.new(4, caches).level_names == ["L2", "L3", "machine"]
  expect Topology.new(3, caches).level_names == ["L2", "L3"]
  expect Topology.new(300, []).level_names == ["machine"]
  expect Topology.new(1, []).level_names.is_empty()
}
