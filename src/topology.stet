// The machine as a tree of groups. Each core is a leaf, the cores that share a cache are a group,
// and the whole machine is the root.
import ./core_set { CoreSet }
import ./units { Core }

// Balancing compares all of a group's children, so a group with more is split into tiers.
const max_children = 16

// A position in `Topology.groups`. A core's own group has the core's number.
pub type GroupId = Size

pub data Cache {
  name: Text,
  cores: CoreSet,
  refill: Size,  // the microseconds that a task stalls for if this cache is cold
}

pub data Group {
  name: Text,
  cores: CoreSet,
  members: List<Core>,  // the same cores, in ascending order
  refill: Size = 0,
  children: List<GroupId> = [],
  parent: GroupId? = none,
}

pub type Topology {
  pub readonly core_count: Size,
  pub readonly groups: List<Group>,  // Children come before their parent.
  widest_caches: List<GroupId?>,     // by core
}

// The cache at this position shares some of another's cores, but neither holds all of the other's.
pub data Overlap { cache: Size }

pub fn Topology.new(core_count: Size, caches: [Cache]) -> Topology {
  require core_count >= 1

  groups = List.filled_by(core_count, core => {
    Group { name: "core", cores: CoreSet.of(core_count, [core]), members: [core] }
  })

  var topology = Topology { core_count, groups, widest_caches: List.filled(core_count, none) }
  sizes = caches.map(cache => cache.cores.list().size)
  for index in List.filled_by(caches.size, index => index).sorted_by(index => sizes[index]) {
    if not topology.add_cache(caches[index]) { fail Overlap { cache: index } }
    if sizes[index] > 1 {
      caches[index].cores.for_each(core => topology.widest_caches[core] = topology.top_above(core))
    }
  }

  _ = topology.add_cache(Cache { name: "machine", cores: CoreSet.full(core_count), refill: 0 })
  topology
}

// Puts a cache above the groups so far, none of which may have more cores than it does. Returns
// false if it would split one of them.
fn Topology.add_cache(edit self, cache: Cache) -> Bool {
  members = cache.cores.list()
  var children = Set.of(members.map(core => @top_above(core))).keys()
  if children.sum(child => @groups[child].members.size) != members.size { return false }

  while children.size > 1 {
    tier_size = children.size.ceil_div(children.size.ceil_div(max_children))
    children = children.chunks(tier_size).map(some_of_them => @add_group(cache.name, some_of_them))
  }

  // If another cache has the same cores, the two go cold together, and are one group.
  @groups[children[0]].refill += cache.refill
  true
}

fn Topology.add_group(edit self, name: Str, children: [GroupId]) -> GroupId {
  id = @groups.size
  members = children.flat_map(child => @groups[child].members).sorted()
  for child in children { @groups[child].parent = id }
  @groups.push(Group { name, cores: CoreSet.of(@core_count, members), members, children })
  id
}

fn Topology.top_above(self, core: Core) -> GroupId {
  var group: GroupId = core
  while @groups[group].parent is some(parent) { group = parent }
  group
}

pub fn Topology.root(self) -> GroupId { @groups.size - 1 }

// The group of the largest cache that this core shares with another, or the root if it shares none.
pub fn Topology.widest_shared_cache(self, core: Core) -> GroupId {
  @widest_caches[core] else @root()
}

pub data Distance {
  within: GroupId,  // the smallest group that has both cores
  refill: Size,     // the time to refill each cache of the new core that the old one doesn't share
}

pub fn Topology.distance(self, from: Core, to: Core) -> Distance {
  var group: GroupId = to, refill = 0
  while not @groups[group].cores.has(from) {
    refill += @groups[group].refill
    group = @groups[group].parent else panic("the root has every core")
  }

  Distance { within: group, refill }
}
