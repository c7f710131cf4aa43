// The machine as a tree of groups. Each core is a leaf, the cores that share a cache are a group,
// and the whole machine is the root.
import ./core_set { CoreSet, Extent }
import ./units { Core }

// Balancing compares all of a group's children, so a group with more is split into tiers.
pub const max_children = 16

// The name of the groups above all the caches. The report goes by names, so no cache may have it.
pub const machine_name = "machine"

// A position in `Topology.groups`. A core's own group has the core's number.
pub type GroupId = Size

// A position in `Topology.level_names`.
pub type Level = u16

pub data Cache {
  name: Text,
  cores: CoreSet,
  refill: Size,  // the microseconds that a task stalls for if this cache is cold
}

pub data Group {
  name: Text,
  cores: CoreSet,
  extent: Extent,
  members: List<Core>,  // the same cores, in ascending order
  refill: Size = 0,
  children: List<GroupId> = [],
  parent: GroupId? = none,
}

pub type Topology {
  pub readonly core_count: Size,
  pub readonly groups: List<Group>,  // Children come before their parent.
  widest_caches: List<GroupId?>,  // by core
  refills: List<Size> = [],  // by group: its own refill time and those of all the groups above it
  ranks: List<u16> = [],  // by core: its position among the tree's leaves, from left to right
  // Row k has, for each rank, the smallest group with that leaf and the one 2^(k - 1) further on.
  // Row 0 has the leaf itself.
  spans: List<u16> = [],
  // The names that the report counts by. A cache has one only if it's the smallest that some two
  // cores share, and so does the machine.
  pub readonly level_names: List<Text> = [],
  levels: List<Level> = [],  // by group, from the first that isn't a core
}
  // The leaves are the cores, and each has only itself.
  claim 1 <= @core_count <= @groups.size
  claim every id, group in @groups { group.children.is_empty() == (id < @core_count) }
  claim every id in 0..@core_count {
    every core: Core { @groups[id].cores.has(core) == (core == id) }
  }
  // A group's parent comes later, and lists it.
  claim every id, group in @groups {
    if group.parent is some(parent) {
      id < parent < @groups.size and @groups[parent].children.has(id)
    }
  }

// The cache at this position shares some of another's cores, but neither holds all of the other's.
pub data Overlap { cache: Size }

pub fn Topology.new(core_count: Size, caches: [Cache]) -> Topology {
  require core_count >= 1
  claim if succeeds { result.core_count == core_count and result.is_whole() }

  groups = List.filled_by(core_count, core => {
    cores = CoreSet.of(core_count, [core])
    Group { name: "core", extent: cores.extent(), cores, members: [core] }
  })

  var topology = Topology { core_count, groups, widest_caches: List.filled(core_count, none) }
  sizes = caches.map(cache => cache.cores.list().size)
  for index in List.filled_by(caches.size, index => index).sorted_by(index => sizes[index]) {
    if not topology.add_cache(caches[index]) { fail Overlap { cache: index } }
    if sizes[index] > 1 {
      caches[index].cores.for_each(core => topology.widest_caches[core] = topology.top_above(core))
    }
  }

  all = CoreSet.full(core_count)
  _ = topology.add_cache(Cache { name: machine_name, cores: all, refill: 0 })
  if topology.groups[topology.root()].cores != all { panic("the root has every core") }
  topology.index_distances()
  topology.index_levels()
  topology
}

fn Topology.index_levels(edit self) {
  var by_name = Map<Text, Level>()
  @levels =
    @groups[@core_count..].map(group => by_name.get_or_insert(group.name, Level(by_name.size)))
  @level_names = by_name.keys()
}

fn Topology.index_distances(edit self) {
  count = @core_count
  var first_ranks = List.filled(@groups.size, 0)
  @refills = @groups.map(group => group.refill)
  @spans = List.filled((u64(count - 1).bit_width() + 1) * count, u16(0))
  for id, group in reverse @groups {
    var rank = first_ranks[id]
    for child in group.children {
      if rank > first_ranks[id] { @spans[count + rank - 1] = u16(id) }
      @refills[child] += @refills[id]
      first_ranks[child] = rank
      rank += @groups[child].members.size
    }
  }

  @ranks = first_ranks[..count].map(rank => u16(rank))
  for core, rank in @ranks { @spans[rank] = u16(core) }
  for row in 2..@spans.size / count {
    half = 1 << (row - 2)
    for at in row * count..(row + 1) * count - 2 * half {
      @spans[at] = max(@spans[at - count], @spans[at - count + half])
    }
  }
}

// Puts a cache above the groups so far, none of which may have more cores than it does. Returns
// false if it would split one of them.
fn Topology.add_cache(edit self, cache: Cache) -> Bool {
  members = cache.cores.list()
  var children = Set.of(members.map(core => @top_above(core))).keys()
  if children.sum(child => @groups[child].members.size) != members.size { return false }

  while children.size > 1 {
    tier_size = children.size.ceil_div(children.size.ceil_div(max_children))
    children = children.chunks(tier_size).map(some_of_them => @add_group(cache.name, some_of_them))
  }

  // If another cache has the same cores, the two go cold together, and are one group.
  @groups[children[0]].refill += cache.refill
  true
}

fn Topology.add_group(edit self, name: Str, children: [GroupId]) -> GroupId {
  require not children.is_empty()

  id = @groups.size
  members = children.flat_map(child => @groups[child].members).sorted()
  for child in children {
    invariant every each, group in @groups {
      group.parent == (old @groups)[each].parent or (group.parent == id and children.has(each))
    }

    @groups[child].parent = id
  }

  cores = CoreSet.of(@core_count, members)
  @groups.push(Group { name, extent: cores.extent(), cores, members, children })
  id
}

fn Topology.top_above(self, core: Core) -> GroupId {
  var group: GroupId = core
  while @groups[group].parent is some(parent) { group = parent }
  group
}

pub fn Topology.root(self) -> GroupId { @groups.size - 1 }

// Whether the root has every core.
pub spec fn Topology.is_whole(self) -> Bool {
  every core: Core { @groups[@root()].cores.has(core) == (core < @core_count) }
}

// The group of the largest cache that this core shares with another, or the root if it shares none.
pub fn Topology.widest_shared_cache(self, core: Core) -> GroupId {
  @widest_caches[core] else @root()
}

// Takes any group but a core's own. A cache's tiers all have its level.
pub fn Topology.level_of(self, group: GroupId) -> Level { @levels[group - @core_count] }

pub data Distance {
  within: GroupId,  // the smallest group that has both cores
  refill: Size,     // the time to refill each cache of the new core that the old one doesn't share
}

// Two spans that overlap cover the leaves between the cores, and a parent has the greater number.
pub inline fn Topology.distance(self, from: Core, to: Core) -> Distance {
  (low, high) = (Int(min(@ranks[from], @ranks[to])), Int(max(@ranks[from], @ranks[to])))
  row = u64(high - low).bit_width()
  within =
    max(@spans[row * @core_count + low], @spans[row * @core_count + high - ((1 << row) >> 1)])
  Distance { within, refill: @refill_below(within, to) }
}

// The time to refill a core's caches that are smaller than this group around it.
pub inline fn Topology.refill_below(self, group: GroupId, core: Core) -> Size {
  @refills[core] - @refills[group]
}
