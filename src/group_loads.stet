// A running total for each group of cores, so that groups can be compared without visiting their
// queues. A change to one queue costs a step for each level of the hierarchy.
//
// No task can come to or leave a core that's set apart, so the totals and averages leave it out.
part proofs/group_loads

import ./core_set { CoreMask, CoreSet }
import ./topology { GroupId, Topology, max_children }
import ./units { Core, core_bits, max_cores }

// One word has a group's number of cores with waiting tasks, in the low bits, and its load above
// them. The load is negated, so that the greatest there can be still fits.
const count_bits = core_bits
const count_mask = (1 << count_bits) - 1

const path_length = 4
const max_places = 2 * max_cores + path_length

type Place = u16 where it < max_places

// Where a group's total is. Its children's are side by side, from `first_child` on.
pub data Node {
  place: Place = 0,
  first_child: Place = 0,
  core_count: u16,
  cores_not_set_apart: u16,
  parent: u16,  // 0 for the root, since that's a core's number
  child_count: ChildCount,
  is_even: Bool,  // whether its children's averages are over equal numbers of cores, or none
}

type ChildCount = u8 where it <= max_children

// The places of a group's total and those above it. The root is compared with nothing, so it has no
// total, and a short path is padded with spare places. A long one goes on from the group `above`.
data Path { places: [Place; path_length], above: u16 }

// It's long enough for any machine, so that no place needs a test. Unused zeros take no memory.
type Totals = List<Int> where it.size == max_places + max_children

// What the other cores can see of a queue.
pub data Reading { load: Int = 0, has_waiting: Bool = false }

// They see nothing of one whose core is set apart.
pub spec fn reading_of(load: Int, has_waiting: Bool, is_set_apart: Bool) -> Reading {
  if is_set_apart { Reading {} } else { Reading { load, has_waiting } }
}

// Whether a group is the outer one, or is somewhere below it.
pub spec fn is_within(nodes: [Node], inner: Int, outer: Int) -> Bool {
  decreases nodes.size - inner
  claim not result or inner <= outer

  inner == outer
    or (0 <= inner < nodes.size
      and inner < nodes[inner].parent < nodes.size
      and is_within(nodes, nodes[inner].parent, outer))
}

// Adds up something about each of a group's cores.
pub spec fn sum_within(
  nodes: [Node],
  group: Int,
  readings: [Reading],
  amount: fn(Reading) -> Int,
) -> Int {
  range_list(0, readings.size).sum(core => {
    if is_within(nodes, core, group) and readings.get(core) is some(reading) {
      amount(reading)
    } else {
      0
    }
  })
}

pub type GroupLoads {
  pub readonly nodes: List<Node>,                   // by group
  paths: List<Path>,                                // by group
  totals: Totals,                                   // by place
  groups: List<u16>,                                // by place
  pub readonly readings: ProofOnly<List<Reading>>,  // by core, as of its last `update`
  pub readonly set_apart: CoreMask,
}
  claim every core: Core {
    if core < @readings.size and @set_apart.has(core) { @readings[core] == Reading {} }
  }
  claim is_tree(@nodes, @groups, @readings.size)
  claim every start, path in @paths { is_path(path, start, @nodes) }
  // A group's total is the sum of its cores' readings.
  claim every id, node in @nodes {
    node.parent == 0 or @totals[node.place] == packed_total(@nodes, @readings, id)
  }

// The root has no total, and the count of a group's crowded cores needs to be under `max_cores`.
pub spec fn GroupLoads.has_total(self, group: GroupId) -> Bool {
  group < @nodes.size
    and @nodes[group].parent != 0
    and sum_within(@nodes, group, @readings, _ => 1) < max_cores
}

// Whether these are the nodes of this machine's tree.
pub spec fn describes(nodes: [Node], topology: Topology) -> Bool {
  nodes.size == topology.groups.size and every id, group in topology.groups {
    nodes[id].parent == (group.parent else 0) and nodes[id].child_count == group.children.size
  }
}

pub fn GroupLoads.new(topology: Topology, set_apart: CoreSet) -> GroupLoads {
  claim result.readings == List.filled(topology.core_count, Reading {})
  claim describes(result.nodes, topology)

  sizes = topology.groups.map(group => group.members.count(core => not set_apart.has(core)))
  var groups = List.filled(path_length, u16(0))
  var nodes = List.filled_by(topology.groups.size, id => {
    group = topology.groups[id]
    child_sizes = group.children.map(child => sizes[child]).filter(size => size > 0)
    Node {
      core_count: u16(group.members.size),
      cores_not_set_apart: u16(sizes[id]),
      parent: u16(group.parent else 0),
      child_count: u8(group.children.size),
      is_even: child_sizes.all(size => size == child_sizes[0]),
    }
  })

  for id, group in topology.groups {
    nodes[id].first_child = u16(groups.size)
    for _done, child in group.children {
      invariant every each, node in nodes {
        not 0 < node.parent < id or is_placed(node, each, groups)
      }

      invariant every each in group.children[.._done] {
        each < nodes.size and is_placed(nodes[each], each, groups)
      }

      nodes[child].place = u16(groups.size)
      groups.push(u16(child))
    }
  }

  paths = List.filled_by(nodes.size, group => path_from(group, nodes))
  spec readings = List.filled(topology.core_count, Reading {})

  totals = List.filled(max_places + max_children, 0)
  GroupLoads {
    nodes,
    paths,
    totals,
    groups,
    readings: proof_only(readings),
    set_apart: CoreMask.of(set_apart),
  }
}

fn path_from(start: GroupId, nodes: [Node]) -> Path {
  proved require every id, node in nodes {
    node.parent == 0 or (id < node.parent < nodes.size and node.place >= path_length)
  }

  proved require every id, node in nodes {
    every other_id, other in nodes {
      node.parent == 0 or other.parent == 0 or node.place != other.place or id == other_id
    }
  }

  claim is_path(result, start, nodes)

  var places = [Place(0); path_length], group = u16(start)
  for step in 0..path_length {
    invariant if step == 0 {
      group == start
    } else {
      start < nodes.size and (nodes[start].parent == 0 or places[0] == nodes[start].place)
    }

    invariant every id, each in nodes {
      each.parent == 0
        or Int(is_within(nodes, start, id))
          == times_in(places, step, each.place) + Int(is_within(nodes, group, id))
    }

    node = nodes[group]
    places[step] = if node.parent == 0 { u16(step) } else { node.place }
    if node.parent != 0 { group = node.parent }
  }

  Path { places, above: if nodes[group].parent == 0 { 0 } else { group } }
}

// Records a queue's load, and whether any tasks are waiting on it, unless its core is set apart.
pub inline fn GroupLoads.update(edit self, core: Core, load: Int, has_waiting: Bool) {
  proved require core < @readings.size
  spec reading = reading_of(load, has_waiting, old @set_apart.has(core))
  claim @readings == (old @readings).with_item_at(core, reading)

  if @set_apart.has(core) { return }
  path = @paths[core]
  total = (load * -max_cores) | Int(has_waiting)
  prove total == reading.packed()
  proof total_of_leaf(@nodes, @readings, core)
  change = total - replace(edit @totals[path.places[0]], total)
  for step in 1..path_length {
    invariant every place in 0..max_places {
      @totals[place] == (old @totals)[place] + change * times_in(path.places, step, place)
    }

    @totals[path.places[step]] += change
  }

  if path.above != 0 {
    add_from(edit @totals, @paths, path.above, change, proof_only(@nodes))
  }

  @readings = proof_only(@readings.with_item_at(core, reading))
  prove every id, node in @nodes {
    node.parent == 0 or @totals[node.place] == packed_total(@nodes, @readings, id)
  } by {
    total_follows(@nodes, old @readings, id, core, reading)
  }
}

fn add_from(
  edit totals: Totals,
  paths: [Path],
  start: GroupId,
  change: Int,
  nodes: ProofOnly<List<Node>>,
) {
  proved require start != 0, every id, path in paths { is_path(path, id, nodes) }
  claim every id, node in nodes {
    node.parent == 0
      or totals[node.place]
        == (old totals)[node.place] + if is_within(nodes, start, id) { change } else { 0 }
  }

  var group = start
  while group != 0 {
    invariant every id, node in nodes {
      node.parent == 0
        or totals[node.place]
            + (if group != 0 and is_within(nodes, group, id) { change } else { 0 })
          == (old totals)[node.place] + if is_within(nodes, start, id) { change } else { 0 }
    }

    spec before = totals
    for _step, place in paths[group].places {
      invariant every each in 0..max_places {
        totals[each] == before[each] + change * times_in(paths[group].places, _step, each)
      }

      totals[place] += change
    }

    group = paths[group].above
  }
}

// This and `crowded_cores` are for any group but the root.
pub fn GroupLoads.load(self, group: GroupId) -> Int {
  claim if @has_total(group) {
    result == sum_within(@nodes, group, @readings, reading => reading.load)
  } by {
    total_unpacks(@nodes, @readings, group)
  }

  -(@totals[@nodes[group].place] >> count_bits)
}

// How many of a group's cores have a task waiting.
pub fn GroupLoads.crowded_cores(self, group: GroupId) -> Int {
  claim if @has_total(group) {
    result == sum_within(@nodes, group, @readings, reading => Int(reading.has_waiting))
  } by {
    total_unpacks(@nodes, @readings, group)
  }

  @totals[@nodes[group].place] & count_mask
}

// Whether a group's average load is over this percentage of the other's. It's false if either has
// only cores that are set apart.
inline fn GroupLoads.exceeds(self, group: GroupId, other: GroupId, percent: Int) -> Bool {
  i128(@load(group)) * i128(Int(@nodes[other].cores_not_set_apart) * 100)
    > i128(@load(other)) * i128(Int(@nodes[group].cores_not_set_apart) * percent)
}

// Whether a group is enough heavier than another to be worth balancing. The margin is Linux's 17%.
pub fn GroupLoads.outweighs(self, group: GroupId, other: GroupId) -> Bool {
  @exceeds(group, other, 117)
}

// Goes down from the root, each time into the lightest group that has a permitted core.
pub fn GroupLoads.lightest_core(self, has_permitted: fn(GroupId) -> Bool) -> Core {
  claim result < @nodes.size and @nodes[result].child_count == 0
  claim has_permitted(result) or result == @nodes.size - 1

  var group = @nodes.size - 1
  while @nodes[group].child_count > 0 {
    var lightest: GroupId? = none
    for child in @groups[@nodes[group].first_child..][..@nodes[group].child_count] {
      if lightest is some(best) and not @exceeds(best, child, 100) { continue }
      if has_permitted(child) { lightest = child }
    }

    group = lightest else panic("every task is permitted some core")
  }

  group
}

// The heaviest of a group's siblings that has a task waiting, or the first of those that tie.
pub inline fn GroupLoads.busiest_sibling(self, group: GroupId) -> GroupId? {
  node = @nodes[group]
  domain = @nodes[node.parent]
  has_others = ((@totals[domain.place] ^ @totals[node.place]) & count_mask) != 0
  if has_others | (domain.parent == 0) { @busiest_child(domain, node.place) } else { none }
}

inline fn GroupLoads.busiest_child(self, domain: Node, except_place: Place) -> GroupId? {
  if not domain.is_even { return @busiest_uneven_child(domain, except_place) }
  first = Int(domain.first_child)
  var best = 0
  for child in 0..Int(domain.child_count) {
    total = @totals[first + child]
    rank = if (total & count_mask) == 0 { 0 } else { (total & ~count_mask) | child }
    best = min(best, if child == except_place - first { 0 } else { rank })
  }

  if best == 0 { none } else { @groups[first + (best & count_mask)] }
}

// One core that's set apart makes every group above it uneven, so this avoids branches too. The
// products fit, since a total holds its load times `max_cores`, and a child has fewer cores.
fn GroupLoads.busiest_uneven_child(self, domain: Node, except_place: Int) -> GroupId? {
  first = Int(domain.first_child)
  var best = 0, best_load = 0, best_cores = 1
  for place in first..first + Int(domain.child_count) {
    total = @totals[place]
    is_candidate = ((total & count_mask) != 0) & (place != except_place)
    load = -(total >> count_bits) * Int(is_candidate)
    cores = Int(@nodes[@groups[place]].cores_not_set_apart)
    is_busier = load * best_cores > best_load * cores
    best = if is_busier { place } else { best }
    best_load = if is_busier { load } else { best_load }
    best_cores = if is_busier { cores } else { best_cores }
  }

  if best_load == 0 { none } else { @groups[best] }
}

// Goes down from a group that has a task waiting, each time into the busiest group.
pub inline fn GroupLoads.busiest_core(self, start: GroupId) -> Core {
  var group = start
  while @nodes[group].child_count > 0 {
    group = @busiest_child(@nodes[group], 0) else panic("a group's tasks are its children's")
  }

  group
}
