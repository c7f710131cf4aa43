// Why the groups' totals are right: a core's path has the place of each group above it, once.
part of group_loads

spec fn is_placed(node: Node, id: Int, groups: [u16]) -> Bool {
  path_length <= node.place < groups.size and groups[node.place] == id
}

// A parent comes after its children, and isn't a core. Each group but the root has its own place.
spec fn is_tree(nodes: [Node], groups: [u16], core_count: Int) -> Bool {
  every id, node in nodes {
    node.parent == 0
      or (max(id, core_count - 1) < node.parent < nodes.size and is_placed(node, id, groups))
  }
}

spec fn times_in(places: [Place; path_length], end: Int, place: Int) -> Int {
  Int(end > 0 and places[0] == place)
    + Int(end > 1 and places[1] == place)
    + Int(end > 2 and places[2] == place)
    + Int(end > 3 and places[3] == place)
}

// Whether a path, and those that it goes on to, reach exactly the groups that have `start`.
spec fn is_path(path: Path, start: Int, nodes: [Node]) -> Bool {
  0 <= start < nodes.size
    and (nodes[start].parent == 0 or path.places[0] == nodes[start].place)
    and every id, node in nodes {
      node.parent == 0
        or Int(is_within(nodes, start, id))
          == times_in(path.places, path_length, node.place)
            + Int(path.above != 0 and is_within(nodes, path.above, id))
    }
}

spec fn Reading.packed(self) -> Int { @load * -max_cores + Int(@has_waiting) }

spec fn packed_total(nodes: [Node], readings: [Reading], group: Int) -> Int {
  opaque
  sum_within(nodes, group, readings, reading => reading.packed())
}

proof fn total_follows(nodes: [Node], readings: [Reading], group: Int, core: Int, now: Reading) {
  require 0 <= core < readings.size

  after = readings.with_item_at(core, now)
  claim packed_total(nodes, after, group) - packed_total(nodes, readings, group)
    == if is_within(nodes, core, group) { now.packed() - readings[core].packed() } else { 0 }

  sum_differs_at(
    range_list(0, readings.size),
    core,
    each => if is_within(nodes, each, group) and after.get(each) is some(reading) {
      reading.packed()
    } else {
      0
    },
    each => if is_within(nodes, each, group) and readings.get(each) is some(reading) {
      reading.packed()
    } else {
      0
    },
  )
}

proof fn leaf_has_only_itself(nodes: [Node], inner: Int, leaf: Int) {
  require every node in nodes { node.parent == 0 or node.parent != leaf }
  decreases nodes.size - inner
  claim is_within(nodes, inner, leaf) == (inner == leaf)

  if 0 <= inner < nodes.size and inner < nodes[inner].parent < nodes.size {
    leaf_has_only_itself(nodes, nodes[inner].parent, leaf)
  }
}

proof fn total_of_leaf(nodes: [Node], readings: [Reading], core: Int) {
  require 0 <= core < readings.size, every node in nodes { node.parent == 0 or node.parent != core }
  claim packed_total(nodes, readings, core) == readings[core].packed()

  prove every each in 0..readings.size { is_within(nodes, each, core) == (each == core) } by {
    leaf_has_only_itself(nodes, each, core)
  }

  sum_differs_at(
    range_list(0, readings.size),
    core,
    each => if is_within(nodes, each, core) and readings.get(each) is some(reading) {
      reading.packed()
    } else {
      0
    },
    _ => 0,
  )
}

proof fn total_unpacks(nodes: [Node], readings: [Reading], group: Int) {
  crowded = sum_within(nodes, group, readings, reading => Int(reading.has_waiting))
  claim 0 <= crowded <= sum_within(nodes, group, readings, _ => 1)
  claim packed_total(nodes, readings, group)
    == sum_within(nodes, group, readings, reading => reading.load) * -max_cores + crowded
}
