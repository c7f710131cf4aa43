// A running total for each group of cores, so that groups can be compared without visiting their
// queues. A change to one queue costs a step for each level of the hierarchy.
import ./core_set { CoreSet }
import ./topology { GroupId, Topology }
import ./units { Core }

pub data Total { load: Int = 0, waiting: Int = 0, core_count: Size, parent: GroupId? }

pub type GroupLoads { pub readonly totals: List<Total> }

pub fn GroupLoads.new(topology: Topology) -> GroupLoads {
  GroupLoads {
    totals: topology.groups.map(group => Total {
      core_count: group.members.size,
      parent: group.parent,
    }),
  }
}

// Records a queue's load, and how many tasks are waiting on it.
pub fn GroupLoads.update(edit self, core: Core, load: Int, waiting: Int) {
  more_load = load - @totals[core].load
  more_waiting = waiting - @totals[core].waiting
  var next: GroupId? = core
  while next is some(group) {
    edit total = @totals[group]
    total.load += more_load
    total.waiting += more_waiting
    next = total.parent
  }
}

// Whether this group has more load for each of its cores than the other.
fn Total.is_heavier(self, other: Total) -> Bool {
  i128(@load) * other.core_count > i128(other.load) * @core_count
}

// Goes down from the root, each time into the lightest group that has a permitted core.
pub fn GroupLoads.lightest_core(self, topology: Topology, permitted: CoreSet) -> Core {
  var group = topology.root()
  while group >= topology.core_count {
    var lightest: GroupId? = none
    for child in topology.groups[group].children {
      if lightest is some(best) and not @totals[best].is_heavier(@totals[child]) { continue }
      if topology.groups[child].cores.has_any(permitted) { lightest = child }
    }

    group = lightest else panic("every task is permitted some core")
  }

  group
}

// Whether a group is enough heavier than another to be worth balancing. The margin is Linux's 17%.
pub fn GroupLoads.outweighs(self, group: GroupId, other: GroupId) -> Bool {
  (first, second) = (@totals[group], @totals[other])
  i128(first.load) * second.core_count * 100 > i128(second.load) * first.core_count * 117
}

// The heaviest of a domain's groups that has a task waiting, other than `except`.
pub fn GroupLoads.busiest_group(
  self,
  topology: Topology,
  domain: GroupId,
  except: GroupId?,
) -> GroupId? {
  if @totals[domain].waiting == 0 { return none }
  var busiest: GroupId? = none
  for child in topology.groups[domain].children {
    if child == except or @totals[child].waiting == 0 { continue }
    if busiest is some(best) and not @totals[child].is_heavier(@totals[best]) { continue }
    busiest = child
  }

  busiest
}

// Goes down from a group that has a task waiting, each time into the busiest group.
pub fn GroupLoads.busiest_core(self, topology: Topology, start: GroupId) -> Core {
  var group = start
  while group >= topology.core_count {
    group = @busiest_group(topology, group, none) else panic("a group's tasks are its children's")
  }

  group
}
