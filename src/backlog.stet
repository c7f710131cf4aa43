// All the tasks that are waiting for a core, indexed by where they may run. It finds one that a
// given core could run, or says that there's none, without looking through them.
//
// The tasks are listed by affinity, and a binary tree over the affinities holds, at each node, the
// cores that some waiting task below it is permitted. Most changes don't touch the tree at all,
// since only an affinity's first and last task matter to it.
import ./core_set { CoreSet }
import ./scenario { AffinityId }
import ./units { Core, TaskId }

pub type Backlog {
  pub readonly count: Size = 0,
  affinities: List<Frozen<CoreSet>>,
  by_affinity: List<List<u32>>,
  positions: List<u32>,  // each task's place in its affinity's list
  // Node 1 is the root, n has the children 2n and 2n + 1, and leaves are last.
  tree: List<CoreSet>,
}

pub fn Backlog.new(core_count: Size, task_count: Size, affinities: [Frozen<CoreSet>]) -> Backlog {
  Backlog {
    affinities,
    by_affinity: List.filled(affinities.size, List<u32>()),
    positions: List.filled(task_count, u32(0)),
    tree: List.filled(2 * max(affinities.size, 1), CoreSet.empty(core_count)),
  }
}

pub fn Backlog.add(edit self, task: TaskId, affinity: AffinityId) {
  @count += 1
  @positions[task] = u32(@by_affinity[affinity].size)
  @by_affinity[affinity].push(u32(task))
  if @by_affinity[affinity].size == 1 { @update_tree(affinity) }
}

pub fn Backlog.remove(edit self, task: TaskId, affinity: AffinityId) {
  require @by_affinity[affinity][@positions[task]] == task

  @count -= 1
  edit tasks = @by_affinity[affinity]
  position = @positions[task]
  _ = tasks.swap_remove(position)
  if position < tasks.size { @positions[tasks[position]] = position }
  if tasks.is_empty() { @update_tree(affinity) }
}

fn Backlog.update_tree(edit self, affinity: AffinityId) {
  var node = @affinities.size + affinity
  if @by_affinity[affinity].is_empty() {
    @tree[node].clear()
  } else {
    @tree[node].copy_from(@affinities[affinity].value)
  }

  while node > 1 {
    node /= 2
    is_changed = @tree.edit_three(node, 2 * node, 2 * node + 1, (parent, left, right) => {
      parent.set_to_union(left, right)
    })

    if not is_changed { break }
  }
}

// The cores that some waiting task is permitted.
pub fn Backlog.wanted(self) -> read CoreSet { @tree[1] }

// A waiting task that's permitted on this core.
pub fn Backlog.task_for(self, core: Core) -> TaskId? {
  if not @wanted().has(core) { return none }
  var node = 1
  while node < @affinities.size { node = 2 * node + Int(not @tree[2 * node].has(core)) }
  TaskId(@by_affinity[node - @affinities.size][0])
}

pub fn Backlog.any_task(self) -> TaskId? { @task_for(try @wanted().first()) }
