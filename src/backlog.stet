// All the tasks that are waiting for a core, indexed by where they may run. It finds one that a
// given core could run, or says that there's none, without looking through them.
//
// The tasks are listed by affinity. Each 64 cores have a tree over the affinities that include any
// of them, which holds, at each node, the cores that some waiting task below it is permitted. Most
// changes don't touch a tree at all, since only an affinity's first and last task matter to it.
import ./affinities { Affinities, AffinityId }
import ./core_set { bit }
import ./units { Core, JobId }

// The nodes are in rows of eight. Row 0 is the top, and node n's children are row n + 1.
data Tree { rows: List<[u64; 8]> = [], first_leaf: Size = 0, affinities: List<u32> = [] }

fn Tree.new(leaf_count: Size) -> Tree {
  var tree = Tree {}, width = 8
  while width < leaf_count {
    tree.first_leaf += width
    width *= 8
  }

  tree.rows = List.filled((tree.first_leaf + leaf_count).ceil_div(8), [u64(0); 8])
  tree.affinities.reserve_exact(leaf_count)
  tree
}

// `leaves_at` is where the affinity's leaves begin in `Backlog.leaves`.
data Waiting { jobs: List<u32> = [], leaves_at: u32 = 0, leaf_count: u8 = 0 }

data Leaf { cores: u64, node: u32, tree: u8 }

pub type Backlog {
  pub readonly count: Size = 0,
  pub readonly wanted: List<u64>,  // the cores that some waiting task is permitted, 64 at a time
  by_affinity: List<Waiting>,
  positions: List<u32> = [],  // each job's place in its affinity's list
  leaves: List<Leaf>,
  trees: List<Tree>,
}

pub fn Backlog.new(affinities: Affinities) -> Backlog {
  count = affinities.count()
  var sizes = List.filled(affinities.word_count, 0)
  for affinity in 0..count {
    affinities.for_each_word(affinity, (index, _) => sizes[index] += 1)
  }

  var trees = sizes.map(size => Tree.new(size)), leaves = List<Leaf>()
  var by_affinity = List.filled(count, Waiting {})
  leaves.reserve_exact(sizes.sum())
  for turn in 0..count {
    // This order decides which task is found. It's that of a binary heap's leaves.
    affinity = ((1 << u64(count - 1).bit_width()) + turn) % count
    by_affinity[affinity].leaves_at = u32(leaves.size)
    affinities.for_each_word(affinity, (index, cores) => {
      edit tree = trees[index]
      node = u32(tree.first_leaf + tree.affinities.size)
      leaves.push(Leaf { cores, node, tree: u8(index) })
      tree.affinities.push(u32(affinity))
      by_affinity[affinity].leaf_count += 1
    })
  }

  wanted = List.filled(trees.size, u64(0))
  Backlog { wanted, by_affinity, leaves, trees }
}

// Returns true if no other task of this affinity is waiting.
pub inline fn Backlog.add(edit self, job: JobId, affinity: AffinityId) -> ignorable Bool {
  @count += 1
  position = @by_affinity[affinity].jobs.size
  if job >= @positions.size { @positions.grow_to(job + 1, 0) }
  @positions[job] = u32(position)
  @by_affinity[affinity].jobs.push(u32(job))
  if position == 0 { @fill_leaves(affinity) }
  position == 0
}

// Returns true if no other task of this affinity is waiting.
pub inline fn Backlog.remove(edit self, job: JobId, affinity: AffinityId) -> ignorable Bool {
  require @by_affinity[affinity].jobs[@positions[job]] == job

  @count -= 1
  edit jobs = @by_affinity[affinity].jobs
  position = @positions[job]
  @positions[jobs[jobs.size - 1]] = position
  _ = jobs.swap_remove(position)
  was_last = jobs.is_empty()
  if was_last { @clear_leaves(affinity) }
  was_last
}

fn Backlog.fill_leaves(edit self, affinity: AffinityId) {
  start = Int(@by_affinity[affinity].leaves_at)
  for leaf in @leaves[start..start + Int(@by_affinity[affinity].leaf_count)] {
    edit rows = @trees[leaf.tree].rows[..]
    var node = Int(leaf.node)
    while node >= 0 {
      rows[node >> 3][node & 7] |= leaf.cores
      node = (node >> 3) - 1
    }

    @wanted[leaf.tree] |= leaf.cores
  }
}

fn Backlog.clear_leaves(edit self, affinity: AffinityId) {
  start = Int(@by_affinity[affinity].leaves_at)
  for leaf in @leaves[start..start + Int(@by_affinity[affinity].leaf_count)] {
    edit rows = @trees[leaf.tree].rows[..]
    var node = Int(leaf.node), cores: u64 = 0
    while node >= 0 {
      edit row = rows[node >> 3]
      row[node & 7] = cores
      for other in 1..8 { cores |= row[(node & 7) ^ other] }
      node = (node >> 3) - 1
    }

    @wanted[leaf.tree] = cores
  }
}

pub inline fn Backlog.wants(self, core: Core) -> Bool { (@wanted[core >> 6] & bit(core)) != 0 }

// The first task that's permitted on any of these cores of one word, and those that it's permitted.
pub inline fn Backlog.task_for_any(self, index: Size, cores: u64) -> (JobId, u64) {
  require (@wanted[index] & cores) != 0

  tree = @trees[index]
  var node = -1
  while node < tree.first_leaf {
    row = tree.rows[node + 1]
    var first = 7
    for child in reverse 0..7 {
      first = if (row[child] & cores) != 0 { child } else { first }
    }

    node = 8 * (node + 1) + first
  }

  affinity = tree.affinities[node - tree.first_leaf]
  (JobId(@by_affinity[affinity].jobs[0]), tree.rows[node >> 3][node & 7] & cores)
}

// Visits each affinity that has a waiting task and any of these cores of one word, with those that
// it has.
pub fn Backlog.for_each_affinity(self, index: Size, cores: u64, visit: fn(AffinityId, u64)) {
  if (@wanted[index] & cores) != 0 { @trees[index].visit_below(0, cores, visit) }
}

fn Tree.visit_below(self, row: Size, cores: u64, visit: fn(AffinityId, u64)) {
  for child, wanted in @rows[row] {
    if (wanted & cores) == 0 { continue }
    node = 8 * row + child
    if node < @first_leaf {
      @visit_below(node + 1, cores, visit)
    } else {
      visit(@affinities[node - @first_leaf], wanted & cores)
    }
  }
}

// A waiting task that's permitted on this core.
pub fn Backlog.task_for(self, core: Core) -> JobId? {
  if @wants(core) { @task_for_any(core >> 6, bit(core)).0 } else { none }
}

pub fn Backlog.any_task(self) -> JobId? {
  index = try @wanted.find_where(cores => cores != 0)
  @task_for(core_set.lowest_core(index, @wanted[index]))
}
