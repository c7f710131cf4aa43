// When each core's running task will finish its work, if it isn't preempted. The cores play a
// knockout tournament for the earliest, so a change takes the same few steps whatever the times
// are.
import ./units { Core, core_bits, max_cores }

// The end for an idle core. It's later than any start, stall and run can add up to.
pub const no_end = 1 << 42

pub type End = Int where 0 <= it <= no_end

// A node has a time, counted back from `no_end`, and then a core. Node 1 is the winner, and n is
// the lesser of 2n and 2n + 1. There are enough for any machine, and those that stay 0 take no
// memory.
type Node = Int where -no_end * max_cores <= it < max_cores
type Nodes = List<Node> where it.size == 2 * max_leaves

const rounds_at_once = 3
const max_leaves = 1 << 15

pub type BurstEnds { nodes: Nodes, leaf_count: Int, pub readonly next_time: End = no_end }
  where 1 <= leaf_count <= max_leaves

pub fn BurstEnds.new(core_count: Size) -> BurstEnds {
  rounds = u64(core_count - 1).bit_width().round_up(rounds_at_once)
  BurstEnds { nodes: List.filled(2 * max_leaves, 0), leaf_count: 1 << rounds }
}

pub inline fn BurstEnds.set(edit self, core: Core, end: End) {
  edit nodes = @nodes[..2 * max_leaves]
  var at = u16(@leaf_count + core), winner = (end - no_end) * max_cores + core
  nodes[at] = winner
  while at > 1 {
    for _ in 0..rounds_at_once {
      winner = min(winner, nodes[at ^ 1])
      at >>= 1
      nodes[at] = winner
    }
  }

  @next_time = (winner >> core_bits) + no_end
}

// The lowest core whose burst ends at `next_time`.
pub inline fn BurstEnds.next_core(self) -> Core { @nodes[1] & (max_cores - 1) }

test "agrees with a search of every core" (last_core: u8, changes: List<(u8, End)>) {
  count = Int(last_core) + 1
  var ends = BurstEnds.new(count), model = List.filled_by(count, core => (no_end, core))
  for (drawn, end) in changes {
    core = Int(drawn) % count
    ends.set(core, end)
    model[core] = (end, core)
    expect model.min() == (ends.next_time, Int(ends.next_core()))
  }
}
