// Says which workload each task belongs to, in a few steps and two bits for each task. The tasks
// are numbered in the order of their workloads.
import ./units { TaskId }

// For 64 tasks: which are the last of their workloads, and how many workloads end before them all.
data Block { lasts: u64 = 0, ended_before: u32 = 0 }

pub type Roster { blocks: List<Block> }

// Takes each workload's number of tasks, which is at least one.
pub fn Roster.new(counts: [Size]) -> Roster {
  var blocks = List.filled(counts.sum().ceil_div(64), Block {}), last = -1
  for count in counts {
    last += count
    blocks[last >> 6].lasts |= u64(1) << (last & 63)
  }

  for at in 1..blocks.size {
    blocks[at].ended_before = blocks[at - 1].ended_before + u32(blocks[at - 1].lasts.count_ones())
  }

  Roster { blocks }
}

pub inline fn Roster.workload_of(self, task: TaskId) -> Size {
  block = @blocks[task >> 6]
  Int(block.ended_before) + (block.lasts & ((u64(1) << (task & 63)) - 1)).count_ones()
}

test "agrees with a list of each task's workload" (extra_tasks: List<u8>) {
  counts = extra_tasks.map(extra => Size(Int(extra) + 1))
  var owners = List<Int>()
  for workload, count in counts { owners.grow_by(count, workload) }
  roster = Roster.new(counts)
  for task, workload in owners { expect roster.workload_of(task) == workload }
}
