// A core's holdovers are the tasks that it's permitted, that were waiting when it was last marked,
// and that have waited ever since. This says which cores have any, without looking at a task.
//
// Each mark ends a round. The tasks of one affinity that began to wait in one round are a batch,
// and are holdovers of just the same cores. So each core counts batches, and only a batch's last
// task changes the counts. A task that comes and goes within one round is never counted.
import ./core_set { CoreSet }
import ./scenario { AffinityId }
import ./tally { Tally }
import ./units { Core, TaskId }

data Batch { affinity: AffinityId, round: Int }

// The cores that were marked at the end of this round or later.
data Marked { round: Int, cores: u64 }

// What's kept for the 64 cores of one word of a CoreSet.
type Block {
  waiting: Tally = Tally.new(),    // the batches that each core is permitted
  held_over: Tally = Tally.new(),  // those of them that were there when it was marked
  marks: List<Marked> = [],        // the latest first, each with more cores than the one before
}

pub type Holdovers {
  pub readonly cores: List<u64>,  // those that have any, 64 at a time
  affinities: List<Frozen<CoreSet>>,
  round: Int = 0,
  rounds: List<Int>,                         // by task, the round in which it began to wait
  newcomers: Map<AffinityId, Size> = Map(),  // how many of this round's tasks are waiting
  batch_sizes: Map<Batch, Size> = Map(),     // the same for earlier rounds
  blocks: List<Block>,
}

pub fn Holdovers.new(
  core_count: Size,
  task_count: Size,
  affinities: [Frozen<CoreSet>],
) -> Holdovers {
  Holdovers {
    cores: List.filled(core_count.ceil_div(64), u64(0)),
    affinities,
    rounds: List.filled(task_count, 0),
    blocks: List.filled(core_count.ceil_div(64), Block {}),
  }
}

pub fn Holdovers.begin_wait(edit self, task: TaskId, affinity: AffinityId) {
  @rounds[task] = @round
  @newcomers.get_or_insert(affinity, 0) += 1
}

pub fn Holdovers.end_wait(edit self, task: TaskId, affinity: AffinityId) {
  batch = Batch { affinity, round: @rounds[task] }
  if batch.round == @round {
    @newcomers[affinity] -= 1
    return
  }

  edit size = @batch_sizes[batch]
  size -= 1
  if size == 0 { @remove_batch(batch) }
}

// Makes the tasks that are waiting now the holdovers of these cores.
pub fn Holdovers.mark(edit self, cores: [Core]) {
  if cores.is_empty() { return }
  for affinity, size in @newcomers {
    if size == 0 { continue }
    @batch_sizes[Batch { affinity, round: @round }] = size
    for index, permitted in @affinities[affinity].words {
      @blocks[index].waiting.increment(permitted)
    }
  }

  for core in cores {
    edit block = @blocks[core / 64]
    block.mark(u64(1) << (core % 64), @round)
    @cores[core / 64] = block.held_over.nonzero()
  }

  @newcomers.clear()
  @round += 1
}

fn Holdovers.remove_batch(edit self, batch: Batch) {
  _ = @batch_sizes.swap_remove(batch)
  for index, permitted in @affinities[batch.affinity].words {
    edit block = @blocks[index]
    block.waiting.decrement(permitted)
    if (permitted & @cores[index]) != 0 {
      block.held_over.decrement(permitted & block.marked_since(batch.round))
      @cores[index] = block.held_over.nonzero()
    }
  }
}

fn Block.mark(edit self, cores: u64, round: Int) {
  @held_over.copy_from(@waiting, cores)
  if @marks.first()?.round != round { @marks.insert(0, Marked { round, cores }) }
  for edit marked in @marks { marked.cores |= cores }
  @marks.dedup_by(marked => marked.cores)  // This leaves at most one for each core.
}

fn Block.marked_since(self, round: Int) -> u64 {
  count = @marks.partition_point(marked => marked.round >= round)
  if count == 0 { 0 } else { @marks[count - 1].cores }
}
