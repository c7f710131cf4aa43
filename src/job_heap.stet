// A queue's waiting jobs, as a binary heap with the next to run first. A search looks at them in
// the heap's order, so the report depends on exactly how it's rearranged.
import ./units { JobId, TaskId }

// A job's virtual time, then its task, and then the job, so that one comparison orders two.
pub type Rank = i128

pub inline fn rank_of(virtual_time: Int, task: TaskId, job: JobId) -> Rank {
  (i128(virtual_time) << 64) | i128((task << 32) | job)
}

pub inline fn virtual_time_in(rank: Rank) -> Int { Int(rank >> 64) }

pub inline fn job_in(rank: Rank) -> JobId { Int(rank & ((1 << 22) - 1)) }

// It's quicker to look through this many slots now and then than to keep track of them.
const front_slots = 15

// Where each job is in its heap, if it's not at the front. All of a machine's heaps share one.
pub type Slots { by_job: List<u32> = [] }

pub fn Slots.new() -> Slots { Slots {} }

pub fn Slots.find(self, heap: [Rank], job: JobId) -> Size {
  heap.first_items(front_slots).find_where(rank => job_in(rank) == job) else Size(@by_job[job])
}

fn Slots.set(edit self, job: JobId, slot: Size) {
  @by_job.grow_to(job + 1, 0)
  @by_job[job] = u32(slot)
}

// Records the slots on the way up from `low` to `high`.
fn Slots.update(edit self, heap: [Rank], low: Size, high: Size) {
  var at = low
  while at >= max(high, front_slots) {
    @set(job_in(heap[at]), at)
    at = (at - 1) >> 1
  }
}

// Fills the hole at `start` or one above it, and returns which.
inline fn sift_up(edit heap: [Rank], start: Size, rank: Rank) -> Size {
  var at = start
  while at > 0 and rank < heap[(at - 1) >> 1] {
    heap[at] = heap[(at - 1) >> 1]
    at = (at - 1) >> 1
  }

  heap[at] = rank
  at
}

// Fills the hole at `start` or one below it with the last rank, and returns which.
inline fn sift_down(edit heap: [Rank], start: Size) -> Size {
  last = heap.size - 1
  rank = heap[last]
  var at = start
  while 2 * at + 1 < last {
    child = 2 * at + 1 + Int(heap[2 * at + 2] < heap[2 * at + 1])
    if heap[child] >= rank { break }
    heap[at] = heap[child]
    at = child
  }

  heap[at] = rank
  at
}

pub inline fn push(edit heap: List<Rank>, rank: Rank, edit slots: Slots) {
  start = heap.size
  heap.push(rank)
  end = sift_up(edit heap, start, rank)
  if start >= front_slots { slots.update(heap, start, end) }
}

pub inline fn remove(edit heap: List<Rank>, slot: Size, edit slots: Slots) -> JobId {
  job = job_in(heap[slot])
  last = heap[heap.size - 1]
  end = if slot > 0 and last < heap[(slot - 1) >> 1] {
    sift_up(edit heap, slot, last)
  } else {
    sift_down(edit heap, slot)
  }

  if heap.size > front_slots { slots.update(heap, max(slot, end), min(slot, end)) }
  heap.pop()
  job
}
