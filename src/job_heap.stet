// A queue's waiting jobs, as a binary heap with the next to run first. A search looks at them in
// the heap's order, so the report depends on exactly how it's rearranged.
//
// The claims say that no job is lost or repeated. They don't depend on the heap's being in order.
import ./units { JobId, TaskId, task_bits }

// A job's deadline, then its task, and then the job, so that one comparison orders two.
pub type Rank = i128

pub inline fn rank_of(deadline: Int, task: TaskId, job: JobId) -> Rank {
  claim job_in(result) == job

  (i128(deadline) << 64) | i128((task << 32) | job)
}

pub inline fn deadline_in(rank: Rank) -> Int { Int(rank >> 64) }

pub inline fn job_in(rank: Rank) -> JobId { Int(rank & ((1 << task_bits) - 1)) }

// It's quicker to look through this many slots now and then than to keep track of them.
const front_slots = 15

// Where each job is in its heap, if it's not at the front. All of a machine's heaps share one.
pub type Slots { by_job: List<u32> = [] }

pub fn Slots.new() -> Slots { Slots {} }

pub fn Slots.find(self, heap: [Rank], job: JobId) -> Size {
  heap.first_items(front_slots).find_where(rank => job_in(rank) == job) else Size(@by_job[job])
}

fn Slots.set(edit self, job: JobId, slot: Size) {
  @by_job.grow_to(job + 1, 0)
  @by_job[job] = u32(slot)
}

// Records the slots on the way up from `low` to `high`.
fn Slots.update(edit self, heap: [Rank], low: Size, high: Size) {
  var at = low
  while at >= max(high, front_slots) {
    @set(job_in(heap[at]), at)
    at = (at - 1) >> 1
  }
}

// Fills the hole at `start` or one above it, and returns which.
inline fn sift_up(edit heap: [Rank], start: Size, rank: Rank) -> Size {
  proved require start < heap.size
  claim is_permutation(heap, (old heap).with_item_at(start, rank))
  claim every slot in start + 1..heap.size { heap[slot] == (old heap)[slot] }

  var at = start
  while at > 0 and rank < heap[(at - 1) >> 1] {
    invariant at <= start

    // Filling the hole now would give the same ranks as filling it at the start.
    invariant is_permutation(heap.with_item_at(at, rank), (old heap).with_item_at(start, rank))

    heap[at] = heap[(at - 1) >> 1]
    at = (at - 1) >> 1
  }

  heap[at] = rank
  at
}

// Fills the hole at `start` or one below it with the last rank, and returns which.
inline fn sift_down(edit heap: [Rank], start: Size) -> Size {
  proved require start < heap.size
  claim is_permutation(heap, (old heap).with_item_at(start, old heap[heap.size - 1]))
  claim heap[heap.size - 1] == old heap[heap.size - 1]

  last = heap.size - 1
  rank = heap[last]
  var at = start
  while 2 * at + 1 < last {
    // Filling the hole now would give the same ranks as filling it at the start.
    invariant is_permutation(heap.with_item_at(at, rank), (old heap).with_item_at(start, rank))

    child = 2 * at + 1 + Int(heap[2 * at + 2] < heap[2 * at + 1])
    if heap[child] >= rank { break }
    heap[at] = heap[child]
    at = child
  }

  heap[at] = rank
  at
}

pub type JobHeap {
  pub readonly ranks: List<Rank> = [],
  // The first job's deadline, which can be read without asking whether there is one.
  pub readonly first_deadline: Int = Int.max_value(),
}

pub fn JobHeap.new() -> JobHeap { JobHeap {} }

pub inline fn JobHeap.is_empty(self) -> Bool { @ranks.is_empty() }

pub spec fn JobHeap.jobs(self) -> List<JobId> { @ranks.map(rank => job_in(rank)) }

// Whether this has the same jobs as the other heap, and one more.
pub spec fn JobHeap.adds(self, added: JobId, other: JobHeap) -> Bool {
  @ranks.size == other.ranks.size + 1 and every job: JobId {
    @jobs().count_of(job) == other.jobs().count_of(job) + Int(job == added)
  }
}

// Takes the same time off every job's deadline.
pub fn JobHeap.turn_back(edit self, time: Int) {
  claim @jobs() == old @jobs()

  for edit rank in @ranks { rank -= rank_of(time, 0, 0) }
  if not @is_empty() { @first_deadline -= time }
}

// Follows the removal of a job, whose hole has been filled.
inline fn JobHeap.drop_last(edit self) {
  first = deadline_in(@ranks[0])
  @first_deadline = if @ranks.size == 1 { Int.max_value() } else { first }
  @ranks.pop()
}

// In a short heap, this takes the same steps wherever the rank belongs, since a guess about when to
// stop would often be wrong. A step that's repeated at the top changes nothing.
pub inline fn JobHeap.push(edit self, rank: Rank, edit slots: Slots) {
  claim is_permutation(@ranks, old @ranks + [rank])
  claim @adds(job_in(rank), old self)

  start = @ranks.size
  @ranks.push(rank)
  @first_deadline = min(@first_deadline, deadline_in(rank))
  if start >= front_slots { return @settle_last(edit slots) }
  var greatest = rank
  for height in reverse 1..4 {
    edit above = @ranks[max((start + 1) >> height, 1) - 1]
    (above, greatest) = (min(above, greatest), max(above, greatest))
  }

  @ranks[start] = greatest
}

fn JobHeap.settle_last(edit self, edit slots: Slots) {
  claim is_permutation(@ranks, old @ranks)

  start = @ranks.size - 1
  end = sift_up(edit @ranks, start, @ranks[start])
  slots.update(@ranks, start, end)
}

// This too takes the same steps for any short heap. The last rank stands in for a missing child.
pub inline fn JobHeap.pop(edit self, edit slots: Slots) -> JobId {
  require @ranks.size > 0
  claim result == job_in(old @ranks[0])
  claim is_permutation(old @ranks, @ranks + [old @ranks[0]])
  claim (old self).adds(result, self)

  if @ranks.size > 8 { return @remove(0, edit slots) }
  last = @ranks.size - 1
  (job, rank) = (job_in(@ranks[0]), @ranks[last])
  var hole = 0
  for _ in 0..2 {
    (left, right) = (min(2 * hole + 1, last), min(2 * hole + 2, last))
    child = if @ranks[right] < @ranks[left] { right } else { left }
    next = if @ranks[child] < rank { child } else { hole }
    @ranks[hole] = @ranks[child]
    hole = next
  }

  @ranks[hole] = rank
  @drop_last()
  job
}

pub fn JobHeap.remove(edit self, slot: Size, edit slots: Slots) -> JobId {
  claim result == job_in(old @ranks[slot])
  claim is_permutation(old @ranks, @ranks + [old @ranks[slot]])
  claim (old self).adds(result, self)

  job = job_in(@ranks[slot])
  last = @ranks[@ranks.size - 1]
  end = if 0 < slot < @ranks.size - 1 and last < @ranks[(slot - 1) >> 1] {
    sift_up(edit @ranks, slot, last)
  } else {
    sift_down(edit @ranks, slot)
  }

  if @ranks.size > front_slots { slots.update(@ranks, max(slot, end), min(slot, end)) }
  @drop_last()
  job
}
