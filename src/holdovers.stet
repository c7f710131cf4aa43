// A marked core's holdovers are the tasks that it's permitted and that have waited ever since it
// was marked. This says which cores have any, without a search.
//
// Time is counted in rounds, and marking a core ends one. Each affinity's waiting tasks are linked
// in the order that they came, so the first says which cores have a holdover among them. Each core
// counts such affinities, and the counts change only when an affinity's first task stops waiting.
import ./affinities { Affinities, AffinityId }
import ./tally { Tally }
import ./units { JobId }

// A task's neighbors in its affinity's ring, and the round in which it began to wait.
data Link { earlier: u32, later: u32, round: Int }

// The marked cores that were marked at the end of this round or later.
data Mark { round: Int, cores: u64 }

// What's kept for the 64 cores of one word of a CoreSet.
type Block {
  waiting: Tally = Tally.new(),    // each core's affinities that have a task from an earlier round
  held_over: Tally = Tally.new(),  // those of them that have one of its holdovers
  marks: List<Mark> = [],          // the latest first, each with more cores than the one before
}

pub type Holdovers {
  pub readonly cores: List<u64>,  // those that have any, 64 at a time
  pub readonly marked: List<u64>,
  affinities: Frozen<Affinities>,
  round: Int = 0,
  // One for each affinity, which closes its ring and is later than any round, and then one by job.
  links: List<Link>,
  // The affinities that aren't in `waiting`, but may have tasks. They're left until the round ends,
  // so that a run with no marks does no counting.
  uncounted: List<u32> = [],
  is_uncounted: List<Bool>,  // by affinity
  blocks: List<Block>,
}

pub fn Holdovers.new(affinities: Frozen<Affinities>) -> Holdovers {
  Holdovers {
    cores: List.filled(affinities.word_count, u64(0)),
    marked: List.filled(affinities.word_count, u64(0)),
    affinities,
    links: List.filled_by(affinities.count(), at => {
      Link { earlier: u32(at), later: u32(at), round: Int.max_value() }
    }),
    is_uncounted: List.filled(affinities.count(), false),
    blocks: List.filled(affinities.word_count, Block {}),
  }
}

fn Holdovers.leave_uncounted(edit self, affinity: AffinityId) {
  if not replace(edit @is_uncounted[affinity], true) { @uncounted.push(u32(affinity)) }
}

pub fn Holdovers.begin_wait(edit self, job: JobId, affinity: AffinityId) {
  at = u32(@affinities.count() + job)
  if at >= @links.size {
    @links.grow_to(Int(at) + 1, Link { earlier: 0, later: 0, round: 0 })
  }

  last = @links[affinity].earlier
  @links[at] = Link { earlier: last, later: u32(affinity), round: @round }
  @links[last].later = at
  @links[affinity].earlier = at
  if last == affinity { @leave_uncounted(affinity) }
}

// Returns false only if no core has lost its last holdover.
pub fn Holdovers.end_wait(edit self, job: JobId, affinity: AffinityId) -> ignorable Bool {
  link = @links[@affinities.count() + job]
  @links[link.earlier].later = link.later
  @links[link.later].earlier = link.earlier
  next_round = @links[link.later].round
  (link.earlier == affinity) & (link.round < min(@round, next_round))
    and @advance(affinity, link.round, next_round)
}

// Follows a change in the round of an affinity's first task. Returns true if any count fell.
fn Holdovers.advance(edit self, affinity: AffinityId, from: Int, to: Int) -> Bool {
  var has_losers = false
  has_only_newcomers = to >= @round
  if has_only_newcomers { @leave_uncounted(affinity) }
  @affinities.for_each_word(affinity, (index, permitted) => {
    edit block = @blocks[index]
    if has_only_newcomers { block.waiting.decrement(permitted) }
    if (permitted & @cores[index]) == 0 { return }
    losers = permitted & block.marked_since(from) & ~block.marked_since(to)
    if losers == 0 { return }
    block.held_over.decrement(losers)
    @cores[index] &= block.held_over.nonzero()
    has_losers = true
  })

  has_losers
}

// Says which of one word's cores are marked. One that wasn't before takes the tasks that are
// waiting now as its holdovers.
pub fn Holdovers.set_marked(edit self, index: Size, cores: u64) {
  (round, added) = (@round, cores & ~@marked[index])
  if added != 0 { @end_round() }
  edit block = @blocks[index]
  block.set_marked(cores, added, round)
  @cores[index] = cores & if added == 0 { @cores[index] } else { block.held_over.nonzero() }
  @marked[index] = cores
}

fn Holdovers.end_round(edit self) {
  for affinity in @uncounted {
    @is_uncounted[affinity] = false
    if @links[affinity].later == affinity { continue }
    @affinities.for_each_word(affinity, (index, cores) => @blocks[index].waiting.increment(cores))
  }

  @uncounted.clear()
  @round += 1
}

fn Block.set_marked(edit self, cores: u64, added: u64, round: Int) {
  if added != 0 {
    @held_over.copy_from(@waiting, added)
    @marks.insert(0, Mark { round, cores: added })
  }

  for edit mark in @marks { mark.cores = (mark.cores & cores) | added }
  @marks.dedup_by(mark => mark.cores)
}

fn Block.marked_since(self, round: Int) -> u64 {
  count = @marks.partition_point(mark => mark.round >= round)
  if count == 0 { 0 } else { @marks[count - 1].cores }
}
