// A core that goes idle or busy costs a visit to the clocks of each waiting affinity that has it,
// and every task may have an affinity of its own. But affinities that differ only in busy cores
// wait for the same reasons, so one can stand in for the others until one of those cores idles.
//
// Choosing stand-ins visits every affinity and every job, so it's put off until the clocks have
// done more work than that. They're withdrawn at most once for each time that they're chosen.
import ./affinities { Affinities, AffinityId }

// The visits to clocks that pay for one affinity's or one job's part in a choice.
const visits_per_item = 16

pub type StandIns {
  affinities: Frozen<Affinities>,
  by_affinity: List<u32>,
  differing: List<u64>,  // the cores where any affinity differs from its stand-in, which are busy
  idle: List<u64>,
  likely_idle: List<u64>,  // the cores where the next choice may not let them differ
  visits: Int = 0,         // since the last choice
}

// No core is idle until `observe` says so.
pub fn StandIns.new(affinities: Frozen<Affinities>) -> StandIns {
  no_cores = List.filled(affinities.word_count, u64(0))
  StandIns {
    affinities,
    by_affinity: List.filled_by(affinities.count(), affinity => u32(affinity)),
    differing: no_cores,
    idle: no_cores,
    likely_idle: no_cores,
  }
}

// An affinity that has exactly the same idle cores as this one.
pub fn StandIns.get(self, affinity: AffinityId) -> AffinityId { @by_affinity[affinity] }

// Records which of one word's cores are idle from now on, and the visits that this cost the clocks.
// Returns false only if no stand-in has changed.
pub fn StandIns.observe(edit self, word: Size, idle: u64, visits: Int, job_count: Size) -> Bool {
  @idle[word] = idle
  @likely_idle[word] |= idle
  @visits += visits
  if (idle & @differing[word]) != 0 {
    @withdraw()
    return true
  }

  count = @affinities.count()
  is_paid_for = @visits > visits_per_item * (count + job_count) + count * @idle.size
  if is_paid_for { @choose() }
  is_paid_for
}

fn StandIns.choose(edit self) {
  var first_alike = Map<List<u64>, AffinityId>(), key = List.filled(@idle.size, u64(0))
  @differing.fill(0)
  for affinity in 0..@affinities.count() {
    for word, edit cores in key {
      cores = @affinities.word(affinity, word) & @likely_idle[word]
    }

    stand_in = first_alike.get_or_insert(key[..], affinity)
    @by_affinity[affinity] = u32(stand_in)
    for word, edit cores in @differing {
      cores |= @affinities.word(affinity, word) ^ @affinities.word(stand_in, word)
    }
  }

  @likely_idle.copy_from(@idle)
  @visits = 0
}

fn StandIns.withdraw(edit self) {
  for affinity, edit stand_in in @by_affinity { stand_in = u32(affinity) }

  // Cores that seldom idle would otherwise be forgotten, and take turns to undo each choice.
  for word, edit cores in @differing { @likely_idle[word] |= ~replace(edit cores, 0) }
}
