import ./core_set { CoreSet }
import ./units { Core }

// The cores that are used, which are at the edges of a set's words.
const edges: List<Core> = [0, 1, 63, 64, 127, 128]
type Edge = Int where 0 <= it < 6

data Toggle { core: Edge, visits: u8 }

test "a stand-in has the same idle cores, and any change of one is reported" (
  permitted: [List<Edge>; 6],
  toggles: List<Toggle>,
) {
  sets = permitted.map(some_edges => CoreSet.of(129, some_edges.map(at => edges[at])))
  var stand_ins = StandIns.new(Frozen.of(Affinities(129, sets))), idle = [u64(0); 3]
  for toggle in toggles {
    (core, before) = (edges[toggle.core], stand_ins.by_affinity)
    idle[core >> 6] ^= core_set.bit(core)
    may_have_changed = stand_ins.observe(core >> 6, idle[core >> 6], toggle.visits, job_count: 0)
    expect may_have_changed or stand_ins.by_affinity == before
    for affinity, set in sets {
      for word, cores in idle {
        expect (sets[stand_ins.get(affinity)].words[word] & cores) == (set.words[word] & cores)
      }
    }
  }
}

// Has cores go idle and busy again, one at a time, among the 1,024 affinities that have core 10 and
// some of those below it. Returns the visits, as if each change cost one for every stand-in.
fn visits_for(blinks: Int, core_of: fn(Int) -> Int) -> Int {
  cores = CoreSet.full(11).list()
  sets = List.filled_by(1024, set => {
    CoreSet.of(11, cores.filter(core => (((1024 + set) >> core) & 1) == 1))
  })

  var stand_ins = StandIns.new(Frozen.of(Affinities(11, sets))), count = sets.size, total = 0
  for blink in 0..blinks {
    for idle in [core_set.bit(core_of(blink)), 0] {
      total += count
      if stand_ins.observe(0, idle, count, job_count: sets.size) {
        count = Set.of(stand_ins.by_affinity).size
      }
    }
  }

  total
}

test "affinities that differ only in busy cores soon share one stand-in" {
  expect visits_for(10_000, _ => 10) < 2 * 10_000 + 40 * 1024
}

test "cores that seldom idle don't keep undoing the choice" {
  // Four such cores need 16 stand-ins.
  visits = visits_for(100_000, blink => if blink % 100 == 0 { blink / 100 % 4 } else { 10 })
  expect visits < 2 * 100_000 * 16 + 5 * 40 * 1024
}

test "cores that have stopped idling are forgotten" {
  visits = visits_for(100_000, blink => if blink < 10 { blink } else { 10 })
  expect visits < 2 * 100_000 + 2 * 40 * 1024
}
