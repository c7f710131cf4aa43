// Each distinct set of cores that some tasks are permitted, in one table of 64-core words.
import ./core_set { CoreSet, Extent }
import ./units { Core, max_cores }

pub type AffinityId = Size

type WordCount = Int where 0 <= it <= max_cores / 64

pub type Affinities {
  pub readonly word_count: WordCount,  // in each set
  pub readonly extents: List<Extent>,
  words: List<u64>,
}
  claim @words.size == @extents.size * @word_count

pub fn Affinities.new(core_count: Size, sets: [CoreSet]) -> Affinities {
  var all = Affinities { word_count: core_count.ceil_div(64), extents: [], words: [] }
  for set in sets { _ = all.add(set) }
  all
}

pub fn Affinities.add(edit self, set: CoreSet) -> AffinityId {
  require set.words.size == @word_count
  claim @holds(result, set)

  // The earlier sets stay as they were.
  claim @extents.size == old @extents.size + 1
  claim every affinity: AffinityId {
    every core: Core {
      if (old self).has(affinity, core) or (affinity < result and core < 64 * @word_count) {
        @has(affinity, core) == (old self).has(affinity, core)
      }
    }
  }

  @words.extend(set.words)
  @extents.push(set.extent())
  @extents.size - 1
}

pub fn Affinities.count(self) -> Size { @extents.size }

pub inline fn Affinities.word(self, affinity: AffinityId, index: Size) -> u64 {
  claim every core: Core {
    core >> 6 != index or @has(affinity, core) == (((result >> (core & 63)) & 1) == 1)
  }

  @words[affinity * @word_count + index]
}

// The cores that are in both an affinity and a set.
pub fn Affinities.cores_among(self, affinity: AffinityId, set: CoreSet) -> CoreSet {
  require set.words.size == @word_count
  claim every core: Core { result.has(core) == (@has(affinity, core) and set.has(core)) }

  CoreSet.of_words(List.filled_by(@word_count, index => @word(affinity, index) & set.words[index]))
}

pub fn Affinities.core_count(self, affinity: AffinityId) -> Int {
  var count = 0
  @for_each_word(affinity, (_, cores) => count += cores.count_ones())
  count
}

pub inline fn Affinities.prefetch(self, affinity: AffinityId, index: Size) {
  @words.prefetch(affinity * @word_count + index)
}

// Whether a set has a core. One that's beyond the table has none.
pub spec fn Affinities.has(self, affinity: Int, core: Int) -> Bool {
  opaque
  @words.get(affinity * @word_count + (core >> 6)) is some(word)
    and ((word >> (core & 63)) & 1) == 1
}

// Whether an affinity has exactly this set's cores.
pub spec fn Affinities.holds(self, affinity: AffinityId, set: CoreSet) -> Bool {
  affinity < @extents.size and set.words.size == @word_count and every core: Core {
    core >= 64 * @word_count or @has(affinity, core) == set.has(core)
  }
}

pub fn Affinities.permits(self, affinity: AffinityId, core: Core) -> Bool {
  claim result == @has(affinity, core)

  ((@word(affinity, core >> 6) >> (core & 63)) & 1) == 1
}

// Visits each of a set's words that has any cores, with its index.
pub inline fn Affinities.for_each_word(self, affinity: AffinityId, visit: fn(Size, u64)) {
  extent = @extents[affinity]
  for index in Int(extent.first)..Int(extent.end) {
    cores = @word(affinity, index)
    if cores != 0 { visit(index, cores) }
  }
}
