// A set of cores, one bit each. All the sets of one machine have the same number of words, so the
// loops over several sets never have to grow one or test for its end.
import ./units { Core, max_cores }

pub type CoreSet { pub readonly words: List<u64> }

CoreSet is Equal

pub fn CoreSet.empty(core_count: Size) -> CoreSet {
  CoreSet { words: List.filled(core_count.ceil_div(64), u64(0)) }
}

pub fn CoreSet.of(core_count: Size, cores: [Core]) -> CoreSet {
  claim every core: Core { result.has(core) == cores.has(core) }

  var set = CoreSet.empty(core_count)
  for core in cores { set.add(core) }
  set
}

pub fn CoreSet.full(core_count: Size) -> CoreSet {
  claim every core: Core { result.has(core) == (core < core_count) }

  var set = CoreSet.empty(core_count)
  set.add_range(0, core_count)
  set
}

pub fn CoreSet.of_words(take words: List<u64>) -> CoreSet { CoreSet { words } }

// Reads a list as Linux writes them, such as 0-3,8. Returns none if it's malformed or names a core
// that the machine doesn't have.
pub fn CoreSet.parse(core_count: Size, text: Str) -> CoreSet? {
  proved require core_count <= max_cores
  claim if result is some(cores) { cores.has_one_below(core_count) }

  var set = CoreSet.empty(core_count)
  for item in text.split(',') {
    invariant set.has_one_below(core_count) or _rest.remaining().size > 0

    (low, high) = item.cut('-')
    first = try low.parse_digits(10)
    last = try (high else low).parse_digits(10)
    if not first <= last < core_count { return none }
    set.add_range(first, last + 1)
    prove set.has(first)
  }

  set
}

// A core's bit in its word.
pub fn bit(core: Core) -> u64 { u64(1) << (core & 63) }

// The first of the cores that a set's word at this index holds.
pub fn lowest_core(index: Int, word: u64) -> Core {
  claim if word != 0 { result >> 6 == index and ((word >> (result & 63)) & 1) == 1 }

  index * 64 + word.trailing_zeros()
}

pub fn CoreSet.has(self, core: Core) -> Bool {
  core >> 6 < @words.size and (@words[core >> 6] & bit(core)) != 0
}

pub spec fn CoreSet.has_one_below(self, end: Size) -> Bool {
  any core: Core { core < end and @has(core) }
}

pub fn CoreSet.add(edit self, core: Core) {
  claim every each: Core { @has(each) == (each == core or (old self).has(each)) }

  @words[core >> 6] |= bit(core)
}

fn CoreSet.add_range(edit self, start: Size, end: Size) {
  claim every each: Core { @has(each) == (start <= each < end or (old self).has(each)) }

  var core = start
  while core < end {
    invariant start <= core <= max(start, end)
    invariant every each: Core { @has(each) == (start <= each < core or (old self).has(each)) }

    count = min(end - core, 64 - (core & 63))
    @words[core >> 6] |= (u64.max_value() >> (64 - count)) << (core & 63)
    core += count
  }
}

pub fn CoreSet.remove_all(edit self, other: CoreSet) {
  claim every core: Core { @has(core) == ((old self).has(core) and not other.has(core)) }

  for index, edit word in @words { word &= ~other.words[index] }
}

pub fn CoreSet.is_empty(self) -> Bool {
  require @words.size <= max_cores / 64
  claim result == every core: Core { not @has(core) }

  index = @words.find_where(word => word != 0) else return true
  prove @has(lowest_core(index, @words[index]))
  false
}

pub fn CoreSet.has_any(self, other: CoreSet) -> Bool {
  for index, word in @words {
    if (word & other.words[index]) != 0 { return true }
  }

  false
}

// The words from `first` up to `end` hold all of a set's cores.
pub data Extent { first: u8, end: u8 }

pub fn Extent.size(self) -> Int { Int(@end) - Int(@first) }

pub fn CoreSet.extent(self) -> Extent {
  first = @words.find_where(word => word != 0) else 0
  last = @words.find_last_where(word => word != 0) else -1
  Extent { first: u8(first), end: u8(last + 1) }
}

// Visits the positions of a word's set bits in ascending order.
pub inline fn for_each_bit(word: u64, visit: fn(Int)) {
  var rest = word
  while rest != 0 {
    visit(rest.trailing_zeros())
    rest &= rest - 1
  }
}

// Visits the cores in ascending order.
pub fn CoreSet.for_each(self, visit: fn(Core)) {
  for index, word in @words { for_each_bit(word, at => visit(index * 64 + at)) }
}

pub fn CoreSet.list(self) -> List<Core> {
  var cores = List<Core>()
  @for_each(core => cores.push(core))
  cores
}

// A set with room for any machine's cores, so that using it takes no pointer and no test of a size.
pub type CoreMask { pub readonly words: [u64; max_cores / 64] }

pub fn CoreMask.of(set: CoreSet) -> CoreMask {
  var mask = CoreMask { words: [0; max_cores / 64] }
  mask.words[..set.words.size].copy_from(set.words)
  mask
}

pub inline fn CoreMask.has(self, core: Core) -> Bool { (@words[core >> 6] & bit(core)) != 0 }

pub inline fn CoreMask.add(edit self, core: Core) { @words[core >> 6] |= bit(core) }

pub inline fn CoreMask.remove(edit self, core: Core) { @words[core >> 6] &= ~bit(core) }
