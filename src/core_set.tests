import ./plain { format_cores }

fn parsed(text: Str) -> List<Core>? { CoreSet.parse(130, text)?.list() }

test "reads lists as Linux writes them" {
  expect parsed("5") == [5]
  expect parsed("129,62-65,0") == [0, 62, 63, 64, 65, 129]
  expect parsed(each("", "1,", "-1", "1-", "3-2", "1-2-3", "130", "0-99999999999999999999")) is none
}

test "a range has exactly its cores" (first: u8, more: u8) {
  cores = List.filled_by(Int(more) + 1, at => Core(Int(first) + at))
  expect CoreSet.parse(512, "{first}-{Int(first) + more}")?.list() == cores
}

test "writes runs of cores as ranges" { expect format_cores([0, 1, 2, 4, 63, 64]) == "0-2,4,63-64" }

fn set_of(cores: [u8]) -> CoreSet { CoreSet.of(256, cores.map(core => Core(core))) }

test "a set agrees with a plain list" (first: List<u8>, second: List<u8>) {
  set = set_of(first)
  for core in 0..256 { expect set.has(core) == first.has(u8(core)) }
  if not first.is_empty() { expect CoreSet.parse(256, format_cores(set.list())) == set }

  words = first.map(core => core / 64)
  expect set.extent()
    == Extent { first: words.min() else 0, end: words.max().map(w => w + 1) else 0 }
  expect set.has_any(set_of(second)) == first.any(core => second.has(core))
  expect set.is_empty() == first.is_empty()

  var others = copy set
  others.remove_all(set_of(second))
  expect others == set_of(first.filter(core => not second.has(core)))

  var rest = CoreMask.of(set)
  for core in second { rest.remove(core) }
  expect rest.words[..4] == set_of(first.filter(core => not second.has(core))).words
}
