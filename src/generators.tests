// The parts that the tests' generated scenarios have in common.
import random

pub fn listed(cores: [Int]) -> Text { cores.map(core => "{core}").join(",") }

// A number up to 2^bits, of any order of magnitude.
pub fn random_size(edit rng: random.Rng, bits: Int) -> Int {
  rng.between(1, 1 << rng.between(0, bits))
}

// A time of up to `most` units, or a range that ends there. With no `most`, it's of any order of
// magnitude up to 128 units.
pub fn random_span(edit rng: random.Rng, unit: Int, most: Int? = none) -> Text {
  units = if most is some(limit) { rng.between(1, limit) } else { random_size(edit rng, 7) }
  if rng.chance(0.5) { "{units * unit}us" } else { "1us..{units * unit}us" }
}

// Each level's caches hold up to `most_parts` of the level below. Unless the cores are scattered,
// each cache has a run of neighbors.
pub data Shape { core_count: Int, most_levels: Int, most_parts: Int, is_scattered: Bool = true }

pub data Cache { cores: List<Int>, refill: Int }

// The cores are in the order that the caches were dealt out.
pub data Machine { cores: List<Int>, caches: List<Cache> = [], cache_lines: Text = "" }

// It's uneven, since a level's last cache has whatever cores are left.
pub fn random_machine(
  edit rng: random.Rng,
  shape: Shape,
  random_refill: fn(edit random.Rng) -> Int,
) -> Machine {
  var machine = Machine { cores: List.filled_by(shape.core_count, core => core) }, size = 1
  if shape.is_scattered { rng.shuffle(edit machine.cores) }
  for level in 1..=rng.between(0, shape.most_levels) {
    size *= rng.between(1, shape.most_parts)
    refill = random_refill(edit rng)
    caches = machine.cores.chunks(size).map(cores => Cache { cores, refill })
    sharers = caches.map(cache => "cores {listed(cache.cores)}").join(" ")
    machine.cache_lines.add("cache L{level} {sharers} refill {refill}us\n")
    machine.caches.append(caches)
  }

  machine
}
