import ./units { max_tasks }

type Change = increment | decrement | copy_out

fn has_bit(word: u64, core: Int) -> Bool { ((word >> core) & 1) == 1 }

// Reads the counts by taking them down to zero.
fn counts_of(tally: Tally) -> List<Int> {
  var rest = copy tally, counts = List.filled(64, 0)
  while rest.nonzero() != 0 {
    for core in 0..64 { counts[core] += Int(has_bit(rest.nonzero(), core)) }
    rest.decrement(rest.nonzero())
  }

  counts
}

test "tallies agree with plain lists of counts" (changes: List<(Change, u64)>) {
  var tally = Tally.new(), counts = List.filled(64, 0)
  var second = Tally.new(), second_counts = List.filled(64, 0)
  for (change, cores) in changes {
    match change {
      :increment => tally.increment(cores)
      :decrement => tally.decrement(cores & tally.nonzero())
      :copy_out => second.copy_from(tally, cores)
    }

    for core in 0..64 {
      if not has_bit(cores, core) { continue }
      match change {
        :increment => counts[core] += 1
        :decrement => if counts[core] > 0 { counts[core] -= 1 }
        :copy_out => second_counts[core] = counts[core]
      }
    }
  }

  expect counts_of(tally) == counts and counts_of(second) == second_counts
}

test "a count can reach the most tasks that there can be" {
  var tally = Tally.new()
  for _ in 0..max_tasks { tally.increment(2) }
  expect tally.nonzero() == 2
}
