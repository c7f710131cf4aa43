import ./core_set { CoreSet }

type SmallTask = Int where 0 <= it < 8

// Each affinity is two of these cores, which are at the edges of a set's words.
const edges: List<Core> = [0, 63, 64, 127, 128]
type Edge = Int where 0 <= it < 5

fn Backlog.affinities_with(self, core: Core) -> List<Int> {
  var found = List<Int>()
  @for_each_affinity(core >> 6, bit(core), (affinity, _) => found.push(affinity))
  found.sorted()
}

test "the index agrees with a search of every waiting task" (
  pairs: List<(Edge, Edge)>,
  toggles: List<SmallTask>,
) {
  affinities = pairs.map(((a, b)) => CoreSet.of(129, [edges[a], edges[b]]))
  var backlog = Backlog.new(Affinities.new(129, affinities)), waiting = Set<JobId>()
  expect backlog.any_task() is none
  if affinities.is_empty() { return }

  for task in toggles {
    if waiting.add(task) {
      backlog.add(task, task % affinities.size)
    } else {
      _ = waiting.swap_remove(task)
      backlog.remove(task, task % affinities.size)
    }

    expect backlog.count == waiting.size
    expect if backlog.any_task() is some(found) { waiting.has(found) } else { waiting.is_empty() }
    for core in edges {
      permitted = waiting.keys().filter(one => affinities[one % affinities.size].has(core))
      expect backlog.wants(core) == not permitted.is_empty()
      expect if backlog.task_for(core) is some(found) {
        permitted.has(found)
      } else {
        permitted.is_empty()
      }

      expect backlog.affinities_with(core)
        == Set.of(permitted.map(one => one % affinities.size)).keys().sorted()
    }
  }
}

test "a tree of any depth finds each of its leaves" {
  count = each(8, 9, 64, 65, 512, 513)
  sets = List.filled_by(count, affinity => CoreSet.of(64, [affinity % 63, 63]))
  var backlog = Backlog.new(Affinities.new(64, sets))
  backlog.add(0, 0)
  for affinity in 1..count {
    backlog.add(affinity % 2, affinity)
    expect backlog.task_for(affinity % 63) == affinity % 2
    backlog.remove((affinity - 1) % 2, affinity - 1)
    expect backlog.wanted == sets[affinity].words and backlog.task_for(63) == affinity % 2
    expect backlog.affinities_with(63) == [affinity]
  }
}
