type SmallTask = Int where 0 <= it < 8

// Each affinity is two of these cores, which are at the edges of a set's words.
const edges: List<Core> = [0, 63, 64, 127, 128]
type Edge = Int where 0 <= it < 5

test "the index agrees with a search of every waiting task" (
  pairs: List<(Edge, Edge)>,
  toggles: List<SmallTask>,
) {
  affinities = pairs.map(((a, b)) => Frozen.of(CoreSet.of(129, [edges[a], edges[b]])))
  var backlog = Backlog.new(129, 8, affinities), waiting = Set<TaskId>()
  expect backlog.any_task() is none
  if affinities.is_empty() { return }

  for task in toggles {
    if waiting.add(task) {
      backlog.add(task, task % affinities.size)
    } else {
      _ = waiting.swap_remove(task)
      backlog.remove(task, task % affinities.size)
    }

    expect backlog.count == waiting.size
    expect if backlog.any_task() is some(found) { waiting.has(found) } else { waiting.is_empty() }
    for core in edges {
      permitted = waiting.keys().filter(one => affinities[one % affinities.size].has(core))
      expect backlog.wanted().has(core) == not permitted.is_empty()
      expect if backlog.task_for(core) is some(found) {
        permitted.has(found)
      } else {
        permitted.is_empty()
      }
    }
  }
}
