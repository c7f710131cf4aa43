type SmallTask = Int where 0 <= it < 8

// The cores that are used, which are at the edges of a set's words.
const edges: List<Core> = [0, 1, 63, 64, 128]
type Edge = Int where 0 <= it < 5

type Step = toggle(SmallTask) | mark(List<Edge>)

fn Holdovers.has_any(self, core: Core) -> Bool { ((@cores[core / 64] >> (core % 64)) & 1) == 1 }

test "the counts agree with a list of each core's holdovers" (
  permitted: [List<Edge>; 3],
  steps: List<Step>,
) {
  affinities =
    permitted.map(some_edges => Frozen.of(CoreSet.of(129, some_edges.map(at => edges[at]))))
  var holdovers = Holdovers.new(129, 8, affinities), waiting = Set<TaskId>()
  var model = List.filled(edges.size, List<TaskId>())
  for step in steps {
    match step {
      :toggle(task) => if waiting.add(task) {
        holdovers.begin_wait(task, task % 3)
      } else {
        _ = waiting.swap_remove(task)
        holdovers.end_wait(task, task % 3)
        for edit tasks in model { tasks.retain(one => one != task) }
      }
      :mark(marked) => {
        holdovers.mark(marked.map(at => edges[at]))
        for at in marked {
          model[at] = waiting.keys().filter(task => permitted[task % 3].has(at))
        }
      }
    }

    for at, core in edges { expect holdovers.has_any(core) == not model[at].is_empty() }
  }
}

test "what's kept doesn't grow with the number of rounds" {
  var holdovers = Holdovers.new(64, 2, [Frozen.of(CoreSet.full(64))])
  holdovers.begin_wait(0, 0)
  for round in 0..1000 {
    holdovers.begin_wait(1, 0)
    holdovers.mark([round % 64])
    holdovers.end_wait(1, 0)
  }

  expect holdovers.batch_sizes.size == 1 and holdovers.blocks[0].marks.size == 64
  expect holdovers.cores == [u64.max_value()]
  holdovers.end_wait(0, 0)
  expect holdovers.batch_sizes.is_empty() and holdovers.cores == [0]
}
