import ./core_set { CoreSet }
import ./units { Core }

type SmallTask = Int where 0 <= it < 8

// The cores that are used, which are at the edges of a set's words.
const edges: List<Core> = [0, 1, 63, 64, 128]
type Edge = Int where 0 <= it < 5

type Step = toggle(SmallTask) | set_marked(List<Edge>)

fn Holdovers.has_any(self, core: Core) -> Bool { ((@cores[core / 64] >> (core % 64)) & 1) == 1 }

fn Holdovers.mark_only(edit self, cores: CoreSet) {
  for index, word in cores.words { @set_marked(index, word) }
}

test "the counts agree with a list of each core's holdovers" (
  permitted: [List<Edge>; 3],
  steps: List<Step>,
) {
  affinities = permitted.map(some_edges => CoreSet.of(129, some_edges.map(at => edges[at])))
  var holdovers = Holdovers.new(Frozen.of(Affinities(129, affinities))), waiting = Set<JobId>()
  var model = Map<Edge, List<JobId>>()  // by marked core
  for step in steps {
    match step {
      :toggle(task) => if waiting.add(task) {
        holdovers.begin_wait(task, task % 3)
      } else {
        _ = waiting.swap_remove(task)
        holdovers.end_wait(task, task % 3)
        for _, edit tasks in model { tasks.retain(one => one != task) }
      }
      :set_marked(marked) => {
        holdovers.mark_only(CoreSet.of(129, marked.map(at => edges[at])))
        model.retain((at, _) => marked.has(at))
        for at in marked {
          if model.has(at) { continue }
          model[at] = waiting.keys().filter(task => permitted[task % 3].has(at))
        }
      }
    }

    for at, core in edges {
      expect holdovers.has_any(core) == (model.get(at)?.is_empty() == false)
    }
  }
}

test "what's kept doesn't grow with the number of rounds" {
  var holdovers = Holdovers.new(Frozen.of(Affinities(64, [CoreSet.full(64)])))
  holdovers.begin_wait(0, 0)
  for round in 0..1000 {
    holdovers.set_marked(0, ~core_set.bit(round % 64))
    holdovers.begin_wait(1, 0)
    holdovers.set_marked(0, u64.max_value())
    holdovers.end_wait(1, 0)
  }

  expect holdovers.blocks[0].marks.size == 64 and holdovers.cores == [u64.max_value()]
  holdovers.end_wait(0, 0)
  expect holdovers.cores == [0]
}
