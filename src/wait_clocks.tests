import ./core_set { CoreSet }
import ./topology { Cache }

type SmallTask = Int where 0 <= it < 6

// The cores that are used, which are at the edges of a set's words.
const edges: List<Core> = [0, 1, 63, 64, 127, 128]
type Edge = Int where 0 <= it < 6

type State = busy | unnoticed | cache_hot
type Action = toggle(SmallTask, Edge) | pass(time: u8, states: [State; 6])

// The levels are L2, L3 and machine, which has tiers. The cores are at different depths.
fn uneven_machine() -> Topology {
  Topology.new(129, [
    Cache { name: "L2", cores: CoreSet.of(129, [0, 64]), refill: 1 },
    Cache { name: "L2", cores: CoreSet.of(129, [1, 127]), refill: 1 },
    Cache { name: "L3", cores: CoreSet.of(129, [0, 63, 64]), refill: 1 },
  ])
}

fn cores_where(is_chosen: fn(Edge) -> Bool) -> CoreSet {
  var cores = CoreSet.empty(129)
  for at, core in edges {
    if is_chosen(at) { cores.add(core) }
  }

  cores
}

fn plain_column(machine: Topology, queue: Core, permitted: [Edge], states: [State]) -> Int {
  if states.all(state => state == :busy) { return 0 }
  if permitted.all(at => states[at] == :busy) { return 1 }
  unnoticed = permitted.filter(at => states[at] == :unnoticed)
  nearest = unnoticed.map(at => machine.distance(queue, edges[at]).within).min() else return 2
  match machine.groups[nearest].name {
    "L2" => 3
    "L3" => 4
    else => 5
  }
}

test "the clocks agree with a look at every task at every moment" (
  permitted: [List<Edge>; 3],
  actions: List<Action>,
) {
  machine = uneven_machine()
  affinities = Affinities(129, permitted.map(some_edges => cores_where(at => some_edges.has(at))))
  var clocks = WaitClocks.new(machine, Frozen.of(affinities))
  var model = Map<units.JobId, (Core, List<Int>)>(), now = 0, times = WaitTimes {}
  for action in actions {
    match action {
      :toggle(task, at) => if model.swap_remove(task) is some((core, _)) {
        clocks.leave(task % 3, core)
      } else {
        clocks.join(now, task % 3, edges[at])
        clocks.read(now, task % 3, edges[at], edit times)
        model[task] = (edges[at], times.columns(3))
      }
      :pass(time, drawn) => {
        // A core is never idle while its own queue has a task.
        states = List.filled_by(6, at => {
          if model.values().any(((core, _)) => core == edges[at]) { State.busy } else { drawn[at] }
        })

        idle = cores_where(at => states[at] != :busy)
        with_holdovers = cores_where(at => states[at] == :cache_hot)
        for word in 0..3 {
          _ = clocks.observe(now, word, idle.words[word], with_holdovers.words[word])
        }

        now += time
        for task, edit expected in model {
          expected.1[plain_column(machine, expected.0, permitted[task % 3], states)] += time
        }
      }
    }

    for task, (core, expected) in model {
      clocks.read(now, task % 3, core, edit times)
      expect times.columns(3) == expected
    }
  }
}

test "what's kept doesn't grow with the number of waits" {
  machine = uneven_machine()
  var clocks = WaitClocks.new(machine, Frozen.of(Affinities(129, [CoreSet.full(129)])))
  for now in 0..1000 {
    clocks.join(now, 0, now % 129)
    clocks.leave(0, now % 129)
  }

  expect clocks.nodes.size == 5
}

test "a core's change visits each waiting affinity that has it once, and no task" {
  sets = [CoreSet.of(129, [0, 1]), CoreSet.of(129, [0, 2]), CoreSet.of(129, [0, 1, 2])]
  machine = uneven_machine()
  var clocks = WaitClocks.new(machine, Frozen.of(Affinities(129, sets)))
  for task in 0..1000 { clocks.join(0, task % 2, 0) }
  expect clocks.observe(1, 0, idle: 0b1000, with_holdovers: 0) == 0
  expect clocks.observe(2, 0, idle: 0b1010, with_holdovers: 0) == 1
  expect clocks.observe(3, 0, idle: 0b0100, with_holdovers: 0) == 2

  for _ in 0..500 { clocks.leave(1, 0) }
  expect clocks.observe(4, 0, idle: 0, with_holdovers: 0) == 0
}
