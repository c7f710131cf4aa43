// Helpers for the tests that run a scenario to its end, and then look at what happened.
import ./kernel { Accounts, CoreUsage, SearchCounts, Usage }
import ./observer { Migration, Observations }
import ./parser
import ./plain { format_cores }
import ./stepping { Line, Stepper }
import ./units { Core, Micros }

// What a simulation did, and how it left the tasks and queues.
pub data Run {
  usage: List<Usage>,
  cores: List<CoreUsage>,
  search_counts: SearchCounts,
  observed: Observations,
  migrations: List<Migration>,
  lines: List<Line>,
  final_cores: List<Core>,
  queue_sizes: List<Int>,
}

pub fn simulated(text: Str) -> Run {
  scenario = parser.parse(text)
  var stepper = Stepper.new(scenario), all_moves = List<Migration>(), lines = List<Line>()
  while not stepper.kernel.is_finished() {
    stepper.step()
    all_moves.extend(stepper.migrations)
    lines.extend(stepper.ended)
  }

  kernel = stepper.kernel
  var places = kernel.tasks.map(task => Int(task.core))
  for core, queue in kernel.queues.by_core {
    for id in queue.jobs() { places[kernel.queues.jobs[id].task] = core }
  }

  Accounts { usage, cores, search_counts } = kernel.accounts()
  Run {
    usage,
    cores,
    search_counts,
    observed: stepper.observer.totals,
    migrations: all_moves,
    lines,
    final_cores: places.filter_map(core => Core.of(core)),
    queue_sizes: kernel.queues.by_core.map(queue => queue.jobs().size),
  }
}

pub fn worked(text: Str) -> List<Int> { simulated(text).usage.map(usage => usage.worked) }

pub fn migrations(text: Str) -> List<Migration> { simulated(text).migrations }

pub fn moves(text: Str) -> List<(Micros, Core, Core)> {
  migrations(text).map(move => (move.time, move.from, move.to))
}

pub fn final_cores(text: Str) -> List<Core> { simulated(text).final_cores }

pub fn queue_sizes(text: Str) -> List<Int> { simulated(text).queue_sizes }

// Each stretch as "START-END CAUSE CORES".
pub fn stretches(text: Str) -> List<Text> {
  simulated(text).lines.map(one => {
    "{one.onset.time}-{one.end} {one.onset.cause.label} {format_cores(one.cores)}"
  })
}

// Two dies, each with two pairs of cores.
pub const two_dies = """
  cores 8
  cache L1 per 1 refill 1us
  cache L2 per 2 refill 20us
  cache L3 per 4 refill 300us

  """

// The sleeper wakes at 2 ms, to find that `busy` cores from 0 up have been taken meanwhile.
pub fn crowded_wake_up(busy: Int, extra: Str = "") -> Text {
  two_dies + """
    duration 3.5ms
    task sleeper on 0 {extra} run 1ms sleep 1ms run 1ms
    task hog count {busy} cores 0-{busy - 1} start 1.5ms run forever

    """
}

// Core 1 runs out of work at 1.1 ms, and leaves old because it's hot. At 1.3 ms, old runs again.
pub const left_behind = """
  task brief on 1 run 1.1ms
  task old on 0 run forever
  task short on 0 start 1ms run 0.3ms

  """

// It never starts, but it's permitted on every core, so none is set apart.
pub const roamer = "task roamer start 1000s run 1us"
