// Compares every line and total of the real simulation with those of the plain one.
import random
import ./blame { Blame, Wait }
import ./generators { Shape, listed, random_machine, random_span }
import ./observer { Listing }
import ./parser { ParseError }
import ./plain { LongestWait, Outcome, Waits }
import ./scenario { Scenario }
import ./simulation { Totals }
import ./stepping { Stepper }

type Paper { bytes: List<u8> = [] }

fn Paper.add(edit self, text: [u8]) { @bytes.extend(text) }
fn Paper.take_text(edit self) -> Text { @bytes.take().into_text_lossy() }

locked port Printed = Paper { add, take_text }

with Printed = Paper {}

fn waits_of(totals: Blame, level_count: Size) -> Waits {
  Waits {
    by_workload: totals.by_workload.map(times => times.columns(level_count)),
    by_queue: totals.by_queue.map(times => times.columns(level_count)),
    longest: totals.longest.map(wait => longest_wait(wait, level_count)),
  }
}

fn longest_wait(wait: Wait, level_count: Size) -> LongestWait? {
  Wait { task, since, core, times } = wait
  if times.waited() == 0 { return none }
  LongestWait { task, since, core, columns: times.columns(level_count) }
}

fn real_outcome(scenario: Scenario, batch_words: Size, has_blame: Bool = true) -> Outcome {
  listing = Listing { stretches: true, migrations: true, blame: has_blame }
  Totals { accounts, observed } =
    simulation.run(scenario, listing, text => Printed.add(text), batch_words)
  counts = accounts.search_counts
  Outcome {
    lines: Printed.take_text(),
    by_workload: List.filled_by(scenario.workloads.size, index => {
      (usage, delays) = (accounts.usage[index], observed.delays[index])
      [usage.worked, usage.stalled, delays.waited, delays.longest_wait, delays.migrations]
    }),
    by_core: List.filled_by(accounts.cores.size, core => {
      [pinned, unnoticed, cache_hot] = observed.wasted[core]
      usage = accounts.cores[core]
      [usage.worked, usage.stalled, pinned, unnoticed, cache_hot, usage.load]
    }),
    by_group: observed.migration_counts,
    searches: [counts.searches, counts.examined, counts.most_examined],
    fillable: observed.fillable,
    waits: observed.blame.map(totals => waits_of(totals, scenario.topology.level_names.size)),
  }
}

fn compare(text: Str) {
  scenario = parser.parse(text)
  expected = plain.outcome(scenario)
  expect real_outcome(scenario, 1 << 30) == expected  // on one thread
  expect real_outcome(scenario, 50) == expected       // on three
  expect_blamed_once(expected)

  // Asking for blame changes nothing else.
  for batch_words in [1 << 30, 50] {
    expect real_outcome(scenario, batch_words, has_blame: false)
      == Outcome { ..expected, waits: none }
  }
}

fn expect_blamed_once(outcome: Outcome) {
  waits = outcome.waits else panic("blame was asked for")
  for index, [_, _, waited, longest, _] in outcome.by_workload {
    expect waits.by_workload[index].sum() == waited
    expect (waits.longest[index]?.columns.sum() else 0) == longest
  }

  for column in 0..waits.by_queue[0].size {
    expect waits.by_queue.sum(row => row[column]) == waits.by_workload.sum(row => row[column])
  }
}

fn three_levels(core_count: Int) -> Text {
  """
    cores {core_count}
    cache L2 per 2 refill 5us
    cache L3 per 4 refill 100us
    cache node per {core_count / 2} refill 600us

    """
}

test "a small full server" {
  set_time_limit(120s)
  compare(
    three_levels(16) + """
      duration 40ms
      task web count 300 start 0us..10ms run 100us..900us sleep 5ms..15ms
      task db count 6 weight 4096 cores 0-3 run 2ms..9ms sleep 1ms..4ms
      """
  )
}

test "containers that each have their own range of cores" {
  set_time_limit(120s)
  var text = three_levels(72) + "duration 9ms\n", rng = random.new(1)
  for name in 0..100 {
    first = rng.below(64)
    text.add("task c{name} count 3 cores {first}-{first + rng.between(1, 8)} ")
    text.add("start 0us..6ms run 500us..3ms sleep 3ms..7ms\n")
  }

  compare(text)
}

test "a partly idle machine" {
  set_time_limit(120s)
  compare(
    three_levels(16) + """
      duration 60ms
      task compile count 12 run 1ms..20ms sleep 1us..3ms
      task db count 8 run 1us..1ms sleep 1us..2ms
      task irq count 4 cores 0 run 50us sleep 500us
      """
  )
}

test "long queues of tasks that all wake together" {
  set_time_limit(120s)
  compare("""
    cores 4
    duration 30ms
    tick 1ms
    task crowd count 90 cores 0 run 100us sleep 5ms
    task rare count 30 cores 0-1 on 0 run 200us sleep 5ms
    task free count 60 on 0 start 5ms run 100us sleep 1ms
    """)
}

// The tasks have all run, so they're hot, and stay where they are unless a tick finds a core idle.
test "tasks with their own sets of cores wait while more and more of those keep going idle" {
  set_time_limit(120s)
  var text = """
    cores 7
    cache L1 per 1 refill 1s
    cache L2 cores 0-1 cores 2-3 refill 1us
    duration 6ms
    tick {each("700us", "1s")}

    """
  for core in 1..7 {
    text.add("task hog{core} cores {core} run {core}ms\n")
    text.add("task blink{core} cores {core} start {core}ms run 3us..9us sleep 1us..9us\n")
  }

  for set in 0..32 {
    cores = [0, 1] + [2, 3, 4, 5, 6].filter(core => ((set >> (core - 2)) & 1) == 1)
    text.add("task own{set} cores {listed(cores)} on 0 run 1us sleep 100us run forever\n")
  }

  compare(text)
}

// At weight 1 an epoch lasts for about 68,719 s of running. The hog starts a tick behind, so the
// first one ends between the tick at 69,000 s and the napper's wake-up.
test "a task wakes on a busy core just as its epoch ends" {
  text = """
    cores 1
    duration 1000000s
    tick 1000s
    task napper weight 1 run 60000s sleep 9800s run 5000s sleep 100s
    task hog weight 1 start 60000s run forever
    """

  scenario = parser.parse(text)
  var stepper = Stepper.new(scenario), before = (0, 0)
  while stepper.kernel.queues.by_core[0].epoch == 0 {
    before = (stepper.kernel.now, stepper.kernel.queues.by_core[0].jobs().size)
    stepper.step()
  }

  // The epoch did end at that very moment, when the napper joined the hog.
  expect before == (69_800_000_000, 1) and stepper.kernel.queues.by_core[0].jobs().size == 2
  compare(text)
}

test "light and heavy tasks move between queues while one epoch ends after another" {
  compare("""
    cores 9
    duration 1000000s
    tick 300000s
    seed 65
    cache L1 cores 0-1 cores 2-3 cores 4-5 cores 6-7 cores 8 refill 70000s
    cache L2 cores 0-1 cores 2-3 cores 4-5 cores 6-7 cores 8 refill 110000s
    cache L3 cores 0-3 cores 4-7 cores 8 refill 20000s
    cache L4 cores 0-7 cores 8 refill 10000s
    cache L5 cores 0-7 cores 8 refill 20000s
    cache L6 cores 0-8 refill 60000s
    task a count 3 weight 1 start 1us..30000s run 20000s sleep 20000s run 1us..100000s sleep 290000s
    task b count 5 cores 0,3 weight 262143 start 20000s run 1us..100000s sleep 10000s run 1us..90000s sleep 200000s
    task c count 2 weight 262144 run 70000s sleep 290000s
    task d count 3 on 0 run 1us..60000s sleep 1us..20000s
    task e count 3 cores 1-2,4,7-8 weight 1 run 50000s sleep 280000s run 1us..50000s sleep 1us..20000s
    task f count 2 cores 1,4-5,7-8 start 1us..20000s run 230000s
    task g cores 4 weight 262143 run 90000s sleep 70000s run 60000s sleep 1us..60000s run forever
    task h count 5 weight 3 start 200000s run 1us..130000s sleep 1us..40000s run 70000s sleep 210000s run 1us..230000s
    task i count 4 cores 0,4 weight 3 start 1us..150000s run 70000s sleep 100000s run 130000s sleep 1us..240000s
    task j count 3 weight 262143 run 20000s sleep 240000s
    """)
}

// The plain simulation visits every task at each moment, so the large scenarios have few moments,
// with many events in each.
fn brief_server(core_count: Int) -> Text {
  """
    cores {core_count}
    cache L2 per 2 refill 1us
    cache L3 per 16 refill 1us
    cache node per 128 refill 2us
    tick 8us

    """
}

test "hundreds of cores, with tasks that wake far from where they slept" {
  set_time_limit(120s)
  var text = brief_server(512) + """
    duration 150us
    wake {each("nearby", "anywhere")}
    task web count 2500 start 0us..30us run 1us..9us sleep 10us..50us
    task db count 40 weight 4096 cores 250-265 run 5us..20us sleep 1us..8us

    """
  for core in 0..20 {
    text.add("task pair{core} count 2 cores {core},{core + 256} run 1us..5us sleep 1us..9us\n")
  }

  compare(text)
}

test "70,000 tasks that are all awake at once" {
  set_time_limit(120s)
  var text = brief_server(256) + "duration 10us\n"
  for core in 0..70 {
    text.add("task crowd{core} count 1000 on {core * 3} weight {core + 1} run 1us..3us sleep 2us\n")
  }

  compare(text)
}

test "the most cores that there can be, with moves across each bit of a core's number" {
  set_time_limit(120s)
  var text = brief_server(8192) + "duration 20us\nwake anywhere\n"
  text.add("task top count 40 cores 8160-8191 on 8191 run 1us..6us sleep 1us..3us\n")
  for place in 0..13 {
    core = 600 * place + 100
    text.add("task bit{place} count 3 cores {core},{core ^ (1 << place)} on {core} ")
    text.add("run 1us..2us sleep 1us..3us\n")
  }

  compare(text)
}

test "the most tasks that there can be, of which one in ten thousand starts in time" {
  set_time_limit(120s)
  scenario = parser.parse(
    three_levels(16) + """
      duration 100us
      tick 8us
      task early count 3000000 cores 0-11 start 0us..1s run 1us..3us sleep 9us run 1us
      task late count 1194304 start 0us..1s run 1us..3us sleep 20us..90us
      """
  )

  expect real_outcome(scenario, 50) == plain.outcome(scenario)
}

// An uneven machine. All its times are scaled by one unit, so that some runs have many events in
// each microsecond, and others last for the longest time that there can be.
fn random_scenario(seed: Int) -> Text {
  var rng = random.new(seed)
  core_count = if rng.chance(0.15) { rng.between(17, 135) } else { rng.between(1, 12) }
  unit = [1, 10, 100, 1000, 100_000, 10_000_000_000][rng.below(6)]
  var text = "cores {core_count}\nduration {100 * unit}us\ntick {rng.between(3, 30) * unit}us\n"
  text.add("seed {rng.below(99)}\nwake {if rng.chance(0.3) { "anywhere" } else { "nearby" }}\n")

  shape = Shape { core_count, most_levels: 6, most_parts: 3, is_scattered: rng.chance(0.5) }
  machine = random_machine(edit rng, shape, (edit dice) => dice.below(12) * unit)
  text.add(machine.cache_lines)

  cores = machine.cores
  for number in 0..rng.below(12) {
    permitted = if rng.chance(0.4) { copy cores } else { rng.sample(cores, rng.between(1, 5)) }
    name = ["t", "tâche", "a-name-that-is-longer-than-most-of-the-others-"][rng.below(3)]
    text.add("task {name}{number} count {rng.between(1, 5)} cores {listed(permitted)} ")
    text.add("weight {[1, 3, 300, 1024, 262_143, 262_144][rng.below(6)]} ")
    if rng.chance(0.7) { text.add("start {random_span(edit rng, unit, 30)} ") }
    if rng.chance(0.5) { text.add("on {permitted[0]} ") }
    phase_count = rng.below(3)
    for _ in 0..phase_count {
      text.add("run {random_span(edit rng, unit, 15)} sleep {random_span(edit rng, unit, 30)} ")
    }

    if phase_count == 0 or rng.chance(0.2) {
      text.add("run {if rng.chance(0.3) { "forever" } else { random_span(edit rng, unit, 30) }}")
    }

    text.add("\n")
  }

  text
}

test "generated scenarios" (seed: Int) {
  set_time_limit(120s)
  compare(random_scenario(seed))
}

// A generated task's line, as its owner would edit it to isolate these cores. Returns none if that
// leaves it no core.
fn edited_by_hand(line: Str, isolated: [Int]) -> Text? {
  words = line.words().list()
  written = words[(words.find("cores") else panic("each generated task lists its cores")) + 1]
  first_core = words.find("on").map(at => number(words[at + 1]))
  left = if first_core is some(core) and isolated.has(core) {
    [core]
  } else {
    written.split(',').map(number).filter(core => not isolated.has(core))
  }

  if left.is_empty() { return none }
  line.replace(" cores {written} ", " cores {listed(left)} ")
}

fn number(text: Str) -> Int { text.to_int() else panic("it was generated as a number") }

test "isolate gives what editing the lines by hand would, wherever it comes" (seed: Int) {
  set_time_limit(120s)
  var rng = random.new(seed), text = ""
  while text.is_empty() or text.starts_with("cores 1\n") {
    text = random_scenario(rng.below(1 << 40))
  }

  core_count = number(text.lines()[0].trim_prefix("cores "))
  isolated = rng.sample(List.filled_by(core_count, core => core), rng.between(1, core_count - 1))
  setting = "isolate {listed(isolated)}"

  var written = List<Text>(), edited = List<Text>()
  for line in text.lines() {
    by_hand = if line.starts_with("task") { edited_by_hand(line, isolated) } else { "{line}" }
    if by_hand is some(new_line) {
      written.push(line)
      edited.push(new_line)
    } else {
      stranded_line = written.size + 1
      expect parser.parse((written + [line, setting]).join("\n")) fails ParseError {
        line: stranded_line,
        ..,
      }
    }
  }

  written.insert(rng.between(1, written.size), setting)
  (actual, expected) = (parser.parse(written.join("\n")), parser.parse(edited.join("\n")))
  expect actual.workloads == expected.workloads and actual.affinities == expected.affinities
  expect real_outcome(actual, 50) == plain.outcome(expected)
}
