// Reads a scenario from its text, which README.md describes. Every range is checked here.
import time
import ./affinities { Affinities, AffinityId }
import ./core_set { CoreSet }
import ./scenario { Phase, Scenario, Settings, Span, WakeScope, Workload }
import ./topology { Cache, Topology, machine_name }
import ./units { Core, Micros, max_cores, max_tasks, max_time, max_weight }

pub data ParseError { line: Int, message: Text }

// What's wrong with the line that's being read.
data Mistake { message: Text }

fn mistake(message: Str) -> Mistake { Mistake { message } }

fn parse_number(key: Str, text: Str, least: Int, most: Int) -> Int {
  if text.parse_digits(10) is some(number) and least <= number <= most { return number }
  fail mistake("{key} must be a number from {least} to {most}, not {text}")
}

fn parse_time(key: Str, text: Str, least: Micros) -> Micros {
  if time.parse_duration(text)?.micros() is some(micros) and least <= micros <= max_time {
    return micros
  }

  fail mistake("{key} must be a time from {least}us to 1000000s, such as 1.5ms, not {text}")
}

// A time may leave out the 0 of 0.5s, and may have several units. So the odd dot in 0s...5s or
// 0s.5ms would pass for a decimal point.
fn has_odd_dot(text: Str) -> Bool {
  for at in 1..text.size - 1 {
    if text[at - 1].is_letter() and text[at] == '.' and text[at + 1] != '.' { return true }
  }

  text.contains("...")
}

fn parse_span(key: Str, text: Str, least: Micros) -> Span {
  if has_odd_dot(text) {
    fail mistake("a range has two dots, as in 1ms..3ms, not {text}")
  }

  (first, last) = text.cut_text("..")
  low = parse_time(key, first, least)
  high = parse_time(key, last else first, least)
  if low > high { fail mistake("the range {text} runs backward") }
  Span { least: low, most: high }
}

// Splits words into keys and values. Only the keys in `repeatable` may come more than once.
fn pairs(words: [Str], repeatable: [Str]) -> List<(Str, Str)> {
  var found = List<(Str, Str)>(), seen = Set<Text>()
  for pair in words.chunks(2) {
    [key, value] = pair else fail mistake("{pair[0]} needs a value")
    if not repeatable.has(key) and not seen.add(key) { fail mistake("{key} is given twice") }
    found.push((key, value))
  }

  found
}

data Isolation { cores: CoreSet, line: Int }

// What has been read since the first line, which gives the number of cores.
type Draft {
  core_count: Size,
  caches: List<Cache> = [],
  cache_lines: List<Int> = [],
  total_refill: Micros = 0,                  // No move can cost more than this.
  cached_cores: Map<Text, CoreSet> = Map(),  // the cores that have a cache of each name
  affinities: Affinities,
  affinity_ids: Map<CoreSet, AffinityId> = Map(),
  workloads: List<Workload> = [],
  workload_lines: List<Int> = [],
  task_count: Size = 0,
  task_names: Set<Text> = Set(),
  settings: Settings = Settings {},
  settings_given: Set<Text> = Set(),
  isolation: Isolation? = none,
}
  claim 1 <= @core_count <= max_cores
  claim every set, id in @affinity_ids { @affinities.holds(id, set) }
  claim every workload in @workloads { workload.can_start(@affinities, @core_count) }

fn Draft.new(words: [Str]) -> Draft {
  ["cores", count] = words else fail mistake("a scenario begins with a line such as: cores 8")
  core_count = parse_number("cores", count, 1, max_cores)
  Draft { core_count, affinities: Affinities.new(core_count, []) }
}

fn Draft.add_line(edit self, line: Int, words: [Str]) {
  match words {
    ["cache", name, _, ..] => @add_caches(line, name, words[2..])
    ["task", name, _, ..] => @add_workload(line, name, words[2..])
    ["cache" | "task", ..] => fail mistake("a {words[0]} needs a name and a description")
    else => for (key, value) in pairs(words, []) { @set(line, key, value) }
  }
}

fn Draft.set(edit self, line: Int, key: Str, value: Str) {
  if key == "cores" or not @settings_given.add(key) { fail mistake("{key} is given twice") }
  match key {
    "duration" => @settings.duration = parse_time(key, value, 1)
    "tick" => @settings.tick = parse_time(key, value, 1)
    "seed" => @settings.seed = parse_number(key, value, 0, Int.max_value())
    "wake" => {
      @settings.wake =
        WakeScope.from_name(value) else fail mistake("wake must be nearby or anywhere, not {value}")
    }
    "isolate" => {
      cores = @parse_cores(value)
      if cores == CoreSet.full(@core_count) {
        fail mistake("isolate has to leave at least one core")
      }

      @isolation = Isolation { cores, line }
    }
    else => fail mistake("expected cache, task, duration, tick, seed, wake or isolate, not {key}")
  }
}

fn Draft.parse_cores(self, text: Str) -> CoreSet {
  claim if succeeds { result.has_one_below(@core_count) }

  CoreSet.parse(@core_count, text)
    else fail mistake("expected cores from 0 to {@core_count - 1}, such as 0-3,8, not {text}")
}

fn Draft.split_evenly(self, size: Size) -> List<CoreSet> {
  if @core_count % size != 0 {
    fail mistake("{@core_count} cores don't divide into {size}s")
  }

  CoreSet.full(@core_count).list().chunks(size).map(cores => CoreSet.of(@core_count, cores))
}

fn Draft.add_caches(edit self, line: Int, name: Str, words: [Str]) {
  if name == machine_name {
    fail mistake("a cache can't be named {name}, which stands for all the cores")
  }

  var sharers = List<CoreSet>(), refill: Micros? = none
  for (key, value) in pairs(words, ["cores"]) {
    match key {
      "per" => sharers.append(@split_evenly(parse_number(key, value, 1, @core_count)))
      "cores" => sharers.push(@parse_cores(value))
      "refill" => refill = parse_time(key, value, 0)
      else => fail mistake("expected per, cores or refill, not {key}")
    }
  }

  cost = refill else fail mistake("a cache needs a refill time")
  @total_refill =
    Micros.of(@total_refill + cost) else fail mistake("the refill times add up to over 1000000s")
  if sharers.is_empty() {
    fail mistake("a cache needs per or cores, to say who shares it")
  }

  edit cached = @cached_cores.get_or_insert(name, CoreSet.empty(@core_count))
  for cores in sharers {
    if cached.has_any(cores) { fail mistake("a core has two caches named {name}") }
    cores.for_each(core => cached.add(core))
    @caches.push(Cache { name, cores, refill: cost })
    @cache_lines.push(line)
  }
}

fn Draft.add_workload(edit self, line: Int, name: Str, words: [Str]) {
  if not @task_names.add(name) { fail mistake("there's already a task named {name}") }
  var workload = Workload { name }, permitted = CoreSet.full(@core_count)
  prove permitted.has(0)
  for (key, value) in pairs(words, ["run", "sleep"]) {
    invariant permitted.has_one_below(@core_count)
    invariant if workload.first_core is some(first) { first < @core_count }

    match key {
      "count" => workload.count = parse_number(key, value, 1, max_tasks)
      "weight" => workload.weight = parse_number(key, value, 1, max_weight)
      "cores" => permitted = @parse_cores(value)
      "start" => workload.start = parse_span(key, value, 0)
      "on" => workload.first_core = Core(parse_number(key, value, 0, @core_count - 1))
      "run" => add_run(edit workload.phases, value)
      "sleep" => add_sleep(edit workload.phases, value)
      else => fail mistake("expected count, weight, cores, start, on, run or sleep, not {key}")
    }
  }

  if workload.phases.is_empty() { fail mistake("a task needs a run time") }
  if workload.first_core is some(core) and not permitted.has(core) {
    fail mistake("{name} starts on core {core}, which isn't one of its cores")
  }

  @task_count += workload.count
  if @task_count > max_tasks { fail mistake("there are more than {max_tasks} tasks") }
  workload.affinity = @affinity_ids.get_or_insert_by(permitted, () => @affinities.add(permitted))
  prove @affinities.holds(workload.affinity, permitted)
  workload.phases.shrink_to_fit()
  @workloads.push(workload)
  @workload_lines.push(line)
}

fn add_run(edit phases: List<Phase>, text: Str) {
  if phases.last() is some(last) and last.sleep is none {
    fail mistake("two runs need a sleep between them")
  }

  // No simulation outlasts the longest run.
  run = if text == "forever" { Span.exactly(max_time) } else { parse_span("run", text, 1) }
  phases.push(Phase { run, sleep: none })
}

fn add_sleep(edit phases: List<Phase>, text: Str) {
  if phases.last() is some(last) and last.sleep is none {
    phases[phases.size - 1].sleep = parse_span("sleep", text, 1)
  } else {
    fail mistake("a sleep has to follow a run")
  }
}

fn Draft.finish(take self) -> Scenario {
  topology = Topology.new(@core_count, @caches) catch overlap {
    message = "{@caches[overlap.cache].name} partly overlaps another cache, but caches must nest"
    fail ParseError { line: @cache_lines[overlap.cache], message }
  }

  written = Scenario.new(topology, @affinities, @workloads, @settings)
  isolation = @isolation else return written
  _ = take @affinity_ids  // Free these first, since isolating makes as many again.
  written.with_isolated(isolation.cores) catch stranded {
    message =
      "line {isolation.line} isolates all of this task's cores, so it needs on or another core"
    fail ParseError { line: @workload_lines[stranded.workload], message }
  }
}

pub fn parse(text: Str) -> Scenario {
  var draft: Draft? = none
  for index, line in text.lines() {
    words = line.cut('#').0.words().list()
    if words.is_empty() { continue }
    {
      if edit draft is some(so_far) {
        so_far.add_line(index + 1, words)
      } else {
        draft = Draft.new(words)
      }
    } catch problem {
      fail ParseError { line: index + 1, message: problem.message }
    }
  }

  complete = draft else fail ParseError { line: 1, message: "the scenario is empty" }
  complete.finish()
}
