const sample = """
  # Two dies.
  cores 8
  cache L2 per 2 refill 20us
  cache L3 cores 0-3 cores 4-7 refill 0.3ms  # one for each die

  duration 2s
  tick 1ms
  seed 9
  wake anywhere
  task web count 5 weight 300 cores 0-3 start 0us..1ms on 2 run 1ms..2ms sleep 5ms run 7us
  task hog run forever
  task db cores 2-3,0,1 run 1ms sleep 1ms
  """

test "reads every part of a scenario" {
  scenario = parse(sample)
  expect scenario.settings == Settings { duration: 2_000_000, tick: 1000, seed: 9, wake: :anywhere }
  expect scenario.topology.distance(0, 7).refill == 320
  expect List.filled_by(scenario.affinities.count(), id => scenario.affinities.word(id, 0))
    == [0x0f, 0xff]
  expect scenario.workloads.map(workload => workload.affinity) == [0, 1, 0]
  expect scenario.workloads[1].phases == [Phase { run: Span.exactly(max_time), sleep: none }]
  expect scenario.workloads[0] == Workload {
    name: "web",
    count: 5,
    weight: 300,
    start: Span { least: 0, most: 1000 },
    first_core: 2,
    phases: [
      Phase { run: Span { least: 1000, most: 2000 }, sleep: Span.exactly(5000) },
      Phase { run: Span.exactly(7), sleep: none },
    ],
  }
}

fn refusal(text: Str) -> Text {
  _ = parse(text) catch problem { return "{problem.line}: {problem.message}" }
  "accepted"
}

test refusal {
  "# nothing"                             => "1: the scenario is empty"
  "\ntask a run 1ms"                      => "2: a scenario begins with a line such as: cores 8"
  "cores 0"                               => "1: cores must be a number from 1 to 8192, not 0"
  "cores 1\ntick 1ms\ntick 2ms"           => "3: tick is given twice"
  "cores 1\ntask a run 1s\ntask a run 1s" => "3: there's already a task named a"
  "cores 1\ntask a count 4194304 run 1s\ntask b run 1s" => "3: there are more than 4194304 tasks"
}

fn line_refusal(line: Str) -> Text {
  refusal("cores 6\ncache L2 per 2 refill 1us\n{line}").trim_prefix("3: ")
}

test line_refusal {
  "cores 4"                        => "cores is given twice"
  "speed 4"                        => "expected cache, task, duration, tick, seed, wake or isolate, not speed"
  "tick"                           => "tick needs a value"
  "tick 0us"                       => "tick must be a time from 1us to 1000000s, such as 1.5ms, not 0us"
  "duration 1y"                    => "duration must be a time from 1us to 1000000s, such as 1.5ms, not 1y"
  "wake up"                        => "wake must be nearby or anywhere, not up"
  "isolate"                        => "isolate needs a value"
  "isolate 1,"                     => "expected cores from 0 to 5, such as 0-3,8, not 1,"
  "isolate 1 2"                    => "2 needs a value"
  "isolate 5-6"                    => "expected cores from 0 to 5, such as 0-3,8, not 5-6"
  "isolate 3-5,0-3"                => "isolate has to leave at least one core"
  "isolate 1 isolate 1"            => "isolate is given twice"
  "cache L3"                       => "a cache needs a name and a description"
  "cache L3 size 3"                => "expected per, cores or refill, not size"
  "cache L3 per 6"                 => "a cache needs a refill time"
  "cache L3 refill 1us"            => "a cache needs per or cores, to say who shares it"
  "cache L3 per 6 refill 1000000s" => "the refill times add up to over 1000000s"
  "cache L3 per 4 refill 1us"      => "6 cores don't divide into 4s"
  "cache L3 per 3 refill 1us"      => "L3 partly overlaps another cache, but caches must nest"
  "cache L2 cores 0-3 refill 1us"  => "a core has two caches named L2"
  "task a weight 0 run 1s"         => "weight must be a number from 1 to 262144, not 0"
  "task a count 1 count 2"         => "count is given twice"
  "task a nice 1"                  => "expected count, weight, cores, start, on, run or sleep, not nice"
  "task a cores 6 run 1s"          => "expected cores from 0 to 5, such as 0-3,8, not 6"
  "task a cores 1 on 0 run 1s"     => "a starts on core 0, which isn't one of its cores"
  "task a weight 1"                => "a task needs a run time"
  "task a run 2ms..1ms"            => "the range 2ms..1ms runs backward"
  "task a run 1ms run 1ms"         => "two runs need a sleep between them"
  "task a sleep 1ms run 1ms"       => "a sleep has to follow a run"
}

test "isolating every core is refused, even if each task starts on one" {
  last = each(0, 1, 63, 64, 8191)
  expect refusal("cores {last + 1}\ntask a on 0 run 1s\nisolate 0-{last}")
    == "3: isolate has to leave at least one core"
}

test "a task whose cores are all isolated is refused, unless it starts on one" {
  advice = "isolates all of this task's cores, so it needs on or another core"
  expect refusal("cores 4\nisolate 2-3\ntask a run 1s\n\ntask b cores 2 run 1s")
    == "5: line 2 {advice}"
  expect refusal("cores 99\ntask b cores 2,70 run 1s\nisolate 1-98") == "2: line 3 {advice}"
  expect refusal("cores 4\nisolate 2-3\ntask b cores 2-3 on 3 run 1s") == "accepted"
}

test "a task can't start on an isolated core that its line doesn't permit" {
  expect refusal("cores 4\nisolate 3\ntask a cores 0-1 on 3 run 1s")
    == "3: a starts on core 3, which isn't one of its cores"
}

test "a range with three dots or one is refused" {
  range = each("0us...5s", "100us...5ms", "0s.5ms")
  expect line_refusal("task a start {range} run 1ms")
    == "a range has two dots, as in 1ms..3ms, not {range}"
}

test "a range's times may have decimal points" {
  expect parse("cores 1\ntask a start .5ms..1.5ms run 1ms").workloads[0].start
    == Span { least: 500, most: 1500 }
}

// Every text of one to three of the marks that someone might put between two times.
fn separators() -> List<Text> {
  marks: List<Text> = [".", ",", "-", "+", ":", "=", "~"]
  twos = marks.flat_map(first => marks.map(second => first + second))
  marks + twos + twos.flat_map(two => marks.map(third => two + third))
}

test "two times are read as that range or are refused, whatever is between them" {
  separator = each(separators())
  times = [("0s", 0), ("100us", 100), ("1.5ms", 1500), ("5ms", 5000), ("1s500ms", 1_500_000)]
  for (first, least) in times {
    for (last, most) in times {
      scenario = parse("cores 1\ntask a start {first}{separator}{last} run 1ms") catch _ {
        expect separator != ".." or least > most
        continue
      }

      start = scenario.workloads[0].start
      expect (start.least, start.most) == (least, most)
    }
  }
}

test "damaged text is read or refused" (position: u16, byte: u8) {
  var text = copy sample.bytes
  text[Int(position) % text.size] = byte
  expect not refusal(text.utf8_lossy()).is_empty()
}
