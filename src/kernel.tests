import ./parser

fn simulated(text: Str) -> Kernel {
  var kernel = Kernel.new(parser.parse(text))
  while not kernel.is_finished() { kernel.step() }
  kernel
}

fn worked(text: Str) -> List<Int> { simulated(text).usage.map(usage => usage.worked) }

test "a task follows its pattern, and exits after a run that has no sleep" {
  expect worked("cores 1\ntask a run 1ms sleep 2ms run 3ms sleep 4ms") == [400_000]
  expect worked("cores 1\ntask a run 1ms sleep 2ms run 30ms") == [31_000]
  expect worked("cores 1\ntask a start 999ms run forever\ntask b start 2s run 1ms") == [1000, 0]
}

test "a core is shared by weight, and the rest of the time is spent waiting" {
  kernel = simulated("cores 1\ntask a weight 400 run forever\ntask b weight 100 run forever")
  expect kernel.usage.map(usage => (usage.worked, usage.waited, usage.longest_wait))
    == [(800_000, 200_000, 4000), (200_000, 800_000, 16_000)]
}

test "a task that sleeps a lot runs as soon as it wakes" {
  kernel = simulated("cores 1\ntask hog run forever\ntask keys start 10ms run 1ms sleep 9ms")
  expect kernel.usage[1].worked == 99_000 and kernel.usage[1].waited == 0
}

test "brief naps neither win nor lose a task its share" {
  shares = worked("cores 1\ntask hog run forever\ntask napper run 1ms sleep 1us")
  expect (shares[0] - shares[1]).abs() <= 8000
}

test "the seed decides the times that are drawn" {
  text = "cores 1\ntask a run 1ms..3ms sleep 1ms..3ms\nseed "
  expect worked(text + "1") == worked(text + "1")
  expect worked(text + "1") != worked(text + "2")
}
