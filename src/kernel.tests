import ./runs { simulated, stretches, two_dies, worked }

test "a task follows its pattern, and exits after a run that has no sleep" {
  expect worked("cores 1\ntask a run 1ms sleep 2ms run 3ms sleep 4ms") == [400_000]
  expect worked("cores 1\ntask a run 1ms sleep 2ms run 30ms") == [31_000]
  expect worked("cores 1\ntask a start 999ms run forever\ntask b start 2s run 1ms") == [1000, 0]
}

test "the seed decides the times that are drawn" {
  text = "cores 1\ntask a run 1ms..3ms sleep 1ms..3ms\nseed "
  expect worked(text + "1") == worked(text + "1")
  expect worked(text + "1") != worked(text + "2")
}

test "the longest times and the extreme weights fit" {
  run = simulated("""
    cores 2
    cache L1 per 1 refill 1000000s
    duration 1000000s
    tick 250000s
    task light on 0 weight 1 run forever
    task heavy on 0 weight 262144 start 1us run forever
    task late start 1000000s run 1us sleep 1000000s
    """)

  // The light task is hot at the first tick, and is pulled at the second, to stall for the rest.
  expect run.usage.map(usage => (usage.worked, usage.stalled))
    == [(1, 500_000_000_000), (999_999_999_999, 0), (0, 0)]
}

test "a machine may have no tasks" { expect stretches(two_dies).is_empty() }
