// What a scenario's lines mean for the run. The tests of how they're read are in src/parser.tests.
import server/scenarios
import ../main { expect_mistake }
import ../observer { Listing }
import ../parser
import ../report
import ../runs { simulated, stretches, two_dies, worked }
import ../simulation

test "a task follows its pattern, and exits after a run that has no sleep" {
  expect worked("cores 1\ntask a run 1ms sleep 2ms run 3ms sleep 4ms") == [400_000]
  expect worked("cores 1\ntask a run 1ms sleep 2ms run 30ms") == [31_000]
  expect worked("cores 1\ntask a start 999ms run forever\ntask b start 2s run 1ms") == [1000, 0]
}

test "a machine may have no tasks" { expect stretches(two_dies).is_empty() }

test "the longest times and the extreme weights fit" {
  run = simulated("""
    cores 2
    cache L1 per 1 refill 1000000s
    duration 1000000s
    tick 250000s
    task light on 0 weight 1 run forever
    task heavy on 0 weight 262144 start 1us run forever
    task late start 1000000s run 1us sleep 1000000s
    """)

  // The light task is hot at the first tick, and is pulled at the second, to stall for the rest.
  expect run.usage.map(usage => (usage.worked, usage.stalled))
    == [(1, 500_000_000_000), (999_999_999_999, 0), (0, 0)]
}

test "the seed decides the times that are drawn" {
  text = "cores 1\ntask a run 1ms..3ms sleep 1ms..3ms\nseed "
  expect worked(text + "1") == worked(text + "1")
  expect worked(text + "1") != worked(text + "2")
}

test "a cache named machine is refused" with scenarios {
  input = "cores 4\ncache machine per 2 refill 20us\ntask a count 6 run 1ms..3ms sleep 1ms..3ms\n"
  expect_mistake(input, "line 2: a cache can't be named machine, which stands for all the cores")
}

// The tables for a machine whose tasks move within each kind of cache, and across the whole of it.
fn tables_with_cache(name: Str) -> Text {
  scenario = parser.parse("""
    cores 8
    cache {name} per 2 refill 20us
    cache L3 per 4 refill 50us
    duration 50ms
    task a count 12 run 1ms..3ms sleep 1ms..3ms
    """)

  report.summary(scenario, simulation.run(scenario, Listing {}, _ => {}))
}

test "a cache is refused, or has a row to itself, whichever of the report's words it's named" {
  usual = tables_with_cache("L2")
  name = each(Set.of("{usual} Machine machines".words().map(word => "{word}")).keys())
  renamed = tables_with_cache(name) catch _ {
    expect name == "machine" or name == "L3"
    return
  }

  expect renamed.words().list() == usual.replace("L2", name).words().list()
}
