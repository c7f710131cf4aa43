// Which core a task takes when it starts or wakes.
import ../runs { crowded_wake_up, final_cores, migrations, two_dies }
import ../units { Core }

test "new tasks spread over the caches, within their permitted cores" {
  expect final_cores(two_dies + "task a count 4 run forever") == [0, 4, 2, 6]
  expect final_cores(two_dies + "task a count 4 cores 3,5 run forever") == [3, 5, 3, 5]
}

test "a new task takes an idle core even in a heavy group" {
  tasks =
    "task big on 0 weight 9000 run forever\ntask a cores 4 run forever\ntask b cores 1,4 run 1s"
  expect final_cores(two_dies + tasks) == [0, 4, 1]
}

fn wake_up_moves(text: Str) -> List<(Core, Size)> {
  migrations(text).filter(move => move.reason == :wake_up).map(move => (move.to, move.refill))
}

test "a waking task takes the nearest idle core that it's permitted" {
  expect wake_up_moves(crowded_wake_up(1)) == [(1, 1)]
  expect wake_up_moves(crowded_wake_up(2)) == [(2, 21)]
  expect wake_up_moves(crowded_wake_up(1, "cores 0,3")) == [(3, 21)]
  expect wake_up_moves(crowded_wake_up(4)).is_empty()
  expect wake_up_moves(crowded_wake_up(4) + "wake anywhere") == [(4, 321)]
}
