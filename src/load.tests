import ./units { max_time }

test "a sleeping task's load halves every 32.768 ms" {
  expect Demand.new().load(1024) == 1024 * 1024
  expect Demand.new().after_sleeping(0).load(1024) == 1024 * 1024
  expect Demand.new().after_sleeping(32_768).load(1024) == 512 * 1024
  expect Demand.new().after_sleeping(3 * 32_768).load(1024) == 128 * 1024
}

test "load stays between the least and the whole weight, however long a task sleeps or runs" {
  rested = Demand.new().after_sleeping(max_time)
  expect rested.load(max_weight) == 1
  expect rested.after_runnable(32_768).load(2) == 1024
  expect rested.after_runnable(max_time).load(max_weight) == max_weight * 1024
}

test "many tiny updates come to the same as one long one" {
  var demand = Demand.new()
  for _ in 0..32_768 { demand = demand.after_sleeping(1) }
  expect (demand.load(1) - 512).abs() <= 1
}

test "fixed point follows the exact curve" (history: List<(Bool, u16)>) {
  var demand = Demand.new(), exact = 1.0
  for (is_runnable, elapsed) in history {
    kept = (-F64(elapsed) * F64(2.0).ln() / 32_768.0).exp()
    exact = exact * kept + if is_runnable { 1.0 - kept } else { 0.0 }
    demand = if is_runnable {
      demand.after_runnable(elapsed)
    } else {
      demand.after_sleeping(elapsed)
    }

    expect (F64(demand.load(1000)) - exact * 1_024_000.0).abs() < 2.0
  }
}
