#!/bin/sh
# Runs the built program, $PROGRAM, on the most cores and tasks that it accepts, and on a busy
# machine of hundreds of cores. However many tasks there are, a search has to look at only a few.
set -eu

expect_line() {
  grep -qE -- "$1" out || { echo "expected '$1', but got: $(tail -n 25 out)"; exit 1; }
}

"$PROGRAM" > out <<END
cores 8192
cache L2 per 2 refill 20us
cache L3 per 64 refill 200us
duration 100ms
task crowd count 4194304 weight 262144 on 0 run forever
END
expect_line '^Simulated 4,194,304 tasks on 8,192 cores'
expect_line 'at most 32 in one'
expect_line '^idle +0\.000 '

"$PROGRAM" > out <<END
cores 512
cache L2 per 2 refill 5us
cache L3 per 16 refill 100us
cache node per 128 refill 600us
duration 2s
task web count 100000 cores 0-495 start 0us..1s run 100us..900us sleep 50ms..150ms
task db count 40 cores 496-511 run 2ms..9ms sleep 1ms..4ms
END
expect_line '^Simulated 100,040 tasks on 512 cores'
expect_line 'at most ([0-9]|[12][0-9]|3[0-3]) in one'
expect_line 'idled while db#[0-9]+ waited on core [0-9]+ \(pinned\)'
