#!/bin/sh
# Writes the three scenarios that the program is tuned on into the current folder. Time them with
# the report sent to a file, and with --migrations for desktop.txt.
set -eu

cp "$(dirname "$0")/../examples/server.txt" server.txt

{
  grep -E '^(cores|cache|duration) ' server.txt
  awk 'function below(n) { state = state * 16807 % 2147483647; return state % n }
  BEGIN {
    state = 1
    for (container = 0; container < 2000; container++) {
      size = 8 + below(57)
      first = below(513 - size)
      printf "task c%d count 10 cores %d-%d", container, first, first + size - 1
      print " start 0us..100ms run 500us..3ms sleep 50ms..110ms"
    }
  }'
} > containers.txt

cat > desktop.txt <<END
cores 64
cache L2 per 2 refill 5us
cache L3 per 8 refill 100us
cache node per 32 refill 600us
duration 300s
task compile count 48 run 1ms..20ms sleep 1us..3ms
task db count 30 run 1us..1ms sleep 1us..2ms
task irq count 4 cores 0 run 50us sleep 500us
END
