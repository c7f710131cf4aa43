#!/bin/sh
# Runs the built program, $PROGRAM, on the most cores and tasks that it accepts, and on a busy
# machine of hundreds of cores. However many tasks there are, a search has to look at only a few.
set -eu

expect_line() {
  grep -qE -- "$1" out || { echo "expected '$1', but got: $(tail -n 25 out)"; exit 1; }
}

# The report with --blame has to begin with the one without it, and account for all its waiting.
run_with_blame() {
  "$PROGRAM" in > without
  "$PROGRAM" --blame --top 4194304 in > out
  head -c "$(wc -c < without)" out | cmp - without
  awk '
    /^(Task|Waits by task|Waits by queue|Longest waits) / { table = $1 == "Waits" ? $3 : $1; next }
    NF == 0 { table = "" }
    { gsub(/\./, "") }
    table == "Task" { waited[$1] = $5; longest[$1] = $6; if ($5 > 0) expected += 2 }
    table != "" && $1 == "in" { $1 = $1; in_all[table] = $0; next }
    table == "task" { rows++; if ($2 != waited[$1]) wrong = $0 }
    table == "Longest" { rows++; sub(/#.*/, "", $1); if ($4 != longest[$1]) wrong = $0 }
    END {
      if (rows == 0 || rows != expected) wrong = rows " rows"
      if (in_all["task"] == "" || in_all["task"] != in_all["queue"]) wrong = in_all["queue"]
      if (wrong != "") { print "the tables disagree: " wrong; exit 1 }
    }' out
}

cat > in <<END
cores 8192
cache L2 per 2 refill 20us
cache L3 per 64 refill 200us
duration 100ms
task crowd count 4194304 weight 262144 on 0 run forever
END
run_with_blame
expect_line '^Simulated 4,194,304 tasks on 8,192 cores'
expect_line 'at most 32 in one'
expect_line '^idle +0\.000 '

# The greatest load, on one core, is compared with the average of the largest group.
cat > in <<END
cores 8192
cache L3 cores 1-8191 refill 200us
duration 1ms
task crowd count 4194304 weight 262144 on 0 run forever
END
"$PROGRAM" --summary in > out
expect_line '^idle +0\.000 '

# Half of the first machine is isolated, and has a task line for each core. The report has to be the one
# for the lines as they'd be edited by hand.
write_halves() {
  awk -v by_hand="$1" 'BEGIN {
    print "cores 8192\ncache L2 per 2 refill 20us\ncache L3 per 64 refill 200us\nduration 20ms"
    print "task crowd count 4186112 on 1 run forever" (by_hand ? " cores 1-4096" : "")
    for (core = 4097; core <= 8192; core++) {
      own = core % 8192
      print "task rt" own " count 2 on " own " run 1ms sleep 3ms" (by_hand ? " cores " own : "")
    }
    if (!by_hand) print "isolate 0,4097-8191"
  }'
}
write_halves 0 | "$PROGRAM" --migrations --cores --blame > out
write_halves 1 | "$PROGRAM" --migrations --cores --blame | cmp - out
expect_line '^Simulated 4,194,304 tasks on 8,192 cores'
expect_line '^rt8191 +2 +10\.000 +0\.000 +1\.000 +1\.000 +0$'

# The most waiting that there can be: nearly every task waits for a million seconds.
cat > in <<END
cores 2
duration 1000000s
tick 100000s
task crowd count 4194303 cores 0 run forever
task blink cores 1 run 3000s sleep 1000s
END
run_with_blame
expect_line '^core 0 +4194302000000000\.000 +3145726500000000\.000 +1048575500000000\.000 '

cat > in <<END
cores 512
cache L2 per 2 refill 5us
cache L3 per 16 refill 100us
cache node per 128 refill 600us
duration 2s
task web count 100000 cores 0-495 start 0us..1s run 100us..900us sleep 50ms..150ms
task db count 40 cores 496-511 run 2ms..9ms sleep 1ms..4ms
END
run_with_blame
expect_line '^Simulated 100,040 tasks on 512 cores'
expect_line 'at most ([0-9]|[12][0-9]|3[0-3]) in one'
expect_line 'idled while db#[0-9]+ waited on core [0-9]+ \(pinned\)'

# Thousands of cores leave one hot task. The 32,000 other tasks each have their own set of cores, and
# none can keep the stretch cache-hot: half aren't permitted there, and half come later.
awk 'BEGIN {
  print "cores 8192\ncache L2 per 1 refill 1ms\nduration 4ms"
  print "task brief count 8176 cores 16-8191 run 1.1ms"
  print "task old cores 0,16-8191 on 0 run forever\ntask short cores 0 start 1ms run 0.3ms"
  for (set = 0; set < 16000; set++) {
    cores = 1
    for (bit = 0; bit < 14; bit++) if (int(set / 2 ^ bit) % 2) cores = cores "," (bit + 2)
    print "task stuck" set " cores " cores " run forever"
    print "task later" set " cores " cores ",16-8191 on 1 start 1.2ms run forever"
  }
}' > in
run_with_blame
expect_line '^1\.100 to 1\.300: cores 16-8191 idled while old waited on core 0 \(cache-hot\)'
expect_line '^1\.300 to 4\.000: cores 16-8191 idled while later[0-9]+ waited on core 1 \(unnoticed\)'

# One core goes idle and busy three million times, beside 16,000 hot tasks that are all permitted on
# it and each have their own set of cores. Visiting them all each time would take several minutes.
awk 'BEGIN {
  print "cores 16\ncache L2 per 1 refill 100s\nduration 60s\ntick 100s"
  for (core = 1; core < 15; core++) print "task hog" core " cores " core " run forever"
  print "task first cores 15 run 40ms\ntask blink cores 15 start 40ms run 30us sleep 10us"
  for (set = 0; set < 16000; set++) {
    cores = "0,15"
    for (bit = 0; bit < 14; bit++) if (int(set / 2 ^ bit) % 2) cores = cores "," (bit + 1)
    print "task own" set " cores " cores " on 0 run 1us sleep 20ms run forever"
  }
}' > in
timeout 60 "$PROGRAM" --summary --blame in > out
expect_line '^own0 +59979\.998 +44989\.998 +0\.000 +14990\.000 +0\.000$'
