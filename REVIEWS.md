# Reviews

## 2027-01-07, at 8ff4041

### What I tried
- About 74,000 generated scenarios, with uneven caches, up to 513 cores, `isolate`, extreme weights,
  and times from 1 us to a million seconds mixed in one run. A separate script checked each printed
  report: permitted cores, gaps, refills, lines against tables, blame against waiting, the length of
  sleeps, and `isolate` against lines edited by hand. None was wrong, and none panicked.
- Odd times, lists of cores and names, CR LF, a byte order mark, no tasks, a folder, a full disk, a
  slow reader, one CPU, and the report piped back in. README.md's examples give what it shows.
- The most tasks and cores, the longest duration, long patterns, and 500,000 sets of cores.

### Bugs
**1. An idle core passes over the same hot task for good, and the report never blames its caches.**

    cores 2
    cache L2 per 1 refill 1.5ms
    tick 1ms
    duration 10s
    task free weight 2048 on 0 run forever
    task pin cores 0 run forever

*The right answer:* `free` moves to core 1 within a few ticks. NOTES.md says that an idle core passes
over hot tasks "until the next tick", and this move costs 1.5 ms once. With `weight 1024` or
`refill 1ms`, it does move at 3.000, and the machine idles for 3 ms in all.

*What it did:* core 1 idles for all 10 s while two tasks that never sleep share core 0. It makes
3,333 searches, leaves `free` each time, and moves nothing. It's the same for 1,000 s, and with the
default tick and `refill 5ms`. The report gives 6,667 ms `pinned`, 3,333 ms `unnoticed` and 0 ms
`cache-hot`, and `--blame` agrees. Each stretch meets its definition, but nothing points to the
refill time, which is what keeps the core idle.

### For the owner to decide
1. **Isolating most of a group overloads the rest of it for good.** With `cores 32`,
   `cache L3 per 8 refill 100us`, `duration 10s`, `isolate 0-6` and `task w count 128 run forever`,
   core 7 keeps 18 tasks, and cores 8-31 have 4 or 5 each. Its tasks work for 556 ms each, and the
   others for 2,000 or 2,500. That follows from two agreed rules: isolated cores count in averages,
   and a heavier queue in a lighter group is missed. But it skews the experiment that `isolate` is for.
2. **Light tasks that start together hold up a heavy one.** On one core, 100 tasks of weight 1 with
   `start 5s run forever` keep one of weight 1,024 waiting for 400 ms on end. README.md gives this limit.
3. **`isolate 0` alone is refused in examples/build.txt,** since `irq` has `cores 0` and no `on`. That's
   the open question in NOTES.md. The message is clear.
4. **`sleep 5m` is five minutes,** so a dropped `s`, or a file cut short there, changes the answer with
   no warning. README.md doesn't list the units.
5. **A stretch takes longer to add up the more cores idle in it,** even with `--summary`. With
   `duration 100s` and `task w count 2 cores 0 run 50us sleep 10us..100us`, a run takes 0.2 s on 2
   cores, 1.2 s on 512 and 21 s on 8,192.
6. **Many task lines need more memory than the 1 GB that README.md gave for the largest scenario.** On
   8,192 cores, 4,194,304 lines take 3.1 GB, or 3.5 GB with `--blame`. 500,000 lines with their own
   wide ranges of cores take 2.7 GB, or 3.9 GB.

## 2027-01-07, second review, at 6442f92

The review above mostly checked that reports add up. This one asked what each task gets.

### What I tried
- About 146,000 generated scenarios on 1 to 4 cores, searched for tasks that starve, wait too long or
  get less than their weight's share. None panicked. In the 4,000 with two tasks on one core, no task
  ended more than a tick short of its share.
- 3,000 on up to 300 cores, with caches of scattered cores, each written in five other ways: a line
  for each task, caches shuffled, caches on one line, a free private cache, and three times the
  duration. The moves and stretches were the same, up to the shorter run's end. 500 final loads
  matched the half-life's formula to 0.02% of the weight.
- SIGINT, SIGTERM, SIGHUP, stopping and continuing, a reader or writer that pauses for two minutes,
  non-blocking pipes, closed input and output, a limit on file size, 1 to 3 CPUs, and odd options.
- Twelve large shapes, with and without `--blame`, such as a day that's mostly idle, a task pinned to
  each of 8,192 cores, a million tasks started on one, and 511 nested caches. The slowest took 20 s.

### Bugs
I found no new kind of bug. But bug 1 above is wider than it looked, and a fix should cover this too.

**1, again. It needs no long refill or odd weight: a pinned interrupt is enough.**

    cores 2
    cache L2 per 1 refill 300us
    duration 100s
    task hog on 0 run forever
    task irq cores 0 start 1ms run 100us..250us sleep 200us..600us

*The right answer:* `hog` soon moves to core 1, which has nothing else to do, at a cost of 0.3 ms.
NOTES.md says that an idle core passes over hot tasks "until the next tick". With `refill 50us`, it
moves at its first chance, and waits for 0.9 ms in all.

*What it did:* core 1 idles for all 100 s. It makes 7,708 searches, leaves `hog` each time, and moves
nothing, while `hog` waits for 30,434 ms. The report calls 29,717 ms of that `unnoticed`, and only
718 ms `cache-hot`. Unlike in the first input, the refill is far shorter than a tick, and between
interrupts no task waits at all.

### For the owner to decide
Each of these follows the agreed rules, so I don't count it as a bug.

1. **A light task can be pulled back and forth for good, and do no work.** Here `job` moves 90,908
   times, stalls for 13,636 ms and works for 0.1 ms. Pinned to either core, it works for 9,091 ms. The
   others' sleeps are shorter than the refill, and each move starts the refill again. The report
   shows no idle time, and "Where it isn't fair" doesn't mention this.

       cores 2
       cache L2 per 1 refill 600us
       duration 100s
       task job weight 15 run forever
       task a cores 0 run 1ms sleep 100us
       task b cores 1 run 2ms sleep 200us

2. **A third task, however light, can cancel a heavy one's weight for the whole run.** Here `audio`
   waits for 5,494 ms and works for 2,253, and exactly the same at weight 4,096. Without `batch`, it
   never waits. README.md says that light tasks may spend a saved tick first, but reads as if that
   costs a few ticks once. It can recur at every wake-up, which spoils a study of priorities.

       cores 1
       duration 10s
       task build run 3ms sleep 200us
       task audio weight 262144 run 100us sleep 100us
       task batch weight 15 run forever

3. **Out-of-date loads can make a core with 200 tasks pull from one with 8.** At 1008.000, core 0 takes
   four hogs, and the report says that the gap went from 7,949 to 402. The herd has waited for 8 ms,
   but nearly all of it still has the load that it woke with. Brought up to date, core 0's load would
   be about 31,000 against 8,192, so these moves widen the gap.

       cores 2
       duration 1030ms
       task herd count 200 cores 0 run 1us sleep 1s run 50ms
       task hog count 8 on 1 start 1001ms run forever

4. **`seed` also decides the kernel's tries at random,** so it can change a scenario that has no
   ranges. README.md says only that it decides what's drawn from ranges.
5. **Of two caches with the same cores, the tables name only the one described first.** With
   `cache L3 per 2 refill 100us` above `cache L2 per 2 refill 5us`, there's `within L3` and no `within L2`.
