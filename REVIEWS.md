# Reviews

## 2027-01-07, at 8ff4041

### What I tried
- About 74,000 generated scenarios, with uneven caches, up to 513 cores, `isolate`, extreme weights,
  and times from 1 us to a million seconds mixed in one run. A separate script checked each printed
  report: permitted cores, gaps, refills, lines against tables, blame against waiting, the length of
  sleeps, and `isolate` against lines edited by hand. None was wrong, and none panicked.
- Odd times, lists of cores and names, CR LF, a byte order mark, no tasks, a folder, a full disk, a
  slow reader, one CPU, and the report piped back in. README.md's examples give what it shows.
- The most tasks and cores, the longest duration, long patterns, and 500,000 sets of cores.

### Bugs
**1. An idle core passes over the same hot task for good, and the report never blames its caches.**

    cores 2
    cache L2 per 1 refill 1.5ms
    tick 1ms
    duration 10s
    task free weight 2048 on 0 run forever
    task pin cores 0 run forever

*The right answer:* `free` moves to core 1 within a few ticks. NOTES.md says that an idle core passes
over hot tasks "until the next tick", and this move costs 1.5 ms once. With `weight 1024` or
`refill 1ms`, it does move at 3.000, and the machine idles for 3 ms in all.

*What it did:* core 1 idles for all 10 s while two tasks that never sleep share core 0. It makes
3,333 searches, leaves `free` each time, and moves nothing. It's the same for 1,000 s, and with the
default tick and `refill 5ms`. The report gives 6,667 ms `pinned`, 3,333 ms `unnoticed` and 0 ms
`cache-hot`, and `--blame` agrees. Each stretch meets its definition, but nothing points to the
refill time, which is what keeps the core idle.

### For the owner to decide
1. **Isolating most of a group overloads the rest of it for good.** With `cores 32`,
   `cache L3 per 8 refill 100us`, `duration 10s`, `isolate 0-6` and `task w count 128 run forever`,
   core 7 keeps 18 tasks, and cores 8-31 have 4 or 5 each. Its tasks work for 556 ms each, and the
   others for 2,000 or 2,500. That follows from two agreed rules: isolated cores count in averages,
   and a heavier queue in a lighter group is missed. But it skews the experiment that `isolate` is for.
2. **Light tasks that start together hold up a heavy one.** On one core, 100 tasks of weight 1 with
   `start 5s run forever` keep one of weight 1,024 waiting for 400 ms on end. README.md gives this limit.
3. **`isolate 0` alone is refused in examples/build.txt,** since `irq` has `cores 0` and no `on`. That's
   the open question in NOTES.md. The message is clear.
4. **`sleep 5m` is five minutes,** so a dropped `s`, or a file cut short there, changes the answer with
   no warning. README.md doesn't list the units.
5. **A stretch takes longer to add up the more cores idle in it,** even with `--summary`. With
   `duration 100s` and `task w count 2 cores 0 run 50us sleep 10us..100us`, a run takes 0.2 s on 2
   cores, 1.2 s on 512 and 21 s on 8,192.
6. **Many task lines need more memory than the 1 GB that README.md gave for the largest scenario.** On
   8,192 cores, 4,194,304 lines take 3.1 GB, or 3.5 GB with `--blame`. 500,000 lines with their own
   wide ranges of cores take 2.7 GB, or 3.9 GB.
