# Four cores on two dies. The web workers wake up on their own die, even when it's full and the
# other has room. Try adding the line: wake anywhere
cores 4
cache L2 per 1 refill 20us
cache L3 per 2 refill 300us
duration 12ms

task web count 3 on 0 start 0us..1ms run 2ms sleep 1ms..2ms
task backup count 2 weight 256 cores 3 start 9ms run forever
