# A build and a database on 64 cores, with interrupts that are pinned to core 0. Try --blame.
cores 64
cache L2 per 2 refill 5us
cache L3 per 8 refill 100us
cache node per 32 refill 600us
duration 1s

task make count 48 run 1ms..20ms sleep 100us..3ms
task db count 30 run 200us..1ms sleep 200us..2ms
task irq count 4 cores 0 run 50us sleep 500us
