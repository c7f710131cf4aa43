# A server with 512 hardware threads in four NUMA nodes, which are described as its widest caches.
cores 512
cache L2 per 2 refill 5us
cache L3 per 16 refill 100us
cache node per 128 refill 600us
duration 10s

task web count 100000 start 0us..1s run 100us..900us sleep 50ms..150ms
task db count 40 weight 4096 cores 0-15 run 2ms..9ms sleep 1ms..4ms
