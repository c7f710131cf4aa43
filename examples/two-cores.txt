cores 2
cache L2 per 1 refill 20us
duration 10ms
task web on 0 run forever
task backup on 0 start 1ms run forever
