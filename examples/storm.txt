# A bad network, a stage that sends two ways, and deaths of both kinds.
workers 4
delay 1..8
loss 20%
repeat 20%
spacing 3

stage cut    words -> short batch
stage short  drop e -> output
stage batch  join 3 wait 15
stage stamp  prefix "batch of "

input the quick brown fox
input jumps over
input the lazy dog

kill worker 2 at 12
kill tracker 1 at 40
kill worker 4 at 45
