workers 2
delay 1
spacing 20

stage cut  words
stage loud upper

input hello world
input bye

kill worker 2 at 4
