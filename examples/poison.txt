spacing 10
retries 0

stage cut   words
stage once  unique by :
stage check fail bad

input 6:ok 7:bad
input 7:good
