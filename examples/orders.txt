# Orders are split into items, and each customer's items are packed in pairs.
workers 3
trackers 2

stage items split ", "
stage pack  join 2 by :
stage label upper

input ann:tea, bo:pie
input ann:jam
input bo:egg
input cy:fig, cy:nut

kill worker 3 at 17
