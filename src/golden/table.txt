# The table for the tests that fix a seed's events. Between them, its channels take every path
# through the sampler: closed, never taken, at the threshold, and two to five daughters, with equal,
# unequal and zero masses.
particle A 5.3
particle B 1.9
particle C 0.28
particle d 0.14
particle e 0.000511
particle g 0

decay A 9   B B B
decay A 0.3 B C
decay A 0   g g
decay A 0.3 e B g
decay A 0.4 d C d B d
decay B 2   d d d
decay B 1   g C e g
decay C 1   d d
decay C 1   g g
