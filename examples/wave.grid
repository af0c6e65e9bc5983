# One time step of the wave equation along a line, with (c dt / dx)^2 = 1/4:
#
#   next[i] = 2 now[i] - before[i] + (now[i-1] - 2 now[i] + now[i+1]) / 4
#
# Row i of the samples is `now[i] before[i]`. A point needs the one after it, so the delay is a row
# longer than the shortest route's 6 cycles. Row i of the results is then next[i]. The first and the
# last are invalid, since each lacks a neighbor.

grid 2 5 period 2
input now west 0
input before west 1
output next east 1 delay 8

# The top row takes two differences, and scales them. A cell that takes a difference keeps the old
# value in one phase, and subtracts it from the new one in the next.
cell 0 0: pass west;       hold
cell 0 1: pass west;       sub west self
cell 0 2: pass west;       hold
cell 0 3: pass west;       sub west self
cell 0 4: scale west 4096; hold

# The bottom row works out 2 now - before, and carries it along to meet them one row later.
cell 1 0: pass west;       hold
cell 1 1: sub 0 west;      mac north 2 self
cell 1 2: pass west;       hold
cell 1 3: pass west;       hold
cell 1 4: hold;            add north west
