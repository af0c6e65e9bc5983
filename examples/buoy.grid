# A buoy bobs after a push, and slowly settles. This needs feedback, and so start values:
#
#   heave[t] = 1.75 heave[t-1] - 0.875 heave[t-2] + push[t]

grid 2 2 period 2
input push north 1
output heave west 0

cell 0 0 start 0: scale self 28672;   add self east
cell 1 0:         scale north -14336; hold
cell 1 1 start 0: hold;               pass west
cell 0 1:         add north south;    hold
