# A wave grows as it comes into shallow water, and breaks at 0.78 times the depth:
#
#   surf = min(height * shoaling, 0.78 depth)
#
# A row is `height shoaling depth`, where a shoaling coefficient of 16384 means 1.

grid 2 2
input height west 0
input shoaling north 0
input depth east 1
output surf east 0
output breaks south 0

cell 0 0: scale west north
cell 1 1: scale east 12780
cell 0 1: min west south
cell 1 0: less east north
