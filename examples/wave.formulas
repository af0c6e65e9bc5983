# The step of the wave equation that wave.grid lays out by hand. 4096 is 1/4 to `scale`.

input now before
curve = now[-1] - 2*now + now[1]
output next = 2*now - before + scale(curve, 4096)
