# A step of the wave equation that keeps a periodic sea's total height. Each flux is rounded once,
# so what one point gains, the next one loses. The two outputs are the next step's inputs.

input now before
flux = scale(now[1] - now, 4096)
output next = 2*now - before + flux - flux[-1]
output previous = now
