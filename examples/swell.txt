# A swell that's moving down the page, in millimeters: now, before. One sample is late, and one
# is missing.
0 0
0 20
100 230
400 580@20
700 640
400 230
100 x
0 0
0 0
