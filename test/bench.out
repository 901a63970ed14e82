part     register     effect       output (Hz)  exactly
crystal                           25000000.000  25000000
prediv   17           / 17         1470588.235  25000000/17
pll      347          x 347      510294117.647  8675000000/17
post     4            / 5        102058823.529  1735000000/17
console  M=27 N=1495  x 27/1495    1843202.833  9369000000/5083
bootrom  M=27 N=2300  x 27/2300    1198081.841  468450000/391
midi     M=17 N=3470  x 17/3470     500000.000  500000
sensor   M=3 N=3674   x 3/3674       83336.002  2602500000/31229

port     wanted        rate  exactly          error (ppm)  tolerance  verdict
console  115200  115200.177  585562500/5083     +1.536987         50  ok
bootrom   74880   74880.115  29278125/391       +1.536987         50  ok
midi      31250   31250.000  31250               0.000000      10000  ok
sensor    10417   10417.000  325312500/31229    +0.021518        100  ok

The worst error is 1.536987 ppm, the smallest from 48,127 shared settings.
Every port is within its tolerance.
