band       weeks  weeks  fuel kg  fuel kg   walk-out     lifetime             over-  out of           out of
W/cm²       mean  worst     mean    worst  mean days  worst hours  finished  heated    fuel  crashed    time
0.075:0.3      -      -        -        -          -            -         0       0       0        0    100%  too risky
0.15:0.4       -      -        -        -          -            -         0       0       0        0    100%  too risky

No band is recommended: no campaign finished.
Other bands may do: try ones hotter than 0.075:0.3, with -b.
