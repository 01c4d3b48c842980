band       weeks  weeks  fuel kg  fuel kg             over-  out of           out of
W/cm²       mean  worst     mean    worst  finished  heated    fuel  crashed    time
0.075:0.3      -      -        -        -         0       0    100%        0       0  too risky
0.6:0.9        -      -        -        -         0    100%       0        0       0  too risky

No band is recommended: no campaign finished.
Other bands may do: try ones wider than 0.075:0.3, with -b.
