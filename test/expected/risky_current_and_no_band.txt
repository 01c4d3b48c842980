band     weeks  weeks  fuel kg  fuel kg             over-  out of           out of
W/cm²     mean  worst     mean    worst  finished  heated    fuel  crashed    time
0.6:0.9      -      -        -        -         0    100%       0        0       0  too risky
0.7:0.8      -      -        -        -         0    100%       0        0       0  too risky

The current band, 0.7:0.8, is too risky.
No band is recommended: no campaign finished.
Other bands may do: try ones cooler than 0.6:0.9, with -b.
