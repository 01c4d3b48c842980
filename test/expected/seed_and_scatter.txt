band     weeks  weeks  fuel kg  fuel kg             over-  out of           out of
W/cm²     mean  worst     mean    worst  finished  heated    fuel  crashed    time
0.3:0.5  0.121  0.157     13.9     16.1    64.75%  28.85%       0    6.40%       0  too risky
0.2:0.4  0.133  0.179     13.5     15.9    91.25%   7.55%       0    1.20%       0  too risky

No band is recommended: each failed in more than the allowed 0.5% of its campaigns.
Other bands may do: try ones cooler than 0.2:0.4, with -b.
