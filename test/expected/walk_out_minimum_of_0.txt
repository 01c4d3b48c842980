band       weeks  weeks  fuel kg  fuel kg             over-  out of           out of
W/cm²       mean  worst     mean    worst  finished  heated    fuel  crashed    time
0.075:0.3    1.3    1.3     11.7     11.7      100%       0       0        0       0  recommended
0.15:0.4       -      -        -        -         0       0       0     100%       0  too risky

Recommended: keep each pass's peak heating from 0.075 to 0.3 W/cm².
That takes 1.3 weeks and 11.7 kg of fuel on average.
It failed in 0 of 1,000 campaigns, and 1% may fail.

How low to dip, in km, if the air is at its median:
apoapsis  no higher than  no lower than  fails below
    2900           108.8           99.1         94.3
    1645           107.9           98.2         93.4
     933           107.2           97.6         92.9
     529           106.8           97.4         92.8
     300           106.7          100.2        100.2
The failures were counted for a first pass at 110 km. Don't start lower without a new run.
