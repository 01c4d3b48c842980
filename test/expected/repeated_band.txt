band       weeks  weeks  fuel kg  fuel kg             over-  out of           out of
W/cm²       mean  worst     mean    worst  finished  heated    fuel  crashed    time
0.6:0.9        -      -        -        -         0    100%       0        0       0  too risky
0.075:0.3    1.4    1.4     11.3     11.3      100%       0       0        0       0  recommended
0.075:0.3    1.4    1.4     11.3     11.3      100%       0       0        0       0

Recommended: keep each pass's peak heating from 0.075 to 0.3 W/cm².
That takes 1.4 weeks and 11.3 kg of fuel on average.
It failed in 0 of 1,000 campaigns, and 100% may fail.

How low to dip, in km, if the air is at its median:
apoapsis  no higher than  no lower than  fails below
    3000           108.8           99.2         94.3
    1887           108.1           98.4         93.6
    1187           107.5           97.8         93.1
     747           107.0           97.5         92.8
     470           106.7           97.4         92.9
The failures were counted for a first pass at 110 km. Don't start lower without a new run.
