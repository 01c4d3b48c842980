band       weeks  weeks  fuel kg  fuel kg   walk-out     lifetime             over-  out of           out of
W/cm²       mean  worst     mean    worst  mean days  worst hours  finished  heated    fuel  crashed    time
0.075:0.3    1.7    1.7     11.5     11.5        3.5         41.2      100%       0       0        0       0
0.15:0.4     1.1    1.1     12.5     12.5        4.3         41.1      100%       0       0        0       0  recommended

Recommended: keep each pass's peak heating from 0.15 to 0.4 W/cm².
That takes 1.1 weeks and 12.5 kg of fuel on average.
It failed in 0 of 1,000 campaigns, and 1% may fail.
Once the lifetime is under 48 hours, only raise the periapsis.

How low to dip, in km, if the air is at its median:
apoapsis  no higher than  no lower than  fails below
    2900           103.9           97.1         94.3
    1645           103.1           98.9         93.4  walk-out
     933               -          104.5         92.9  walk-out
     529               -          111.6         92.8  walk-out
     300               -          122.3        100.2  walk-out
The failures were counted for a first pass at 110 km. Don't start lower without a new run.
