band       weeks  weeks  fuel kg  fuel kg   walk-out     lifetime             over-  out of           out of
W/cm²       mean  worst     mean    worst  mean days  worst hours  finished  heated    fuel  crashed    time
0.075:0.3  0.186  0.186     11.0     11.0        1.2         10.2      100%       0       0        0       0  recommended

Recommended: keep each pass's peak heating from 0.075 to 0.3 W/cm².
That takes 0.186 weeks and 11.0 kg of fuel on average.
It failed in 0 of 1,000 campaigns, and 1% may fail.
Once the lifetime is under 48 hours, only raise the periapsis.

How low to dip, in km, if the air is at its median:
apoapsis  no higher than  no lower than  fails below
     900           107.2          104.9         92.9  walk-out
     735               -          107.2         92.8  walk-out
     600               -          109.8         92.8  walk-out
     490               -          112.7         92.9  walk-out
     400               -          116.1         94.7  walk-out
The failures were counted for a first pass at 104 km. Don't start lower without a new run.
