band       weeks  weeks  fuel kg  fuel kg   walk-out     lifetime             over-  out of           out of
W/cm²       mean  worst     mean    worst  mean days  worst hours  finished  heated    fuel  crashed    time
0.02:0.08  0.579  0.579     11.8     11.8        4.0         30.0      100%       0       0        0       0
0.075:0.3  0.330  0.330     11.8     11.8        2.2         29.5      100%       0       0        0       0  recommended

Recommended: keep each pass's peak heating from 0.075 to 0.3 W/cm².
That takes 0.330 weeks and 11.8 kg of fuel on average.
It failed in 0 of 1,000 campaigns, and 1% may fail.
Once the lifetime is under 36.5 hours, only raise the periapsis.

How low to dip, in km, if the air is at its median:
apoapsis  no higher than  no lower than  fails below
    1350           107.6           98.9         93.2  walk-out
     996           107.3          102.0         92.9  walk-out
     735           107.0          105.4         92.8  walk-out
     542               -          109.4         92.8  walk-out
     400               -          114.3         94.7  walk-out
The failures were counted for a first pass at 98 km. Don't start lower without a new run.
