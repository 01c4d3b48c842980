band      weeks  weeks  fuel kg  fuel kg   walk-out     lifetime             over-  out of           out of
W/cm²      mean  worst     mean    worst  mean days  worst hours  finished  heated    fuel  crashed    time
0.15:0.4  0.643  0.643     11.8     11.8      0.000         14.2      100%       0       0        0       0  recommended

Recommended: keep each pass's peak heating from 0.15 to 0.4 W/cm².
That takes 0.643 weeks and 11.8 kg of fuel on average.
It failed in 0 of 1,000 campaigns, and 1% may fail.
Once the lifetime is under 2 hours, only raise the periapsis.

How low to dip, in km, if the air is at its median:
apoapsis  no higher than  no lower than  fails below
    2900           103.9           97.1         94.3
    2068           103.4           96.6         93.7
    1475           102.9           96.1         93.3
    1052           102.5           95.7         93.0
     750           102.2           95.5         92.8
The failures were counted for a first pass at 110 km. Don't start lower without a new run.
