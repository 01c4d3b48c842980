band     weeks  weeks  fuel kg  fuel kg   walk-out     lifetime             over-  out of           out of
W/cm²     mean  worst     mean    worst  mean days  worst hours  finished  heated    fuel  crashed    time
0.3:0.7  0.176  0.176     10.7     10.7      0.237         12.1      100%       0       0        0       0  recommended

Recommended: keep each pass's peak heating from 0.3 to 0.7 W/cm².
That takes 0.176 weeks and 10.7 kg of fuel on average.
It failed in 0 of 1,000 campaigns, and 1% may fail.
Careful: this band goes over the heating limit. No pass may be hotter than 0.6 W/cm².
Careful: in the median air most passes miss this band, so its numbers aren't for flying inside it.
Once the lifetime is under 24 hours, only raise the periapsis.

How low to dip, in km, if the air is at its median:
apoapsis  no higher than  no lower than  fails below
     900               -          100.4         92.9  walk-out
     765               -          102.2         92.8  walk-out
     650               -          104.2         92.8  walk-out
     553               -          106.4         92.8  walk-out
     470               -          108.8         92.9  walk-out
The failures were counted for a first pass at 106 km. Don't start lower without a new run.
