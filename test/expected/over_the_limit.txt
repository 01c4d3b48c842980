band     weeks  weeks  fuel kg  fuel kg             over-  out of           out of
W/cm²     mean  worst     mean    worst  finished  heated    fuel  crashed    time
0.2:0.7  0.668  0.668     12.6     12.6      100%       0       0        0       0  recommended

Recommended: keep each pass's peak heating from 0.2 to 0.7 W/cm².
That takes 0.668 weeks and 12.6 kg of fuel on average.
It failed in 0 of 1,000 campaigns, and 1% may fail.
Careful: this band goes over the heating limit. No pass may be hotter than 0.6 W/cm².

How low to dip, in km, if the air is at its median:
apoapsis  no higher than  no lower than  fails below
    3250           102.1           94.5         94.5
    2004           101.3           93.7         93.7
    1236           100.7           93.1         93.1
     762           100.3           92.8         92.8
     470           100.1           92.9         92.9
The failures were counted for a first pass at 110 km. Don't start lower without a new run.
