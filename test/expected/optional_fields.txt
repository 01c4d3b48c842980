band       weeks  weeks  fuel kg  fuel kg             over-  out of           out of
W/cm²       mean  worst     mean    worst  finished  heated    fuel  crashed    time
0.075:0.3  0.921  0.921      5.6      5.6      100%       0       0        0       0  recommended

Recommended: keep each pass's peak heating from 0.075 to 0.3 W/cm².
That takes 0.921 weeks and 5.6 kg of fuel on average.
It failed in 0 of 1,000 campaigns, and 1% may fail.

How low to dip, in km, if the air is at its median:
apoapsis  no higher than  no lower than  fails below
    2000           108.2           98.5         93.7
    1370           107.6           98.0         93.2
     938           107.2           97.6         92.9
     642           106.9           97.4         92.7
     440           106.7           97.3         92.9
The failures were counted for a first pass at 110 km. Don't start lower without a new run.
