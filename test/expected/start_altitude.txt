band       weeks  weeks  fuel kg  fuel kg             over-  out of           out of
W/cm²       mean  worst     mean    worst  finished  heated    fuel  crashed    time
0.075:0.6    1.3    1.3     11.6     11.6      100%       0       0        0       0  recommended

Recommended: keep each pass's peak heating from 0.075 to 0.6 W/cm².
That takes 1.3 weeks and 11.6 kg of fuel on average.
It failed in 0 of 1,000 campaigns, and 1% may fail.

How low to dip, in km, if the air is at its median:
apoapsis  no higher than  no lower than  fails below
    3000           108.8           94.3         94.3
    1887           108.1           93.6         93.6
    1187           107.5           93.1         93.1
     747           107.0           92.8         92.8
     470           106.7           92.9         92.9
The failures were counted for a first pass at 112.5 km. Don't start lower without a new run.
