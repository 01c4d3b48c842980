band       weeks  weeks  fuel kg  fuel kg             over-  out of           out of
W/cm²       mean  worst     mean    worst  finished  heated    fuel  crashed    time
0.03:0.06    1.2    1.2     11.1     11.1      100%       0       0        0       0  recommended
0.075:0.3    1.2    1.2     11.1     11.1      100%       0       0        0       0

Recommended: keep each pass's peak heating from 0.03 to 0.06 W/cm².
That takes 1.2 weeks and 11.1 kg of fuel on average.
It failed in 0 of 1,000 campaigns, and 1% may fail.
Careful: in the median air most passes miss this band, so its numbers aren't for flying inside it.

How low to dip, in km, if the air is at its median:
apoapsis  no higher than  no lower than  fails below
    3000           115.2          110.4         94.3
    1887           114.5          109.6         93.6
    1187           113.8          109.0         93.1
     747           113.4          108.6         92.8
     470           113.1          108.3         92.9
The failures were counted for a first pass at 106 km. Don't start lower without a new run.
