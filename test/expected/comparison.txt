band      weeks  weeks  fuel kg  fuel kg             over-  out of           out of
W/cm²      mean  worst     mean    worst  finished  heated    fuel  crashed    time
0.05:0.1  0.301  0.331     11.9     13.6      100%       0       0        0       0
0.1:0.2   0.171  0.190     12.1     13.1      100%       0       0        0       0  recommended
0.5:0.6   0.092  0.108     13.7     14.4    17.50%  70.00%       0   12.50%       0  too risky

Recommended: keep each pass's peak heating from 0.1 to 0.2 W/cm².
That takes 0.171 weeks and 12.1 kg of fuel on average.
It failed in 0 of 40 campaigns, and 10% may fail.

How low to dip, in km, if the air is at its median:
apoapsis  no higher than  no lower than  fails below
    1000           105.3          100.5         92.9
     819           105.1          100.3         92.8
     671           104.9          100.2         92.8
     549           104.8          100.1         92.8
     450           104.8          100.1         93.0
The failures were counted for a first pass at 110 km. Don't start lower without a new run.
