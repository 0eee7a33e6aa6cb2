a.csv: 4 steps. Oxalate so far: 1 curve, 4 steps, average onsets 60.0, 160.0, 470.0, 725.0 °C
b.csv: 3 steps. Oxalate so far: 2 curves, 7 steps, average onsets 60.0, 160.0, 470.3, 725.0 °C
c.csv: 3 steps. Oxalate so far: 3 curves, 10 steps, average onsets 60.0, 160.7, 470.8, 725.7 °C
d.csv: 2 steps. Oxalate so far: 4 curves, 12 steps, average onsets 60.0, 160.7, 470.3, 726.5 °C

Steps
File   Material   Step  Onset °C  End °C  Mass lost  % lost
a.csv  Oxalate       1      60.0    70.0      0.200    2.00
a.csv  Oxalate       2     160.0   170.0      1.200   12.00
a.csv  Oxalate       3     470.0   480.0      1.900   19.00
a.csv  Oxalate       4     725.0   735.0      3.000   30.00
a.csv  Oxalate   total                        6.300   63.00
b.csv  Oxalate       1     160.0   170.0      1.230   12.30
b.csv  Oxalate       2     470.5   480.5      1.900   19.00
b.csv  Oxalate       3     725.0   735.0      3.000   30.00
b.csv  Oxalate   total                        6.130   61.30
c.csv  Oxalate       1     162.0   172.0      1.220   12.20
c.csv  Oxalate       2     472.0   482.0      1.900   19.00
c.csv  Oxalate       3     727.0   737.0      3.000   30.00
c.csv  Oxalate   total                        6.120   61.20
d.csv  Oxalate       1     468.5   478.5      2.000   20.00
d.csv  Oxalate       2     729.0   739.0      3.150   31.50
d.csv  Oxalate   total                        5.150   51.50

Materials
Material  Curves  Steps  Average onsets °C (curves in each)
Oxalate        4     12  60.0 (1), 160.7 (3), 470.3 (4), 726.5 (4)

Summary
Material  Group  Curves  Onset °C  Lowest  Highest  % lost  Least   Most
Oxalate       1       1      60.0    60.0     60.0    2.00   2.00   2.00
Oxalate       2       3     160.7   160.0    162.0   12.16  12.00  12.30
Oxalate       3       4     470.3   468.5    472.0   19.25  19.00  20.00
Oxalate       4       4     726.5   725.0    729.0   30.37  30.00  31.50
Oxalate   other       4                               0.00   0.00   0.00

To check
File   Reason
a.csv  extra step at 60.0 °C
d.csv  no step near 160.7 °C

Rejected: none
