a.csv: 1 step. Resin so far: 1 curve, 1 step, average onsets 300.0 °C
b.csv: 1 step. Resin so far: 2 curves, 2 steps, average onsets 300.0 °C
c.csv: 0 steps. Resin so far: 3 curves, 2 steps, average onsets 300.0 °C
d.csv: 0 steps. Resin so far: 4 curves, 2 steps, average onsets 300.0 °C

Steps
File   Material   Step  Onset °C  End °C  Mass lost  % lost
a.csv  Resin         1     300.0   320.0      4.000   40.00
a.csv  Resin     total                        4.000   40.00
b.csv  Resin         1     300.0   320.0      4.000   40.00
b.csv  Resin     total                        4.000   40.00
c.csv  Resin     total                       0.0000    0.00
d.csv  Resin     total                        0.000    0.00

Materials
Material  Curves  Steps  Average onsets °C (curves in each)
Resin          4      2  300.0 (2)

Summary
Material  Group  Curves  Onset °C  Lowest  Highest  % lost  Least   Most
Resin         1       2     300.0   300.0    300.0   40.00  40.00  40.00
Resin     other       4                               0.00   0.00   0.00

To check
File   Reason
d.csv  no step near 300.0 °C

Rejected: none
