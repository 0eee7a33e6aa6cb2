a.csv: 1 step. Resin so far: 1 curve, 1 step, average onsets 400.0 °C
b.csv: 1 step. Resin so far: 2 curves, 2 steps, average onsets 400.0 °C

Steps
File   Material   Step  Onset °C  End °C  Mass lost  % lost
a.csv  Resin         1     400.0   420.0      40.00   40.00
a.csv  Resin     total                        43.00   43.00
b.csv  Resin         1     400.0   420.0      40.00   40.00
b.csv  Resin     total                        43.00   43.00

Materials
Material  Curves  Steps  Average onsets °C (curves in each)
Resin          2      2  400.0 (2)

Summary
Material  Group  Curves  Onset °C  Lowest  Highest  % lost  Least   Most
Resin         1       2     400.0   400.0    400.0   40.00  40.00  40.00
Resin     other       2                               3.00   3.00   3.00

To check: none

Rejected: none
