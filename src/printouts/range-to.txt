a.csv: 1 step. Rubber so far: 1 curve, 1 step, average onsets 300.0 °C
b.csv: 1 step. Rubber so far: 2 curves, 2 steps, average onsets 300.0 °C
c.csv: 1 step. Rubber so far: 3 curves, 3 steps, average onsets 300.0 °C

Steps
File   Material   Step  Onset °C  End °C  Mass lost  % lost
a.csv  Rubber        1     300.0   320.0      4.000   40.00
a.csv  Rubber    total                        4.000   40.00
b.csv  Rubber        1     300.0   320.0      4.000   40.00
b.csv  Rubber    total                        4.000   40.00
c.csv  Rubber        1     300.0   320.0      4.000   40.00
c.csv  Rubber    total                        4.000   40.00

Materials
Material  Curves  Steps  Average onsets °C (curves in each)
Rubber         3      3  300.0 (3)

Summary
Material  Group  Curves  Onset °C  Lowest  Highest  % lost  Least   Most
Rubber        1       3     300.0   300.0    300.0   40.00  40.00  40.00
Rubber    other       3                               0.00   0.00   0.00

To check: none

Rejected: none
