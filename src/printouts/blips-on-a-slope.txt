a.csv: 1 step. Resin so far: 1 curve, 1 step, average onsets 300.0 °C
b.csv: 1 step. Resin so far: 2 curves, 2 steps, average onsets 300.0 °C
c.csv: 1 step. Resin so far: 3 curves, 3 steps, average onsets 300.0 °C

Steps
File   Material   Step  Onset °C  End °C  Mass lost  % lost
a.csv  Resin         1     300.0   320.0      40.00   40.00
a.csv  Resin     total                        54.10   54.10
b.csv  Resin         1     300.0   320.0      40.00   40.00
b.csv  Resin     total                        54.10   54.10
c.csv  Resin         1     300.0   320.0      40.00   40.00
c.csv  Resin     total                        54.10   54.10

Materials
Material  Curves  Steps  Average onsets °C (curves in each)
Resin          3      3  300.0 (3)

Summary
Material  Group  Curves  Onset °C  Lowest  Highest  % lost  Least   Most
Resin         1       3     300.0   300.0    300.0   40.00  40.00  40.00
Resin     other       3                              14.10  14.10  14.10

To check: none

Rejected: none
