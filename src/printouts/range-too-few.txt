a.csv: 1 step. Resin so far: 1 curve, 1 step, average onsets 300.0 °C
b.csv: rejected: too few readings in the range
c.csv: rejected: too few readings in the range
d.csv: rejected: the temperature never rises

Steps
File   Material   Step  Onset °C  End °C  Mass lost  % lost
a.csv  Resin         1     300.0   320.0      4.000   40.00
a.csv  Resin     total                        4.000   40.00

Materials
Material  Curves  Steps  Average onsets °C (curves in each)
Resin          1      1  300.0 (1)

Summary
Material  Group  Curves  Onset °C  Lowest  Highest  % lost  Least   Most
Resin         1       1     300.0   300.0    300.0   40.00  40.00  40.00
Resin     other       1                               0.00   0.00   0.00

To check: none

Rejected
File   Reason
b.csv  too few readings in the range
c.csv  too few readings in the range
d.csv  the temperature never rises
