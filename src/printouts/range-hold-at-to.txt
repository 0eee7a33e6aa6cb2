a.csv: 1 step. Clay so far: 1 curve, 1 step, average onsets 300.1 °C

Steps
File   Material   Step  Onset °C  End °C  Mass lost  % lost
a.csv  Clay          1     300.1   320.1      5.000   25.00
a.csv  Clay      total                        6.000   30.00

Materials
Material  Curves  Steps  Average onsets °C (curves in each)
Clay           1      1  300.1 (1)

Summary
Material  Group  Curves  Onset °C  Lowest  Highest  % lost  Least   Most
Clay          1       1     300.1   300.1    300.1   25.00  25.00  25.00
Clay      other       1                               5.00   5.00   5.00

To check: none

Rejected: none
