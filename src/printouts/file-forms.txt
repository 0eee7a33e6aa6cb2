a.csv: 1 step. Co so far: 1 curve, 1 step, average onsets 300.0 °C
b.txt: 1 step. CO so far: 1 curve, 1 step, average onsets 400.0 °C

Steps
File   Material   Step  Onset °C  End °C  Mass lost  % lost
a.csv  Co            1     300.0   320.0   0.005000   25.00
a.csv  Co        total                     0.005000   25.00
b.txt  CO            1     400.0   420.0       5000   25.00
b.txt  CO        total                         5000   25.00

Materials
Material  Curves  Steps  Average onsets °C (curves in each)
CO             1      1  400.0 (1)
Co             1      1  300.0 (1)

Summary
Material  Group  Curves  Onset °C  Lowest  Highest  % lost  Least   Most
CO            1       1     400.0   400.0    400.0   25.00  25.00  25.00
CO        other       1                               0.00   0.00   0.00
Co            1       1     300.0   300.0    300.0   25.00  25.00  25.00
Co        other       1                               0.00   0.00   0.00

To check: none

Rejected: none
