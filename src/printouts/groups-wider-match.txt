a.csv: 1 step. M so far: 1 curve, 1 step, average onsets 300.0 °C
b.csv: 1 step. M so far: 2 curves, 2 steps, average onsets 300.0, 350.0 °C
c.csv: 1 step. M so far: 3 curves, 3 steps, average onsets 325.0 °C
d.csv: 1 step. M so far: 4 curves, 4 steps, average onsets 337.6 °C
e.csv: 1 step. Nylon 6,6 so far: 1 curve, 1 step, average onsets 400.0 °C
f.csv: 1 step. Nylon 6,6 so far: 2 curves, 2 steps, average onsets 401.0 °C

Steps
File   Material    Step  Onset °C  End °C  Mass lost  % lost
a.csv  M              1     300.0   310.0      4.000   40.00
a.csv  M          total                        4.000   40.00
b.csv  M              1     350.0   360.0      4.000   40.00
b.csv  M          total                        4.000   40.00
c.csv  M              1     325.0   335.0      4.000   40.00
c.csv  M          total                        4.000   40.00
d.csv  M              1     375.5   385.5      4.000   40.00
d.csv  M          total                        4.000   40.00
e.csv  Nylon 6,6      1     400.0   410.0      9.000   90.00
e.csv  Nylon 6,6  total                        9.000   90.00
f.csv  Nylon 6,6      1     402.0   412.0      9.000   90.00
f.csv  Nylon 6,6  total                        9.000   90.00

Materials
Material   Curves  Steps  Average onsets °C (curves in each)
M               4      4  337.6 (4)
Nylon 6,6       2      2  401.0 (2)

Summary
Material   Group  Curves  Onset °C  Lowest  Highest  % lost  Least   Most
M              1       4     337.6   300.0    375.5   40.00  40.00  40.00
M          other       4                               0.00   0.00   0.00
Nylon 6,6      1       2     401.0   400.0    402.0   90.00  90.00  90.00
Nylon 6,6  other       2                               0.00   0.00   0.00

To check
File   Reason
a.csv  step 1 starts at 300.0 °C, usually 325.0 °C
b.csv  step 1 starts at 350.0 °C, usually 325.0 °C
d.csv  step 1 starts at 375.5 °C, usually 325.0 °C

Rejected: none
