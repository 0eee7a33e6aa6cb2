a.csv: 1 step. M so far: 1 curve, 1 step, average onsets 300.0 °C
b.csv: 1 step. M so far: 2 curves, 2 steps, average onsets 300.0, 350.0 °C
c.csv: 1 step. M so far: 3 curves, 3 steps, average onsets 325.0 °C
d.csv: 1 step. M so far: 4 curves, 4 steps, average onsets 325.0, 375.5 °C

Steps
File   Material   Step  Onset °C  End °C  Mass lost  % lost
a.csv  M             1     300.0   310.0      4.000   40.00
a.csv  M         total                        4.000   40.00
b.csv  M             1     350.0   360.0      4.000   40.00
b.csv  M         total                        4.000   40.00
c.csv  M             1     325.0   335.0      4.000   40.00
c.csv  M         total                        4.000   40.00
d.csv  M             1     375.5   385.5      4.000   40.00
d.csv  M         total                        4.000   40.00

Materials
Material  Curves  Steps  Average onsets °C (curves in each)
M              4      4  325.0 (3), 375.5 (1)

Summary
Material  Group  Curves  Onset °C  Lowest  Highest  % lost  Least   Most
M             1       3     325.0   300.0    350.0   40.00  40.00  40.00
M             2       1     375.5   375.5    375.5   40.00  40.00  40.00
M         other       4                               0.00   0.00   0.00

To check
File   Reason
a.csv  step 1 starts at 300.0 °C, usually 325.0 °C
b.csv  step 1 starts at 350.0 °C, usually 325.0 °C
d.csv  no step near 325.0 °C
d.csv  extra step at 375.5 °C

Rejected: none
