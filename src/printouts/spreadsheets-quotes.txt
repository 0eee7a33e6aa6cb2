a.csv: 1 step. PVC pipe, 1/2" so far: 1 curve, 1 step, average onsets 300.0 °C
b.csv: 1 step. PVC pipe, 1/2" so far: 2 curves, 2 steps, average onsets 300.0 °C
c.csv: 1 step. Nylon 6,6 "dry" so far: 1 curve, 1 step, average onsets 300.0 °C
d.csv: 1 step. Nylon 6,6 "dry" so far: 2 curves, 2 steps, average onsets 300.0 °C
e.csv: 1 step. Tube,"5 mm so far: 1 curve, 1 step, average onsets 300.0 °C

Steps
File   Material          Step  Onset °C  End °C  Mass lost  % lost
a.csv  PVC pipe, 1/2"       1     300.0   320.0      4.000   40.00
a.csv  PVC pipe, 1/2"   total                        4.000   40.00
b.csv  PVC pipe, 1/2"       1     300.0   320.0      4.000   40.00
b.csv  PVC pipe, 1/2"   total                        4.000   40.00
c.csv  Nylon 6,6 "dry"      1     300.0   320.0      4.000   40.00
c.csv  Nylon 6,6 "dry"  total                        4.000   40.00
d.csv  Nylon 6,6 "dry"      1     300.0   320.0      4.000   40.00
d.csv  Nylon 6,6 "dry"  total                        4.000   40.00
e.csv  Tube,"5 mm           1     300.0   320.0      4.000   40.00
e.csv  Tube,"5 mm       total                        4.000   40.00

Materials
Material         Curves  Steps  Average onsets °C (curves in each)
Nylon 6,6 "dry"       2      2  300.0 (2)
PVC pipe, 1/2"        2      2  300.0 (2)
Tube,"5 mm            1      1  300.0 (1)

Summary
Material         Group  Curves  Onset °C  Lowest  Highest  % lost  Least   Most
Nylon 6,6 "dry"      1       2     300.0   300.0    300.0   40.00  40.00  40.00
Nylon 6,6 "dry"  other       2                               0.00   0.00   0.00
PVC pipe, 1/2"       1       2     300.0   300.0    300.0   40.00  40.00  40.00
PVC pipe, 1/2"   other       2                               0.00   0.00   0.00
Tube,"5 mm           1       1     300.0   300.0    300.0   40.00  40.00  40.00
Tube,"5 mm       other       1                               0.00   0.00   0.00

To check: none

Rejected: none
