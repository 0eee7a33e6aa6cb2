a.csv: 1 step. Gypsum so far: 1 curve, 1 step, average onsets 300.0 °C
b.csv: 1 step. Gypsum so far: 2 curves, 2 steps, average onsets 300.0 °C
c.csv: 1 step. Nylon 6,6 so far: 1 curve, 1 step, average onsets 300.0 °C
d.csv: 1 step. Nylon 6,6 so far: 2 curves, 2 steps, average onsets 300.0 °C
e.csv: rejected: no "# material: NAME" line above the data

Steps
File   Material    Step  Onset °C  End °C  Mass lost  % lost
a.csv  Gypsum         1     300.0   320.0      4.000   40.00
a.csv  Gypsum     total                        4.000   40.00
b.csv  Gypsum         1     300.0   320.0      4.000   40.00
b.csv  Gypsum     total                        4.000   40.00
c.csv  Nylon 6,6      1     300.0   320.0      4.000   40.00
c.csv  Nylon 6,6  total                        4.000   40.00
d.csv  Nylon 6,6      1     300.0   320.0      4.000   40.00
d.csv  Nylon 6,6  total                        4.000   40.00

Materials
Material   Curves  Steps  Average onsets °C (curves in each)
Gypsum          2      2  300.0 (2)
Nylon 6,6       2      2  300.0 (2)

Summary
Material   Group  Curves  Onset °C  Lowest  Highest  % lost  Least   Most
Gypsum         1       2     300.0   300.0    300.0   40.00  40.00  40.00
Gypsum     other       2                               0.00   0.00   0.00
Nylon 6,6      1       2     300.0   300.0    300.0   40.00  40.00  40.00
Nylon 6,6  other       2                               0.00   0.00   0.00

To check: none

Rejected
File   Reason
e.csv  no "# material: NAME" line above the data
