a.csv: 1 step. A so far: 1 curve, 1 step, average onsets 300.0 °C
a.csv~: 1 step. A so far: 2 curves, 2 steps, average onsets 300.0 °C
b.csv: 0 steps. B so far: 1 curve, 0 steps
c.csv: 0 steps. C so far: 1 curve, 0 steps
d.csv: 0 steps. D so far: 1 curve, 0 steps
e.csv: rejected: line 3: an unquoted cell contains a quote

Steps
File    Material   Step  Onset °C  End °C  Mass lost  % lost
a.csv   A             1     300.0   320.0      4.000   40.00
a.csv   A         total                        4.000   40.00
a.csv~  A             1     300.0   320.0      4.000   40.00
a.csv~  A         total                        4.000   40.00
b.csv   B         total                         0.60    0.60
c.csv   C         total                        4.000   40.00
d.csv   D         total                        4.000   40.00

Materials
Material  Curves  Steps  Average onsets °C (curves in each)
A              2      2  300.0 (2)
B              1      0
C              1      0
D              1      0

Summary
Material  Group  Curves  Onset °C  Lowest  Highest  % lost  Least   Most
A             1       2     300.0   300.0    300.0   40.00  40.00  40.00
A         other       2                               0.00   0.00   0.00
B         other       1                               0.60   0.60   0.60
C         other       1                              40.00  40.00  40.00
D         other       1                              40.00  40.00  40.00

To check: none

Rejected
File   Reason
e.csv  line 3: an unquoted cell contains a quote
