a.csv: rejected: line 2: the material is given twice
b.csv: rejected: no column named mass
c.csv: rejected: more than one column is named mass
d.csv: rejected: line 3: the temperature isn't a number from -273.15 to 1e6
e.csv: rejected: the first mass isn't above zero
f.csv: rejected: line 4: a row has a different number of cells than the header

Steps: none

Materials: none

Summary: none

To check: none

Rejected
File   Reason
a.csv  line 2: the material is given twice
b.csv  no column named mass
c.csv  more than one column is named mass
d.csv  line 3: the temperature isn't a number from -273.15 to 1e6
e.csv  the first mass isn't above zero
f.csv  line 4: a row has a different number of cells than the header
