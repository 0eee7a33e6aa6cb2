# Reviews

These say what was so when they were written. The three bugs below have since been fixed, apart from
the second review's b.csv, whose fault lasts for two readings. The owner has decided the first
review's cases 1, 2 and 7. README.md and NOTES.md say what holds today.

## 2027-01-07, a second look

Two bugs, both in finding steps. The review below this one still stands, and its bug isn't fixed.
Points are temperature,mass, and each file has the usual two lines above them.

### Bug 1: a brief high reading on a plateau makes a false step, and can replace a real one
Run each of these in a folder of its own, with no options. In each, the fault is under 2%, so it's
no spike and isn't listed as a gain.

    a.csv  25,100 / 75,97 / 190,97 / 200,98.8 / 210,97 / 400,97 / 420,57 / 600,57
    b.csv  25,100 / 300,100 / 305,98 / 315,98 / 320,99.9 / 325,99.9 / 330,98 / 600,98
    c.csv  25,100 / 300,100 / 320,60 / 490,58.3 / 500,59.2 / 510,58.1 / 800,55.2

**Right:** each has just the one step that it has without its fault. NOTES.md says that "a brief
fault on a plateau makes no step, even if it isn't a spike".

**Seen,** each time with `To check: none` and exit code 0:

| File | The fault | Right | Seen |
|-|-|-|-|
| a.csv | 1.8% high at 200 °C, after drying | 39.99% at 400.0 °C | That, and 1.47% at 201.8 °C, though the mass is 97 on both sides |
| b.csv | 1.9% high at 320 and 325 °C | 1.99% at 299.0 °C | The real step is gone, and there's 1.78% at 324.4 °C |
| c.csv | 1% high at 500 °C, on a slope | 40.04% at 300.0 °C | 41.66% there, and 3.13% at 501.5 °C |

It happens with dense readings too, and with a range. In examples/oxalate-1.csv, change `350,10.874`
to `350,11.074`. With `--from 185` it then has a false step of 1.10% at 351.2 °C. A low fault on a
plateau made no step in any curve that I tried.

### Bug 2: raising `--min-loss` merges two large steps of a clean, dense curve
Join these corners with straight lines, and write a reading at every whole degree (576 rows).

    25,100 / 200,100 / 220,80 / 230,80 / 250,70 / 600,70

With no options, that has steps of 19.99% at 200.0 °C and 10.00% at 230.0 °C. Add `--min-loss 5`.

**Right:** the same two steps, since both lose more than 5%. NOTES.md says that "on a clean, dense
curve, raising `--min-loss` above 1 only drops the smaller steps".

**Seen:** one step of 29.99%, from 200.0 to 230.0 °C, with no warning. Curves of sudden drops merge
in the same way, even with four readings a degree. I only saw it with sharp corners and exactly flat
plateaus. It never happened in 1,800 curves with rounded steps, so it matters less than bug 1.

### For the owner to decide
Each of these follows a written rule, but could hurt, and none gives a warning of its own.

1. **A slow wobble turns a sloping plateau into steps.** Take 25,100 / 300,100 / 320,60 / 800,50.4
   at every whole degree, and add 0.1 × sin(2π × temperature / 100) to each mass. That wobble of
   0.1% makes four more steps of 1.99% each, from 411.8 °C up. Slowly wandering noise of 0.05% did
   the like in 57 of 60 runs. Noise that's independent from reading to reading never did.
2. **Ditto marks in an ignored column swallow readings.** Under `temperature,mass,note`, the rows
   `25,10,ok` / `300,10,"` / `320,6,"` / `600,6,ok` have no step, and a total of 40%. As CSV, the
   row for 320 °C is part of the note above it.
3. **A second name for a run counts it again.** With a link `latest.csv` to `a.csv`, or an editor's
   backup `a.csv~`, the run is in the tally, the averages and the medians twice.

### Tried, with nothing else found
- **Steps:** 2,100 drops at windows from 0 to 150 °C, against README.md's quarter of a window; 300
  runs that slow down in each step, some with temperatures in whole degrees; masses in units from
  a billion down to a millionth.
- **Options:** extreme and malformed `--window`, `--min-loss`, `--match` and `--jobs`.
- **Folders and files:** a folder reached through links and `..`, names that aren't UTF-8, a run
  inside another, a material line inside a quoted comment, every cell quoted, and a 3 GB stray file.
- **While it runs:** files replaced and removed, a reader that stalls for 100 seconds, a pause as
  long, signals, and very few open files allowed.
- **Size:** 50,000 runs of one material took 7 seconds.

## 2027-01-07, after `--from` and `--to`

One small bug. Below, points are temperature,mass, and each file has the usual two lines above them.

### Bug: a spreadsheet splits a material whose name has a quote mark after a comma
Put these two files in a folder, and run it with no options. The second is the first once it's been
read and saved as CSV, quoting only the cells that need it. (Python's `csv` did that here, since
there's no spreadsheet on hand. Padding commas make no difference.)

    a.csv                           b.csv
    # material: PVC pipe, 1/2"      # material: PVC pipe," 1/2"""
    temperature,mass                temperature,mass
    25,10                           25,10
    300,10                          300,10
    320,6                           320,6
    600,6                           600,6

**Right:** one material, `PVC pipe, 1/2"`, with 2 curves. NOTES.md's rule 8 says that a run saved
again by a spreadsheet gives the same answers.

**Seen:** two materials of 1 curve each, `PVC pipe, 1/2"` and `PVC pipe," 1/2"""`, with no warning
and exit code 0. `Nylon 6,6 "dry"` splits in the same way. `PVC 1/2" pipe, grey` doesn't.

### For the owner to decide
Each of these follows a written rule, but could hurt. Unless it says otherwise, the run counts, and
To check lists it only if it differs from its material's other runs.

1. **`--from` at a drying hold gives the wet basis.** 25,10 / 150,10 / 150,9 / 300,9 / 320,5.4 /
   600,5.4 with `--from 150` has a step of 35.99%, where the dry basis is 40%. The starting mass is
   the hold's first reading. Runs that share a method would all be wrong alike, so none is listed.
2. **A spike at a range's end is no longer left out.** 25,10 / 145,10 / 150,15 / 155,10 / 300,10 /
   320,6 / 600,6 has a step of 39.99%. With `--from 150` it's 26.66%, and the total is 60%. A low
   spike at `--to` goes into the total likewise.
3. **A gain that's too small to be listed can hide a step.** 25,100 / 100,101.9 / 400,101.9 /
   420,99.4 / 600,99.4 drops 2.5% at 400 °C, and has no step.
4. **A file that's cut off inside its last mass counts as whole.** 25,100 / 300,100 / 320,60 /
   595,60 / 600,6 (for 600,60) has a total of 94%.
5. **One wild last temperature hides every step.** 25,10 / 300,10 / 320,6 / 600,6 / 999999,6 has no
   step, and a total of 40%.
6. **A step that's cut soon after its peak is missed.** A clean 36% step from 330 to 370 °C, with
   `--to 355`, gives no step, and a total of 22.40%.
7. **Cooling after `--to` rejects the run,** with a reason. This is NOTES.md's open question.

Also, README.md says that average onsets "round half up", but -10.0 and -10.1 average -10.1. That
fits the owner's answer about halves below 0 °C, so only the wording is off.

### Tried, with nothing else found
- **Steps:** 3,000 made-up kinetic curves with noise, drift and coarse balances, with and without a
  range; 2,000 steps between sloping plateaus; losses that never peak; holds, gains and dropouts.
- **Range:** eight ranges on 200 runs, against cutting the rows out by hand, and odd option values.
- **Groups, and To check's reasons about steps:** 300 folders, against a separate model of the rules.
- **Files:** line endings, encodings, doubled and cut-off files, quotes, odd names, links, a named
  pipe, and output that's full, closed or sent into the folder.
- **Size:** 2 million readings, 500,000 comment lines, 1,000 noisy runs at a very low `--min-loss`,
  and 20,000 runs of extreme numbers. Nothing panicked, and the slowest took 21 seconds.
