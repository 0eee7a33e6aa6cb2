# Reviews

## 2027-01-07, after `--from` and `--to`

One small bug. Below, points are temperature,mass, and each file has the usual two lines above them.

### Bug: a spreadsheet splits a material whose name has a quote mark after a comma
Put these two files in a folder, and run it with no options. The second is the first once it's been
read and saved as CSV, quoting only the cells that need it. (Python's `csv` did that here, since
there's no spreadsheet on hand. Padding commas make no difference.)

    a.csv                           b.csv
    # material: PVC pipe, 1/2"      # material: PVC pipe," 1/2"""
    temperature,mass                temperature,mass
    25,10                           25,10
    300,10                          300,10
    320,6                           320,6
    600,6                           600,6

**Right:** one material, `PVC pipe, 1/2"`, with 2 curves. NOTES.md's rule 8 says that a run saved
again by a spreadsheet gives the same answers.

**Seen:** two materials of 1 curve each, `PVC pipe, 1/2"` and `PVC pipe," 1/2"""`, with no warning
and exit code 0. `Nylon 6,6 "dry"` splits in the same way. `PVC 1/2" pipe, grey` doesn't.

### For the owner to decide
Each of these follows a written rule, but could hurt. Unless it says otherwise, the run counts, and
To check lists it only if it differs from its material's other runs.

1. **`--from` at a drying hold gives the wet basis.** 25,10 / 150,10 / 150,9 / 300,9 / 320,5.4 /
   600,5.4 with `--from 150` has a step of 35.99%, where the dry basis is 40%. The starting mass is
   the hold's first reading. Runs that share a method would all be wrong alike, so none is listed.
2. **A spike at a range's end is no longer left out.** 25,10 / 145,10 / 150,15 / 155,10 / 300,10 /
   320,6 / 600,6 has a step of 39.99%. With `--from 150` it's 26.66%, and the total is 60%. A low
   spike at `--to` goes into the total likewise.
3. **A gain that's too small to be listed can hide a step.** 25,100 / 100,101.9 / 400,101.9 /
   420,99.4 / 600,99.4 drops 2.5% at 400 °C, and has no step.
4. **A file that's cut off inside its last mass counts as whole.** 25,100 / 300,100 / 320,60 /
   595,60 / 600,6 (for 600,60) has a total of 94%.
5. **One wild last temperature hides every step.** 25,10 / 300,10 / 320,6 / 600,6 / 999999,6 has no
   step, and a total of 40%.
6. **A step that's cut soon after its peak is missed.** A clean 36% step from 330 to 370 °C, with
   `--to 355`, gives no step, and a total of 22.40%.
7. **Cooling after `--to` rejects the run,** with a reason. This is NOTES.md's open question.

Also, README.md says that average onsets "round half up", but -10.0 and -10.1 average -10.1. That
fits the owner's answer about halves below 0 °C, so only the wording is off.

### Tried, with nothing else found
- **Steps:** 3,000 made-up kinetic curves with noise, drift and coarse balances, with and without a
  range; 2,000 steps between sloping plateaus; losses that never peak; holds, gains and dropouts.
- **Range:** eight ranges on 200 runs, against cutting the rows out by hand, and odd option values.
- **Groups, and To check's reasons about steps:** 300 folders, against a separate model of the rules.
- **Files:** line endings, encodings, doubled and cut-off files, quotes, odd names, links, a named
  pipe, and output that's full, closed or sent into the folder.
- **Size:** 2 million readings, 500,000 comment lines, 1,000 noisy runs at a very low `--min-loss`,
  and 20,000 runs of extreme numbers. Nothing panicked, and the slowest took 21 seconds.
