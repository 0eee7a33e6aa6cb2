# Parallel Mass Step Finder

This program is for labs that do thermogravimetric analysis (TGA), in which a sample is weighed as
it's heated. You give it a folder of runs, and it finds the *steps* in each, which are the places
where the sample quickly loses mass. It gives each step's onset, its end and the mass that it lost.
Then it sums up the steps of each material, and lists the runs that look odd, so that you needn't
open every curve.

## Running it

Each file in the folder is one run. It names its material, and then has a row for each reading, with
the temperature in °C and the mass in any unit:

    # material: Gypsum
    temperature,mass
    25,20.2
    30,20.198

From the top of this project, build the program, and run it on the four runs in `examples`:

    stet build
    tmp/main examples --jobs 1

The second command prints this:

    gypsum-1.csv: 1 step. Gypsum so far: 1 curve, 1 step, average onsets 115.5 °C
    gypsum-2.csv: rejected: temperature decreases at index 17 (line 20)
    oxalate-1.csv: 3 steps. Calcium oxalate so far: 1 curve, 3 steps, average onsets 153.7, 465.4, 716.8 °C
    oxalate-2.csv: 3 steps. Calcium oxalate so far: 2 curves, 6 steps, average onsets 155.7, 467.0, 720.8 °C

    Steps
    File           Material          Step  Onset °C  End °C  Mass lost  % lost
    gypsum-1.csv   Gypsum               1     115.5   154.3      4.222   20.90
    gypsum-1.csv   Gypsum           total                        4.223   20.90
    oxalate-1.csv  Calcium oxalate      1     153.7   195.3      1.524   12.29
    oxalate-1.csv  Calcium oxalate      2     465.4   504.3      2.380   19.19
    oxalate-1.csv  Calcium oxalate      3     716.8   785.2      3.729   30.07
    oxalate-1.csv  Calcium oxalate  total                        7.637   61.58
    oxalate-2.csv  Calcium oxalate      1     157.7   199.3      1.856   12.29
    oxalate-2.csv  Calcium oxalate      2     468.5   507.3      2.897   19.18
    oxalate-2.csv  Calcium oxalate      3     724.7   793.2      4.540   30.07
    oxalate-2.csv  Calcium oxalate  total                        9.300   61.59

    Materials
    Material         Curves  Steps  Average onsets °C (curves in each)
    Calcium oxalate       2      6  155.7 (2), 467.0 (2), 720.8 (2)
    Gypsum                1      1  115.5 (1)

    Summary
    Material         Group  Curves  Onset °C  Lowest  Highest  % lost  Least   Most
    Calcium oxalate      1       2     155.7   153.7    157.7   12.29  12.29  12.29
    Calcium oxalate      2       2     467.0   465.4    468.5   19.18  19.18  19.19
    Calcium oxalate      3       2     720.8   716.8    724.7   30.07  30.07  30.07
    Calcium oxalate  other       2                               0.04   0.03   0.05
    Gypsum               1       1     115.5   115.5    115.5   20.90  20.90  20.90
    Gypsum           other       1                               0.00   0.00   0.00

    To check: none

    Rejected
    File          Reason
    gypsum-2.csv  temperature decreases at index 17 (line 20)

Each run gets a line as it finishes, with its material's tally so far, and then come the tables.
Here one run is rejected because its temperature falls, so the exit code is 1.

For your own runs, leave out `--jobs 1`, and they'll be shared among all cores. The runs' lines then
come in the order that they finish, but the tables are the same.

| Option | Default | What it does |
|-|-|-|
| `--from DEGREES` | the run's start | Measures only the readings at this many °C or above. |
| `--to DEGREES` | the run's end | Measures only the readings at this many °C or below. |
| `--window DEGREES` | 10 | Smooths over this many °C. Raise it for noisy runs. |
| `--min-loss PERCENT` | 1 | Ignores steps that lose less of the starting mass. Raise it if noise shows up as steps. |
| `--match DEGREES` | 25 | Starts a new group where neighboring onsets are more than this many °C apart. |
| `-j`, `--jobs N` | all | Uses at most N cores. |

It exits with 0 if every run was counted, 1 if any was rejected, 2 if it couldn't start, and 3 if
its output couldn't be written. A closed pipe, as with `| head`, ends it quietly with 141. It only
reads the folder that it's given, and changes no file. Read the
[known limits](#known-limits) before you rely on its numbers.

## What's proved

These hold for every input. A *spike* or a *blip* is a single wrong reading, as
[Bad readings](#bad-readings) explains.

- **Steps.** The steps found in a curve are in order of temperature, never overlap, and lie within
  the run's temperatures. Each loses at least `--min-loss` of the starting mass, and together they
  lose no more than the curve's total loss.
- **Raising the minimum.** On a curve that the program judges clean and dense, a `--min-loss` above
  1 gives just the default's steps that lose at least that much.
- **Cooling.** Readings whose temperature falls are rejected with the index of the first fall, even
  if that's at a spike or outside the range. Readings that never cool make a curve, as long as those
  in the range heat up and start with some mass.
- **Range.** No step starts before `--from` or ends after `--to`, before it's rounded for printing.
  Until its spikes are left out, a run's curve has just its readings in the range, ends included. Of
  a hold at `--from`, it has only the last reading. By default it has all of the readings.
- **Spikes.** Leaving out a curve's spikes keeps all the rest of its readings, in order. It never
  changes the first reading, the last or the total loss, and a curve whose mass never rises keeps
  them all.
- **Blips.** Passing over a curve's blips never changes its first reading, its last or its total
  loss.
- **Tallies.** A material's tally counts just the curves that were added for it, each one whole,
  with all its steps and their onsets. Only the runs add to the tallies, and the final ones are read
  after every run is done.
- **Groups.** Every counted step is in exactly one group of its own material. A curve's steps fall
  into groups in their own order, so no group has two of them. A group's count is the number of its
  steps, and its average is the mean of their printed onsets, to the nearest tenth.
- **Curves to check.** A curve's gain is its largest rise from one reading to a later one. A gain of
  over 2.00% is always a reason to check it, and a curve is never said to lack a step at a
  temperature outside its run.
- **Every run counts once.** In whatever order the tasks run, each run is either added once, under
  the material and with the steps that are listed for it, or rejected with a reason and not added.
- **Order doesn't matter.** Given the same result for each run, the final tables are the same in
  whatever order the runs finish.

Each rule is proved of the part of the program that does that job. The proofs rely on Stet's lock to
keep the tallies, and to make each addition one step. They say nothing about what happens if the
program panics. Overflow and indexes that the compiler couldn't prove safe are checked at run time,
and would stop the program.

## What's only tested

- **Finding the real steps.** It's only tested that the steps found are the real ones, and that
  their numbers are accurate. They're compared with made-up curves whose answers are known, but not
  with an instrument's. Those have symmetric and lopsided steps, noise, drift, sloping plateaus,
  brief and gradual buoyancy, bad readings, coarse balances, steps that are near an end or cut off,
  and windows from 0 to 150 °C.
- **Judging readings.** It's only tested which readings count as spikes or blips, and which curves
  count as clean and dense.
- **Reading files.** Listing the folder's runs, reading their rows and numbering their lines are
  only tested. So is the rule that a run reads the same once a spreadsheet has saved it. That's
  tried on generated files with padding and quotes, but not with a real spreadsheet.
- **Rejecting runs.** It's only tested that a good run is never rejected, and that a run is rejected
  for a bad first or last reading, for a spike on an end of the range, or for a fault in its file.
- **The rest of the range.** It's only tested that a range gives the same answers as cutting out the
  other rows by hand would.
- **The tables.** Where the groups are cut, and so what `--match` does, is only tested. So are the
  Summary's losses and ranges, turning a gain into a percentage, and the other reasons to check a
  curve. The final tables are compared with a plain model's, on generated folders and curves.
- **The command.** What's printed, its rounding, the options and the exit codes are only tested.
- **Sharing the work.** It's only tested that the runs are shared among as many cores as `--jobs`
  allows, and that each printed tally has whole curves and is newer than the last. That's simulated
  with stalled files, many orders and disk faults, and run on real cores with a thousand runs, and
  with five thousand of one material.
- **Joining the parts.** That each part is handed the right data is mostly only tested. For example,
  it's only tested that all of a file's rows are checked for cooling, that steps are found once the
  spikes are left out, and that what's tallied and put in the tables for a run is what was measured
  in its own file.

`stet prove` checks the proofs, and `stet test --scripts` runs the tests.

## A run's file

A run is CSV, in UTF-8. Hidden files and subfolders are skipped. Columns other than `temperature`
and `mass` are ignored, and so are other `#` lines above the headings.

A spreadsheet may save the file again. Commas and spaces are dropped from the end of the material's
name, and a line of only commas is a blank line, anywhere. Above the headings, a quoted first cell
that begins with `#` is a comment, and takes in the cells after it, joined by commas. So both
`"# material: Nylon 6,6",` and `"# material: Nylon 6",6` name Nylon 6,6.

In a comment that starts with `#`, a later cell that's properly quoted on that line is read as CSV
reads it, so `# material: PVC pipe," 1/2"""` names `PVC pipe, 1/2"`. Any other quote mark is just
part of the comment, as in `# material: Tube,"5 mm`. Otherwise names have to match exactly.

## Measuring a range

`--from 150` gives losses on a dry basis, and `--to 525` lets long runs be compared with short ones.
Either works alone. Each is a number from -273.15 to a million, and `--from` has to be below `--to`.

Each run is then measured as if it had only its readings in that range, both ends included. Nothing
is interpolated. The first of them gives the starting mass, and the total is the first less the
last. Steps, spikes, gains, a bad first or last reading, and whether the run spans a group, are all
judged from those readings. The others aren't counted as "left out". They're only used to tell
whether an end of the range is a spike, as "Bad readings" says.

Where several readings are at exactly `--from`, as in a drying hold, the range starts at the last of
them. A hold at `--to` counts whole, and without `--from` so does one that starts the run.

A run that heats, but has fewer than two different temperatures in the range, is rejected with
`too few readings in the range`. A bad row or a fall in temperature rejects its run wherever it is,
and indexes and line numbers are still the file's.

## Bad readings

A *spike* is a reading that's more than 2% of the starting mass above both its neighbors in the
file, or more than 2% below both, with each neighbor at most 10 °C away. Spikes are left out when
finding steps, and the run's line says so: `a.csv: 1 step, 2 readings left out. …`. A spike's
temperature is still checked, and it keeps its index.

A *blip* is one reading on a plateau, flat or sloping, that's 0.5% to 2% of the starting mass too
high or low, and well clear of the noise, with each neighbor at most 10 °C away. It's passed over
when finding steps, so the run has the steps that it has without that reading. It isn't counted as
"left out", and totals and gains are from the readings as they stand. The first and last
readings that are measured are never passed over.

Once spikes are left out, a run is rejected if its first reading is more than 2% lighter than the
next, or its last is more than 2% heavier than the one before, where the two are at most 10 °C
apart.

It's also rejected if its range's first reading is a high spike, or its last is a low one, judged by
the two neighbors in the file. The 2% is of the range's first reading as it stands. The reasons are
`the first reading is too heavy` and `the last reading is too light`, each with its line. A file's
own first and last readings are never spikes.

## How steps are measured

A step is a peak in the smoothed rate of loss that stands out from the curve's noise. Its onset and
end are extrapolated: they're where the tangent at the steepest point crosses the mass before the
step, and the mass after it. Its loss is the difference between those two masses. A curve's `total`
is its first mass less its last, so it also has any drift, and any loss that made no peak. If the
curve also gains mass, a step's loss is cut to what fits in that total.

A step ends at its own plateaus, even sloping ones, and a slow loss beyond them is only in the
total. The rule is that a tail dies away, and a plateau doesn't. It's judged by the step's *span*,
which is its width at half its fastest rate, or 60 °C if that's more. A loss beside a step is a
plateau from where it's down to a fifth of the step's fastest rate over 20 °C, and stops halving
with each span. It has to keep that up for three spans, or for one if it runs into the next step or
the end of the run.

On a clean, dense curve, raising `--min-loss` above 1 only drops the smaller steps, however sharp
the corners are. *Dense* means at least 40 readings, at most 5 °C apart on average. *Clean* means
that the noise has a standard deviation under about 0.06% of the starting mass, and that the
balance's ticks are at most 0.1%.

## Groups, and curves to check

These work from onsets and percentages as the Steps table prints them. Average onsets round to
tenths, with a half away from zero, and percentages down to hundredths. The median of an even count
is the lower middle value.

A material's steps are sorted by onset, then by step number, and those that tie on both stay
together. The list is cut wherever neighboring onsets are more than `--match` apart. While a piece
has two steps of one curve, it's cut where the most curves have steps of that piece on both sides.
On a tie, that's at the widest gap, and then the coolest. The pieces are the material's *groups*,
coolest first, and the average onsets are theirs. A run's line groups just the curves counted so
far.

**Summary** has a row for each group, with its average, lowest and highest onset, and its average,
least and most % lost. The row `other` is for the loss in no step, over all the material's curves.
That's a curve's total % less its steps'.

**To check** has a row for each reason to open a curve. Such a curve still counts everywhere, and
doesn't change the exit code. A curve *lacks* a group if it has no step in it, though its run's
temperatures, ends included, span the group's average onset.

| Reason | When |
|-|-|
| `extra step at 60.0 °C` | Fewer curves have this step's group than lack it. Such a group gives no other reason. |
| `no step near 160.7 °C` | It lacks the group with this average onset. |
| `step 2 starts at 310.5 °C, usually 300.0 °C` | That's more than 10 °C from its group's median. |
| `step 2 loses 37.90%, usually 40.00%` | That's more than 2 points from its group's median. |
| `loses 30.00% in no step, usually 0.00%` | That's more than 2 points from its material's median. |
| `gains 3.00%` | Its largest rise from one reading to any later one, with spikes left out, is over 2.00% of the starting mass. A gain can shrink or hide steps. |

Step numbers are the curve's own. A file's reasons go group by group, with the last two at the end.

## Known limits

Most of these give no warning of their own.

**Files**
- A link to a run, or a backup of it such as `a.csv~`, counts as another run.
- A file that's cut off inside its last mass counts as whole. If `600,60` is cut to `600,6`, the
  missing mass goes into the total.
- Ditto marks in an ignored column swallow readings. As CSV has it, all that's between one `"` and
  the next is a single cell.
- A stray quote mark in a row, as in the note `1/2" pan`, rejects the run. So does one after a
  comment's quoted first cell. A spreadsheet mends the quoting, so such a run counts once it has
  been saved again.

**Wrong readings**
- One wild last temperature, such as 999999, hides every step.
- A fault that's smaller or longer than a spike or a blip can't always be told from a real loss. Nor
  can one whose neighbor is over 10 °C away, or one that's in or right beside a step. It can make a
  false step, or split or change a real one.
- If a file's own first reading is too heavy, or its last is too light, that can't be told from a
  real loss, and goes into the total.

**Steps**
- A slow wobble of 0.1% on a sloping plateau can make steps of 2%.
- A gain that's too small to be listed can hide a small step. After a gain of 1.9%, a drop of 2.5%
  makes none.
- A range's ends cut a step just as a run's own ends do, so they're best put on plateaus. A step
  that's cut loses less, and one that's cut off from its peak shows only in the total.
- A slow loss stays in the step beside it if it's too fast or too short to be a plateau, or fades
  too soon. So does one that's small enough to be noise, which by default is at most 0.25% on each
  side. A real tail is left out if it's as slow, steady and long as a plateau. Where two broad
  steps' tails meet, or in a noisy run, a little of a tail can pass for one.
- Smoothing widens a step that's sharp compared with the window. Its onset can come early, and its
  end late, by up to a quarter of the window, so only compare onsets that were found with the same
  one.
- Noise narrows a step that's broad and shallow. With 0.05% of noise, the onset of a 5% step that's
  200 °C wide comes about 20 °C late by default, and about right at `--window 40`.
- `--min-loss` also limits how much is taken for noise. A very low one can break a noisy step into
  many, and one above 1 can merge close steps on a noisy, coarse or sparse curve.
- Four or more equal sudden drops are taken for a coarse balance's ticks, if every change in mass is
  a multiple of theirs. So are twenty or so of any sizes. A high `--min-loss` can then merge them.
  They aren't taken for ticks if they're over 2.5% and at least `--min-loss`, and the mass never
  rises.

**Groups**
- Close steps whose onsets overlap between runs make extra groups. One run with steps at 300 and
  310 °C, and another at 312 and 322, give three groups, and the middle one mixes a second step with
  a first.
- Such overlap takes time too. Five thousand runs of one material take under a second if their steps
  are well apart, and about 15 seconds if each has ten steps at random temperatures.
