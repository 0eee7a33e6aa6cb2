# Notes

## Rules that must always hold
1. The steps of a curve are listed in order of temperature, never overlap, and lie between `--from`
   and `--to`.
2. The steps of a curve never lose more between them than the curve lost in all.
3. A curve whose temperature ever falls is rejected with the first point where it does, unless a bad
   row comes first. No range, spike or blip hides that fall, or moves its index.
4. Leaving a spike out, or passing over a blip, never changes the total loss.
5. A tally never counts half a curve. Its curves, steps and groups change together, so each line
   reflects whole curves.
6. Every run is either counted once, under its own material, or listed as rejected with a reason.
7. All the final tables are the same in whatever order the curves finish.
8. Every counted step is in exactly one group of its own material. A curve's steps fall into groups
   in their own order, so no group has two of them.
9. A run saved again by a spreadsheet, with padding commas and quoted comments, gives the same
   answers, unless a stray quote mark in a row or after a quoted first cell had rejected it.
10. Raising `--min-loss` above 1 on a clean, dense curve only drops the smaller steps. A curve whose
    sudden drops pass for a coarse balance's ticks, within README.md's limits, isn't clean.

## Other rules
These are the ones that neither SPEC.md nor README.md gives.

### Files
- A folder with no runs is an error, with exit code 2.
- A link is followed only if it stays inside the folder.
- Numbers are read to nine decimal places, so a smaller fall in temperature isn't seen. Temperatures
  go from -273.15 to a million, and masses from minus a billion to a billion. `--from` and `--to`
  are rounded to nine places too.
- Spaces before a material's name are dropped too. Co isn't CO, and an accent that's encoded another
  way makes another material.
- A cell in a comment is properly quoted only if its quotes touch the commas or the line's end. A
  comment whose first cell is quoted has to be valid CSV throughout, as a row does.
- Above the headings, a line of commas and spaces is blank. Among the rows, it can have no spaces.
- A row needs as many cells as the headings, padding included. A spreadsheet evens out a row that
  was too short or too long, which is then judged by its temperature and mass alone.

### Rejecting a run
- A run is rejected for the first of these reasons that it has:
  1. It can't be read.
  2. It has no material, or two.
  3. It lacks or repeats the temperature or mass column.
  4. It has a bad row or a fall in temperature, whichever is first in the file. A row that's both is
     a bad row.
  5. It never heats up.
  6. It has too few readings in the range.
  7. Its first mass in the range isn't above zero.
  8. Its first reading is too light, or else too heavy.
  9. Its last reading is too heavy, or else too light.
- The 2% that judges a first or last reading is of the first reading as it stands, even if that's
  the bad one.
- A fault's index starts at 0, for the first row of data, and names the point that's colder than the
  one before.
- A rejected run counts in no tally, but a curve with no steps counts in its own.

### Spikes and blips
- Spikes are all found at once. So a good reading between two low spikes is left out with them, and
  a reading that only stands out once they're gone stays in.
- Blips are found once the spikes are left out, all at once, and only by their neighbors in the
  range. One can be as little as 0.3% off, but has to be about five standard deviations of the
  noise, or three and a half ticks of a coarse balance.

### Steps
- A curve is resampled at 2,000 even temperatures, from its first reading in the range to its last,
  so finer detail isn't seen. The window narrows to nothing at each end, so noise there is smoothed
  less. It's never wider than two thirds of the curve.
- Wiggles count as noise up to five times the readings' scatter, but never above a quarter of
  `--min-loss`. They always do up to a twentieth of it, or 0.05% of the mass if that's less. On a
  clean, dense curve, a `--min-loss` above 1 counts as 1 for this.
- A rate of loss that's highest at the very start or end of a run isn't a peak. A step that the run
  cuts off after its peak counts what it had lost by then. As with any peak, the slowing has to
  stand out from the noise, so the run has to go a little past it.
- A temperature may be held. Mass lost during a hold is a step at that temperature, unless the hold
  starts or ends the run, when it's only in the total.
- Steps that run together are split where the loss is slowest. A shoulder with no dip of its own is
  part of its neighbor.
- The drift is the rate of loss on the quietest plateau, judged from the end of any gain that starts
  the run. A step has the drift between its own ends, and never goes on past where its rate is back
  down to that, however steep it is.
- The steps count only mass that lies between the first mass and the last. So a curve that goes from
  100 to 80 and back up to 90 has a step of 10, and one that ends heavier than it began has none.
- Mass that's back within the window plus 20 °C of a drop's steepest point isn't counted as lost.
  Mass that's regained later and lost again goes to the earlier step, so the later one can shrink or
  vanish. On a clean, dense curve that's so even if a `--min-loss` above 1 drops the earlier one.
- A step counts if its measured loss is exactly `--min-loss`. That loss is good to 11 digits of the
  starting mass, but leaves out the step's faintest tails, so it can be a little short of the truth.

### What's printed
- A step's onset and end are rounded as average onsets are. So with `--from 150.04`, a step that
  starts right there is printed as 150.0.
- Masses lost are rounded down, as percentages are, so that the printed steps never add up to more
  than the printed total.
- A later curve can join two groups, or split one, so a run's line can have fewer average onsets
  than the one before.
- Whether a run spans a group is judged by its first and last temperatures as they were read, and
  the group's average onset as it's printed.
- A median includes the curve that's being judged. Of two curves that disagree, the one with the
  higher value is listed.
