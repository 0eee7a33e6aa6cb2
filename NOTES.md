# Notes

## Rules that must always hold
1. The steps of a curve are listed in order of temperature, and never overlap.
2. The steps of a curve never lose more between them than the curve lost in all.
3. A curve whose temperature ever falls is rejected, and I'm told the first point where it does,
   unless a bad row comes first. That holds outside `--from` and `--to` too.
4. A tally never counts half a curve. Its curves, steps and groups change together, so each line
   reflects whole curves.
5. Every run is either counted once, under its own material, or listed as rejected with a reason.
6. All the final tables are the same in whatever order the curves finish.
7. Leaving a spike out, or passing over a blip, never hides a fall in temperature, moves its index,
   or changes the total loss.
8. A run saved again by a spreadsheet, with padding commas and quoted comments, gives the same
   answers, unless a stray quote mark in a row or after a quoted first cell had rejected it.
9. Every counted step is in exactly one group of its own material, and no group has two steps of one
   curve.
10. A curve's steps fall into groups in their own order.
11. No step starts before `--from`, or ends after `--to`.
12. With neither option, a run is measured from all of its readings.
13. Raising `--min-loss` above 1 on a clean, dense curve only drops the smaller steps. A curve whose
    sudden drops pass for a coarse balance's ticks, within README.md's limits, isn't clean.

## Other rules
- With `--from` or `--to`, a run's start, end, first and last readings, starting mass and range are
  those of its readings in the range. Indexes and lines are still the file's.
- Only a hold at exactly `--from` is cut to its last reading. One that's just above it counts whole.
- A run that heats, but has fewer than two different temperatures in the range, is rejected for
  that. A bad row or a fall in temperature is reported ahead of it, and a bad first mass after it.
- Onsets and ends are printed to the nearest tenth, and below 0 °C a half rounds away from zero. So
  with `--from 150.04`, a step that starts right there is printed as 150.0.
- A curve's total loss is its first mass less its last. The steps count only mass that lies between
  those two, so a curve that goes from 100 to 80 and back up to 90 has a step of 10, and one that
  ends heavier than it began has none.
- Mass that's lost, regained much later and lost again goes to the earlier step, so the later one
  can shrink or vanish. On a clean, dense curve that's so even if a `--min-loss` above 1 drops the
  earlier one.
- A loss that never peaks is no step, and shows only in the total.
- Noise has no option of its own. `--min-loss` limits how much is taken for noise, so a very low one
  can break a noisy step into many, and a high one can merge steps in a noisy, coarse or sparse
  curve.
- A fault's index starts at 0, for the first row of data, and names the point that's colder than the
  one before. The message gives the line of the file too.
- A run's file has the format that README.md gives.
- A rate of loss that's highest at the very start or end of a run isn't a peak, so it makes no step.
  A step that the run cuts off after its peak counts what it had lost by then. As with any peak, the
  slowing has to stand out from the noise, so the run has to go a little past it.
- A step counts if its measured loss is exactly `--min-loss`. That loss is good to 11 digits of the
  starting mass, but leaves out the step's faintest tails, so it can be a little short of the truth.
- Wiggles count as noise up to five times the readings' scatter, but never above a quarter of
  `--min-loss`. They always do up to a twentieth of it, or 0.05% of the mass if that's less. On a
  clean, dense curve, a `--min-loss` above 1 counts as 1 for this.
- Mass that's back within the window plus 20 °C of a drop's steepest point isn't counted as lost.
- One wrong reading on a plateau changes no step, within the limits that README.md gives. A fault
  beyond those can make a step, or change one.
- Blips are found once the spikes are left out, all at once, and only by their neighbors in the
  range. One can be as little as 0.3% off, but has to be about five standard deviations of the
  noise, or three and a half ticks of a coarse balance.
- Spikes are all found at once, by their neighbors in the file. So a good reading between two low
  spikes is left out with them, and a reading that only stands out once they're gone stays in.
- A temperature may be held. Mass lost during a hold is a step at that temperature, unless the hold
  starts or ends the run, when it's only in the total.
- A step ends at its own plateaus, even sloping ones, and has the drift between its own ends. Loss
  beyond them is only in the total. README.md gives the rule that tells a plateau from a tail.
- The drift is the rate of loss on the quietest plateau, judged from the end of any gain that starts
  the run. A step never goes on past where its rate is back down to that, however steep it is.
- Steps that run together are split where the loss is slowest. A shoulder with no dip of its own is
  part of its neighbor.
- A curve is resampled at 2,000 even temperatures, so finer detail isn't seen.
- The window narrows to nothing at each end of a run, so noise there is smoothed less. It's never
  wider than two thirds of the run's range.
- A curve with no steps still counts in its tally. A rejected run counts in none.
- A run is also rejected if it can't be read, has no material or two, lacks or repeats the
  temperature or mass column, has a bad row, never heats up, or starts with no mass. Of a bad row
  and a fall in temperature, the first in the file is reported. A row that's both is a bad row.
- A bad first or last reading is reported only if there's no other reason, and the first before the
  last. Its 2% is of the first reading as it stands, even if that's the bad one. A first reading
  that's too light and too heavy, by different neighbors, is reported as too light, and a last
  reading as too heavy.
- A link is followed only if it stays inside the folder.
- Numbers are read to nine decimal places, so a smaller fall in temperature isn't seen. Temperatures
  go from -273.15 to a million, and masses from minus a billion to a billion. `--from` and `--to`
  are rounded to nine places too.
- Material names have to match exactly, apart from spaces around them and commas at their end. So Co
  isn't CO, and an accent that's encoded another way makes another material.
- A cell in a comment is properly quoted only if its quotes touch the commas or the line's end. A
  comment whose first cell is quoted has to be valid CSV throughout, as a row does.
- Above the headings, a line of commas and spaces is blank. Among the rows, it can have no spaces.
- A row needs as many cells as the headings, padding included. A spreadsheet evens out a row that
  was too short or too long, which is then judged by its temperature and mass alone.
- Printed losses are rounded down, so that they too never add up to more than the printed total.
- A later curve can join two groups, or split one, so a run's line can have fewer average onsets
  than the one before.
- Whether a run spans a group is judged by its first and last temperatures as they were read, and
  the group's average onset as it's printed.
- A median includes the curve that's being judged. Of two curves that disagree, the one with the
  higher value is listed.
- A folder with no runs is an error, with exit code 2.
