// mass-steps FOLDER
//
// Finds the mass-loss steps in a folder of TGA runs, and tallies them by material.
import cli
import cores
import io
import ./curve { Degrees, Temperature }
import ./groups { MaxGap }
import ./range { Range }
import ./report
import ./smoothing { Window }
import ./steps { Percent, Settings }
import ./survey { Plan }

type Jobs = Int where it >= 1, "must be at least 1"

// This is a float so that, like a temperature in a run's file, it may have any number of places.
type RangeEnd = F64 where -273.15 <= it <= 1_000_000.0, "must be from -273.15 to a million"

// Finds the mass-loss steps in a folder of TGA runs, and tallies them by material. Each run is a
// CSV file with the columns temperature (in °C) and mass, below a line "# material: NAME".
data Options {
  folder: cli.File,
  from: RangeEnd?,         // measure only the readings at this many °C or above
  to: RangeEnd?,           // measure only the readings at this many °C or below
  window: Window = 10.0,   // smooth over this many °C
  min_loss: Percent?,      // ignore steps that lose less of the starting mass (1 by default)
  max_gap: MaxGap = 25.0,  // match steps whose onsets are at most this many °C from the next
  jobs: Jobs?,             // use at most N cores
} where is_in_order(from, to), "--from has to be below --to"

Options is cli.Cli {
  folder as "FOLDER",
  from as "--from DEGREES",
  to as "--to DEGREES",
  window as "--window DEGREES",
  min_loss as "--min-loss PERCENT",
  max_gap as "--match DEGREES",
  jobs as "-j --jobs N"
}

fn is_in_order(from: RangeEnd?, to: RangeEnd?) -> Bool {
  (some(low), some(high)) = (from, to) else return true
  low < high
}

fn Options.plan(self) -> Plan {
  var range = Range {}
  if @from is some(from) { range.from = temperature_of(from) }
  if @to is some(to) { range.to = temperature_of(to) }

  // As a default in Options, --help would show this with nine decimal places.
  min_loss = @min_loss else steps.default_min_loss
  Plan { range, settings: Settings { window: @window, min_loss }, max_gap: @max_gap }
}

fn temperature_of(end: RangeEnd) -> Temperature {
  Degrees.from_float(end, :half_even) else panic("it's no more than a million")
}

// Exits with 1 if any run was rejected, with 2 if it couldn't start, and with 3 if output was lost.
fn main() -> u8 {
  options = cli.read<Options>("mass-steps") catch e { return cli.report(e) }
  if options.jobs is some(jobs) { cores.at_most(jobs) }

  folder = options.folder.path()
  files = survey.list_runs(folder) catch e { return io.report(2, "mass-steps: {e}") }
  if files.is_empty() {
    return io.report(2, "mass-steps: there are no runs in {options.folder}")
  }

  done = survey.run(folder, files, options.plan())
  tables = report.final_tables(done.outcomes, done.tallies, options.max_gap)
  Console.print("\n{tables.trim_end()}")
  if Stdout.flush() is :failed(reason) {
    return io.report(3, "mass-steps: output was lost: {reason}")
  }

  if done.outcomes.any(((_, outcome)) => outcome is :rejected(_)) { 1 } else { 0 }
}
