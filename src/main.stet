// mass-steps FOLDER
//
// Finds the mass-loss steps in a folder of TGA runs, and tallies them by material.
import cli
import cores
import io
import ./groups { MaxGap }
import ./report
import ./smoothing { Window }
import ./steps { Percent, Settings }
import ./survey

type Jobs = Int where it >= 1, "must be at least 1"

// Finds the mass-loss steps in a folder of TGA runs, and tallies them by material. Each run is a
// CSV file with the columns temperature (in °C) and mass, below a line "# material: NAME".
data Options {
  folder: cli.File,
  window: Window = 10.0,   // smooth over this many °C
  min_loss: Percent?,      // ignore steps that lose less of the starting mass (1 by default)
  max_gap: MaxGap = 25.0,  // match steps whose onsets are at most this many °C from the next
  jobs: Jobs?,             // use at most N cores
}

Options is cli.Cli {
  folder as "FOLDER",
  window as "--window DEGREES",
  min_loss as "--min-loss PERCENT",
  max_gap as "--match DEGREES",
  jobs as "-j --jobs N"
}

// Exits with 1 if any run was rejected, with 2 if it couldn't start, and with 3 if output was lost.
fn main() -> u8 {
  options = cli.read<Options>("mass-steps") catch e { return cli.report(e) }
  if options.jobs is some(jobs) { cores.at_most(jobs) }

  folder = options.folder.path()
  files = survey.list_runs(folder) catch e { return io.report(2, "mass-steps: {e}") }
  if files.is_empty() {
    return io.report(2, "mass-steps: there are no runs in {options.folder}")
  }

  // As a default in Options, --help would show this with nine decimal places.
  min_loss = options.min_loss else 1
  done = survey.run(folder, files, Settings { window: options.window, min_loss }, options.max_gap)
  tables = report.final_tables(done.outcomes, done.tallies, options.max_gap)
  Console.print("\n{tables.trim_end()}")
  if Stdout.flush() is :failed(reason) {
    return io.report(3, "mass-steps: output was lost: {reason}")
  }

  if done.outcomes.any(((_, outcome)) => outcome is :rejected(_)) { 1 } else { 0 }
}
