// Shares a folder's runs among tasks, which add each curve to its material's tally as they finish.
import cores
import io
import ./report { Measured, Outcome }
import ./run_file
import ./steps { Settings }
import ./tally { Tallies }

locked port Board = Tallies { add_curve, tally_of, snapshot }

// `outcomes` has an entry for each file, in the order that they were given.
pub data Survey { outcomes: List<(Text, Outcome)>, tallies: Tallies }

// Returns the names of the runs in a folder, sorted. That's all but its hidden files and
// subfolders.
pub fn list_runs(folder: Path) -> List<Text> {
  io.list_names(folder)
    .filter(name => not name.starts_with(".") and not is_folder("{folder}/{name}"))
}

// A name that can't be looked up is kept as a run, so that it's rejected with the reason.
fn is_folder(path: Path) -> Bool {
  stat = io.stat(path) catch _ { return false }
  stat?.kind == :folder
}

pub fn run(folder: Path, files: [Text], settings: Settings) -> Survey {
  with Board = Tallies() {
    outcomes = share_out(folder, files, settings)
    Survey { outcomes, tallies: Board.snapshot() }
  }
}

fn share_out(folder: Path, files: [Text], settings: Settings) -> List<(Text, Outcome)> {
  cores.map(files, file => {
    outcome = measure("{folder}/{file}", settings)
    record(file, outcome)
    (file, outcome)
  })
}

fn measure(path: Path, settings: Settings) -> Outcome {
  text = read_run(path) catch e { return :rejected("can't be read: {e.reason}") }
  parsed = run_file.parse(text) catch problem { return :rejected(problem.message()) }
  :measured(Measured {
    material: parsed.material,
    starting_mass: parsed.curve.first().mass,
    total_loss: parsed.curve.total_loss(),
    steps: steps.find(parsed.curve, settings),
  })
}

fn read_run(path: Path) -> Text {
  // Reading a named pipe would wait forever.
  if io.stat(path) is some(stat) and stat.kind != :file { fail io.error(path, :not_file) }
  io.read_text(path)
}

fn record(file: Str, outcome: Outcome) {
  // Adding and printing are one step, so each line shows the tally just as its own curve left it,
  // and an older tally is never printed after a newer one.
  atomic Board {
    match outcome {
      :measured(measured) => {
        Board.add_curve(measured.material, measured.steps)
        Console.print(report.counted_line(file, measured, Board.tally_of(measured.material)))
      }
      :rejected(reason) => Console.print(report.rejected_line(file, reason))
    }

    // If this fails, so does main's last flush, which reports it.
    _ = Stdout.flush()
  }
}
