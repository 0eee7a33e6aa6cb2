// Shares a folder's runs among tasks, which add each curve to its material's tally as they finish.
import cores
import io
import ./groups { MaxGap }
import ./outcome { Measured, Outcome }
import ./range { Range }
import ./report
import ./run_file
import ./steps { Settings, Step }
import ./tally { Tallies }

locked port Board = Tallies { add_curve, grouped, snapshot }

// How every run is cut, searched for steps, and grouped with its material's others.
pub data Plan { range: Range, settings: Settings, max_gap: MaxGap }

// `outcomes` has an entry for each file, in the order that they were given.
pub data Survey { outcomes: List<(Text, Outcome)>, tallies: Tallies }

// Returns the names of the runs in a folder, sorted. That's all but its hidden files and
// subfolders.
pub fn list_runs(folder: Path) -> List<Text> {
  io.list_names(folder)
    .filter(name => not name.starts_with(".") and not is_folder("{folder}/{name}"))
}

// A name that can't be looked up is kept as a run, so that it's rejected with the reason.
fn is_folder(path: Path) -> Bool {
  stat = io.stat(path) catch _ { return false }
  stat?.kind == :folder
}

pub fn run(folder: Path, files: [Text], plan: Plan) -> Survey {
  // No run is left out or listed twice.
  claim result.outcomes.map(entry => entry.0) == files

  // The steps that are listed keep the rules, against the total that's listed with them.
  claim every (_, outcome) in result.outcomes { keeps_rules(outcome) }
  claim every (_, outcome) in result.outcomes { stays_in(plan.range, outcome) }

  // Only the runs add to the tallies, and what's returned is just what was gathered from them.
  claim never uses Board.add_curve except [share_out]
  claim gather.calls.size <= 1 and gather returned result

  with Board = Tallies() { gather(folder, files, plan) }
}

// This stands apart from `run` for the sake of its claims. They're about calls to the board, and a
// claim can't see those from outside the `with` that provides it.
fn gather(folder: Path, files: [Text], plan: Plan) -> Survey {
  // The tallies that are returned are the board's, once every run is done.
  claim before Board.snapshot() { share_out returned _ }
  claim share_out.calls.size <= 1
  claim if succeeds {
    share_out returned result.outcomes and Board.snapshot returned result.tallies
  }

  outcomes = share_out(folder, files, plan)
  Survey { outcomes, tallies: Board.snapshot() }
}

fn share_out(folder: Path, files: [Text], plan: Plan) -> List<(Text, Outcome)> {
  // In whatever order the tasks run, the curves that are added are just those that are listed as
  // measured, each under its own material and as many times as it's listed.
  claim if succeeds {
    every material: Text {
      every found: List<Step> {
        Board.add_curve(material, found).calls.size == result.count(
          entry => entry.1 is :measured(m) and m.material == material and m.steps == found
        )
      }
    }
  }

  cores.map(files, file => (file, handle_run(folder, file, plan)))
}

fn handle_run(folder: Path, file: Str, plan: Plan) -> Outcome {
  // A run is either added once, whole and under its own material, or rejected and not added.
  claim match result {
    :measured(measured) =>
      Board.add_curve.calls.size == 1 and Board.add_curve(measured.material, measured.steps) called
    :rejected(reason) => Board.add_curve never called and not reason.is_empty()
  }

  claim keeps_rules(result)
  claim stays_in(plan.range, result)

  outcome = measure("{folder}/{file}", plan.range, plan.settings)
  record(file, outcome, plan.max_gap)
  outcome
}

// The steps are in order, never overlap, and lose no more than the total.
spec fn keeps_rules(outcome: Outcome) -> Bool {
  opaque
  :measured(measured) = outcome else return true
  found = measured.steps
  (every j in 0..found.size {
    found[j].onset <= found[j].end and every i in 0..j { found[i].end <= found[j].onset }
  }) and found.sum(step => step.loss) <= measured.total_loss
}

// No step starts before the range, or ends after it.
spec fn stays_in(range: Range, outcome: Outcome) -> Bool {
  opaque
  :measured(measured) = outcome else return true
  every step in measured.steps {
    (if range.from is some(from) { from <= step.onset }) and step.end <= range.to
  }
}

fn measure(path: Path, range: Range, settings: Settings) -> Outcome {
  // What's listed for a run is what was found in that run's own file.
  claim if result is :measured(measured) {
    any run_file.parse(text, used) returned parsed {
      read_run(path) returned text
        and used == range
        and measured.material == parsed.material
        and measured.coolest == parsed.curve.first().temperature
        and measured.hottest == parsed.curve.last().temperature
        and measured.starting_mass == parsed.curve.points[0].mass
        and measured.total_loss == parsed.curve.total_loss()
        and measured.largest_gain == parsed.curve.largest_gain()
        and measured.steps == steps.find(parsed.curve, settings)
        and measured.left_out == parsed.left_out
    }
  }

  claim keeps_rules(result)
  claim stays_in(range, result)

  // A run is only rejected if it couldn't be read or parsed.
  claim (result is :rejected(_)) == (read_run failed _ or run_file.parse failed _)

  text = read_run(path) catch e { return :rejected("can't be read: {e.reason}") }
  parsed = run_file.parse(text, range) catch problem { return :rejected(problem.message()) }
  :measured(Measured {
    material: parsed.material,
    coolest: parsed.curve.first().temperature,
    hottest: parsed.curve.last().temperature,
    starting_mass: parsed.curve.first().mass,
    total_loss: parsed.curve.total_loss(),
    largest_gain: parsed.curve.largest_gain(),
    steps: steps.find(parsed.curve, settings),
    left_out: parsed.left_out,
  })
}

fn read_run(path: Path) -> Text {
  // Reading a named pipe would wait forever.
  if io.stat(path) is some(stat) and stat.kind != :file { fail io.error(path, :not_file) }
  io.read_text(path)
}

fn record(file: Str, outcome: Outcome, max_gap: MaxGap) {
  // Each run gets one line, which is sent at once, even to a pipe or a file.
  claim Console.print.calls.size == 1
  claim after Console.print returned _ { Stdout.flush called }

  // Adding and printing are one step, so each line shows the tally just as its own curve left it,
  // and an older tally is never printed after a newer one.
  atomic Board {
    match outcome {
      :measured(measured) => {
        Board.add_curve(measured.material, measured.steps)
        so_far = Board.grouped(measured.material, max_gap)
        Console.print(report.counted_line(file, measured, so_far))
      }
      :rejected(reason) => Console.print(report.rejected_line(file, reason))
    }

    // If this fails, so does main's last flush, which reports it.
    _ = Stdout.flush()
  }
}
