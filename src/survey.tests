import sim
import system { FakeDisk, FakeStdout }
import ./plain_groups
import ./sample_runs { cooling_run, run_with_steps }
import ./tally { Grouped }

const plan = Plan { range: Range {}, settings: steps.usual, max_gap: 25.0 }

data Sample { file: Text, material: Text, onsets: List<Int> }

// No part of one curve can be mistaken for a whole one, or for several.
const samples: List<Sample> = [
  Sample { file: "a", material: "Gypsum", onsets: [100, 300] },
  Sample { file: "b", material: "Gypsum", onsets: [110, 320, 700] },
  Sample { file: "c", material: "Kaolin", onsets: [450, 900] },
  Sample { file: "d", material: "Gypsum", onsets: [150] },
]

const files: List<Text> = ["a", "b", "bad", "c", "d"]

fn disk_with_runs() -> FakeDisk {
  var disk = FakeDisk.new()
  for sample in samples {
    disk.files["runs/{sample.file}"] = run_with_steps(sample.material, sample.onsets).into_bytes()
  }

  disk.files["runs/bad"] = copy cooling_run.bytes
  disk
}

with Fs, Disk, FileInfo, FileControl = disk_with_runs(), Stdout, Console = FakeStdout.new()

fn is_tally_of(tally: Grouped, curves: [Sample]) -> Bool {
  expected =
    plain_groups.groups_of(curves.map(sample => sample.onsets.map(onset => 10 * onset)), 250)
  tally.curves == curves.size
    and tally.steps == curves.sum(sample => sample.onsets.size)
    and tally.groups.map(group => (group.size, group.average.units))
      == expected.map(group => (group.size, plain_groups.average_of(group)))
}

fn is_for(tallies: Tallies, curves: [Sample]) -> Bool {
  ["Gypsum", "Kaolin"].all(material => {
    is_tally_of(
      tallies.grouped(material, 25.0),
      curves.filter(sample => sample.material == material),
    )
  })
}

// Whether there's some set of the samples that the tallies count exactly.
fn has_only_whole_curves() -> Bool {
  tallies = Board.snapshot()
  for subset in 0..1 << samples.size {
    var chosen = List<Sample>()
    for index, sample in samples {
      if ((subset >> index) & 1) == 1 { chosen.push(sample) }
    }

    if is_for(tallies, chosen) { return true }
  }

  false
}

test "whatever the order or the faults, the tallies only ever hold whole curves" {
  with Board = Tallies() {
    outcomes = always(has_only_whole_curves, () => simulate(() => share_out("runs", files, plan)))

    // A file that couldn't be read is rejected, and every other good one is counted once.
    expect outcomes.map(entry => entry.0) == files
    counted = outcomes.filter(entry => entry.1 is :measured(_)).map(entry => entry.0)
    expect not counted.has("bad")
    expect is_for(Board.snapshot(), samples.filter(sample => counted.has(sample.file)))
  }
}

test "whatever the order, every curve is counted, and the printed tally grows by one each time" {
  survey = simulate(only: [], () => run("runs", files, plan))
  expect is_for(survey.tallies, samples)
  expect survey.outcomes[2].1 == :rejected("temperature decreases at index 2 (line 5)")

  lines = Console.print.calls.map(call => call.args.t)
  expect lines.map(line => line.cut(':').0).sorted() == ["a", "b", "bad", "c", "d"]

  var curves = 0, step_count = 0
  for line in lines.filter(line => line.contains("Gypsum so far")) {
    sample =
      samples.first_where(sample => line.starts_with(sample.file)) else panic("it's a sample")
    curves += 1
    step_count += sample.onsets.size
    expect line.contains("so far: {curves.with_noun("curve", "curves")}, {step_count} step")
  }

  expect curves == 3
}

test "hidden files and subfolders aren't runs" {
  Fs.files["runs/.DS_Store"] = []
  Fs.files["runs/old/e"] = []
  expect list_runs("runs") == files
}
