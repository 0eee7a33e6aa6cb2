// These tests run the real main on a simulated machine, and are about the command as a whole. The
// tests of each rule are in that rule's own file, and run the command with the helpers here.
import file_details
import server/scenarios { CommandResult, main_host, run_command, start_command, write_file }
import ./plain_groups
import ./printouts { final_tables_in, rows_of }
import ./sample_runs { cooling_run, run_of, run_with_steps }

// Runs a test's commands on a machine that has four cores, and two good runs in the folder `runs`.
// Once a command has been given `--jobs`, that limit stays on the machine for the test's later
// ones.
pub fn with_tool(scene: fn()) {
  first = run_with_steps("Gypsum", [100, 600])
  second = run_with_steps("Gypsum", [120])
  files: List<(Str, [u8])> = [("runs/a.csv", first.bytes), ("runs/b.csv", second.bytes)]
  scenarios.run(main, autostart: false, settings: ["STET_CORES=4"], files: files, scene)
}

// Returns what the command prints for a folder of these files, taken one at a time. It has to end
// with this exit code, and print no error.
pub fn run_on_files(files: [(Text, Text)], options: Str, exit_code: Int = 0) -> Text {
  var result = CommandResult {}
  with_tool(() => {
    for (name, text) in files { write_file("given/{name}", text) }
    result = run_command("given --jobs 1 {options}")
  })

  expect result.exit_code == exit_code and result.stderr == ""
  result.stdout
}

// The same with no smoothing, for files that are named a.csv, b.csv and so on.
pub fn run_unsmoothed(runs: [Text], options: Str = "", exit_code: Int = 0) -> Text {
  files = List.filled_by(runs.size, at => ("{Char(u8('a' + at))}.csv", runs[at]))
  run_on_files(files, "--window 0 {options}", exit_code)
}

// What's printed.

test "it prints each tally as it changes, and then the tables" with scenarios {
  with_tool(() => {
    write_file("runs/c.csv", cooling_run)
    expected = """
      a.csv: 2 steps. Gypsum so far: 1 curve, 2 steps, average onsets 100.0, 600.0 °C
      b.csv: 1 step. Gypsum so far: 2 curves, 3 steps, average onsets 110.0, 600.0 °C
      c.csv: rejected: temperature decreases at index 2 (line 5)

      Steps
      File   Material   Step  Onset °C  End °C  Mass lost  % lost
      a.csv  Gypsum        1     100.0   150.0      1.000   10.00
      a.csv  Gypsum        2     600.0   650.0      1.000   10.00
      a.csv  Gypsum    total                        2.000   20.00
      b.csv  Gypsum        1     120.0   170.0      1.000   10.00
      b.csv  Gypsum    total                        1.000   10.00

      Materials
      Material  Curves  Steps  Average onsets °C (curves in each)
      Gypsum         2      3  110.0 (2), 600.0 (1)

      Summary
      Material  Group  Curves  Onset °C  Lowest  Highest  % lost  Least   Most
      Gypsum        1       2     110.0   100.0    120.0   10.00  10.00  10.00
      Gypsum        2       1     600.0   600.0    600.0   10.00  10.00  10.00
      Gypsum    other       2                               0.00   0.00   0.00

      To check
      File   Reason
      b.csv  step 1 starts at 120.0 °C, usually 100.0 °C
      b.csv  no step near 600.0 °C

      Rejected
      File   Reason
      c.csv  temperature decreases at index 2 (line 5)

      """
    expect run_command("runs --jobs 1") == CommandResult { exit_code: 1, stdout: expected }
  })
}

const readme: [u8] = embed "../README.md"
const examples = embed "../examples/"

test "README.md's example prints just what it shows" with scenarios {
  below = readme.utf8_lossy().cut_text("The second command prints this:\n\n").1 else ""
  shown = below.cut_text("\nEach run gets").0.lines().map(line => "{line.trim_prefix("    ")}\n")
  with_tool(() => {
    for (name, text) in examples { write_file("examples/{name}", text) }
    expect run_command("examples --jobs 1")
      == CommandResult { exit_code: 1, stdout: shown.join("") }
  })
}

test "a file that can't be read is rejected, and the others are still counted" with scenarios {
  with_tool(() => {
    write_file("runs/photo.jpg", [0xff, 0xd8])
    main_host().edit_disk(disk => disk.denied.push("runs/b.csv"))
    result = run_command("runs")
    expect result.exit_code == 1 and result.stdout.contains("Gypsum         1      2")
    expect result.stdout.contains("b.csv      can't be read: access is denied\n")
    expect result.stdout.contains("photo.jpg  can't be read: it isn't UTF-8 text\n")
  })
}

test "a reader that goes away ends the tool with 141" with scenarios {
  with_tool(() => {
    process = start_command("runs")
    process.close_output()
    expect process.wait_for_exit(1m) == 141
  })
}

// Co and CO are different materials.
table Material | label: Str {
  cobalt       | "Co"
  monoxide     | "CO"
  gypsum       | "Gypsum"
}

type StepCount = Int where 0 <= it <= 6
type Delay = Int where 0 <= it < 100
type Planned = good(Material, StepCount, Delay) | cooling | empty
type Folder = List<Planned> where 1 <= it.size <= 12

fn planned_onsets(step_count: StepCount, delay: Delay) -> List<Int> {
  List.filled_by(step_count, place => 50 + 120 * place + delay)
}

fn file_name(index: Int) -> Text { index.zero_pad(2) + [".csv", ".txt", ""][index % 3] }

fn material_row(material: Material, curves: [List<Int>]) -> Text? {
  if curves.is_empty() { return none }
  in_tenths = curves.map(onsets => onsets.map(onset => 10 * onset))
  averages = plain_groups.groups_of(in_tenths, 250).map(group => {
    tenths = plain_groups.average_of(group)
    "{tenths / 10}.{tenths % 10} ({group.size})"
  })

  "{material.label} {curves.size} {curves.sum(onsets => onsets.size)} {averages.join(", ")}".trim()
}

test "the tables account for every run in any folder" (folder: Folder) with scenarios {
  var step_rows = List<Text>(), rejected_rows = List<Text>(), curves = List<(Material, List<Int>)>()
  with_tool(() => {
    for index, planned in folder {
      file = file_name(index)
      match planned {
        :good(material, step_count, delay) => {
          onsets = planned_onsets(step_count, delay)
          write_file("any/{file}", run_with_steps(material.label, onsets))
          curves.push((material, onsets))
          for place, onset in onsets {
            step_rows.push(
              "{file} {material.label} {place + 1} {onset}.0 {onset + 50}.0 1.000 10.00"
            )
          }

          step_rows.push("{file} {material.label} total {step_count}.000 {step_count * 10}.00")
        }
        :cooling => {
          write_file("any/{file}", cooling_run)
          rejected_rows.push("{file} temperature decreases at index 2 (line 5)")
        }
        :empty => {
          write_file("any/{file}", "")
          rejected_rows.push("{file} no \"# material: NAME\" line above the data")
        }
      }
    }

    result = run_command("any")
    expect rows_of("Steps", result.stdout) == step_rows
    expect rows_of("Rejected", result.stdout) == rejected_rows
    expect result.exit_code == if rejected_rows.is_empty() { 0 } else { 1 }
    expect rows_of("Materials", result.stdout)
      == [Material.monoxide, :cobalt, :gypsum].filter_map(material => {
        material_row(material, curves.filter(each => each.0 == material).map(each => each.1))
      })
  })
}

// Sharing the runs among cores.

test "the final tables don't depend on how the runs were shared out" with scenarios {
  with_tool(() => {
    write_file("runs/c.csv", run_with_steps("Kaolin", [450]))
    together = simulate(only: [], () => run_command("runs"))
    alone = run_command("runs --jobs 1")
    expect together.exit_code == 0 and together.stdout.ends_with("Rejected: none\n")
    expect final_tables_in(together.stdout) == final_tables_in(alone.stdout)
  })
}

test "it works on as many runs at once as --jobs and the cores allow" with scenarios {
  (option, at_once) = each(("-j 1", 1), ("--jobs 2", 2), ("--jobs 3", 3), ("--jobs 9", 4), ("", 4))
  stuck = each(at_once - 1, at_once)
  with_tool(() => {
    // These runs are listed first, and each holds up its core until the disk answers.
    write_file("runs/.slow", run_with_steps("Kaolin", [450]))
    for index in 0..stuck {
      main_host().run_function(() => file_details.make_symlink(".slow", "runs/{index}.csv"))
    }

    scenarios.set_disk_fault(:stalled("runs/.slow"), optional: stuck == 0)
    process = start_command("runs {option}")
    scenarios.wait(1s)
    expect process.stdout().contains("Gypsum so far: 2 curves, 3 steps") == (stuck < at_once)
    expect not process.stdout().contains("Kaolin")

    scenarios.set_disk_fault(:ok)
    expect process.wait_for_exit(1m) == 0
    expect process.stdout().lines().count(line => line.contains("Kaolin so far")) == stuck
  })
}

// The command line.

test "the options change what counts as a step" with scenarios {
  with_tool(() => {
    expect run_command("runs --min-loss 11").stdout.contains("Gypsum         2      0\n")

    write_file("close/a.csv", run_with_steps("Kaolin", [400, 460]))
    expect run_command("close").stdout.starts_with("a.csv: 2 steps.")
    expect run_command("close --window 150").stdout.starts_with("a.csv: 1 step.")
  })
}

test "it doesn't start without a folder of runs" with scenarios {
  with_tool(() => {
    expect run_command("x")
      == CommandResult { exit_code: 2, stderr: "mass-steps: \"x\": no such file or folder\n" }

    no_runs = CommandResult { exit_code: 2, stderr: "mass-steps: there are no runs in empty\n" }
    write_file("empty/.keep", "")
    expect run_command("empty") == no_runs

    write_file("empty/old/a.csv", run_of("25,10 525,6"))
    expect run_command("empty") == no_runs
  })
}

test "it doesn't start with an option that's out of range" with scenarios {
  option = each(
    "--window=-1",
    "--window=nan",
    "--min-loss=0",
    "--min-loss=101",
    "--jobs=0",
    "--match=-1",
    "--match=-0.01",
    "--match=nan",
    "--match=near",
    "--from=-273.1500000001",
    "--from=1000000.0000000002",
    "--from=nan",
    "--from=dry",
    "--to=-273.16",
    "--to=1000001",
    "--to=inf",
    "--to=",
  )
  with_tool(() => {
    result = run_command("runs {option}")
    expect result.exit_code == 2
      and result.stdout == ""
      and result.stderr.contains(option.cut('=').0)
  })
}

test "a negative --match is refused, even as an argument of its own" with scenarios {
  with_tool(() => {
    result = run_command("--match -1 runs")
    expect result.exit_code == 2 and result.stdout == "" and result.stderr.contains("--match")
  })
}

test "--from has to be below --to" with scenarios {
  options = each("--from 600 --to 600", "--to 100 --from 600", "--from -10 --to -20")
  with_tool(() => {
    expect run_command("{options} runs") == CommandResult {
      exit_code: 2,
      stderr: "mass-steps: --from has to be below --to (see --help)\n",
    }
  })
}
