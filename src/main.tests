// These tests run the real main on a simulated machine.
import file_details
import server/scenarios { CommandResult, main_host, run_command, start_command, write_file }
import ./curve { Amount }
import ./plain_groups
import ./printouts { final_tables_in, rows_of }
import ./sample_runs { cooling_run, run_of, run_with_steps }

// Runs a test's commands on a machine that has four cores, and two good runs in the folder `runs`.
// Once a command has been given `--jobs`, that limit stays on the machine for the test's later
// ones.
pub fn with_tool(scene: fn()) {
  first = run_with_steps("Gypsum", [100, 600])
  second = run_with_steps("Gypsum", [120])
  files: List<(Str, [u8])> = [("runs/a.csv", first.bytes), ("runs/b.csv", second.bytes)]
  scenarios.run(main, autostart: false, settings: ["STET_CORES=4"], files: files, scene)
}

// Returns what the command prints with no smoothing, for files that are named a.csv, b.csv and so
// on. It has to end with this exit code, and print no error.
pub fn run_unsmoothed(runs: [Text], options: Str = "", exit_code: Int = 0) -> Text {
  var result = CommandResult {}
  with_tool(() => {
    for index, text in runs { write_file("given/{Char(u8('a' + index))}.csv", text) }
    result = run_command("given --window 0 --jobs 1 {options}")
  })

  expect result.exit_code == exit_code and result.stderr == ""
  result.stdout
}

test "it prints each tally as it changes, and then the tables" with scenarios {
  with_tool(() => {
    write_file("runs/c.csv", cooling_run)
    expected = """
      a.csv: 2 steps. Gypsum so far: 1 curve, 2 steps, average onsets 100.0, 600.0 °C
      b.csv: 1 step. Gypsum so far: 2 curves, 3 steps, average onsets 110.0, 600.0 °C
      c.csv: rejected: temperature decreases at index 2 (line 5)

      Steps
      File   Material   Step  Onset °C  End °C  Mass lost  % lost
      a.csv  Gypsum        1     100.0   150.0      1.000   10.00
      a.csv  Gypsum        2     600.0   650.0      1.000   10.00
      a.csv  Gypsum    total                        2.000   20.00
      b.csv  Gypsum        1     120.0   170.0      1.000   10.00
      b.csv  Gypsum    total                        1.000   10.00

      Materials
      Material  Curves  Steps  Average onsets °C (curves in each)
      Gypsum         2      3  110.0 (2), 600.0 (1)

      Summary
      Material  Group  Curves  Onset °C  Lowest  Highest  % lost  Least   Most
      Gypsum        1       2     110.0   100.0    120.0   10.00  10.00  10.00
      Gypsum        2       1     600.0   600.0    600.0   10.00  10.00  10.00
      Gypsum    other       2                               0.00   0.00   0.00

      To check
      File   Reason
      b.csv  step 1 starts at 120.0 °C, usually 100.0 °C
      b.csv  no step near 600.0 °C

      Rejected
      File   Reason
      c.csv  temperature decreases at index 2 (line 5)

      """
    expect run_command("runs --jobs 1") == CommandResult { exit_code: 1, stdout: expected }
  })
}

test "the final tables don't depend on how the runs were shared out" with scenarios {
  with_tool(() => {
    write_file("runs/c.csv", run_with_steps("Kaolin", [450]))
    together = simulate(only: [], () => run_command("runs"))
    alone = run_command("runs --jobs 1")
    expect together.exit_code == 0 and together.stdout.ends_with("Rejected: none\n")
    expect final_tables_in(together.stdout) == final_tables_in(alone.stdout)
  })
}

// Co and CO are different materials.
table Material | label: Str {
  cobalt       | "Co"
  monoxide     | "CO"
  gypsum       | "Gypsum"
}

type StepCount = Int where 0 <= it <= 6
type Delay = Int where 0 <= it < 100
type Planned = good(Material, StepCount, Delay) | cooling | empty
type Folder = List<Planned> where 1 <= it.size <= 12

fn planned_onsets(step_count: StepCount, delay: Delay) -> List<Int> {
  List.filled_by(step_count, place => 50 + 120 * place + delay)
}

fn file_name(index: Int) -> Text { index.zero_pad(2) + [".csv", ".txt", ""][index % 3] }

test "the tables account for every run in any folder" (folder: Folder) with scenarios {
  var step_rows = List<Text>(), rejected_rows = List<Text>(), curves = List<(Material, List<Int>)>()
  with_tool(() => {
    for index, planned in folder {
      file = file_name(index)
      match planned {
        :good(material, step_count, delay) => {
          onsets = planned_onsets(step_count, delay)
          write_file("any/{file}", run_with_steps(material.label, onsets))
          curves.push((material, onsets))
          for place, onset in onsets {
            step_rows.push(
              "{file} {material.label} {place + 1} {onset}.0 {onset + 50}.0 1.000 10.00"
            )
          }

          step_rows.push("{file} {material.label} total {step_count}.000 {step_count * 10}.00")
        }
        :cooling => {
          write_file("any/{file}", cooling_run)
          rejected_rows.push("{file} temperature decreases at index 2 (line 5)")
        }
        :empty => {
          write_file("any/{file}", "")
          rejected_rows.push("{file} no \"# material: NAME\" line above the data")
        }
      }
    }

    result = run_command("any")
    expect rows_of("Steps", result.stdout) == step_rows
    expect rows_of("Rejected", result.stdout) == rejected_rows
    expect result.exit_code == if rejected_rows.is_empty() { 0 } else { 1 }
    expect rows_of("Materials", result.stdout)
      == [Material.monoxide, :cobalt, :gypsum].filter_map(material => {
        material_row(material, curves.filter(each => each.0 == material).map(each => each.1))
      })
  })
}

fn material_row(material: Material, curves: [List<Int>]) -> Text? {
  if curves.is_empty() { return none }
  in_tenths = curves.map(onsets => onsets.map(onset => 10 * onset))
  averages = plain_groups.groups_of(in_tenths, 250).map(group => {
    tenths = plain_groups.average_of(group)
    "{tenths / 10}.{tenths % 10} ({group.size})"
  })

  "{material.label} {curves.size} {curves.sum(onsets => onsets.size)} {averages.join(", ")}".trim()
}

test "it works on as many runs at once as --jobs and the cores allow" with scenarios {
  (option, at_once) = each(("-j 1", 1), ("--jobs 2", 2), ("--jobs 3", 3), ("--jobs 9", 4), ("", 4))
  stuck = each(at_once - 1, at_once)
  with_tool(() => {
    // These runs are listed first, and each holds up its core until the disk answers.
    write_file("runs/.slow", run_with_steps("Kaolin", [450]))
    for index in 0..stuck {
      main_host().run_function(() => file_details.make_symlink(".slow", "runs/{index}.csv"))
    }

    scenarios.set_disk_fault(:stalled("runs/.slow"), optional: stuck == 0)
    process = start_command("runs {option}")
    scenarios.wait(1s)
    expect process.stdout().contains("Gypsum so far: 2 curves, 3 steps") == (stuck < at_once)
    expect not process.stdout().contains("Kaolin")

    scenarios.set_disk_fault(:ok)
    expect process.wait_for_exit(1m) == 0
    expect process.stdout().lines().count(line => line.contains("Kaolin so far")) == stuck
  })
}

test "a file that can't be read is rejected, and the others are still counted" with scenarios {
  with_tool(() => {
    write_file("runs/photo.jpg", [0xff, 0xd8])
    main_host().edit_disk(disk => disk.denied.push("runs/b.csv"))
    result = run_command("runs")
    expect result.exit_code == 1 and result.stdout.contains("Gypsum         1      2")
    expect result.stdout.contains("b.csv      can't be read: access is denied\n")
    expect result.stdout.contains("photo.jpg  can't be read: it isn't UTF-8 text\n")
  })
}

test "the options change what counts as a step" with scenarios {
  with_tool(() => {
    expect run_command("runs --min-loss 11").stdout.contains("Gypsum         2      0\n")

    write_file("close/a.csv", run_with_steps("Kaolin", [400, 460]))
    expect run_command("close").stdout.starts_with("a.csv: 2 steps.")
    expect run_command("close --window 150").stdout.starts_with("a.csv: 1 step.")
  })
}

test "--match sets how far apart a group's neighboring onsets may be" with scenarios {
  with_tool(() => {
    expect rows_of("Materials", run_command("runs --match 20").stdout)
      == ["Gypsum 2 3 110.0 (2), 600.0 (1)"]

    apart = run_command("runs --match 19.99")
    expect rows_of("Materials", apart.stdout) == ["Gypsum 2 3 100.0 (1), 120.0 (1), 600.0 (1)"]
    expect apart.stdout.contains("2 curves, 3 steps, average onsets 100.0, 120.0, 600.0 °C\n")
  })
}

// Expects a drop from 10 mg to `left` to be a step, and the least bit smaller one not to be.
fn expect_smallest_step(left: Amount, options: Str) {
  with_tool(() => {
    for (file, mass) in [("exact", left), ("less", left + 0.000000001)] {
      write_file("edge/{file}", run_of("0,10 400,10 500,{mass} 1000,{mass}"))
    }

    printed = run_command("edge {options}").stdout
    expect printed.contains("exact: 1 step.") and printed.contains("less: 0 steps.")
  })
}

test "a step that loses exactly --min-loss counts, and a smaller one doesn't" with scenarios {
  percent = each(Amount(0.7), 1, 1.1, 7, 14, 28)
  expect_smallest_step(10 - percent.div(10, :down), "--min-loss {percent}")
}

test "the minimum is 1% unless it's given" with scenarios { expect_smallest_step(9.9, "") }

test "it doesn't start without a folder of runs" with scenarios {
  with_tool(() => {
    expect run_command("x")
      == CommandResult { exit_code: 2, stderr: "mass-steps: \"x\": no such file or folder\n" }

    write_file("empty/.keep", "")
    expect run_command("empty")
      == CommandResult { exit_code: 2, stderr: "mass-steps: there are no runs in empty\n" }
  })
}

test "it doesn't start with an option that's out of range" with scenarios {
  option = each(
    "--window=-1",
    "--window=nan",
    "--min-loss=0",
    "--min-loss=101",
    "--jobs=0",
    "--match=-1",
    "--match=-0.01",
    "--match=nan",
    "--match=near",
    "--from=-273.1500000001",
    "--from=1000000.0000000002",
    "--from=nan",
    "--from=dry",
    "--to=-273.16",
    "--to=1000001",
    "--to=inf",
    "--to=",
  )
  with_tool(() => {
    result = run_command("runs {option}")
    expect result.exit_code == 2
      and result.stdout == ""
      and result.stderr.contains(option.cut('=').0)
  })
}

test "a reader that goes away ends the tool with 141" with scenarios {
  with_tool(() => {
    process = start_command("runs")
    process.close_output()
    expect process.wait_for_exit(1m) == 141
  })
}

// Runs the command with no smoothing, on files that are named a.csv, b.csv and so on.
fn expect_unsmoothed(runs: [Text], expected: CommandResult, options: Str = "") {
  with_tool(() => {
    for index, text in runs { write_file("given/{Char(u8('a' + index))}.csv", text) }
    expect run_command("given --window 0 --jobs 1 {options}") == expected
  })
}

test "a gain is listed if it's over 2.00% once rounded down, even in every curve" with scenarios {
  with_tool(() => {
    write_file("gains/a", run_of("25,10 300,10 320,6 600,6 700,6.200999 1025,6"))
    write_file("gains/b", run_of("25,10 300,10 320,6 600,6 700,6.1 800,6.201 1025,6"))
    write_file("gains/c", run_of("25,10 300,10 320,6 600,6 700,6.201 1025,6"))
    result = run_command("gains")
    expect result.exit_code == 0
    expect rows_of("To check", result.stdout) == ["b gains 2.01%", "c gains 2.01%"]
  })
}

test "a damp run has an extra step, and the other steps are still matched" with scenarios {
  expected = """
    a.csv: 4 steps. Oxalate so far: 1 curve, 4 steps, average onsets 60.0, 160.0, 470.0, 725.0 °C
    b.csv: 3 steps. Oxalate so far: 2 curves, 7 steps, average onsets 60.0, 160.0, 470.3, 725.0 °C
    c.csv: 3 steps. Oxalate so far: 3 curves, 10 steps, average onsets 60.0, 160.7, 470.8, 725.7 °C
    d.csv: 2 steps. Oxalate so far: 4 curves, 12 steps, average onsets 60.0, 160.7, 470.3, 726.5 °C

    Steps
    File   Material   Step  Onset °C  End °C  Mass lost  % lost
    a.csv  Oxalate       1      60.0    70.0      0.200    2.00
    a.csv  Oxalate       2     160.0   170.0      1.200   12.00
    a.csv  Oxalate       3     470.0   480.0      1.900   19.00
    a.csv  Oxalate       4     725.0   735.0      3.000   30.00
    a.csv  Oxalate   total                        6.300   63.00
    b.csv  Oxalate       1     160.0   170.0      1.230   12.30
    b.csv  Oxalate       2     470.5   480.5      1.900   19.00
    b.csv  Oxalate       3     725.0   735.0      3.000   30.00
    b.csv  Oxalate   total                        6.130   61.30
    c.csv  Oxalate       1     162.0   172.0      1.220   12.20
    c.csv  Oxalate       2     472.0   482.0      1.900   19.00
    c.csv  Oxalate       3     727.0   737.0      3.000   30.00
    c.csv  Oxalate   total                        6.120   61.20
    d.csv  Oxalate       1     468.5   478.5      2.000   20.00
    d.csv  Oxalate       2     729.0   739.0      3.150   31.50
    d.csv  Oxalate   total                        5.150   51.50

    Materials
    Material  Curves  Steps  Average onsets °C (curves in each)
    Oxalate        4     12  60.0 (1), 160.7 (3), 470.3 (4), 726.5 (4)

    Summary
    Material  Group  Curves  Onset °C  Lowest  Highest  % lost  Least   Most
    Oxalate       1       1      60.0    60.0     60.0    2.00   2.00   2.00
    Oxalate       2       3     160.7   160.0    162.0   12.16  12.00  12.30
    Oxalate       3       4     470.3   468.5    472.0   19.25  19.00  20.00
    Oxalate       4       4     726.5   725.0    729.0   30.37  30.00  31.50
    Oxalate   other       4                               0.00   0.00   0.00

    To check
    File   Reason
    a.csv  extra step at 60.0 °C
    d.csv  no step near 160.7 °C

    Rejected: none

    """
  runs: List<Text> = [
    run_of(
      "25,10 60,10 70,9.8 160,9.8 170,8.6 470,8.6 480,6.7 725,6.7 735,3.7 1025,3.7",
      "Oxalate",
    ),
    run_of("25,10 160,10 170,8.77 470.5,8.77 480.5,6.87 725,6.87 735,3.87 1025,3.87", "Oxalate"),
    run_of("25,10 162,10 172,8.78 472,8.78 482,6.88 727,6.88 737,3.88 1025,3.88", "Oxalate"),
    run_of("25,10 468.5,10 478.5,8 729,8 739,4.85 1025,4.85", "Oxalate"),
  ]
  expect_unsmoothed(runs, CommandResult { exit_code: 0, stdout: expected })
}

test "onsets that are each within --match of the next are one group" with scenarios {
  expected = """
    a.csv: 1 step. M so far: 1 curve, 1 step, average onsets 300.0 °C
    b.csv: 1 step. M so far: 2 curves, 2 steps, average onsets 300.0, 350.0 °C
    c.csv: 1 step. M so far: 3 curves, 3 steps, average onsets 325.0 °C
    d.csv: 1 step. M so far: 4 curves, 4 steps, average onsets 325.0, 375.5 °C

    Steps
    File   Material   Step  Onset °C  End °C  Mass lost  % lost
    a.csv  M             1     300.0   310.0      4.000   40.00
    a.csv  M         total                        4.000   40.00
    b.csv  M             1     350.0   360.0      4.000   40.00
    b.csv  M         total                        4.000   40.00
    c.csv  M             1     325.0   335.0      4.000   40.00
    c.csv  M         total                        4.000   40.00
    d.csv  M             1     375.5   385.5      4.000   40.00
    d.csv  M         total                        4.000   40.00

    Materials
    Material  Curves  Steps  Average onsets °C (curves in each)
    M              4      4  325.0 (3), 375.5 (1)

    Summary
    Material  Group  Curves  Onset °C  Lowest  Highest  % lost  Least   Most
    M             1       3     325.0   300.0    350.0   40.00  40.00  40.00
    M             2       1     375.5   375.5    375.5   40.00  40.00  40.00
    M         other       4                               0.00   0.00   0.00

    To check
    File   Reason
    a.csv  step 1 starts at 300.0 °C, usually 325.0 °C
    b.csv  step 1 starts at 350.0 °C, usually 325.0 °C
    d.csv  no step near 325.0 °C
    d.csv  extra step at 375.5 °C

    Rejected: none

    """
  runs: List<Text> = [
    run_of("25,10 300,10 310,6 1025,6"),
    run_of("25,10 350,10 360,6 1025,6"),
    run_of("25,10 325,10 335,6 1025,6"),
    run_of("25,10 375.5,10 385.5,6 1025,6"),
  ]
  expect_unsmoothed(runs, CommandResult { exit_code: 0, stdout: expected })
}

test "a wider --match joins groups, and a quoted comment takes in its later cells" with scenarios {
  expected = """
    a.csv: 1 step. M so far: 1 curve, 1 step, average onsets 300.0 °C
    b.csv: 1 step. M so far: 2 curves, 2 steps, average onsets 300.0, 350.0 °C
    c.csv: 1 step. M so far: 3 curves, 3 steps, average onsets 325.0 °C
    d.csv: 1 step. M so far: 4 curves, 4 steps, average onsets 337.6 °C
    e.csv: 1 step. Nylon 6,6 so far: 1 curve, 1 step, average onsets 400.0 °C
    f.csv: 1 step. Nylon 6,6 so far: 2 curves, 2 steps, average onsets 401.0 °C

    Steps
    File   Material    Step  Onset °C  End °C  Mass lost  % lost
    a.csv  M              1     300.0   310.0      4.000   40.00
    a.csv  M          total                        4.000   40.00
    b.csv  M              1     350.0   360.0      4.000   40.00
    b.csv  M          total                        4.000   40.00
    c.csv  M              1     325.0   335.0      4.000   40.00
    c.csv  M          total                        4.000   40.00
    d.csv  M              1     375.5   385.5      4.000   40.00
    d.csv  M          total                        4.000   40.00
    e.csv  Nylon 6,6      1     400.0   410.0      9.000   90.00
    e.csv  Nylon 6,6  total                        9.000   90.00
    f.csv  Nylon 6,6      1     402.0   412.0      9.000   90.00
    f.csv  Nylon 6,6  total                        9.000   90.00

    Materials
    Material   Curves  Steps  Average onsets °C (curves in each)
    M               4      4  337.6 (4)
    Nylon 6,6       2      2  401.0 (2)

    Summary
    Material   Group  Curves  Onset °C  Lowest  Highest  % lost  Least   Most
    M              1       4     337.6   300.0    375.5   40.00  40.00  40.00
    M          other       4                               0.00   0.00   0.00
    Nylon 6,6      1       2     401.0   400.0    402.0   90.00  90.00  90.00
    Nylon 6,6  other       2                               0.00   0.00   0.00

    To check
    File   Reason
    a.csv  step 1 starts at 300.0 °C, usually 325.0 °C
    b.csv  step 1 starts at 350.0 °C, usually 325.0 °C
    d.csv  step 1 starts at 375.5 °C, usually 325.0 °C

    Rejected: none

    """
  runs: List<Text> = [
    run_of("25,10 300,10 310,6 1025,6"),
    run_of("25,10 350,10 360,6 1025,6"),
    run_of("25,10 325,10 335,6 1025,6"),
    run_of("25,10 375.5,10 385.5,6 1025,6"),
    "\"# material: Nylon 6\",6\ntemperature,mass\n25,10\n400,10\n410,1\n1025,1\n",
    "\"# material: Nylon 6\",\"6\",,\ntemperature,mass\n25,10\n402,10\n412,1\n1025,1\n",
  ]
  expect_unsmoothed(runs, CommandResult { exit_code: 0, stdout: expected }, "--match 25.5")
}

test "two close steps of one curve are never in one group" with scenarios {
  expected = """
    a.csv: 2 steps. M so far: 1 curve, 2 steps, average onsets 300.0, 316.0 °C
    b.csv: 2 steps. M so far: 2 curves, 4 steps, average onsets 305.0, 317.0 °C
    c.csv: 2 steps. N so far: 1 curve, 2 steps, average onsets 300.0, 320.0 °C
    d.csv: 1 step. N so far: 2 curves, 3 steps, average onsets 300.0, 315.0 °C
    e.csv: 2 steps. P so far: 1 curve, 2 steps, average onsets 300.0, 320.0 °C
    f.csv: 1 step. P so far: 2 curves, 3 steps, average onsets 304.5, 320.0 °C

    Steps
    File   Material   Step  Onset °C  End °C  Mass lost  % lost
    a.csv  M             1     300.0   302.0      1.000   10.00
    a.csv  M             2     316.0   318.0      1.000   10.00
    a.csv  M         total                        2.000   20.00
    b.csv  M             1     310.0   312.0      1.000   10.00
    b.csv  M             2     318.0   320.0      1.000   10.00
    b.csv  M         total                        2.000   20.00
    c.csv  N             1     300.0   302.0      1.000   10.00
    c.csv  N             2     320.0   322.0      1.000   10.00
    c.csv  N         total                        2.000   20.00
    d.csv  N             1     310.0   312.0      1.000   10.00
    d.csv  N         total                        1.000   10.00
    e.csv  P             1     300.0   302.0      1.000   10.00
    e.csv  P             2     320.0   322.0      1.000   10.00
    e.csv  P         total                        2.000   20.00
    f.csv  P             1     309.0   311.0      1.000   10.00
    f.csv  P         total                        1.000   10.00

    Materials
    Material  Curves  Steps  Average onsets °C (curves in each)
    M              2      4  305.0 (2), 317.0 (2)
    N              2      3  300.0 (1), 315.0 (2)
    P              2      3  304.5 (2), 320.0 (1)

    Summary
    Material  Group  Curves  Onset °C  Lowest  Highest  % lost  Least   Most
    M             1       2     305.0   300.0    310.0   10.00  10.00  10.00
    M             2       2     317.0   316.0    318.0   10.00  10.00  10.00
    M         other       2                               0.00   0.00   0.00
    N             1       1     300.0   300.0    300.0   10.00  10.00  10.00
    N             2       2     315.0   310.0    320.0   10.00  10.00  10.00
    N         other       2                               0.00   0.00   0.00
    P             1       2     304.5   300.0    309.0   10.00  10.00  10.00
    P             2       1     320.0   320.0    320.0   10.00  10.00  10.00
    P         other       2                               0.00   0.00   0.00

    To check
    File   Reason
    d.csv  no step near 300.0 °C
    f.csv  no step near 320.0 °C

    Rejected: none

    """
  runs: List<Text> = [
    run_of("25,10 300,10 302,9 316,9 318,8 1025,8"),
    run_of("25,10 310,10 312,9 318,9 320,8 1025,8"),
    run_of("25,10 300,10 302,9 320,9 322,8 1025,8", "N"),
    run_of("25,10 310,10 312,9 1025,9", "N"),
    run_of("25,10 300,10 302,9 320,9 322,8 1025,8", "P"),
    run_of("25,10 309,10 311,9 1025,9", "P"),
  ]
  expect_unsmoothed(runs, CommandResult { exit_code: 0, stdout: expected })
}

test "a run that stops early lacks nothing beyond its end" with scenarios {
  expected = """
    a.csv: 2 steps. M so far: 1 curve, 2 steps, average onsets 300.0, 700.0 °C
    b.csv: 1 step. M so far: 2 curves, 3 steps, average onsets 300.0, 700.0 °C
    c.csv: 1 step. M so far: 3 curves, 4 steps, average onsets 300.0, 700.0 °C
    d.csv: 2 steps. N so far: 1 curve, 2 steps, average onsets 300.0, 525.0 °C
    e.csv: 1 step. N so far: 2 curves, 3 steps, average onsets 300.0, 525.0 °C

    Steps
    File   Material   Step  Onset °C  End °C  Mass lost  % lost
    a.csv  M             1     300.0   310.0      4.000   40.00
    a.csv  M             2     700.0   710.0      1.000   10.00
    a.csv  M         total                        5.000   50.00
    b.csv  M             1     300.0   310.0      4.000   40.00
    b.csv  M         total                        4.000   40.00
    c.csv  M             1     300.0   310.0      4.000   40.00
    c.csv  M         total                        4.000   40.00
    d.csv  N             1     300.0   310.0      4.000   40.00
    d.csv  N             2     525.0   535.0      1.000   10.00
    d.csv  N         total                        5.000   50.00
    e.csv  N             1     300.0   310.0      4.000   40.00
    e.csv  N         total                        4.000   40.00

    Materials
    Material  Curves  Steps  Average onsets °C (curves in each)
    M              3      4  300.0 (3), 700.0 (1)
    N              2      3  300.0 (2), 525.0 (1)

    Summary
    Material  Group  Curves  Onset °C  Lowest  Highest  % lost  Least   Most
    M             1       3     300.0   300.0    300.0   40.00  40.00  40.00
    M             2       1     700.0   700.0    700.0   10.00  10.00  10.00
    M         other       3                               0.00   0.00   0.00
    N             1       2     300.0   300.0    300.0   40.00  40.00  40.00
    N             2       1     525.0   525.0    525.0   10.00  10.00  10.00
    N         other       2                               0.00   0.00   0.00

    To check
    File   Reason
    e.csv  no step near 525.0 °C

    Rejected: none

    """
  runs: List<Text> = [
    run_of("25,10 300,10 310,6 700,6 710,5 1025,5"),
    run_of("25,10 300,10 310,6 525,6"),
    run_of("25,10 300,10 310,6 525,6"),
    run_of("25,10 300,10 310,6 525,6 535,5 1025,5", "N"),
    run_of("25,10 300,10 310,6 525,6", "N"),
  ]
  expect_unsmoothed(runs, CommandResult { exit_code: 0, stdout: expected })
}

test "a step is listed if it's far from its group's median" with scenarios {
  expected = """
    a.csv: 1 step. M so far: 1 curve, 1 step, average onsets 300.0 °C
    b.csv: 1 step. M so far: 2 curves, 2 steps, average onsets 305.0 °C
    c.csv: 1 step. M so far: 3 curves, 3 steps, average onsets 306.8 °C
    d.csv: 1 step. M so far: 4 curves, 4 steps, average onsets 302.6 °C

    Steps
    File   Material   Step  Onset °C  End °C  Mass lost  % lost
    a.csv  M             1     300.0   310.0      4.000   40.00
    a.csv  M         total                        4.000   40.00
    b.csv  M             1     310.0   320.0      4.200   42.00
    b.csv  M         total                        4.200   42.00
    c.csv  M             1     310.5   320.5      3.790   37.90
    c.csv  M         total                        3.790   37.90
    d.csv  M             1     290.0   300.0      4.050   40.50
    d.csv  M         total                        4.050   40.50

    Materials
    Material  Curves  Steps  Average onsets °C (curves in each)
    M              4      4  302.6 (4)

    Summary
    Material  Group  Curves  Onset °C  Lowest  Highest  % lost  Least   Most
    M             1       4     302.6   290.0    310.5   40.10  37.90  42.00
    M         other       4                               0.00   0.00   0.00

    To check
    File   Reason
    c.csv  step 1 starts at 310.5 °C, usually 300.0 °C
    c.csv  step 1 loses 37.90%, usually 40.00%

    Rejected: none

    """
  runs: List<Text> = [
    run_of("25,10 300,10 310,6 1025,6"),
    run_of("25,10 310,10 320,5.8 1025,5.8"),
    run_of("25,10 310.5,10 320.5,6.21 1025,6.21"),
    run_of("25,10 290,10 300,5.95 1025,5.95"),
  ]
  expect_unsmoothed(runs, CommandResult { exit_code: 0, stdout: expected })
}

test "a loss in no step and a gain are reasons to check a curve" with scenarios {
  expected = """
    a.csv: 1 step. M so far: 1 curve, 1 step, average onsets 300.0 °C
    b.csv: 1 step. M so far: 2 curves, 2 steps, average onsets 300.0 °C
    c.csv: 1 step. M so far: 3 curves, 3 steps, average onsets 300.0 °C
    d.csv: 1 step. M so far: 4 curves, 4 steps, average onsets 300.0 °C
    e.csv: 0 steps. Metal so far: 1 curve, 0 steps

    Steps
    File   Material   Step  Onset °C  End °C  Mass lost  % lost
    a.csv  M             1     300.0   310.0      4.000   40.00
    a.csv  M         total                        4.000   40.00
    b.csv  M             1     300.0   310.0      4.000   40.00
    b.csv  M         total                        7.000   70.00
    c.csv  M             1     300.0   310.0      4.000   40.00
    c.csv  M         total                        4.200   42.00
    d.csv  M             1     300.0   310.0      4.000   40.00
    d.csv  M         total                        4.000   40.00
    e.csv  Metal     total                        0.000    0.00

    Materials
    Material  Curves  Steps  Average onsets °C (curves in each)
    M              4      4  300.0 (4)
    Metal          1      0

    Summary
    Material  Group  Curves  Onset °C  Lowest  Highest  % lost  Least   Most
    M             1       4     300.0   300.0    300.0   40.00  40.00  40.00
    M         other       4                               8.00   0.00  30.00
    Metal     other       1                               0.00   0.00   0.00

    To check
    File   Reason
    b.csv  loses 30.00% in no step, usually 0.00%
    e.csv  gains 10.00%

    Rejected: none

    """
  runs: List<Text> = [
    run_of("25,10 300,10 310,6 1025,6"),
    run_of("25,10 300,10 310,6 1025,6 1025,3"),
    run_of("25,10 300,10 310,6 1025,6 1025,5.8"),
    run_of("25,10 300,10 310,6 1025,6"),
    run_of("25,10 300,10 320,9.2 600,9.2 700,10.2 1025,10.2", "Metal"),
  ]
  expect_unsmoothed(runs, CommandResult { exit_code: 0, stdout: expected })
}

test "a negative --match is refused, even as an argument of its own" with scenarios {
  with_tool(() => {
    result = run_command("--match -1 runs")
    expect result.exit_code == 2 and result.stdout == "" and result.stderr.contains("--match")
  })
}

test "--from has to be below --to" with scenarios {
  options = each("--from 600 --to 600", "--to 100 --from 600", "--from -10 --to -20")
  with_tool(() => {
    expect run_command("{options} runs") == CommandResult {
      exit_code: 2,
      stderr: "mass-steps: --from has to be below --to (see --help)\n",
    }
  })
}

test "a reading that's a little high makes no step on a plateau after drying" with scenarios {
  expected = """
    a.csv: 1 step. Resin so far: 1 curve, 1 step, average onsets 400.0 °C
    b.csv: 1 step. Resin so far: 2 curves, 2 steps, average onsets 400.0 °C

    Steps
    File   Material   Step  Onset °C  End °C  Mass lost  % lost
    a.csv  Resin         1     400.0   420.0      40.00   40.00
    a.csv  Resin     total                        43.00   43.00
    b.csv  Resin         1     400.0   420.0      40.00   40.00
    b.csv  Resin     total                        43.00   43.00

    Materials
    Material  Curves  Steps  Average onsets °C (curves in each)
    Resin          2      2  400.0 (2)

    Summary
    Material  Group  Curves  Onset °C  Lowest  Highest  % lost  Least   Most
    Resin         1       2     400.0   400.0    400.0   40.00  40.00  40.00
    Resin     other       2                               3.00   3.00   3.00

    To check: none

    Rejected: none

    """
  runs: List<Text> = [
    run_of("25,100 75,97 190,97 200,98.8 210,97 400,97 420,57 525,57", "Resin"),
    run_of("25,100 75,97 190,97 200,97 210,97 400,97 420,57 525,57", "Resin"),
  ]
  expect_unsmoothed(runs, CommandResult { exit_code: 0, stdout: expected })
}

test "a reading that's a little off makes no step on a sloping plateau" with scenarios {
  expected = """
    a.csv: 1 step. Resin so far: 1 curve, 1 step, average onsets 300.0 °C
    b.csv: 1 step. Resin so far: 2 curves, 2 steps, average onsets 300.0 °C
    c.csv: 1 step. Resin so far: 3 curves, 3 steps, average onsets 300.0 °C

    Steps
    File   Material   Step  Onset °C  End °C  Mass lost  % lost
    a.csv  Resin         1     300.0   320.0      40.00   40.00
    a.csv  Resin     total                        54.10   54.10
    b.csv  Resin         1     300.0   320.0      40.00   40.00
    b.csv  Resin     total                        54.10   54.10
    c.csv  Resin         1     300.0   320.0      40.00   40.00
    c.csv  Resin     total                        54.10   54.10

    Materials
    Material  Curves  Steps  Average onsets °C (curves in each)
    Resin          3      3  300.0 (3)

    Summary
    Material  Group  Curves  Onset °C  Lowest  Highest  % lost  Least   Most
    Resin         1       3     300.0   300.0    300.0   40.00  40.00  40.00
    Resin     other       3                              14.10  14.10  14.10

    To check: none

    Rejected: none

    """
  runs: List<Text> = [
    run_of("25,100 300,100 320,60 690,52.6 700,53.4 710,52.2 1025,45.9", "Resin"),
    run_of("25,100 300,100 320,60 690,52.6 700,51.4 710,52.2 1025,45.9", "Resin"),
    run_of("25,100 300,100 320,60 690,52.6 700,52.4 710,52.2 1025,45.9", "Resin"),
  ]
  expect_unsmoothed(runs, CommandResult { exit_code: 0, stdout: expected })
}

test "a reading that's passed over still counts in a gain, and isn't left out" with scenarios {
  with_tool(() => {
    rows = "25,100 300,100 320,60 490,60 500,58.5 510,60 690,60 700,61.5 710,60 1025,60"
    write_file("blips/a", run_of(rows))
    result = run_command("blips --window 0")
    expect result.stdout.starts_with("a: 1 step. ")
    expect rows_of("Steps", result.stdout)
      == ["a M 1 300.0 320.0 40.00 40.00", "a M total 40.00 40.00"]
    expect rows_of("To check", result.stdout) == ["a gains 3.00%"]
  })
}

test "a high --min-loss doesn't merge two large steps that have sharp corners" with scenarios {
  expected = """
    a.csv: 2 steps. Resin so far: 1 curve, 2 steps, average onsets 200.0, 230.0 °C

    Steps
    File   Material   Step  Onset °C  End °C  Mass lost  % lost
    a.csv  Resin         1     200.0   220.0      20.00   20.00
    a.csv  Resin         2     230.0   250.0      10.00   10.00
    a.csv  Resin     total                        30.00   30.00

    Materials
    Material  Curves  Steps  Average onsets °C (curves in each)
    Resin          1      2  200.0 (1), 230.0 (1)

    Summary
    Material  Group  Curves  Onset °C  Lowest  Highest  % lost  Least   Most
    Resin         1       1     200.0   200.0    200.0   20.00  20.00  20.00
    Resin         2       1     230.0   230.0    230.0   10.00  10.00  10.00
    Resin     other       1                               0.00   0.00   0.00

    To check: none

    Rejected: none

    """
  rows = List.filled_by(501, at => {
    degrees = 25 + at
    lost = Amount((degrees - 200).clamp(0, 20)) + Amount(0.5) * (degrees - 230).clamp(0, 20)
    "{degrees},{100 - lost}"
  })

  expect_unsmoothed(
    [run_of(rows.join(" "), "Resin")],
    CommandResult { exit_code: 0, stdout: expected },
    "--min-loss {each(5, 9)}",
  )
}
