// The text that the command prints.
import printf
import unicode
import ./checks { Reason }
import ./clusters
import ./curve { Amount, Mass, Temperature }
import ./groups { MaxGap }
import ./outcome { Measured, Outcome }
import ./summary { Losses, PrintedCurve, Share, Summary }
import ./tally { Grouped, Tallies }

// Returns the line for a curve that has just been added to `tally`.
pub fn counted_line(file: Str, measured: Measured, tally: Grouped) -> Text {
  var line = "{file}: {measured.steps.size.with_noun("step", "steps")}"
  if measured.left_out > 0 {
    line += ", {measured.left_out.with_noun("reading", "readings")} left out"
  }

  line += ". {measured.material} so far: "
  line += "{tally.curves.with_noun("curve", "curves")}, {tally.steps.with_noun("step", "steps")}"
  if tally.steps > 0 {
    line += ", average onsets {tally.groups.map(group => group.average.text()).join(", ")} °C"
  }

  printf.replace_control_chars(line)
}

pub fn rejected_line(file: Str, reason: Str) -> Text {
  printf.replace_control_chars("{file}: rejected: {reason}")
}

fn tenths(temperature: Temperature) -> Text { clusters.rounded(temperature).text() }

// Returns the tables that end a run. `tallies` has to count just the curves that were measured.
pub fn final_tables(outcomes: [(Text, Outcome)], tallies: Tallies, max_gap: MaxGap) -> Text {
  materials = tallies.sorted().map(((material, tally)) => (material, tally.grouped(max_gap)))
  curves = counted_curves(outcomes)
  summaries = summarize(curves, materials)
  [
    steps_table(outcomes),
    materials_table(materials),
    summary_table(summaries),
    to_check_table(curves, summaries),
    rejected_table(outcomes),
  ].join("\n")
}

data Counted { file: Str, material: Str, curve: PrintedCurve }

// Returns the curves that were measured, in the order of their files.
fn counted_curves(outcomes: [(Text, Outcome)]) -> List<Counted> {
  var curves = List<Counted>()
  for (file, outcome) in outcomes {
    :measured(measured) = outcome else continue
    curves.push(Counted { file, material: measured.material, curve: PrintedCurve.of(measured) })
  }

  curves
}

// Returns each material's summary, in the order of `materials`.
fn summarize(curves: [Counted], materials: [(Text, Grouped)]) -> Map<Text, Summary> {
  var own = Map<Text, List<PrintedCurve>>()
  for each in curves { own.get_or_insert(each.material, []).push(each.curve) }
  Map.of(materials, ((material, tally)) => (material, Summary.of(own[material], tally.groups)))
}

// The tables don't depend on the order that the curves were added in.
pub proof fn order_is_ignored(
  outcomes: [(Text, Outcome)],
  a: Tallies,
  b: Tallies,
  max_gap: MaxGap,
) {
  require is_permutation(a.added, b.added)
  claim final_tables(outcomes, a, max_gap) == final_tables(outcomes, b, max_gap)

  tally.order_is_ignored(a, b)
}

fn steps_table(outcomes: [(Text, Outcome)]) -> Text {
  var rows = List<List<Text>>()
  for (file, outcome) in outcomes {
    :measured(measured) = outcome else continue
    start = measured.starting_mass
    for index, step in measured.steps {
      place: List<Text> = [file, measured.material, "{index + 1}"]
      rows.push(place + [tenths(step.onset), tenths(step.end)] + loss_cells(step.loss, start))
    }

    rows.push([file, measured.material, "total", "", ""] + loss_cells(measured.total_loss, start))
  }

  headings: List<Text> = ["File", "Material", "Step", "Onset °C", "End °C", "Mass lost", "% lost"]
  section("Steps", headings, rows, [:left, :left, :right, :right, :right, :right, :right])
}

fn materials_table(tallies: [(Text, Grouped)]) -> Text {
  var rows = List<List<Text>>()
  for (material, tally) in tallies {
    averages = tally.groups.map(group => "{group.average} ({group.size})")
    rows.push([material, "{tally.curves}", "{tally.steps}", averages.join(", ")])
  }

  headings: List<Text> = ["Material", "Curves", "Steps", "Average onsets °C (curves in each)"]
  section("Materials", headings, rows, [:left, :right, :right])
}

fn summary_table(summaries: Map<Text, Summary>) -> Text {
  var rows = List<List<Text>>()
  for material, summed in summaries {
    for index, each in summed.groups {
      group = each.group
      place: List<Text> = [material, "{index + 1}", "{group.size}"]
      onsets: List<Text> = [
        "{group.average}",
        "{group.span.first.onset}",
        "{group.span.last.onset}",
      ]
      rows.push(place + onsets + spread_cells(each.losses))
    }

    rows.push(
      [material, "other", "{summed.curves}", "", "", ""] + spread_cells(summed.other_losses)
    )
  }

  headings: List<Text> = [
    "Material", "Group", "Curves", "Onset °C", "Lowest", "Highest", "% lost", "Least", "Most",
  ]
  section("Summary", headings, rows, [
    :left,
    :right,
    :right,
    :right,
    :right,
    :right,
    :right,
    :right,
    :right,
  ])
}

fn spread_cells(losses: Losses) -> List<Text> {
  [percent(losses.average), percent(losses.least), percent(losses.most)]
}

fn to_check_table(curves: [Counted], summaries: Map<Text, Summary>) -> Text {
  var rows = List<List<Text>>()
  for each in curves {
    for reason in checks.reasons(each.curve, summaries[each.material]) {
      rows.push([each.file, reason_text(reason)])
    }
  }

  section("To check", ["File", "Reason"], rows, [])
}

fn reason_text(reason: Reason) -> Text {
  match reason {
    :extra_step(step) => "extra step at {step.place.onset} °C"
    :no_step(onset) => "no step near {onset} °C"
    :odd_onset(step, usual) =>
      "step {step.place.number} starts at {step.place.onset} °C, usually {usual} °C"
    :odd_loss(step, usual) =>
      "step {step.place.number} loses {percent(step.loss)}%, usually {percent(usual)}%"
    :odd_other_loss(loss, usual) => "loses {percent(loss)}% in no step, usually {percent(usual)}%"
    :gains(gain) => "gains {percent(gain)}%"
  }
}

fn rejected_table(outcomes: [(Text, Outcome)]) -> Text {
  var rows = List<List<Text>>()
  for (file, outcome) in outcomes {
    if outcome is :rejected(reason) { rows.push([file, reason]) }
  }

  section("Rejected", ["File", "Reason"], rows, [])
}

fn section(
  title: Str,
  headings: List<Text>,
  rows: List<List<Text>>,
  sides: [unicode.Align],
) -> Text {
  if rows.is_empty() { return "{title}: none\n" }
  "{title}\n{unicode.format_table([headings] + rows, sides)}"
}

// Returns a loss in the run's own unit, and as a percentage. Both are rounded down, so that the
// printed steps can't add up to more than the printed total.
fn loss_cells(loss: Amount, starting_mass: Mass) -> List<Text> {
  require loss >= 0, starting_mass > 0

  // Runs may be in grams or milligrams, so keep the places that show five digits of the sample.
  dropped = ("{starting_mass.units}".size - 5).clamp(0, Amount.places)
  [
    with_places(loss.units / Int(10).pow(dropped), Amount.places - dropped),
    percent(summary.share_of(loss, starting_mass)),
  ]
}

fn percent(share: Share) -> Text { with_places(share, 2) }

// Formats a count of tenths, hundredths or the like.
fn with_places(units: i128, places: Size) -> Text {
  digits = "{units}".pad_start(places + 1, '0')
  point = digits.size - places
  if places == 0 { digits } else { "{digits[..point]}.{digits[point..]}" }
}
