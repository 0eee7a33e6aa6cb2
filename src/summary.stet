// Sums up a material's curves group by group, from their numbers as the Steps table prints them.
import ./clusters { Onset, Place, Span }
import ./curve { Amount, Degrees, Mass, Temperature }
import ./groups { Group }
import ./outcome { Measured }

// A share of a curve's starting mass, in hundredths of a percent.
pub type Share = i128

// It's rounded down, so that the printed steps can't add up to more than the printed total.
pub fn share_of(amount: Amount, starting_mass: Mass) -> Share {
  require amount >= 0, starting_mass > 0

  i128(amount.units) * 10_000 / starting_mass.units
}

pub data PrintedStep { place: Place, loss: Share }

// `other_loss` is the loss that's in no step. The run went from `coolest` to `hottest`.
pub data PrintedCurve {
  steps: List<PrintedStep>,
  other_loss: Share,
  gain: Share,
  coolest: Temperature,
  hottest: Temperature,
}

pub fn PrintedCurve.of(measured: Measured) -> PrintedCurve {
  start = measured.starting_mass
  steps = List.filled_by(measured.steps.size, at => PrintedStep {
    place: Place { onset: clusters.rounded(measured.steps[at].onset), number: at + 1 },
    loss: share_of(measured.steps[at].loss, start),
  })

  other_loss = share_of(measured.total_loss, start) - steps.sum(step => step.loss)
  gain = share_of(measured.largest_gain, start)
  PrintedCurve { steps, other_loss, gain, coolest: measured.coolest, hottest: measured.hottest }
}

pub fn PrintedCurve.step_in(self, span: Span) -> PrintedStep? {
  @steps.first_where(step => span.has(step.place))
}

// A run can't lack a step at a temperature that it never went through.
pub fn PrintedCurve.lacks(self, group: Group) -> Bool {
  average = Degrees.from_decimal(group.average, :down) else panic("an average onset is in range")
  @coolest <= average <= @hottest and @step_in(group.span) is none
}

// Of an even count, this is the lower middle value.
fn median_of<T: Copy>(sorted: [T]) -> T { sorted[(sorted.size - 1) / 2] }

pub data Losses { average: Share, median: Share, least: Share, most: Share }

fn Losses.of(shares: [Share]) -> Losses {
  require not shares.is_empty()

  sorted = shares.sorted_by(share => share)
  Losses {
    average: sorted.sum() / sorted.size,
    median: median_of(sorted),
    least: sorted[0],
    most: sorted[sorted.size - 1],
  }
}

// `lacking` is how many curves lack the group.
pub data GroupSummary { group: Group, median_onset: Onset, losses: Losses, lacking: Size }

pub data Summary { curves: Size, groups: List<GroupSummary>, other_losses: Losses }

// `found` has to be the groups of just these curves.
pub fn Summary.of(curves: [PrintedCurve], found: [Group]) -> Summary {
  require not curves.is_empty()

  Summary {
    curves: curves.size,
    groups: found.map(group => GroupSummary.of(curves, group)),
    other_losses: Losses.of(curves.map(each => each.other_loss)),
  }
}

fn GroupSummary.of(curves: [PrintedCurve], group: Group) -> GroupSummary {
  steps = curves.filter_map(each => each.step_in(group.span))
  GroupSummary {
    group,
    median_onset: median_of(steps.map(step => step.place.onset).sorted()),
    losses: Losses.of(steps.map(step => step.loss)),
    lacking: curves.count(each => each.lacks(group)),
  }
}
