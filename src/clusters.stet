// Keeps a material's steps sorted, in clusters that share an onset and a step number. Onsets repeat
// from run to run, so there are far fewer clusters to go through than steps.
import ./curve { Temperature }

// Steps are matched by their onsets as they're printed, so that it can be checked by hand.
pub type Tenths = Decimal(1)
pub type Onset = Tenths where -273.2 <= it <= 1_000_000

pub fn rounded(temperature: Temperature) -> Onset {
  Tenths.from_decimal(temperature, :half_up) else panic("fewer places always fit")
}

// What steps are sorted by. Each curve numbers its own steps from 1, so no two of them tie.
pub data Place { onset: Onset, number: Int }

Place is Ordered

// There are `size` steps at this place. `previous` and `next` have the onsets of the steps beside
// them in their own curves. Both are sorted, so they don't depend on which curve arrived first.
pub data Cluster { place: Place, size: Int = 0, previous: List<Onset> = [], next: List<Onset> = [] }

// Adds one curve's steps.
pub fn add_curve(edit clusters: List<Cluster>, onsets: [Onset]) {
  for at, onset in onsets {
    add_step(edit clusters, Place { onset, number: at + 1 }, onsets.get(at - 1), onsets.get(at + 1))
  }
}

fn add_step(edit clusters: List<Cluster>, place: Place, previous: Onset?, next: Onset?) {
  at = clusters.partition_point(cluster => cluster.place < place)
  if at == clusters.size or clusters[at].place != place { clusters.insert(at, Cluster { place }) }

  edit cluster = clusters[at]
  cluster.size += 1
  if previous is some(onset) { insert_sorted(edit cluster.previous, onset) }
  if next is some(onset) { insert_sorted(edit cluster.next, onset) }
}

fn insert_sorted(edit onsets: List<Onset>, onset: Onset) {
  onsets.insert(onsets.partition_point(other => other <= onset), onset)
}

// Returns how many of this cluster's curves have their next step at `last` or before it.
pub fn Cluster.count_next_up_to(self, last: Place) -> Size {
  count_leading(@next, onset => Place { onset, number: @place.number + 1 } <= last)
}

// Returns how many of this cluster's curves have their previous step at `first` or after it.
pub fn Cluster.count_previous_from(self, first: Place) -> Size {
  @previous.size
    - count_leading(@previous, onset => Place { onset, number: @place.number - 1 } < first)
}

// It's nearly always all or none, which needs no search.
fn count_leading(onsets: [Onset], is_counted: fn(Onset) -> Bool) -> Size {
  if onsets.is_empty() or is_counted(onsets[onsets.size - 1]) { return onsets.size }
  if not is_counted(onsets[0]) { return 0 }
  onsets.partition_point(is_counted)
}
