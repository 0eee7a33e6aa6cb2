// Keeps a material's steps sorted, in clusters that share an onset and a step number. Onsets repeat
// from run to run, so there are far fewer clusters to go through than steps.
part proofs/clusters

import ./curve { Temperature }

// Steps are matched by their onsets as they're printed, so that it can be checked by hand.
pub type Tenths = Decimal(1)
pub type Onset = Tenths where -273.2 <= it <= 1_000_000

pub fn rounded(temperature: Temperature) -> Onset {
  // It's the nearest tenth of a degree.
  claim 2 * (result.units * 100_000_000 - temperature.units).abs() <= 100_000_000

  Tenths.from_decimal(temperature, :half_up) else panic("fewer places always fit")
}

// What steps are sorted by. Each curve numbers its own steps from 1, so no two of them tie.
pub data Place { onset: Onset, number: Int }

Place is Ordered

// The places from `first` to `last`, with both ends.
pub data Span { first: Place, last: Place }

pub fn Span.has(self, place: Place) -> Bool { @first <= place and place <= @last }

// There are `size` steps at this place. `previous` and `next` have the onsets of the steps beside
// them in their own curves. Both are sorted, so they don't depend on which curve arrived first.
pub data Cluster { place: Place, size: Int = 0, previous: List<Onset> = [], next: List<Onset> = [] }

// No two clusters share a place, and none is empty.
pub spec fn is_in_order(clusters: [Cluster]) -> Bool {
  (every j in 0..clusters.size {
    every i in 0..j { clusters[i].place < clusters[j].place }
  })
    and every cluster in clusters {
      cluster.size >= 1 and rises(cluster.previous) and rises(cluster.next)
    }
}

pub spec fn rises(onsets: [Onset]) -> Bool { onsets.sorted((a, b) => a < b) }

// Something that claims add up over steps: how many are in a span, the sum of those ones' onsets,
// or how many at a place have a step at some onset just before or after them in their curve.
// Clusters hold just some curves' steps if every measure is the same for both.
pub type Measure =
  | steps_in(Span)
  | tenths_in(Span)
  | preceded(Place, Onset)
  | followed(Place, Onset)

pub spec fn of_step(measure: Measure, place: Place, previous: Onset?, next: Onset?) -> Int {
  match measure {
    :steps_in(span) => Int(span.has(place))
    :tenths_in(span) => if span.has(place) { place.onset.units } else { 0 }
    :preceded(at, onset) => Int(at == place and previous == onset)
    :followed(at, onset) => Int(at == place and next == onset)
  }
}

pub spec fn of_cluster(measure: Measure, cluster: Cluster) -> Int {
  place = cluster.place
  match measure {
    :steps_in(span) => if span.has(place) { cluster.size } else { 0 }
    :tenths_in(span) => if span.has(place) { place.onset.units * cluster.size } else { 0 }
    :preceded(at, onset) => if at == place { cluster.previous.count_of(onset) } else { 0 }
    :followed(at, onset) => if at == place { cluster.next.count_of(onset) } else { 0 }
  }
}

pub spec fn of_clusters(measure: Measure, clusters: [Cluster]) -> Int {
  clusters.sum(cluster => of_cluster(measure, cluster))
}

pub spec fn of_curve(measure: Measure, onsets: [Onset]) -> Int {
  range_list(0, onsets.size).sum(at => of_step_at(measure, onsets, at))
}

pub spec fn of_step_at(measure: Measure, onsets: [Onset], at: Int) -> Int {
  onset = onsets.get(at) else return 0
  of_step(measure, Place { onset, number: at + 1 }, onsets.get(at - 1), onsets.get(at + 1))
}

// Adds one curve's steps.
pub fn add_curve(edit clusters: List<Cluster>, onsets: [Onset]) {
  proved require is_in_order(clusters)
  claim is_in_order(clusters)
  claim every measure: Measure {
    of_clusters(measure, clusters) == of_clusters(measure, old clusters) + of_curve(measure, onsets)
  }

  for at, onset in onsets {
    invariant every measure: Measure {
      of_clusters(measure, clusters)
        == of_clusters(measure, old clusters)
          + range_list(0, at).sum(i => of_step_at(measure, onsets, i))
    }

    add_step(edit clusters, Place { onset, number: at + 1 }, onsets.get(at - 1), onsets.get(at + 1))
  }
}

fn add_step(edit clusters: List<Cluster>, place: Place, previous: Onset?, next: Onset?) {
  proved require is_in_order(clusters)
  claim is_in_order(clusters)
  claim every measure: Measure {
    of_clusters(measure, clusters)
      == of_clusters(measure, old clusters) + of_step(measure, place, previous, next)
  }

  at = clusters.partition_point(cluster => cluster.place < place)
  if at == clusters.size or clusters[at].place != place { clusters.insert(at, Cluster { place }) }

  clusters[at].add(previous, next)
}

fn Cluster.add(edit self, previous: Onset?, next: Onset?) {
  proved require rises(@previous) and rises(@next)
  claim rises(@previous) and rises(@next) and @place == old @place and @size == old @size + 1
  claim every measure: Measure {
    of_cluster(measure, self)
      == of_cluster(measure, old self) + of_step(measure, @place, previous, next)
  }

  @size += 1
  if previous is some(onset) { insert_sorted(edit @previous, onset) }
  if next is some(onset) { insert_sorted(edit @next, onset) }
}

fn insert_sorted(edit onsets: List<Onset>, onset: Onset) {
  proved require rises(onsets)
  claim rises(onsets)
  claim every other: Onset {
    onsets.count_of(other) == (old onsets).count_of(other) + Int(other == onset)
  }

  onsets.insert(onsets.partition_point(other => other <= onset), onset)
}

// None of the cluster's curves has another step until after `last`.
pub spec fn leaves_by(cluster: Cluster, last: Place) -> Bool {
  every onset in cluster.next {
    last.onset < onset or (last.onset == onset and last.number <= cluster.place.number)
  }
}

// Returns how many of this cluster's curves have their next step at `last` or before it.
pub fn Cluster.count_next_up_to(self, last: Place) -> Size {
  claim if rises(@next) and result == 0 { leaves_by(self, last) }

  count_leading(@next, onset => Place { onset, number: @place.number + 1 } <= last)
}

// Returns how many of this cluster's curves have their previous step at `first` or after it.
pub fn Cluster.count_previous_from(self, first: Place) -> Size {
  @previous.size
    - count_leading(@previous, onset => Place { onset, number: @place.number - 1 } < first)
}

// It's nearly always all or none, which needs no search.
fn count_leading(onsets: [Onset], is_counted: fn(Onset) -> Bool) -> Size {
  if onsets.is_empty() or is_counted(onsets[onsets.size - 1]) { return onsets.size }
  if not is_counted(onsets[0]) { return 0 }
  onsets.partition_point(is_counted)
}
