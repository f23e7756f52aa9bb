// Tells the search what crews cost. It goes by the lanes, with a sample checked by the plain run.
part of simulator

// Enough to keep the cores evenly busy, and few enough that each part's scratch space is reused.
const billing_parts = 32

// What all the seasons cost together, for each crew. The search asks this of thousands of plans,
// which is too many to replay, so only a sample is. That's billed along with the other crews, and
// shares their weeks.
pub fn Simulator.bills(self, crews: [Crew]) -> List<Bill> {
  require @can_play(crews)

  tree = CrewTree(@orchard.weeks(), crews)
  sample = @choose_sample(crews)
  part_size = @draws.batch_count().ceil_div(billing_parts)
  by_part = parallel.filled_by(@draws.batch_count().ceil_div(part_size), part => {
    @bill_part(part * part_size, part_size, crews, tree, sample)
  })

  var sums = List.filled(crews.size, Bill {})
  for bills in by_part {
    for at, bill in bills { sums[at].add(bill) }
  }

  sums
}

// A replay takes as long as some hundreds of seasons in the lanes, so there's one for this many.
const seasons_per_sample = 1 << 16

// At most one crew's season. The crews seed the choice, so that a search samples all over, and a
// run that stops does so again.
fn Simulator.choose_sample(self, crews: [Crew]) -> Sample? {
  var key = @draws.seed
  for crew in crews {
    for headcount in crew { key = key *% 1_000_003 +% headcount }
  }

  var rng = random.new(key)
  if rng.below(seasons_per_sample) >= crews.size * @season_count() { return none }
  season = rng.below(@season_count())
  Sample { crew: rng.below(crews.size), batch: season / lane_count, lane: season % lane_count }
}

fn Simulator.bill_part(
  self,
  start: Size,
  size: Size,
  crews: [Crew],
  tree: CrewTree,
  sample: Sample?,
) -> List<Bill> {
  within: Sample? = if sample is some(it) and start <= it.batch < start + size {
    Sample { ..it, batch: it.batch - start }
  } else {
    none
  }

  (sums, sampled) = match @batches {
    :narrow(batches) => lanes.bills(@orchard, batches[start..].first_items(size), tree, within)
    :wide(batches) => lanes.bills(@orchard, batches[start..].first_items(size), tree, within)
  }

  if within is some(it) {
    number = @draws.numbers[(start + it.batch) * lane_count + it.lane]
    outcome = plain.play(@orchard, Season.draw(@orchard, @draws.seed, number), crews[it.crew])
    if sampled != outcome.bill(@orchard) { panic("a lane's bill and the plain run's disagree") }
  }

  sums
}
