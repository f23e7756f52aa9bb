// Looks for good crews that a climb can't reach. Dropping a week may only pay if another grows by
// just enough, so this changes a crew at random, and at first accepts changes that cost more.
import parallel
import random
import ./changes/random_edits { random_edit }
import ./faults { is_allowed }
import ./orchard { Crew, Orchard }
import ./simulator { Simulator }

// Many short runs miss less often than a few long ones.
const run_count = 16
const stage_count = 20
const steps_per_week = 6  // in each stage

// The cheapest crew of each run. A run is fitted to a few seasons of its own, which keeps it quick,
// so these still have to be judged on all the seasons.
pub fn annealed_crews(simulator: Simulator) -> List<Crew> {
  claim every crew in result { is_allowed(simulator.orchard, crew) }

  parallel.filled_by(run_count, run => anneal(simulator.one_batch(run), seed: run))
}

fn anneal(simulator: Simulator, seed: Int) -> Crew {
  claim is_allowed(simulator.orchard, result)

  orchard = simulator.orchard
  var rng = random.new(seed), crew = List.filled(orchard.weeks(), orchard.beds)
  if not is_allowed(orchard, crew) { panic("a full house is always allowed") }

  var known = Map<Crew, i128>()
  var cost = cost_of(simulator, crew, edit known), best = copy crew, least = cost

  // The most that a step may add, in millionths of the least cost. It falls from 20% to 0.3%.
  var slack = 200_000
  for _ in 0..stage_count {
    for _ in 0..steps_per_week * orchard.weeks() {
      next = neighbor(edit rng, orchard, crew) else continue
      next_cost = cost_of(simulator, next, edit known)
      if next_cost > cost + least * rng.below(slack) / 1_000_000 { continue }
      crew = next
      cost = next_cost
      if cost < least {
        best = crew
        least = cost
      }
    }

    slack = slack * 4 / 5
  }

  best
}

fn cost_of(simulator: Simulator, crew: Crew, edit known: Map<Crew, i128>) -> i128 {
  known.get_or_insert_by(crew, () => simulator.bills([copy crew])[0].total())
}

// The terms can rule out nearly every edit, and drawing again is quicker than billing a crew.
const most_draws = 20

// Another allowed crew, one or two edits away.
fn neighbor(edit rng: random.Rng, orchard: Orchard, crew: Crew) -> Crew? {
  claim if result is some(next) { is_allowed(orchard, next) }

  for _ in 0..most_draws {
    var next = random_edit(edit rng, crew, orchard)
    if rng.below(2) == 0 { next = random_edit(edit rng, next, orchard) }
    if next != crew and is_allowed(orchard, next) { return next }
  }

  none
}
