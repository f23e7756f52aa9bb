// The seasons that all plans are judged on, played on every core.
import parallel
import ./crew_tree { CrewTree }
import ./lanes { Batch }
import ./rows { lane_count }
import ./orchard { Headcount, Orchard }
import ./outcome { Bill, Outcome }
import ./plain
import ./season { Season }

pub type SeasonCount = Int where 1 <= it <= 100_000

pub type Simulator { pub readonly orchard: Orchard, seasons: List<Season>, batches: List<Batch> }

pub fn Simulator.new(take orchard: Orchard, seed: Int, count: SeasonCount) -> Simulator {
  seasons = parallel.filled_by(count, number => Season.draw(orchard, seed, number))
  batches = parallel.filled_by(count.ceil_div(lane_count), at => {
    Batch(orchard, seasons[at * lane_count..].first_items(lane_count))
  })

  Simulator { orchard, seasons, batches }
}

// What all the seasons cost together, for each crew. The search asks this of thousands of plans.
pub fn Simulator.bills(self, crews: [List<Headcount>]) -> List<Bill> {
  tree = CrewTree(@orchard.weeks(), crews)
  var sums = List.filled(crews.size, Bill {})
  for bills in parallel.map(@batches, batch => batch.bills(@orchard, tree)) {
    for at, bill in bills { sums[at].add(bill) }
  }

  sums
}

// How each season ends. The grower is shown these, so each is checked against the plain run, which
// is the code that's proved.
pub fn Simulator.outcomes(self, crew: [Headcount]) -> List<Outcome> {
  by_batch = parallel.filled_by(@batches.size, at => {
    outcomes = @batches[at].outcomes(@orchard, crew)
    for lane, in_lane in outcomes {
      if in_lane != plain.play(@orchard, @seasons[at * lane_count + lane], crew) {
        panic("a lane and the plain run disagree")
      }
    }

    outcomes
  })

  var all = List<Outcome>()
  for outcomes in take by_batch { all.append(outcomes) }
  all
}
