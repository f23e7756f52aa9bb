// The seasons that all plans are judged on, played on every core.
import parallel
import ./calendar { fits_f32 }
import ./crew_tree { CrewTree }
import ./lanes { Batch }
import ./orchard { Headcount, Orchard }
import ./outcome { Bill, Outcome }
import ./plain
import ./rows { Whole, lane_count }
import ./season { Season }

pub type SeasonCount = Int where 1 <= it <= 100_000

pub type Simulator { pub readonly orchard: Orchard, seasons: List<Season>, batches: Batches }

type Batches = narrow(List<Batch<F32>>) | wide(List<Batch<F64>>)

pub fn Simulator.new(take orchard: Orchard, seed: Int, count: SeasonCount) -> Simulator {
  seasons = parallel.filled_by(count, number => Season.draw(orchard, seed, number))
  batches: Batches = if fits_f32(orchard) {
    :narrow(lay_out<F32>(orchard, seasons))
  } else {
    :wide(lay_out<F64>(orchard, seasons))
  }

  Simulator { orchard, seasons, batches }
}

fn lay_out<N: Whole>(orchard: Orchard, seasons: [Season]) -> List<Batch<N>> {
  parallel.map(seasons.chunks(lane_count).list(), chunk => Batch<N>(orchard, chunk))
}

// Enough to keep the cores evenly busy, and few enough that each part's scratch space is reused.
const part_count = 32

// What all the seasons cost together, for each crew. The search asks this of thousands of plans.
pub fn Simulator.bills(self, crews: [List<Headcount>]) -> List<Bill> {
  tree = CrewTree(@orchard.weeks(), crews)
  by_part = match @batches {
    :narrow(batches) => bill_parts(@orchard, batches, tree)
    :wide(batches) => bill_parts(@orchard, batches, tree)
  }

  var sums = List.filled(crews.size, Bill {})
  for bills in by_part {
    for at, bill in bills { sums[at].add(bill) }
  }

  sums
}

fn bill_parts<N: Whole>(orchard: Orchard, batches: [Batch<N>], tree: CrewTree) -> List<List<Bill>> {
  parts = batches.chunks(batches.size.ceil_div(part_count)).list()
  parallel.map(parts, part => lanes.bills(orchard, part, tree))
}

// How each season ends. The grower is shown these, so each is checked against the plain run, which
// is the code that's proved.
pub fn Simulator.outcomes(self, crew: [Headcount]) -> List<Outcome> {
  tree = CrewTree(@orchard.weeks(), [crew])
  by_batch = parallel.filled_by(@seasons.size.ceil_div(lane_count), at => {
    seasons = @seasons[at * lane_count..].first_items(lane_count)
    outcomes = match @batches {
      :narrow(batches) => batches[at].outcomes(@orchard, seasons, tree)
      :wide(batches) => batches[at].outcomes(@orchard, seasons, tree)
    }

    for lane, in_lane in outcomes {
      if in_lane != plain.play(@orchard, seasons[lane], crew) {
        panic("a lane and the plain run disagree")
      }
    }

    outcomes
  })

  var all = List<Outcome>()
  for outcomes in take by_batch { all.append(outcomes) }
  all
}
