// The seasons that all plans are judged on, played on every core.
import parallel
import ./calendar { fits_f32 }
import ./crew_tree { CrewTree }
import ./grouping
import ./lanes { Batch }
import ./ledger { Ledger }
import ./orchard { Headcount, Orchard }
import ./outcome { Bill }
import ./plain
import ./rows { Whole, lane_count }
import ./season { Season }

pub type SeasonCount = Int where 1 <= it <= 100_000

pub type Simulator { pub readonly orchard: Orchard, draws: Draws, batches: Batches }

type Batches = narrow(List<Batch<F32>>) | wide(List<Batch<F64>>)

// Seasons take far longer to play than to draw again, so only their numbers are kept.
type Draws { seed: Int, numbers: List<u32> }

fn Draws.batch_count(self) -> Size { @numbers.size.ceil_div(lane_count) }

fn Draws.of_batch(self, orchard: Orchard, batch: Size) -> List<Season> {
  claim every season in result { season.is_ranked(orchard) }

  numbers = @numbers[batch * lane_count..].first_items(lane_count)
  numbers.map(number => Season.draw(orchard, @seed, number))
}

// `likely_crew` changes no result, but crews like it are played faster.
pub fn Simulator.new(
  take orchard: Orchard,
  seed: Int,
  count: SeasonCount,
  likely_crew: List<Headcount>? = none,
) -> Simulator {
  numbers = if likely_crew is some(crew) {
    grouping.group(orchard, seed, count, crew)
  } else {
    List.filled_by(count, number => u32(number))
  }

  draws = Draws { seed, numbers }
  batches: Batches = if fits_f32(orchard) {
    :narrow(lay_out<F32>(orchard, draws))
  } else {
    :wide(lay_out<F64>(orchard, draws))
  }

  Simulator { orchard, draws, batches }
}

fn lay_out<N: Whole>(orchard: Orchard, draws: Draws) -> List<Batch<N>> {
  parallel.filled_by(draws.batch_count(), at => Batch<N>(orchard, draws.of_batch(orchard, at)))
}

// The batches' tables and their kind of float are chosen for crews of up to `most_jobs`.
pub fn Simulator.can_play(self, crews: [List<Headcount>]) -> Bool {
  most_jobs = @orchard.most_jobs()
  crews.all(crew => crew.all(headcount => headcount <= most_jobs))
}

// Enough to keep the cores evenly busy, and few enough that each part's scratch space is reused.
const part_count = 32

// What all the seasons cost together, for each crew. The search asks this of thousands of plans.
pub fn Simulator.bills(self, crews: [List<Headcount>]) -> List<Bill> {
  require @can_play(crews)

  tree = CrewTree(@orchard.weeks(), crews)
  by_part = match @batches {
    :narrow(batches) => bill_parts(@orchard, batches, tree)
    :wide(batches) => bill_parts(@orchard, batches, tree)
  }

  var sums = List.filled(crews.size, Bill {})
  for bills in by_part {
    for at, bill in bills { sums[at].add(bill) }
  }

  sums
}

fn bill_parts<N: Whole>(orchard: Orchard, batches: [Batch<N>], tree: CrewTree) -> List<List<Bill>> {
  parts = batches.chunks(batches.size.ceil_div(part_count)).list()
  parallel.map(parts, part => lanes.bills(orchard, part, tree))
}

// Each part has a ledger for each of the crews that are played together.
const ledger_parts = 8
const crews_at_once = 8

// How each crew's seasons end. The grower is shown these, so each season is checked against the
// plain run, which is the code that's proved.
pub fn Simulator.ledgers(self, crews: [List<Headcount>]) -> List<Ledger> {
  require @can_play(crews)

  crews.chunks(crews_at_once).list().flat_map(chunk => {
    trees = chunk.map(crew => CrewTree(@orchard.weeks(), [crew]))
    parallel.fold(
      @draws.batch_count(),
      ledger_parts,
      List.filled(chunk.size, Ledger(@orchard)),
      (edit ledgers, batch) => {
        seasons = @draws.of_batch(@orchard, batch)
        for at, edit ledger in ledgers {
          @replay(batch, seasons, chunk[at], trees[at], edit ledger)
        }
      },
      (edit ledgers, take others) => {
        for at, edit ledger in ledgers { ledger.merge(others[at]) }
      },
    )
  })
}

fn Simulator.replay(
  self,
  batch: Size,
  seasons: [Season],
  crew: [Headcount],
  tree: CrewTree,
  edit ledger: Ledger,
) {
  proved require every season in seasons { season.is_ranked(@orchard) }

  outcomes = match @batches {
    :narrow(batches) => batches[batch].outcomes(@orchard, seasons, tree)
    :wide(batches) => batches[batch].outcomes(@orchard, seasons, tree)
  }

  for lane, in_lane in outcomes {
    if in_lane != plain.play(@orchard, seasons[lane], crew) {
      panic("a lane and the plain run disagree")
    }

    ledger.add(@orchard, in_lane)
  }
}
