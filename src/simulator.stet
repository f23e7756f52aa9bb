// Lays out the seasons that all plans are judged on. billing.stet plays them for the search, and
// replay.stet for the report, each on every core.
part billing, replay

import parallel
import random
import ./calendar { fits_f32 }
import ./crew_tree { CrewTree }
import ./grouping
import ./lanes { Batch, Sample }
import ./ledger { Ledger }
import ./orchard { Crew, Headcount, Orchard }
import ./outcome { Bill }
import ./plain
import ./rows { Whole, lane_count }
import ./season { Season }

pub type SeasonCount = Int where 1 <= it <= 100_000

pub type Simulator { pub readonly orchard: Orchard, draws: Draws, batches: Batches }

type Batches = narrow(List<Batch<F32>>) | wide(List<Batch<F64>>)

// Seasons take far longer to play than to draw again, so only their numbers are kept.
type Draws { seed: Int, numbers: List<u32> }

fn Draws.batch_count(self) -> Size { @numbers.size.ceil_div(lane_count) }

// How many seasons come before this batch.
spec fn Draws.before(self, batch: Int) -> Int { min(batch * lane_count, @numbers.size) }

fn Draws.of_batch(self, orchard: Orchard, batch: Size) -> List<Season> {
  claim result.size == @before(batch + 1) - @before(batch)
  claim every season in result { season.is_ranked(orchard) }

  numbers = @numbers[batch * lane_count..].first_items(lane_count)
  numbers.map(number => Season.draw(orchard, @seed, number))
}

// `likely_crew` changes no result, but crews like it are played faster.
pub fn Simulator.new(
  take orchard: Orchard,
  seed: Int,
  count: SeasonCount,
  likely_crew: Crew? = none,
) -> Simulator {
  claim result.season_count() == count

  numbers = if likely_crew is some(crew) {
    grouping.group(orchard, seed, count, crew)
  } else {
    List.filled_by(count, number => u32(number))
  }

  laid_out(orchard, Draws { seed, numbers })
}

// One batch of its seasons. Each `turn` takes the next, and they start again when they run out.
pub fn Simulator.one_batch(self, turn: Size) -> Simulator {
  claim result.orchard == @orchard

  size = min(@season_count(), lane_count)
  numbers = List.filled_by(size, at => u32((turn * size + at) % @season_count()))
  laid_out(@orchard, Draws { seed: @draws.seed, numbers })
}

fn laid_out(take orchard: Orchard, take draws: Draws) -> Simulator {
  batches: Batches = if fits_f32(orchard) {
    :narrow(batches_of<F32>(orchard, draws))
  } else {
    :wide(batches_of<F64>(orchard, draws))
  }

  Simulator { orchard, draws, batches }
}

pub fn Simulator.season_count(self) -> Size { @draws.numbers.size }

fn batches_of<N: Whole>(orchard: Orchard, draws: Draws) -> List<Batch<N>> {
  parallel.filled_by(draws.batch_count(), at => Batch<N>(orchard, draws.of_batch(orchard, at)))
}

// The batches' tables and their kind of float are chosen for crews of up to `most_jobs`.
pub fn Simulator.can_play(self, crews: [Crew]) -> Bool {
  most_jobs = @orchard.most_jobs()
  crews.all(crew => crew.all(headcount => headcount <= most_jobs))
}
