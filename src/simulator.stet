// The seasons that all plans are judged on, played on every core.
import parallel
import random
import ./calendar { fits_f32 }
import ./crew_tree { CrewTree }
import ./grouping
import ./lanes { Batch, Sample }
import ./ledger { Ledger }
import ./orchard { Crew, Headcount, Orchard }
import ./outcome { Bill }
import ./plain
import ./rows { Whole, lane_count }
import ./season { Season }

pub type SeasonCount = Int where 1 <= it <= 100_000

pub type Simulator { pub readonly orchard: Orchard, draws: Draws, batches: Batches }

type Batches = narrow(List<Batch<F32>>) | wide(List<Batch<F64>>)

// Seasons take far longer to play than to draw again, so only their numbers are kept.
type Draws { seed: Int, numbers: List<u32> }

fn Draws.batch_count(self) -> Size { @numbers.size.ceil_div(lane_count) }

// How many seasons come before this batch.
spec fn Draws.before(self, batch: Int) -> Int { min(batch * lane_count, @numbers.size) }

fn Draws.of_batch(self, orchard: Orchard, batch: Size) -> List<Season> {
  claim result.size == @before(batch + 1) - @before(batch)
  claim every season in result { season.is_ranked(orchard) }

  numbers = @numbers[batch * lane_count..].first_items(lane_count)
  numbers.map(number => Season.draw(orchard, @seed, number))
}

// `likely_crew` changes no result, but crews like it are played faster.
pub fn Simulator.new(
  take orchard: Orchard,
  seed: Int,
  count: SeasonCount,
  likely_crew: Crew? = none,
) -> Simulator {
  claim result.season_count() == count

  numbers = if likely_crew is some(crew) {
    grouping.group(orchard, seed, count, crew)
  } else {
    List.filled_by(count, number => u32(number))
  }

  laid_out(orchard, Draws { seed, numbers })
}

// One batch of its seasons. Each `turn` takes the next, and they start again when they run out.
pub fn Simulator.one_batch(self, turn: Size) -> Simulator {
  claim result.orchard == @orchard

  size = min(@season_count(), lane_count)
  numbers = List.filled_by(size, at => u32((turn * size + at) % @season_count()))
  laid_out(@orchard, Draws { seed: @draws.seed, numbers })
}

fn laid_out(take orchard: Orchard, take draws: Draws) -> Simulator {
  batches: Batches = if fits_f32(orchard) {
    :narrow(lay_out<F32>(orchard, draws))
  } else {
    :wide(lay_out<F64>(orchard, draws))
  }

  Simulator { orchard, draws, batches }
}

pub fn Simulator.season_count(self) -> Size { @draws.numbers.size }

fn lay_out<N: Whole>(orchard: Orchard, draws: Draws) -> List<Batch<N>> {
  parallel.filled_by(draws.batch_count(), at => Batch<N>(orchard, draws.of_batch(orchard, at)))
}

// The batches' tables and their kind of float are chosen for crews of up to `most_jobs`.
pub fn Simulator.can_play(self, crews: [Crew]) -> Bool {
  most_jobs = @orchard.most_jobs()
  crews.all(crew => crew.all(headcount => headcount <= most_jobs))
}

// Enough to keep the cores evenly busy, and few enough that each part's scratch space is reused.
const part_count = 32

// What all the seasons cost together, for each crew. The search asks this of thousands of plans,
// which is too many to replay, so only a sample is. That's billed along with the other crews, and
// shares their weeks.
pub fn Simulator.bills(self, crews: [Crew]) -> List<Bill> {
  require @can_play(crews)

  tree = CrewTree(@orchard.weeks(), crews)
  sample = @choose_sample(crews)
  part_size = @draws.batch_count().ceil_div(part_count)
  by_part = parallel.filled_by(@draws.batch_count().ceil_div(part_size), part => {
    @bill_part(part * part_size, part_size, crews, tree, sample)
  })

  var sums = List.filled(crews.size, Bill {})
  for bills in by_part {
    for at, bill in bills { sums[at].add(bill) }
  }

  sums
}

// A replay takes as long as some hundreds of seasons in the lanes, so there's one for this many.
const seasons_per_sample = 1 << 16

// At most one crew's season. The crews seed the choice, so that a search samples all over, and a
// run that stops does so again.
fn Simulator.choose_sample(self, crews: [Crew]) -> Sample? {
  var key = @draws.seed
  for crew in crews {
    for headcount in crew { key = key *% 1_000_003 +% headcount }
  }

  var rng = random.new(key)
  if rng.below(seasons_per_sample) >= crews.size * @season_count() { return none }
  season = rng.below(@season_count())
  Sample { crew: rng.below(crews.size), batch: season / lane_count, lane: season % lane_count }
}

fn Simulator.bill_part(
  self,
  start: Size,
  size: Size,
  crews: [Crew],
  tree: CrewTree,
  sample: Sample?,
) -> List<Bill> {
  within: Sample? = if sample is some(it) and start <= it.batch < start + size {
    Sample { ..it, batch: it.batch - start }
  } else {
    none
  }

  (sums, sampled) = match @batches {
    :narrow(batches) => lanes.bills(@orchard, batches[start..].first_items(size), tree, within)
    :wide(batches) => lanes.bills(@orchard, batches[start..].first_items(size), tree, within)
  }

  if within is some(it) {
    number = @draws.numbers[(start + it.batch) * lane_count + it.lane]
    outcome = plain.play(@orchard, Season.draw(@orchard, @draws.seed, number), crews[it.crew])
    if sampled != outcome.bill(@orchard) { panic("a lane's bill and the plain run's disagree") }
  }

  sums
}

// Each part has a ledger for each of the crews that are played together.
const ledger_parts = 8
const crews_at_once = 8

// How each crew's seasons end. The grower is shown these, so each season is checked against the
// plain run, which is the code that's proved.
pub fn Simulator.ledgers(self, crews: [Crew]) -> List<Ledger> {
  require @can_play(crews)
  claim are_sound(@orchard, result, crews.size, @season_count())

  var ledgers = List<Ledger>()
  while ledgers.size < crews.size {
    ledgers.append(@ledgers_together(crews[ledgers.size..].first_items(crews_at_once)))
  }

  ledgers
}

// There's a ledger for each crew, with all of the seasons in it.
pub spec fn are_sound(
  orchard: Orchard,
  ledgers: [Ledger],
  crew_count: Int,
  season_count: Int,
) -> Bool {
  ledgers.size == crew_count and every it in ledgers {
    it.keeps_the_rules(orchard) and it.costs.size == season_count
  }
}

fn Simulator.ledgers_together(self, crews: [Crew]) -> List<Ledger> {
  claim are_sound(@orchard, result, crews.size, @season_count())

  trees = crews.map(crew => CrewTree(@orchard.weeks(), [crew]))
  part_size = @draws.batch_count().ceil_div(ledger_parts)
  parts = parallel.filled_by(ledger_parts, part => {
    @replay_batches(part * part_size, (part + 1) * part_size, crews, trees)
  })

  var ledgers = List.filled(crews.size, Ledger(@orchard))
  for done, part in parts {
    invariant are_sound(@orchard, ledgers, crews.size, @draws.before(done * part_size))

    for at, edit ledger in ledgers {
      invariant every i in 0..at {
        ledgers[i].keeps_the_rules(@orchard)
          and ledgers[i].costs.size == @draws.before((done + 1) * part_size)
      }

      invariant every i in at..ledgers.size {
        ledgers[i].keeps_the_rules(@orchard)
          and ledgers[i].costs.size == @draws.before(done * part_size)
      }

      ledger.merge(@orchard, part[at])
    }
  }

  ledgers
}

// The last part's batches may run out before `end`.
fn Simulator.replay_batches(
  self,
  start: Size,
  end: Size,
  crews: [Crew],
  trees: [CrewTree],
) -> List<Ledger> {
  proved require start <= end
  claim are_sound(@orchard, result, crews.size, @draws.before(end) - @draws.before(start))

  var ledgers = List.filled(crews.size, Ledger(@orchard))
  for batch in start..min(end, @draws.batch_count()) {
    invariant are_sound(@orchard, ledgers, crews.size, @draws.before(batch) - @draws.before(start))

    seasons = @draws.of_batch(@orchard, batch)
    for at, edit ledger in ledgers {
      invariant every i in 0..at {
        ledgers[i].keeps_the_rules(@orchard)
          and ledgers[i].costs.size == @draws.before(batch + 1) - @draws.before(start)
      }

      invariant every i in at..ledgers.size {
        ledgers[i].keeps_the_rules(@orchard)
          and ledgers[i].costs.size == @draws.before(batch) - @draws.before(start)
      }

      @replay(batch, seasons, crews[at], trees[at], edit ledger)
    }
  }

  ledgers
}

fn Simulator.replay(
  self,
  batch: Size,
  seasons: [Season],
  crew: [Headcount],
  tree: CrewTree,
  edit ledger: Ledger,
) {
  proved require every season in seasons { season.is_ranked(@orchard) }
  proved require ledger.keeps_the_rules(@orchard)
  claim ledger.keeps_the_rules(@orchard)
    and ledger.costs.size == old ledger.costs.size + seasons.size

  outcomes = match @batches {
    :narrow(batches) => batches[batch].outcomes(@orchard, seasons, tree)
    :wide(batches) => batches[batch].outcomes(@orchard, seasons, tree)
  }

  for lane, season in seasons {
    outcome = plain.play(@orchard, season, crew)
    if outcomes[lane] != outcome { panic("a lane and the plain run disagree") }
    ledger.add(@orchard, outcome)
  }
}
