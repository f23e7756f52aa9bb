// Finds good hiring plans by hill climbing, in the three stages of `propose`. It only proposes
// them: advice.stet does the choosing.
part within_terms

import ./annealing { annealed_crews }
import ./changes/moves { Move, all_moves, resizing_moves, run_moves }
import ./changes/offer_edits { edits_of, mends_of }
import ./faults { is_allowed, keeps_promises }
import ./offers { offers_of }
import ./orchard { Crew, Headcount, Orchard, Plan }
import ./outcome { Bill }
import ./simulator { SeasonCount, Simulator }

// Pricing lost fruit below or above its value shows what a smaller or a larger crew would do.
table Stance | fruit_percent: Int {
  balanced   | 100
  lean       | 50
  cautious   | 200
}

// What a search keeps its crews within. The terms are the shortest contract and the most offers.
type Limits = beds_and_promises | terms_too

// A search's limits never change, since a peak within some limits needn't be one within others.
type Search {
  simulator: read Simulator,
  limits: Limits,
  bills: Map<List<u16>, Bill> = Map(),
  peaks: Map<Stance, Score> = Map(),  // where each stance's last climb ended
}

// Thousands of crews are remembered, so they're kept small.
fn packed(crew: Crew) -> List<u16> { crew.map(size => u16(size)) }

spec fn fits(crew: [Headcount], orchard: Orchard) -> Bool {
  (every headcount in crew { headcount <= orchard.beds }) and keeps_promises(orchard, crew)
}

spec fn Search.admits(self, crew: [Headcount]) -> Bool {
  fits(crew, @simulator.orchard)
    and (@limits is :beds_and_promises or is_allowed(@simulator.orchard, crew))
}

// Every move keeps to the beds and the promises, so only the terms can rule its crew out.
fn Search.may_try(self, crew: Crew) -> Bool {
  @limits is :beds_and_promises or is_allowed(@simulator.orchard, crew)
}

pub data Proposal {
  plans: List<Plan>,       // one for each stance, unless it repeats another or one of the grower's
  bills: Map<Crew, Bill>,  // what the search took its starting crews and its best ones to cost
}

pub fn propose(simulator: Simulator) -> Proposal {
  // They're all allowed, and there's always a plan to recommend.
  claim every plan in result.plans { is_allowed(simulator.orchard, plan.crew) }
  claim result.plans.size > 0
    or any plan in simulator.orchard.plans { is_allowed(simulator.orchard, plan.crew) }

  // 1. Climb, with no regard to the terms.
  var search = Search { simulator, limits: :beds_and_promises }
  var crews = search.starting_crews()
  search.climb_to_peaks(edit crews)
  first_crews = crews

  // 2. Climb again within the terms, if they could rule out a crew. Only the bills carry over.
  if simulator.orchard.limits_offers() {
    search = Search { simulator, limits: :terms_too, bills: take search.bills }
    crews = search.starts_within_terms(first_crews)
    search.climb_to_peaks(edit crews)
  }

  // 3. Anneal, and climb again wherever an annealed crew beats a stance's peak.
  crews.append(search.annealed_starts())
  search.climb_to_peaks(edit crews)

  // This drops nothing, since stage 2 is only skipped if every crew that fits is allowed. It's here
  // because the claims above would otherwise need a proof of that.
  allowed = crews.filter(crew => is_allowed(simulator.orchard, crew))
  given = simulator.orchard.plans
  var plans = List<Plan>()
  for stance in Stance.all {
    crew = search.best_of(stance, allowed).crew
    if given.all(plan => plan.crew != crew) and plans.all(plan => plan.crew != crew) {
      plans.push(Plan { name: stance.name, crew })
    }
  }

  bills = Map.of(first_crews + allowed, crew => (crew, search.bills[packed(crew)]))
  Proposal { plans, bills }
}

const trial_seasons = 64

// A simulator that's laid out for the crews that the search is likely to try. With enough seasons,
// it pays to find those by a rough climb on a few.
pub fn prepare(orchard: Orchard, seed: Int, count: SeasonCount) -> Simulator {
  claim result.season_count() == count

  if count < 8 * trial_seasons { return Simulator(orchard, seed, count) }

  trial = Simulator(orchard, seed, trial_seasons)
  var search = Search { simulator: trial, limits: :beds_and_promises }
  var best = search.best_of(:lean, search.starting_crews())
  search.climb(:lean, all_moves(orchard.weeks()), edit best, most_sweeps: 2)

  // A slightly smaller crew also shows where this one comes close to losing fruit.
  Simulator(orchard, seed, count, likely_crew: best.crew.map(size => Headcount(size * 9 / 10)))
}

// The grower's plans, and level crews from a full house down to nobody. Each is cut down to the
// beds and brought up to the promises.
fn Search.starting_crews(self) -> List<Crew> {
  claim every crew in result { fits(crew, @simulator.orchard) }

  orchard = @simulator.orchard
  var crews = orchard.plans.map(plan => {
    List.filled_by(orchard.weeks(), week => orchard.bounded(week, plan.crew[week]))
  })

  var level: Headcount = orchard.beds
  loop {
    crews.push(List.filled_by(orchard.weeks(), week => orchard.bounded(week, level)))
    if level == 0 { return crews }
    level /= 2
  }
}

// The annealed crews. They were fitted to a few seasons, so the cheapest is also resized to suit
// them all.
fn Search.annealed_starts(edit self) -> List<Crew> {
  claim every crew in result { @admits(crew) }

  var crews = annealed_crews(@simulator)
  var cheapest = @best_of(:balanced, crews)
  @climb(:balanced, resizing_moves(cheapest.crew), edit cheapest)
  crews.push(cheapest.crew)
  crews
}

// Lower is better. At the same cost, fewer jobs mean more hours for each picker.
type Score { cost: i128, jobs: Int }

Score is Ordered

fn Search.is_billed(self, crew: Crew) -> Bool { @bills.has(packed(crew)) }

fn Search.add_bills(edit self, crews: [Crew]) {
  for at, bill in @simulator.bills(crews) { @bills[packed(crews[at])] = bill }
}

fn Search.bill_all(edit self, crews: [Crew]) {
  for chunk in crews.chunks(max_lookahead) {
    @add_bills(chunk.filter(crew => not @is_billed(crew)))
  }
}

// The crew has to have been billed.
fn Search.score(self, stance: Stance, crew: Crew) -> Score {
  bill = @bills[packed(crew)]
  cost = stance.fruit_percent * bill.lost_fruit + 100 * (bill.wages + bill.hiring)
  Score { cost, jobs: crew.sum() }
}

type Best { crew: Crew, score: Score }

// Makes `crew` the best, if it's better.
fn Search.keep_if_better(self, stance: Stance, crew: Crew, edit best: Best) -> Bool {
  score = @score(stance, crew)
  if score >= best.score { return false }
  best = Best { crew, score }
  true
}

fn Search.best_of(edit self, stance: Stance, crews: [Crew]) -> Best {
  claim crews.has(result.crew)

  @bill_all(crews)
  var best = Best { crew: crews[0], score: @score(stance, crews[0]) }
  for crew in crews { _ = @keep_if_better(stance, crew, edit best) }
  best
}

// Each stance climbs from its best of the crews, and adds the peak that it reaches. It only climbs
// again, in this call or a later one, once some crew beats that peak.
fn Search.climb_to_peaks(edit self, edit crews: List<Crew>) {
  proved require every crew in crews { @admits(crew) }
  claim every crew in crews { @admits(crew) }

  moves = all_moves(@simulator.orchard.weeks())
  loop {
    known = crews.size
    for stance in Stance.all {
      var best = @best_of(stance, crews)
      if @peaks.get(stance) == best.score { continue }
      @climb(stance, moves, edit best)
      while @leap(stance, edit best) or (@limits is :terms_too and @reshape(stance, edit best)) {
        @climb(stance, moves, edit best)
      }

      @peaks[stance] = best.score
      crews.push(best.crew)
    }

    if crews.size == known { return }
  }
}

// Cheap fruit that spoils first stands between a crew and dear fruit, so a large change may pay
// where every small one loses. This tries larger steps than a climb's, and says if any helped.
fn Search.leap(edit self, stance: Stance, edit best: Best) -> Bool {
  proved require @admits(best.crew)
  claim @admits(best.crew)

  moves = run_moves(best.crew.size)
  var step: Int = @simulator.orchard.beds
  while step > first_step(best.crew) {
    if not @try_moves(stance, moves, step, edit best).is_empty() { return true }
    step /= 2
  }

  false
}

fn first_step(crew: Crew) -> Int { max((crew.max() else 0) / 4, 1) }

// Improves on `best` in ever smaller steps, until no move of one picker helps.
fn Search.climb(
  edit self,
  stance: Stance,
  moves: [Move],
  edit best: Best,
  most_sweeps: Size? = none,
) {
  proved require @admits(best.crew)
  claim @admits(best.crew)

  var step = first_step(best.crew), sweeps = 0
  loop {
    // Few moves help, and those tend to help again, so they're retried before all the others are.
    var helpful = @try_moves(stance, moves, step, edit best)
    if step == 1 and helpful.is_empty() { return }
    while not helpful.is_empty() { helpful = @try_moves(stance, helpful, step, edit best) }
    sweeps += 1
    if sweeps == most_sweeps { return }
    step = max(step / 2, 1)
  }
}

// Makes each move that improves on `best`, and returns those moves.
fn Search.try_moves(
  edit self,
  stance: Stance,
  moves: [Move],
  step: Int,
  edit best: Best,
) -> List<Move> {
  proved require @admits(best.crew)
  claim @admits(best.crew)

  var helpful = List<Move>()
  for at, move in moves {
    crew = move.apply(best.crew, step, @simulator.orchard)
    if not @may_try(crew) { continue }
    if not @is_billed(crew) { @add_bills(@crews_ahead(moves[at..], step, best.crew)) }
    if @keep_if_better(stance, crew, edit best) { helpful.push(move) }
  }

  helpful
}

const min_lookahead = 8
const max_lookahead = 64

// The unbilled crews that the next moves lead to if none of them helps, as is usual. Those that
// begin in the same week are much cheaper to bill together. A wrong guess only wastes time.
fn Search.crews_ahead(self, moves: [Move], step: Int, from: Crew) -> List<Crew> {
  var crews = List<Crew>()
  for at, move in moves {
    if crews.size == max_lookahead { break }
    if crews.size >= min_lookahead and move.run.first != moves[at - 1].run.first { break }
    crew = move.apply(from, step, @simulator.orchard)
    if not @is_billed(crew) and @may_try(crew) { crews.push(crew) }
  }

  crews
}
