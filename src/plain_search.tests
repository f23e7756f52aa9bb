// The search without its tuning, which bills one crew at a time. search.stet has to propose the
// same plans, if the orchard has no shortest contract and no limit on its offers.
import ./annealing { annealed_crews }
import ./offers { offers_of }
import ./orchard { Crew, Headcount, Plan }
import ./outcome { Bill }
import ./simulator { Simulator }

// Pricing lost fruit below or above its value shows what a smaller or a larger crew would do.
table Stance | fruit_percent: Int {
  balanced   | 100
  lean       | 50
  cautious   | 200
}

type Search { simulator: read Simulator, bills: Map<Crew, Bill> }

// A plan for each stance. They all fit the beds and keep the promises, and none repeats another or
// one of the grower's.
pub fn propose(simulator: Simulator) -> List<Plan> {
  given = simulator.orchard.plans
  var search = Search { simulator, bills: Map() }, plans = List<Plan>()
  var starts = search.starting_crews(), found = Map<Stance, Crew>()
  search.settle(edit starts, edit found)

  annealed = annealed_crews(simulator)
  cheapest = search.best_of(:balanced, annealed).crew
  starts.extend(annealed)
  starts.push(search.climb(:balanced, cheapest, offer_moves(cheapest)))
  search.settle(edit starts, edit found)

  for stance, crew in found {
    if given.all(plan => plan.crew != crew) and plans.all(plan => plan.crew != crew) {
      plans.push(Plan { name: stance.name, crew })
    }
  }

  plans
}

// Climbs until each stance's own crew is the best that it has to start from.
fn Search.settle(edit self, edit starts: List<Crew>, edit found: Map<Stance, Crew>) {
  var is_settled = false
  while not is_settled {
    is_settled = true
    for stance in Stance.all {
      start = @best_of(stance, starts).crew
      if found.get(stance) == start { continue }
      found[stance] = @climb_and_leap(stance, start)
      starts.push(found[stance])
      is_settled = false
    }
  }
}

// No week has more jobs than beds, or fewer than were promised.
fn Search.limited(self, sizes: [Int]) -> Crew {
  orchard = @simulator.orchard
  fewest = orchard.promised_jobs else List.filled(sizes.size, Headcount(0))
  List.filled_by(sizes.size, week => Headcount(max(min(sizes[week], orchard.beds), fewest[week])))
}

// The grower's plans, and level crews from a full house down to nobody.
fn Search.starting_crews(self) -> List<Crew> {
  orchard = @simulator.orchard
  var crews = orchard.plans.map(plan => @limited(plan.crew.map(size => Int(size))))
  var level: Int = orchard.beds
  loop {
    crews.push(@limited(List.filled(orchard.weeks(), level)))
    if level == 0 { return crews }
    level /= 2
  }
}

// Lower is better. At the same cost, fewer jobs mean more hours for each picker.
type Score { cost: i128, jobs: Int }

Score is Ordered

fn Search.score(edit self, stance: Stance, crew: Crew) -> Score {
  if not @bills.has(crew) { @bills[crew] = @simulator.bills([crew])[0] }
  bill = @bills[crew]
  cost = stance.fruit_percent * bill.lost_fruit + 100 * (bill.wages + bill.hiring)
  Score { cost, jobs: crew.sum() }
}

type Best { crew: Crew, score: Score }

// Makes `crew` the best, if it's better.
fn Search.keep_if_better(edit self, stance: Stance, crew: Crew, edit best: Best) -> Bool {
  score = @score(stance, crew)
  if score >= best.score { return false }
  best = Best { crew, score }
  true
}

fn Search.best_of(edit self, stance: Stance, starts: [Crew]) -> Best {
  var best = Best { crew: starts[0], score: @score(stance, starts[0]) }
  for crew in starts { _ = @keep_if_better(stance, crew, edit best) }
  best
}

// Climbs, and then again whenever a run of all the beds, or half of them and so on, helps.
fn Search.climb_and_leap(edit self, stance: Stance, start: Crew) -> Crew {
  moves = all_moves(start.size)
  var best = @best_of(stance, [@climb(stance, start, moves)]), step: Int = @simulator.orchard.beds
  runs = moves.filter(move => move.sum() != 0)
  while step > max((best.crew.max() else 0) / 4, 1) {
    if not @try_moves(stance, runs, step, edit best).is_empty() {
      return @climb_and_leap(stance, best.crew)
    }

    step /= 2
  }

  best.crew
}

// Improves on `start` in ever smaller steps, until no change of one picker helps.
fn Search.climb(edit self, stance: Stance, start: Crew, moves: [Move]) -> Crew {
  var best = Best { crew: start, score: @score(stance, start) }
  var step = max((best.crew.max() else 0) / 4, 1)
  loop {
    // Few moves help, and those tend to help again, so they're retried before all the others are.
    var helpful = @try_moves(stance, moves, step, edit best)
    if step == 1 and helpful.is_empty() { return best.crew }
    while not helpful.is_empty() { helpful = @try_moves(stance, helpful, step, edit best) }
    step = max(step / 2, 1)
  }
}

// Makes each move that improves on `best`, and returns those moves.
fn Search.try_moves(
  edit self,
  stance: Stance,
  moves: [Move],
  step: Int,
  edit best: Best,
) -> List<Move> {
  var helpful = List<Move>()
  for move in moves {
    crew = @limited(List.filled_by(move.size, week => best.crew[week] + step * move[week]))
    if @keep_if_better(stance, crew, edit best) { helpful.push(move) }
  }

  helpful
}

// For each week, 1 for more jobs, -1 for fewer, or 0.
type Move = List<Int>

// More or fewer jobs over each run of weeks, since a hire may only pay if they stay, and jobs that
// are shifted from any week to any other.
fn all_moves(weeks: Size) -> List<Move> {
  var moves = List<Move>()
  for first in 0..weeks {
    for last in first..weeks {
      for sign in [-1, 1] {
        moves.push(List.filled_by(weeks, week => sign * Int(first <= week <= last)))
        if first == last { continue }
        moves.push(List.filled_by(weeks, week => sign * (Int(week == first) - Int(week == last))))
      }
    }
  }

  moves
}

// More or fewer jobs in each offer, and jobs that go from it to each later one.
fn offer_moves(crew: Crew) -> List<Move> {
  runs = offers_of(crew).map(offer => {
    List.filled_by(crew.size, week => Int(offer.first <= week <= offer.last))
  })

  var moves = List<Move>()
  for at, run in runs {
    for sign in [-1, 1] {
      moves.push(run.map(it => sign * it))
      for later in runs[at + 1..] {
        moves.push(List.filled_by(crew.size, week => sign * (run[week] - later[week])))
      }
    }
  }

  moves
}
