// Finds good hiring plans by hill climbing. It only proposes them: advice.stet does the choosing.
import ./orchard { Headcount, Plan }
import ./outcome { Bill }
import ./simulator { Simulator }

// Pricing lost fruit below or above its value shows what a smaller or a larger crew would do.
table Stance | fruit_percent: Int {
  balanced   | 100
  lean       | 50
  cautious   | 200
}

type Crew = List<Headcount>

type Search { simulator: read Simulator, bills: Map<Crew, Bill> }

// A plan for each stance. They all fit the beds, and none repeats another or one of the grower's.
pub fn propose(simulator: Simulator) -> List<Plan> {
  given = simulator.orchard.plans
  var search = Search { simulator, bills: Map() }, plans = List<Plan>()
  var starts = search.starting_crews()
  for stance in Stance.all {
    crew = search.climb(stance, starts)
    starts.push(crew)
    if given.all(plan => plan.crew != crew) and plans.all(plan => plan.crew != crew) {
      plans.push(Plan { name: stance.name, crew })
    }
  }

  plans
}

// The grower's plans cut down to the beds, and level crews from a full house down to nobody.
fn Search.starting_crews(self) -> List<Crew> {
  orchard = @simulator.orchard
  var crews = orchard.plans.map(plan => plan.crew.map(size => Headcount(min(size, orchard.beds))))
  var level: Headcount = orchard.beds
  loop {
    crews.push(List.filled(orchard.weeks(), level))
    if level == 0 { return crews }
    level /= 2
  }
}

// Lower is better. At the same cost, fewer jobs mean more hours for each picker.
type Score { cost: i128, jobs: Int }

Score is Ordered

fn Search.score(edit self, stance: Stance, crew: Crew) -> Score {
  if not @bills.has(crew) { @bills[crew] = @simulator.bill(crew) }
  bill = @bills[crew]
  cost = stance.fruit_percent * bill.lost_fruit + 100 * (bill.wages + bill.hiring)
  Score { cost, jobs: crew.sum() }
}

type Best { crew: Crew, score: Score }

fn Search.consider(edit self, stance: Stance, crew: Crew, edit best: Best) {
  score = @score(stance, crew)
  if score < best.score { best = Best { crew, score } }
}

// Improves on the best of `starts` in ever smaller steps, until no change of one picker helps.
fn Search.climb(edit self, stance: Stance, starts: [Crew]) -> Crew {
  var best = Best { crew: starts[0], score: @score(stance, starts[0]) }
  for crew in starts { @consider(stance, crew, edit best) }

  var step = max((best.crew.max() else 0) / 2, 1)
  while step > 0 {
    score_before = best.score
    @sweep(stance, step, edit best)
    if best.score == score_before { step /= 2 }
  }

  best.crew
}

// Tries `step` more and fewer jobs over each run of weeks, since a hire may only pay if they stay.
// It also tries moving that many jobs from one week to another.
fn Search.sweep(edit self, stance: Stance, step: Int, edit best: Best) {
  beds = @simulator.orchard.beds
  weeks = best.crew.size
  for first in 0..weeks {
    for last in first..weeks {
      for change in [-step, step] {
        @consider(stance, resized(copy best.crew, first, last, change, beds), edit best)
        if first == last { continue }
        moved =
          resized(resized(copy best.crew, first, first, change, beds), last, last, -change, beds)
        @consider(stance, moved, edit best)
      }
    }
  }
}

// Adds `change` jobs to the weeks from `first` to `last`, as far as the beds allow.
fn resized(take crew: Crew, first: Int, last: Int, change: Int, beds: Headcount) -> Crew {
  for week in first..=last { crew[week] = (crew[week] + change).clamp(0, beds) }
  crew
}
