import ./plain_search
import ./samples { any_crew, any_orchard, block, steady }

fn Simulator.bill(self, crew: Crew) -> Bill { @bills([crew])[0] }

test "it hires just enough, in just the weeks that have fruit" {
  // A picker fills 40 bins a week.
  orchard = steady(4, [block(120, 7, 13), block(280, 21, 27)])
  expect propose(Simulator(orchard, 1, 1)).plans == [Plan { name: "balanced", crew: [0, 3, 0, 7] }]
}

test "it stops at the beds, and hires nobody for fruit that costs more to pick than it's worth" {
  // A bin costs 10 to pick.
  orchard = steady(3, [block(9000, 0, 6), block(40, 7, 13, 15), block(40, 14, 20, 6)])
  expect propose(Simulator(orchard, 1, 1)).plans == [
    Plan { name: "balanced", crew: [10, 1, 0] },
    Plan { name: "lean", crew: [10, 0, 0] },
    Plan { name: "cautious", crew: [10, 1, 1] },
  ]
}

test "it hires for dear fruit that only a large crew gets to" {
  // The juice apples spoil first, and keep 20 pickers busy at a loss. Two more save the others.
  var orchard = steady(10, [block(800, 21, 26, 1), block(80, 21, 27, 150)])
  orchard.beds = 25
  expect propose(Simulator(orchard, 1, 1)).plans[0]
    == Plan { name: "balanced", crew: [0, 0, 0, 22, 0, 0, 0, 0, 0, 0] }
}

test "of crews that cost the same, it proposes the smallest" {
  var orchard = steady(1, [block(120, 0, 6)])
  orchard.plans.push(Plan { name: "five for 24 hours", crew: [5] })
  expect propose(Simulator(orchard, 1, 1)).plans == [Plan { name: "balanced", crew: [3] }]
}

test "on a small orchard with luck in it, no plan at all is cheaper" {
  var orchard = samples.example()
  orchard.beds = 6
  orchard.plans.clear()
  orchard.weather.rain_percent_by_week.truncate(3)
  for edit it in orchard.blocks { it.bins /= 16 }
  simulator = Simulator(orchard, 1, 16)
  found = simulator.bill(propose(simulator).plans[0].crew).total()
  for code in 0..7 * 7 * 7 {
    crew: Crew = [code / 49, code / 7 % 7, code % 7]
    expect simulator.bill(crew).total() >= found
  }
}

test "there's always a plan that fits, and the search's never lose to the grower's" (seed: Int) {
  var orchard = any_orchard()
  given = Plan { name: "given", crew: any_crew(orchard) }
  orchard.plans.push(given)
  simulator = Simulator(orchard, seed, 2)
  plans = propose(simulator).plans
  expect plans.all(plan => plan.beds_needed() <= orchard.beds)
  if given.beds_needed() > orchard.beds {
    expect plans.size > 0
  } else if plans.first_where(plan => plan.name == "balanced") is some(balanced) {
    expect (simulator.bill(balanced.crew).total(), balanced.crew.sum())
      < (simulator.bill(given.crew).total(), given.crew.sum())
  }
}

test "looking ahead doesn't change the plans for the example" {
  var orchard = samples.example()
  orchard.plans.clear()
  orchard.weather.rain_percent_by_week.truncate(6)
  simulator = Simulator(orchard, 1, 16)
  expect propose(simulator).plans == plain_search.propose(simulator)
}

test "looking ahead doesn't change the plans for any orchard" (seed: Int) {
  var orchard = any_orchard()
  orchard.plans.push(Plan { name: "given", crew: any_crew(orchard) })
  simulator = Simulator(orchard, seed, 2)
  expect propose(simulator).plans == plain_search.propose(simulator)
}

test "it gives the bills of its plans, and of the grower's that fit the beds" (seed: Int) {
  var orchard = any_orchard()
  orchard.plans.push(Plan { name: "given", crew: any_crew(orchard) })
  simulator = Simulator(orchard, seed, 2)
  proposal = propose(simulator)
  for plan in orchard.plans + proposal.plans {
    if plan.beds_needed() > orchard.beds { continue }
    expect proposal.bills.get(plan.crew) == simulator.ledgers([plan.crew])[0].bill
  }
}
