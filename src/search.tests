import sim
import ./orchard { Block, Price }
import ./plain_search
import ./samples {
  any_crew, any_orchard, any_orchard_with_terms, block, steady, uneven_orchard, with_any_promises,
}
import ./season { unshifted_window }

fn Simulator.bill(self, crew: Crew) -> Bill { @bills([crew])[0] }

test "it hires just enough, in just the weeks that have fruit" {
  // A picker fills 40 bins a week.
  orchard = steady(4, [block(120, 7, 13), block(280, 21, 27)])
  expect propose(Simulator(orchard, 1, 1)).plans == [Plan { name: "balanced", crew: [0, 3, 0, 7] }]
}

test "it stops at the beds, and hires nobody for fruit that costs more to pick than it's worth" {
  // A bin costs 10 to pick.
  orchard = steady(3, [block(9000, 0, 6), block(40, 7, 13, 15), block(40, 14, 20, 6)])
  expect propose(Simulator(orchard, 1, 1)).plans == [
    Plan { name: "balanced", crew: [10, 1, 0] },
    Plan { name: "lean", crew: [10, 0, 0] },
    Plan { name: "cautious", crew: [10, 1, 1] },
  ]
}

test "it hires for dear fruit that only a large crew gets to" {
  // The juice apples spoil first, and keep 20 pickers busy at a loss. Two more save the others.
  var orchard = steady(10, [block(800, 21, 26, 1), block(80, 21, 27, 150)])
  orchard.beds = 25
  expect propose(Simulator(orchard, 1, 1)).plans[0]
    == Plan { name: "balanced", crew: [0, 0, 0, 22, 0, 0, 0, 0, 0, 0] }
}

test "of crews that cost the same, it proposes the smallest" {
  var orchard = steady(1, [block(120, 0, 6)])
  orchard.plans.push(Plan { name: "five for 24 hours", crew: [5] })
  expect propose(Simulator(orchard, 1, 1)).plans == [Plan { name: "balanced", crew: [3] }]
}

// In some weeks, worthless fruit has to be picked before the rest. A picker fills 40 bins for 400,
// so the right crew clears the week's fruit if that's worth the wages, and is otherwise nobody.
// The fruit is worth over twice the wages or under half, since the search can miss a closer call.
test "it finds the cheapest plan, whatever fruit stands in the way of the rest" (seed: Int) {
  var orchard = steady(1 + Sim.below(8), [block(1, -9, -9)]), expected = Crew()
  orchard.beds = 2 + Sim.below(sim.one_of([10, 100]))
  orchard.terms.guaranteed_hours = 40
  for week in 0..orchard.weeks() {
    if Sim.below(2) == 0 {
      expected.push(0)
      continue
    }

    needed = 2 + Sim.below(orchard.beds - 1)
    for_the_rest = 1 + Sim.below(needed - 1)
    percent_of_wages = sim.one_of([Sim.below(50), 201 + Sim.below(400)])
    value = Price.units(10 * percent_of_wages * needed / for_the_rest)
    orchard.blocks.push(block(40 * (needed - for_the_rest), 7 * week, 7 * week + 5, 0))
    orchard.blocks.push(block(40 * for_the_rest, 7 * week, 7 * week + 6, value))
    expected.push(if percent_of_wages > 100 { needed } else { 0 })
  }

  expect propose(Simulator(orchard, seed, 1)).plans[0] == Plan { name: "balanced", crew: expected }
}

test "no other plan is cheaper than a stance's own, at its price of fruit" (seed: Int) {
  var orchard = if each(true, false) { any_orchard_with_terms(6) } else { any_orchard(6) }
  orchard.beds = Sim.below(40)
  simulator = Simulator(orchard, seed, 2)
  plans = propose(simulator).plans
  bills = simulator.bills(plans.map(plan => plan.crew))
  for at, plan in plans {
    percent = Stance.from_name(plan.name)?.fruit_percent else panic("it's named for its stance")
    costs = bills.map(bill => percent * bill.lost_fruit + 100 * (bill.wages + bill.hiring))
    expect costs.min() == costs[at]
  }
}

test "there's always an allowed plan, and the search's never lose to the grower's" (seed: Int) {
  var orchard = if each(true, false) { any_orchard_with_terms() } else { any_orchard() }
  given = Plan { name: "given", crew: any_crew(orchard) }
  orchard.plans.push(given)
  simulator = Simulator(orchard, seed, 2)
  plans = propose(simulator).plans
  expect plans.all(plan => plan.beds_needed() <= orchard.beds and is_allowed(orchard, plan.crew))
  if not is_allowed(orchard, given.crew) {
    expect plans.size > 0
  } else if plans.first_where(plan => plan.name == "balanced") is some(balanced) {
    expect (simulator.bill(balanced.crew).total(), balanced.crew.sum())
      < (simulator.bill(given.crew).total(), given.crew.sum())
  }
}

test "looking ahead doesn't change the plans for the example" {
  var orchard = samples.example()
  orchard.plans.clear()
  orchard.weather.rain_percent_by_week.truncate(6)
  simulator = Simulator(orchard, 1, 16)
  expect propose(simulator).plans == plain_search.propose(simulator)
}

test "looking ahead doesn't change the plans for any orchard" (seed: Int) {
  var orchard = if each(true, false) { with_any_promises(any_orchard()) } else { any_orchard() }
  orchard.plans.push(Plan { name: "given", crew: any_crew(orchard) })
  simulator = Simulator(orchard, seed, 2)
  expect propose(simulator).plans == plain_search.propose(simulator)
}

test "it gives the bills of its plans, and of the grower's that fit the beds" (seed: Int) {
  var orchard = if each(true, false) { any_orchard_with_terms() } else { any_orchard() }
  orchard.plans.push(Plan { name: "given", crew: any_crew(orchard) })
  simulator = Simulator(orchard, seed, 2)
  proposal = propose(simulator)
  for plan in orchard.plans + proposal.plans {
    if plan.beds_needed() > orchard.beds { continue }
    expect proposal.bills.get(plan.crew) == simulator.ledgers([plan.crew])[0].bill
  }
}

// Each week has fruit for so many pickers. A job costs 400 a week, and saves 1,000 if it's needed.
fn needing(crew: [Int], shortest: Int = 1, most_offers: Int = 52) -> Orchard {
  var blocks = List<Block>()
  for week, size in crew {
    if size > 0 { blocks.push(block(40 * size, 7 * week, 7 * week + 6, 25)) }
  }

  var orchard = steady(crew.size, blocks)
  orchard.terms.guaranteed_hours = 40
  orchard.terms.shortest_contract_weeks = shortest
  orchard.terms.most_offers = most_offers
  orchard
}

fn balanced_crew(orchard: Orchard) -> Crew { propose(Simulator(orchard, 1, 1)).plans[0].crew }

test "it keeps people through a lull, or starts them early, to make a contract long enough" {
  expect balanced_crew(needing([0, 3, 0, 3, 0], shortest: 3)) == [0, 3, 3, 3, 0]
  expect balanced_crew(needing([0, 0, 0, 0, 3], shortest: 2)) == [0, 0, 0, 3, 3]
}

test "terms that its best plan already keeps cost nothing" (seed: Int) {
  var orchard = any_orchard(most_weeks: 6)
  simulator = Simulator(orchard, seed, 2)
  free = propose(simulator).plans[0].crew
  offers = offers_of(free)
  orchard.terms.shortest_contract_weeks = offers.map(it => it.weeks()).min() else orchard.weeks()
  orchard.terms.most_offers = max(offers.size, 1)
  limited = propose(Simulator(orchard, seed, 2)).plans[0].crew
  expect simulator.bill(limited).total() <= simulator.bill(free).total()
}

test "within the terms, no change to one offer is cheaper" (seed: Int) {
  var orchard = any_orchard_with_terms(most_weeks: 6)
  orchard.beds = Sim.below(40)
  if not orchard.limits_offers() { return }
  simulator = Simulator(orchard, seed, 2)
  found = propose(simulator).plans[0].crew
  crews = edits_of(found, orchard).filter(crew => is_allowed(orchard, crew))
  least = simulator.bill(found).total()
  expect simulator.bills(crews).all(bill => bill.total() >= least)
}

test "it moves an offer to better dates, and resizes it there" {
  expect balanced_crew(needing([0, 9, 2, 0, 0, 0, 2], most_offers: 1)) == [0, 9, 0, 0, 0, 0, 0]
  expect balanced_crew(needing([0, 9, 5, 3, 0, 2, 0, 9], most_offers: 1))
    == [0, 5, 5, 5, 0, 0, 0, 0]
}

test "it merges offers, and drops them" {
  expect balanced_crew(needing([9, 5, 0, 5, 5, 0, 3], most_offers: 3)) == [9, 9, 0, 5, 5, 0, 3]
  expect balanced_crew(needing([5, 0, 2, 0, 9, 0, 3], most_offers: 1)) == [0, 0, 0, 0, 9, 0, 0]
}

test "it gives up one offer to make room for a better one" {
  expect balanced_crew(needing([0, 5, 2, 3, 0, 0, 9], most_offers: 1)) == [0, 0, 0, 0, 0, 0, 9]
  expect balanced_crew(needing([3, 5, 5, 0, 5, 0, 5], most_offers: 3)) == [5, 5, 5, 0, 5, 0, 5]
}

fn promising(promised_jobs: Crew, take orchard: Orchard) -> Orchard {
  Orchard { ..orchard, promised_jobs }
}

test "it keeps the promises, and adds jobs only where they pay" {
  expect balanced_crew(promising([2, 2, 2, 0, 0], needing([0, 5, 1, 0, 3]))) == [2, 5, 2, 0, 3]
}

test "every plan that it proposes keeps the promises, whatever the terms" (seed: Int) {
  var orchard = with_any_promises(any_orchard_with_terms())
  orchard.plans.push(Plan { name: "given", crew: any_crew(orchard) })
  for plan in propose(Simulator(orchard, seed, 2)).plans {
    expect is_allowed(orchard, plan.crew)
    for week, jobs in orchard.promised_jobs else [] { expect plan.crew[week] >= jobs }
  }
}

test "it adds jobs to promises that break the terms by themselves" {
  expect balanced_crew(promising([0, 0, 3, 0], needing([0, 1, 0, 0], shortest: 2))) == [0, 3, 3, 0]
  expect balanced_crew(promising([3, 0, 2, 0], needing([1, 0, 0, 0], most_offers: 1)))
    == [3, 3, 3, 0]
}

test "it joins the promises that are cheapest to join" {
  orchard = needing([1, 0, 0, 0, 0, 0, 0, 0, 0], most_offers: 2)
  expect balanced_crew(promising([9, 0, 0, 0, 0, 6, 9, 0, 5], orchard))
    == [9, 0, 0, 0, 0, 9, 9, 9, 9]
}

const idle_weeks: [u8] = embed "../test/reports/idle_weeks.json"

test "it doesn't pay for idle weeks, with other beds or a shortest contract either" {
  var orchard = Orchard.parse(idle_weeks)
  orchard.beds = each(38, 45, 5000)
  expect balanced_crew(orchard) == [0, 5, 0, 0, 0, 0, 38, 0]

  orchard.terms.shortest_contract_weeks = 2
  simulator = Simulator(orchard, 1, 1)
  expect simulator.bill(balanced_crew(orchard)).total()
    <= simulator.bill([0, 5, 5, 0, 0, 0, 30, 30]).total()
}

const five_blocks: [u8] = embed "../test/five_blocks.json"

test "in rain and with quitting, it gives up a cheap block to end the harvest sooner" {
  set_time_limit(120s)
  simulator = prepare(Orchard.parse(five_blocks), 1, 1000)
  found = simulator.bill(propose(simulator).plans[0].crew).total()
  expect 100 * found <= 101 * simulator.bill([0, 3, 3, 3, 3, 9, 9, 9, 0, 0]).total()
}

// Every crew that fits the beds.
fn all_crews(weeks: Size, beds: Int) -> List<Crew> {
  List.filled_by((beds + 1).pow(weeks), code => {
    List.filled_by(weeks, week => Headcount(code / (beds + 1).pow(week) % (beds + 1)))
  })
}

// The search's first plan is allowed, and costs at most so many percent more than any allowed crew.
// It goes by all the crews that fit the beds, unless it's given `rivals`.
fn expect_cheapest(
  orchard: Orchard,
  seasons: SeasonCount,
  within_percent: Int = 0,
  rivals: List<Crew>? = none,
) {
  simulator = Simulator(orchard, 1, seasons)
  found = propose(simulator).plans[0].crew
  expect is_allowed(orchard, found)

  cost = simulator.bill(found).total()
  crews = rivals else all_crews(orchard.weeks(), orchard.beds)
  for bill in simulator.bills(crews.filter(crew => is_allowed(orchard, crew))) {
    expect 100 * cost <= (100 + within_percent) * bill.total()
  }
}

test "whatever four weeks need, no allowed plan at all is cheaper" {
  set_time_limit(120s)
  (shortest, most_offers) = each((1, 1), (1, 2), (2, 1), (2, 52), (3, 2))
  for needs in all_crews(4, 2)[1..] {
    var orchard = needing(needs.map(size => Int(size) * size), shortest, most_offers)
    orchard.beds = 4
    expect_cheapest(orchard, seasons: 1)
  }
}

// The example's first weeks, with a share of its crop and so few beds that every crew can be tried.
fn small_example(
  weeks: Size = 5,
  beds: Headcount = 4,
  crop_divisor: Int = 12,
  cost_per_hire: Price = 50,
) -> Orchard {
  var orchard = samples.example()
  orchard.beds = beds
  orchard.plans.clear()
  orchard.weather.rain_percent_by_week.truncate(weeks)
  for edit it in orchard.blocks { it.bins /= crop_divisor }
  orchard.terms.cost_per_hire = cost_per_hire
  orchard
}

test "on a small orchard with luck in it, no plan at all is cheaper" {
  expect_cheapest(
    small_example(weeks: 3, beds: 6, crop_divisor: 16, cost_per_hire: 600),
    seasons: 16,
  )
}

test "on a small orchard with luck and terms, no allowed plan at all is cheaper" {
  var orchard = small_example()
  orchard.terms.shortest_contract_weeks = each(1, 3, 4, 5)
  orchard.terms.most_offers = each(1, 2, 3)
  expect_cheapest(orchard, seasons: 16)
}

test "whatever four weeks are promised, no allowed plan at all is cheaper" {
  set_time_limit(120s)
  (shortest, most_offers) = each((1, 52), (1, 1), (1, 2), (2, 52), (3, 2))
  for sizes in all_crews(4, 2)[1..] {
    var orchard = needing([0, 3, 0, 2], shortest, most_offers)
    orchard.beds = 4
    expect_cheapest(promising(sizes.map(size => Headcount(size * size)), orchard), seasons: 1)
  }
}

test "on a small orchard with luck and promises, no allowed plan at all is cheaper" {
  var orchard = small_example()
  orchard.terms.shortest_contract_weeks = each(1, 3)
  orchard.terms.most_offers = each(1, 2, 52)
  promised_jobs: Crew = each([3, 3, 3, 3, 2], [4, 0, 1, 0, 3], [0, 0, 0, 0, 4])
  expect_cheapest(promising(promised_jobs, orchard), seasons: 16)
}

test "however the windows cut across a short harvest, no allowed plan saves over 1%" {
  set_time_limit(120s)
  (weeks, beds) = each((3, 15), (4, 6))
  expect_cheapest(uneven_orchard(each(0..100), weeks, beds), seasons: 4, within_percent: 1)
}

test "in a longer harvest, no plan that hires only for ripe fruit saves over 1%" {
  set_time_limit(120s)
  orchard = uneven_orchard(each(0..100), weeks: 8, beds: 4)
  windows = orchard.blocks.map(it => unshifted_window(orchard, it))
  var crews: List<Crew> = [[]]
  for week in 0..orchard.weeks() {
    has_fruit = windows.any(it => it.first < 7 * week + 5 and it.last >= 7 * week)
    sizes = if has_fruit { all_crews(1, orchard.beds) } else { [[orchard.promised(week)]] }
    crews = crews.flat_map(crew => sizes.map(size => crew + size))
  }

  expect_cheapest(orchard, seasons: 4, within_percent: 1, rivals: crews)
}
