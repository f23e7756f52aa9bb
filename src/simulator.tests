import ./samples { stops }

fn in_order(take sums: Ledger) -> Ledger {
  sums.costs.sort()
  sums.weekly_hours.sort()
  for edit week in sums.weeks { week.paid_hours.sort() }
  sums
}

test "each season is played once, whether or not the last batch is full" {
  orchard = samples.example()
  crew = orchard.plans[0].crew
  count = each(1, 16, 17, 50, 130)
  var expected = Ledger(orchard)
  for number in 0..count {
    expected.add(orchard, plain.play(orchard, Season.draw(orchard, 7, number), crew))
  }

  simulator = Simulator(orchard, 7, count, likely_crew: if each(true, false) { crew } else { none })
  expect simulator.ledgers([crew]).map(it => in_order(it)) == [in_order(expected)]
  expect simulator.bills([crew]) == [expected.bill]
}

test "each of many crews gets its own ledger" {
  orchard = samples.example()
  crews = List.filled_by(crews_at_once + 2, size => List.filled(orchard.weeks(), Headcount(size)))
  simulator = Simulator(orchard, 7, 2)
  expect simulator.ledgers(crews).map(it => it.bill) == simulator.bills(crews)
}

// Its lanes were laid out for other weather than the plain run will draw.
fn with_wrong_lanes(count: SeasonCount) -> Simulator {
  orchard = samples.example()
  var rained_off = copy orchard
  rained_off.weather.rain_percent_by_week.fill(100)
  Simulator { ..Simulator(rained_off, 7, count), orchard }
}

test "a lane that differs from the plain run stops the report" {
  simulator = with_wrong_lanes(1)
  expect stops(() => { _ = simulator.ledgers([simulator.orchard.plans[0].crew]) })
}

test "a lane that differs from the plain run stops a search that bills enough seasons" {
  simulator = with_wrong_lanes(seasons_per_sample / 256)
  crews = List.filled(256, simulator.orchard.plans[0].crew)
  expect stops(() => { _ = simulator.bills(crews) })
}

test "samples fall on every crew, batch and lane, and each of them agrees with the plain run" {
  orchard = samples.example()
  simulator = Simulator(orchard, 7, 40, likely_crew: orchard.plans[0].crew)
  var found = Set<(Size, Size, Size)>()
  for code in 0..1_000_000 {
    crews: List<List<Headcount>> = [[code % 1000], [code / 1000]]
    if simulator.choose_sample(crews) is some(it) { found.add((it.crew, it.batch, it.lane)) }
  }

  expect found.size == 2 * 40
  crews = orchard.plans.map(plan => plan.crew)
  tree = CrewTree(orchard.weeks(), crews)
  for (crew, batch, lane) in found {
    start = min(batch, 1)
    expect simulator.bill_part(start, 2, crews, tree, Sample { crew, batch, lane }).size == 2
  }
}
