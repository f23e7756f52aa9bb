import sim
import ./samples { any_large_crews, any_large_orchard, any_orchard, block, steady, stops }

// Sorts the seasons, and keeps each one's weeks together.
fn in_order(take sums: Ledger) -> Ledger {
  seasons = List.filled_by(sums.season_count(), at => sums.weeks.map(week => week.paid_hours[at]))
  for at, season in seasons.sorted() {
    for week, hours in season { sums.weeks[week].paid_hours[at] = hours }
  }

  sums.costs.sort()
  sums.weekly_hours.sort()
  sums
}

test "each season is played once, whether or not the last batch is full" {
  orchard = samples.example()
  crew = orchard.plans[0].crew
  count = each(1, 16, 17, 50, 130)
  var expected = Ledger(orchard)
  for number in 0..count {
    expected.add(orchard, plain.play(orchard, Season.draw(orchard, 7, number), crew))
  }

  simulator = Simulator(orchard, 7, count, likely_crew: if each(true, false) { crew } else { none })
  expect simulator.ledgers([crew]).map(it => in_order(it)) == [in_order(expected)]
  expect simulator.bills([crew]) == [expected.bill]
}

test "each of many crews gets its own ledger" {
  orchard = samples.example()
  crews = List.filled_by(crews_at_once + 2, size => List.filled(orchard.weeks(), Headcount(size)))
  simulator = Simulator(orchard, 7, 2)
  expect simulator.ledgers(crews).map(it => it.bill) == simulator.bills(crews)
}

fn expect_plain_bills(orchard: Orchard, crews: [Crew], seed: Int, count: SeasonCount) {
  seasons = List.filled_by(count, number => Season.draw(orchard, seed, number))
  expected = crews.map(crew => {
    var sum = Bill {}
    for season in seasons { sum.add(plain.play(orchard, season, crew).bill(orchard)) }
    sum
  })

  expect Simulator(orchard, seed, count, likely_crew: crews[0]).bills(crews) == expected
}

// With more batches than parts, a part plays one batch after another in the same scratch space.
test "crews that are billed together get the plain run's bills, over many batches" (seed: Int) {
  set_time_limit(120s)
  var orchard = any_orchard()
  orchard.beds += 1
  expect_plain_bills(orchard, any_large_crews(orchard, 4), seed, billing_parts * lane_count + 20)
}

test "the lanes that it chooses give the plain run's bills, up to the file's limits" (seed: Int) {
  set_time_limit(120s)
  orchard = any_large_orchard(for_f32: Sim.below(2) == 0)
  expect_plain_bills(orchard, any_large_crews(orchard, 3), seed, 1)
}

test "it chooses wider lanes when only the paid hours are too many for an F32" {
  var orchard = steady(52, [block(10, 0, 5)])
  orchard.beds = 4999
  orchard.terms.guaranteed_hours = 167
  orchard.terms.hours_per_day = 1
  expect_plain_bills(orchard, [List.filled(52, 4999)], 1, 1)
}

// Its lanes were laid out for other weather than the plain run will draw.
fn with_wrong_lanes(count: SeasonCount) -> Simulator {
  orchard = samples.example()
  var rained_off = copy orchard
  rained_off.weather.rain_percent_by_week.fill(100)
  Simulator { ..Simulator(rained_off, 7, count), orchard }
}

test "a lane that differs from the plain run stops the report" {
  simulator = with_wrong_lanes(1)
  expect stops(() => { _ = simulator.ledgers([simulator.orchard.plans[0].crew]) })
}

test "a lane that differs from the plain run stops a search that bills enough seasons" {
  simulator = with_wrong_lanes(seasons_per_sample / 256)
  crews = List.filled(256, simulator.orchard.plans[0].crew)
  expect stops(() => { _ = simulator.bills(crews) })
}

test "samples fall on every crew, batch and lane, and each of them agrees with the plain run" {
  orchard = samples.example()
  simulator = Simulator(orchard, 7, 40, likely_crew: orchard.plans[0].crew)
  var found = Set<(Size, Size, Size)>()
  for code in 0..1_000_000 {
    crews: List<Crew> = [[code % 1000], [code / 1000]]
    if simulator.choose_sample(crews) is some(it) { found.add((it.crew, it.batch, it.lane)) }
  }

  expect found.size == 2 * 40
  crews = orchard.plans.map(plan => plan.crew)
  tree = CrewTree(orchard.weeks(), crews)
  for (crew, batch, lane) in found {
    start = min(batch, 1)
    expect simulator.bill_part(start, 2, crews, tree, Sample { crew, batch, lane }).size == 2
  }
}

test "one batch at a time, the seasons are the simulator's own, in turn" {
  orchard = samples.example()
  crew = orchard.plans[0].crew
  simulator = Simulator(orchard, 7, 2 * lane_count, likely_crew: crew)
  var sum = Bill {}
  for turn in [2, 3] { sum.add(simulator.one_batch(turn).bills([crew])[0]) }
  expect [sum] == simulator.bills([crew])

  short = Simulator(orchard, 7, 3)
  expect short.one_batch(5).bills([crew]) == short.bills([crew])
}
