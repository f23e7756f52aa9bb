import sim
import ./hourly
import ./orchard { Crew, Headcount, Plan, Price, Weather, max_blocks, max_crew, max_weeks }
import ./plain
import ./samples { any_crew, any_large_crews, any_large_orchard, any_orchard, block, steady }

fn with_plans(take orchard: Orchard, crews: [Crew]) -> Orchard {
  Orchard { ..orchard, plans: crews.map(crew => Plan { name: "given", crew }) }
}

// The hourly model is the simpler, but it would take too long on a large orchard.
type Reference = hourly_model | plain_run

fn expect_like(reference: Reference, given: Orchard, crews: [Crew], seed: Int, season_count: Size) {
  orchard = with_plans(given, crews)
  seasons = List.filled_by(season_count, number => Season.draw(orchard, seed, number))
  expected = crews.map(crew => seasons.map(season => match reference {
    :hourly_model => hourly.play(orchard, season, crew)
    :plain_run => plain.play(orchard, season, crew)
  }))

  expect_results<F64>(orchard, seasons, expected)
  if calendar.fits_f32(orchard) { expect_results<F32>(orchard, seasons, expected) }
}

fn expect_results<N: Whole>(orchard: Orchard, seasons: [Season], by_plan: [List<Outcome>]) {
  batches = [Batch<N>(orchard, seasons)]
  crews = orchard.plans.map(plan => plan.crew)
  sample = Sample { crew: crews.size - 1, batch: 0, lane: seasons.size / 2 }
  (sums, sampled) = bills(orchard, batches, CrewTree(orchard.weeks(), crews), sample)
  expect sampled == by_plan[sample.crew][sample.lane].bill(orchard)
  for at, expected in by_plan {
    expect batches[0].outcomes(orchard, seasons, CrewTree(orchard.weeks(), crews[at..at + 1]))
      == expected

    var bill = Bill {}
    for it in expected { bill.add(it.bill(orchard)) }
    expect sums[at] == bill
  }
}

test "the lanes match the hourly model on the example" {
  orchard = samples.example()
  expect_like(:hourly_model, orchard, orchard.plans.map(plan => plan.crew), 1, lane_count)
}

test "the lanes match the hourly model on any orchard, in a batch of any size" (seed: Int) {
  orchard = any_orchard()
  expect_like(:hourly_model, orchard, [any_crew(orchard)], seed, 1 + Sim.below(lane_count))
}

// Each differs from the one before in a run of weeks, and their jobs cross from word to word.
fn any_similar_crews(weeks: Size) -> List<Crew> {
  var crew = List.filled_by(weeks, _ => Headcount(Sim.below(70)))
  List.filled_by(4, _ => {
    first = Sim.below(weeks)
    size = Headcount(sim.one_of([0, 31, 32, 33, 64, Sim.below(70)]))
    crew[first..first + Sim.below(weeks - first + 1)].fill(size)
    crew
  })
}

test "crews that share weeks and jobs get their own results, over a long harvest" (seed: Int) {
  orchard = any_orchard(most_weeks: 10, most_blocks: 30)
  expect_like(:hourly_model, orchard, any_similar_crews(orchard.weeks()), seed, 2)
}

test "the lanes match the plain run on orchards up to the file's limits" (seed: Int) {
  set_time_limit(120s)
  orchard = any_large_orchard(for_f32: false)
  expect_like(:plain_run, orchard, any_large_crews(orchard, 3), seed, 2)
}

test "the lanes match the plain run on orchards up to an F32's limits" (seed: Int) {
  set_time_limit(120s)
  orchard = any_large_orchard(for_f32: true)
  expect_like(:plain_run, orchard, any_large_crews(orchard, 3), seed, 2)
}

test "the lanes match the hourly model when pickers are still learning after many weeks" {
  var orchard = samples.example()
  orchard.pickers.days_to_full_speed = each(25, 365)
  orchard.pickers.weekly_quit_percent = 20
  orchard.pickers.weeks_to_replace = each(0, 1, 3)
  expect_like(:hourly_model, orchard, orchard.plans.map(plan => plan.crew), 1, 2)
}

test "the lanes match the hourly model when beginners learn on all seven days of a week" {
  var orchard = steady(3, [block(9000, 0, 30)])
  orchard.terms.days_per_week = 7
  orchard.pickers.full_bins_per_hour = 3
  orchard.pickers.days_to_full_speed = 17
  expect_like(:hourly_model, orchard, [[2, 3, 3]], 1, 1)
}

test "the lanes match the hourly model when beginners start at no speed, or never gain any" {
  var orchard = samples.example()
  orchard.pickers.starting_bins_per_hour = 0
  orchard.pickers.full_bins_per_hour = each(0, 0.9)
  expect_like(:hourly_model, orchard, [[0, 1, 1, 1, 0, 9, 9, 30, 0, 2]], 1, lane_count)
}

test "the lanes match the hourly model when long and short windows nest, and fruit spoils" (
  seed: Int,
) {
  var orchard = steady(3, List.filled_by(12, _ => {
    first = Sim.below(20)
    block(1 + Sim.below(60), first, first + Sim.below(10), Price.units(Sim.below(500)))
  }))

  orchard.weather = Weather { rain_percent_by_week: [20, 40, 30], shift_days: 3 }
  expect_like(:hourly_model, orchard, [any_crew(orchard)], seed, 4)
}

test "an F32 is used up to the most ripe bins that its tables hold, and no further" {
  extra = each(0, 1)
  var orchard = steady(2, [block(65_000, 0, 3), block(535 + extra, 4, 9)])
  expect calendar.fits_f32(orchard)
  orchard.blocks[1].shift_days = 1
  expect calendar.fits_f32(orchard) == (extra == 0)
  expect_like(:hourly_model, orchard, [[0, 3], [900, 1]], 1, 8)
}

test "an F32 is used up to the most work in a day that it rounds rightly, and no further" {
  var orchard = steady(2, [block(60_000, 0, 13)])
  orchard.terms.hours_per_day = 23
  orchard.pickers.full_bins_per_hour = 9.856
  orchard.pickers.starting_bins_per_hour = 9.856
  orchard.beds = each(37, 38)
  expect calendar.fits_f32(orchard) == (orchard.beds == 37)
  expect_like(:hourly_model, orchard, [[37, 37]], 1, 1)
}

test "up to that limit, work is rounded down to whole bins exactly" {
  for bins in 1..=(1 << 23) / full_bin {
    expect (F32(bins * full_bin) - work_offset).rounded_product(bins_per_work) == F32(bins)
    expect (F32(bins * full_bin - 1) - work_offset).rounded_product(bins_per_work) == F32(bins - 1)
  }
}

// The fastest crew's pace, and its work in the longest day.
const most_pace = max_crew * 10 * full_bin
const most_work = 24 * most_pace + full_bin

test "an F64 rounds work down exactly, up to the most that any crew can do" {
  for bins in 1..=most_work / full_bin {
    expect (F64(bins * full_bin) - work_offset).rounded_product(bins_per_work) == F64(bins)
    expect (F64(bins * full_bin - 1) - work_offset).rounded_product(bins_per_work) == F64(bins - 1)
  }
}

// Rounding never reverses an order, so the work between these edges is right too.
test "an F32 counts a begun hour as a whole one, at every pace that it's used for" {
  hours = each(1..25)
  var wrong = 0
  for pace in 1..=(1 << 23) / hours {
    wrong += Int(hours_begun(F32(pace * hours), F32(pace)) != F32(hours))
    wrong += Int(hours_begun(F32(pace * (hours - 1) + 1), F32(pace)) != F32(hours))
  }

  expect wrong == 0
}

test "an F64 counts a begun hour as a whole one, at the fastest paces" {
  hours = each(1..25)
  for pace in most_pace - 1000..=most_pace {
    expect hours_begun(F64(pace * hours), F64(pace)) == F64(hours)
    expect hours_begun(F64(pace * (hours - 1) + 1), F64(pace)) == F64(hours)
  }
}

// A year of slow picking on a small crop, so that only the paid hours can be too many for an F32.
fn idle_year(beds: Headcount, guaranteed_hours: Int) -> Orchard {
  var orchard = steady(52, [block(60_000, 0, 400)])
  orchard.beds = beds
  orchard.terms.guaranteed_hours = guaranteed_hours
  orchard.pickers.starting_bins_per_hour = 0.001
  orchard.pickers.full_bins_per_hour = 0.001
  orchard
}

test "an F32 is used up to the most paid hours that it holds, and no further" {
  orchard = idle_year(each(960, 961), each(167, 168))
  expect calendar.fits_f32(orchard) == (orchard.beds == 960)
  expect_like(
    :plain_run,
    orchard,
    [List.filled(52, orchard.beds), List.filled(52, 959)],
    1,
    lane_count,
  )
}

test "a grower's plan with more jobs than beds counts toward those limits" {
  orchard = with_plans(idle_year(10, 167), [List.filled(52, 4999)])
  expect not calendar.fits_f32(orchard)

  // In an F32, these hours would be rounded.
  seasons = [Season.draw(orchard, 1, 0)]
  tree = CrewTree(52, [orchard.plans[0].crew])
  wages = 52 * 4999 * 167 * orchard.terms.hourly_wage.units
  expect bills(orchard, [Batch<F64>(orchard, seasons)], tree, none).0[0].wages == wages
  expect bills(orchard, [Batch<F32>(orchard, seasons)], tree, none).0[0].wages != wages
}

test "nothing wraps in a full batch's bill, with every size and price at its limit" {
  var orchard =
    steady(max_weeks, List.filled(max_blocks, block(1_000_000, 0, 400, bin_value: 10_000_000)))
  orchard.terms.guaranteed_hours = 7 * 24
  orchard.terms.hourly_wage = 10_000_000
  orchard.terms.cost_per_hire = 10_000_000
  orchard.pickers.weekly_quit_percent = 100
  orchard.weather.rain_percent_by_week.fill(100)
  orchard.beds = max_crew
  seasons = List.filled(lane_count, Season.draw(orchard, 1, 0))
  tree = CrewTree(max_weeks, [List.filled(max_weeks, max_crew)])
  cents: i128 = lane_count * 1_000_000_000
  expect bills(orchard, [Batch<F64>(orchard, seasons)], tree, none).0 == [
    Bill {
      lost_fruit: cents * max_blocks * 1_000_000,
      wages: cents * max_weeks * max_crew * 7 * 24,
      hiring: cents * max_weeks * max_crew,
    },
  ]
}

test "nothing wraps with the largest and fastest crew on the longest day" {
  var orchard = steady(1, List.filled(each(8, 9), block(1_000_000, 0, 9, bin_value: 10_000_000)))
  orchard.terms.days_per_week = 7
  orchard.terms.hours_per_day = 24
  orchard.pickers.full_bins_per_hour = 10
  orchard.pickers.starting_bins_per_hour = 10
  expect_like(:hourly_model, orchard, [[5000]], 1, 1)
}

test "a lane works and picks only when a ripe block has a dry working day" (seed: Int) {
  orchard = any_orchard()
  season = Season.draw(orchard, seed, 0)
  crew = any_crew(orchard)
  outcome = Batch<F32>(with_plans(orchard, [crew]), [season])
    .outcomes(orchard, [season], CrewTree(crew.size, [crew]))[0]
  dry_days = List
    .filled_by(7 * orchard.weeks(), day => day)
    .filter(day => not season.is_rainy[day] and day % 7 < orchard.terms.days_per_week)

  for at, window in season.windows {
    expect outcome.blocks[at].picked == 0 or dry_days.any(day => window.first <= day <= window.last)
  }

  good_days =
    dry_days.filter(day => season.windows.any(window => window.first <= day <= window.last))
  for number, week in outcome.weeks {
    expect week.worked_hours
      <= orchard.terms.hours_per_day * good_days.count(day => day / 7 == number)
    expect week.bins_picked * full_bin
      <= week.pickers * week.worked_hours * orchard.pickers.full_pace()
  }

  expect outcome.weeks.sum(week => week.bins_picked) == outcome.blocks.sum(tally => tally.picked)
}
