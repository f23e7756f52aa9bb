import sim
import ./plain
import ./samples { any_crew, any_orchard, block, steady }

fn expect_plain_results(orchard: Orchard, crew: [Headcount], seed: Int, season_count: Size) {
  seasons = List.filled_by(season_count, number => Season.draw(orchard, seed, number))
  expected = seasons.map(season => plain.play(orchard, season, crew))
  batch = Batch(orchard, seasons)
  expect batch.outcomes(orchard, crew) == expected

  var bill = Bill {}
  for it in expected { bill.add(it.bill(orchard)) }
  expect batch.bill(orchard, crew) == bill
}

test "the lanes match the plain run on the example" {
  orchard = samples.example()
  for plan in orchard.plans { expect_plain_results(orchard, plan.crew, 1, lane_count) }
}

test "the lanes match the plain run on any orchard, in a batch of any size" (seed: Int) {
  orchard = any_orchard()
  expect_plain_results(orchard, any_crew(orchard), seed, 1 + Sim.below(lane_count))
}

test "the lanes match the plain run when beginners learn on all seven days of a week" {
  var orchard = steady(3, [block(9000, 0, 30)])
  orchard.terms.days_per_week = 7
  orchard.pickers.full_bins_per_hour = 3
  orchard.pickers.days_to_full_speed = 17
  expect_plain_results(orchard, [2, 3, 3], 1, 1)
}

test "nothing wraps with the largest and fastest crew on the longest day" {
  var orchard = steady(1, List.filled(each(8, 9), block(1_000_000, 0, 9, bin_value: 10_000_000)))
  orchard.terms.days_per_week = 7
  orchard.terms.hours_per_day = 24
  orchard.pickers.full_bins_per_hour = 10
  orchard.pickers.starting_bins_per_hour = 10
  expect_plain_results(orchard, [5000], 1, 1)
}

test "a lane works and picks only when a ripe block has a dry working day" (seed: Int) {
  orchard = any_orchard()
  season = Season.draw(orchard, seed, 0)
  outcome = Batch(orchard, [season]).outcomes(orchard, any_crew(orchard))[0]
  dry_days = List
    .filled_by(7 * orchard.weeks(), day => day)
    .filter(day => not season.is_rainy[day] and day % 7 < orchard.terms.days_per_week)

  for at, window in season.windows {
    expect outcome.blocks[at].picked == 0 or dry_days.any(day => window.first <= day <= window.last)
  }

  good_days =
    dry_days.filter(day => season.windows.any(window => window.first <= day <= window.last))
  for number, week in outcome.weeks {
    expect week.worked_hours
      <= orchard.terms.hours_per_day * good_days.count(day => day / 7 == number)
    expect week.bins_picked * full_bin
      <= week.pickers * week.worked_hours * orchard.pickers.full_pace()
  }

  expect outcome.weeks.sum(week => week.bins_picked) == outcome.blocks.sum(tally => tally.picked)
}
