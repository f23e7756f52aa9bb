// Seasons that are small enough to work out by hand, and others against the hourly model.
import sim
import ./crop { Tally }
import ./hourly
import ./samples { any_large_crews, any_large_orchard, any_orchard, block, steady }

fn run(orchard: Orchard, crew: [Headcount]) -> Outcome {
  play(orchard, Season.draw(orchard, 1, 0), crew)
}

test "bins end up picked, spoiled or on the tree" {
  // One picker spends two days on the urgent block, and three on the other.
  expect run(steady(1, [block(100, 0, 7), block(20, 0, 1), block(5, 5, 6)]), [1]) == Outcome {
    blocks: [
      Tally { picked: 24, on_tree: 76 },
      Tally { picked: 16, spoiled: 4 },
      Tally { spoiled: 5 },
    ],
    weeks: [Week { pickers: 1, hires: 1, bins_picked: 40, worked_hours: 40, paid_hours: 40 }],
  }
}

test "of blocks that spoil together, the dearest comes first, and then the first listed" {
  orchard = steady(1, [block(6, 0, 0), block(6, 0, 0), block(6, 0, 0, bin_value: 101)])
  expect run(orchard, [1]).blocks.map(tally => tally.picked) == [2, 0, 6]
}

test "a wet week picks nothing and pays its guarantee, even after a full week" {
  var orchard = steady(2, [block(1000, 0, 20)])
  orchard.weather.rain_percent_by_week[1] = 100
  expect run(orchard, [2, 2]).weeks[1]
    == Week { pickers: 2, hires: 0, bins_picked: 0, worked_hours: 0, paid_hours: 20 }
}

test "new pickers gain speed by picking, and not by waiting" {
  var orchard = steady(3, [block(1000, 7, 30)])
  orchard.pickers.starting_bins_per_hour = 0.5
  orchard.pickers.days_to_full_speed = 4
  expect run(orchard, [1, 1, 1]).weeks.map(week => week.bins_picked) == [0, 4 + 5 + 6 + 7 + 8, 40]
}

test "beginners who pick nothing on their first day still work it, and learn" {
  var orchard = steady(2, [block(1000, 0, 30)])
  orchard.pickers.starting_bins_per_hour = 0
  orchard.pickers.days_to_full_speed = 4
  expect run(orchard, [1, 1]).weeks.map(week => (week.bins_picked, week.worked_hours))
    == [(0 + 2 + 4 + 6 + 8, 40), (40, 40)]
}

test "a leaver's job stays empty until a beginner takes it" {
  var orchard = steady(4, [block(1000, 0, 30)])
  orchard.pickers.starting_bins_per_hour = 0.5
  orchard.pickers.weekly_quit_percent = 100
  orchard.pickers.weeks_to_replace = 2
  expect run(orchard, [1, 1, 1, 1]).weeks.map(week => (week.pickers, week.hires, week.bins_picked))
    == [(1, 1, 36), (0, 0, 0), (0, 0, 0), (1, 1, 36)]
}

test "a smaller crew ends the newest jobs, and a larger one hires afresh" {
  var orchard = steady(4, [block(1000, 0, 30)])
  orchard.pickers.full_bins_per_hour = 2.25
  orchard.pickers.days_to_full_speed = 10

  // A picker fills 50 bins in their first week, 75 in their second, and then 90.
  expect run(orchard, [1, 2, 1, 2]).weeks.map(week => (week.hires, week.bins_picked))
    == [(1, 50), (1, 75 + 50), (0, 90), (1, 90 + 50)]
}

test "it matches the hourly model on the example" {
  orchard = samples.example()
  season = Season.draw(orchard, 1, each(0..8))
  for plan in orchard.plans {
    expect play(orchard, season, plan.crew) == hourly.play(orchard, season, plan.crew)
  }
}

test "it matches the hourly model on any orchard" (seed: Int) {
  orchard = any_orchard(most_weeks: 8, most_blocks: 20)
  season = Season.draw(orchard, seed, 0)
  crew = List.filled_by(orchard.weeks(), _ => Headcount(Sim.below(sim.one_of([3, 10, 140]))))
  expect play(orchard, season, crew) == hourly.play(orchard, season, crew)
}

test "it matches the hourly model on orchards up to the file's limits" (seed: Int) {
  set_time_limit(120s)
  orchard = any_large_orchard(for_f32: false)
  season = Season.draw(orchard, seed, 0)
  crew = any_large_crews(orchard, 1)[0]
  expect play(orchard, season, crew) == hourly.play(orchard, season, crew)
}
