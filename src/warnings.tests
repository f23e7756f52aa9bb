import ./orchard { Percent }
import ./plain
import ./samples { any_orchard, block, steady }
import ./season { Season }

test "a window only has to reach one day of the harvest, with all of both shifts" {
  (year_shift, own_shift) = each((0, 0), (3, 0), (0, 4), (3, 4), (365, 365))
  gap = each(0, 1)
  distance = year_shift + own_shift + gap

  // The harvest's last day, 13, is a day off.
  near = each(block(1, -distance - 9, -distance), block(1, 13 + distance, 22 + distance))
  var orchard = steady(2, [block(1, 0, 13), Block { ..near, shift_days: own_shift }])
  orchard.weather.shift_days = year_shift
  expect warnings_of(orchard, 1000) == if gap == 0 { [] } else { [Warning.never_ripe] }
}

test "a window can begin before the harvest and end after it" {
  expect warnings_of(steady(2, [block(1, -400, 400)]), 1000) == []
}

test "nothing is ever picked from a block that it calls never ripe" (seed: Int) {
  var orchard = any_orchard()
  orchard.blocks = never_ripe(orchard) + [block(1, -99, -99)]
  for number in 0..20 {
    season = Season.draw(orchard, seed, number)
    outcome = plain.play(orchard, season, List.filled(orchard.weeks(), orchard.beds))
    expect outcome.blocks.all(tally => tally.picked == 0)
  }
}

test "it names the first block that's never ripe, on one line, and counts them all" {
  orchard = steady(2, [
    block(1, 0, 5),
    Block { ..block(1, 400, 405), name: "Pink\nLady\u{1b}" },
    block(1, -9, -1),
  ])

  expect Warning.never_ripe.message(orchard)
    == "2 blocks can never be ripe during the harvest, starting with \"Pink\u{fffd}Lady\u{fffd}\". "
      + "Check the dates: first_day is 2027-09-06, and the last day is 2027-09-19."
}

fn warnings_for_rain(rain: List<Percent>) -> List<Warning> {
  var orchard = steady(rain.size, [block(1, 0, 5)])
  orchard.weather.rain_percent_by_week = rain
  warnings_of(orchard, 1000)
}

test "rain looks like fractions if some chance is between 0 and 1, and none is above" {
  expect warnings_for_rain(each([0.1], [0.9], [0, 0.2, 1], [0.1, 0.3])) == [:rain_as_fraction]
}

test "chances of just 0 and 1, or with any above 1, are taken to be meant" {
  expect warnings_for_rain(each([0], [1], [0, 1], [0.5, 1.1], [20, 0.2])) == []
}

test "100 seasons are enough" {
  orchard = steady(1, [block(1, 0, 5)])
  expect warnings_of(orchard, each(1, 99)) == [:few_seasons]
  expect warnings_of(orchard, 100) == []
}
