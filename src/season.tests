import ./samples { block, steady }

fn draw_many(orchard: Orchard) -> List<Season> {
  List.filled_by(1000, number => Season.draw(orchard, 1, number))
}

test "a seed and a number decide the season" {
  orchard = samples.example()
  expect Season.draw(orchard, 1, 5) == Season.draw(orchard, 1, 5)
  expect Season.draw(orchard, 1, 5) != Season.draw(orchard, 2, 5)
  expect Season.draw(orchard, 1, 5) != Season.draw(orchard, 1, 6)
}

test "each week gets its own odds of rain, however long the spells are" {
  var orchard = steady(3, [block(10, 0, 5)])
  orchard.weather = Weather { rain_percent_by_week: [0, 30, 100], spell_percent: each(0, 60) }
  seasons = draw_many(orchard)
  wet_days = [0, 7, 14].map(start => {
    seasons.sum(season => season.is_rainy[start..start + 7].count(is_wet => is_wet))
  })

  expect wet_days[0] == 0 and 1900 < wet_days[1] < 2300 and wet_days[2] == 7000
}

test "spells make the weather change less often" {
  var orchard = steady(1, [block(10, 0, 5)])
  orchard.weather = Weather { rain_percent_by_week: [50], spell_percent: 80 }

  // One day in five is drawn afresh, and half of those differ.
  expect 70 < draw_many(orchard).count(season => season.is_rainy[2] != season.is_rainy[3]) < 130
}

test "the year moves all windows together, and a block moves its own" {
  var orchard = steady(4, [block(10, 10, 15), block(10, 20, 22), block(10, 20, 22)])
  orchard.weather.shift_days = 3
  orchard.blocks[2].shift_days = 1
  seasons = draw_many(orchard)
  expect Set.of(seasons.map(season => season.windows[0].first)) == Set.of([7, 8, 9, 10, 11, 12, 13])
  expect seasons.all(season => season.windows[1].first - season.windows[0].first == 10)
  expect Set.of(seasons.map(season => season.windows[2].first - season.windows[1].first))
    == Set.of([-1, 0, 1])
  expect seasons.all(season => season.windows[2].last - season.windows[2].first == 2)
}

test "blocks are ranked rightly at the farthest dates and the highest price" {
  orchard = steady(1, [
    block(1, 0, 2_900_000, bin_value: 0),
    block(1, 0, 2_900_000, bin_value: 10_000_000),
    block(1, 0, 2_899_999, bin_value: 0),
    block(1, -730_000, -730_000),
    block(1, -730_000, -730_000),
  ])

  expect Season.draw(orchard, 1, 0).by_urgency == [3, 4, 2, 1, 0]
}

fn quits_in_10_000(key: u32, chance: Percent) -> Int {
  var count = 0
  for week in 0..10 {
    for job in 0..1000 { count += Int(quits(key, week, job, quit_threshold(chance))) }
  }

  count
}

test "pickers quit as often as the grower says" {
  key: u32 = each(0, 1, 0xdead_beef)
  expect quits_in_10_000(key, 0) == 0
  expect 380 < quits_in_10_000(key, 4.5) < 520
  expect quits_in_10_000(key, 100) == 10_000
}
