const dry_day = Workday { day: 5, is_rainy: false, hours: 8, pace: 2 * full_bin }

fn crop(bins: Bins, first: Int, last: Int) -> Crop { Crop(bins, Window { first, last }) }

// The bins picked from each crop, the hours worked and the part of a bin that's left over.
fn after(take crops: List<Crop>, today: Workday) -> (List<Int>, Int, Int) {
  var part_bin: Size = 0
  hours = pick_for_day(edit crops, edit part_bin, today)
  (crops.map(it => Int(it.tally.picked)), hours, part_bin)
}

test "the crew passes over green fruit, and moves on when a block is bare" {
  crops: List<Crop> = [crop(9, 6, 6), crop(10, 0, 7), crop(50, 5, 8), crop(50, 0, 9)]
  expect after(crops, dry_day) == ([0, 10, 6, 0], 8, 0)
}

test "a window includes its first and last days, and no others" {
  day = each(3..9)
  expect after([crop(50, 5, 6)], Workday { ..dry_day, day }).0[0]
    == if day is 5 | 6 { 16 } else { 0 }
}

test "nobody picks in the rain" {
  expect after([crop(50, 0, 9)], Workday { ..dry_day, is_rainy: true }) == ([0], 0, 0)
}

test "the day ends with the hour in which the fruit runs out" {
  expect after([crop(4, 0, 9)], dry_day) == ([4], 2, 0)
  expect after([crop(5, 0, 9)], Workday { ..dry_day, pace: 2100 }) == ([5], 3, 0)
}

test "a bin that isn't full isn't counted, but its work is kept" {
  expect after([crop(50, 0, 9)], Workday { ..dry_day, pace: 450 }) == ([3], 8, 600)
}

test "fruit spoils at the end of its last day" {
  var gala = crop(50, 0, 5)
  gala.end_day(4)
  expect gala.tally == Tally { on_tree: 50 }
  gala.end_day(5)
  expect gala.tally == Tally { spoiled: 50 }
}
