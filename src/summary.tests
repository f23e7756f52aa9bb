import ./ledger { weekly_paid_hours }
import ./outcome { Outcome, Week }
import ./samples { block, steady }

// One week on a block of 10 bins. A bin is worth 100, an hour costs 10 and a hire costs 7.
fn summarize(outcomes: [Outcome]) -> Summary {
  var orchard = steady(1, [block(10, 0, 5)])
  orchard.terms.cost_per_hire = 7
  var sums = Ledger(orchard)
  for it in outcomes { sums.add(orchard, it) }
  Summary(orchard, Plan { name: "pair", crew: [2] }, sums)
}

fn week(pickers: Size, worked_hours: Size) -> Week {
  Week { pickers, hires: pickers, bins_picked: 0, worked_hours, paid_hours: max(worked_hours, 20) }
}

test "costs are averaged, with guaranteed hours paid and unpicked fruit lost" {
  summary = summarize([
    Outcome { blocks: [Tally { picked: 10 }], weeks: [week(2, 30)] },
    Outcome { blocks: [Tally { spoiled: 10 }], weeks: [week(2, 0)] },
    Outcome { blocks: [Tally { on_tree: 10 }], weeks: [week(2, 0)] },
  ])

  expect summary.lost_fruit == 666.67 and summary.wages == 466.67 and summary.hiring == 14
  expect summary.cost() == 1147.34 and summary.bad_year_cost == 1414
  expect summary.blocks == [BlockSummary { picked: 3.4, spoiled: 3.3, on_tree: 3.3 }]
  expect summary.weeks[0].worked_hours == 10
}

test "losses that are too small to show in any block still add up in the bins lost" {
  // One season in 25 loses a bin from each of 1,000 blocks.
  orchard = steady(1, List.filled(1000, block(5, 0, 5)))
  var sums = Ledger(orchard)
  for number in 0..25 {
    tally = if number == 0 { Tally { picked: 4, spoiled: 1 } } else { Tally { picked: 5 } }
    sums.add(orchard, Outcome { blocks: List.filled(1000, tally), weeks: [week(2, 30)] })
  }

  summary = Summary(orchard, Plan { name: "pair", crew: [2] }, sums)
  expect summary.lost_bins == 40 and summary.lost_fruit == 4000
}

test "nine seasons in ten reach the sure hours, and stay within the bad year's cost" {
  summary = summarize(List.filled_by(20, number => {
    Outcome { blocks: [Tally { picked: 10 }], weeks: [week(1, 21 + number * 7 % 20)] }
  }))

  expect summary.sure_hours == 23 and summary.weeks[0].sure_hours == 23
  expect summary.bad_year_cost == 387
}

test "a season's weekly hours are weighted by pickers, and rounded down" {
  expect weekly_paid_hours(Outcome { blocks: [], weeks: [week(2, 30), week(1, 20)] }) == 26.6
}

test "with nobody hired, there are no hours to count on" {
  summary = summarize([Outcome { blocks: [Tally { spoiled: 10 }], weeks: [week(0, 0)] }])
  expect summary.wages == 0 and summary.sure_hours is none
  expect summary.weeks[0].sure_hours is none and summary.weeks[0].worked_hours is none
}

test "a week's hours leave out the seasons in which none of its jobs is filled" {
  summary = summarize(List.filled_by(20, number => {
    staffed = if number % 2 == 0 { week(1, 40 - number) } else { week(0, 0) }
    Outcome { blocks: [Tally { spoiled: 10 }], weeks: [staffed] }
  }))

  expect summary.weeks[0].sure_hours == 24 and summary.weeks[0].worked_hours == 31
}
