import ./samples

fn in_order(take sums: Ledger) -> Ledger {
  sums.costs.sort()
  sums.weekly_hours.sort()
  for edit week in sums.weeks { week.paid_hours.sort() }
  sums
}

test "each season is played once, whether or not the last batch is full" {
  orchard = samples.example()
  crew = orchard.plans[0].crew
  count = each(1, 16, 17, 50, 130)
  var expected = Ledger(orchard)
  for number in 0..count {
    expected.add(orchard, plain.play(orchard, Season.draw(orchard, 7, number), crew))
  }

  simulator = Simulator(orchard, 7, count, likely_crew: if each(true, false) { crew } else { none })
  expect simulator.ledgers([crew]).map(it => in_order(it)) == [in_order(expected)]
  expect simulator.bills([crew]) == [expected.bill]
}

test "each of many crews gets its own ledger" {
  orchard = samples.example()
  crews = List.filled_by(crews_at_once + 2, size => List.filled(orchard.weeks(), Headcount(size)))
  simulator = Simulator(orchard, 7, 2)
  expect simulator.ledgers(crews).map(it => it.bill) == simulator.bills(crews)
}
