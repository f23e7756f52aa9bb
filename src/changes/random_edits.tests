import ../samples { any_orchard_with_terms, block, steady, with_any_promises }

test "random edits, one after another, keep to the beds and the promises" (seed: Int) {
  orchard = with_any_promises(any_orchard_with_terms())
  var rng = random.new(seed), crew = List.filled(orchard.weeks(), orchard.beds)
  for _ in 0..50 {
    crew = random_edit(edit rng, crew, orchard)
    for week in 0..orchard.weeks() { expect orchard.promised(week) <= crew[week] <= orchard.beds }
  }
}

test "one random edit can give a week's work to fewer people in the next" {
  orchard = steady(2, [block(10, 0, 5)])
  var rng = random.new(1)
  expect List.filled_by(1000, _ => random_edit(edit rng, [5, 4], orchard)).has([0, 6])
}
