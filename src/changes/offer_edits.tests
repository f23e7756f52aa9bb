import ../faults { is_allowed }
import ../orchard { Headcount }
import ../samples { any_crew, any_orchard_with_terms, block, steady, with_any_promises }

fn edits(crew: Crew, beds: Headcount, promised_jobs: Crew? = none) -> List<Crew> {
  edits_of(crew, Orchard { ..steady(crew.size, [block(10, 0, 5)]), beds, promised_jobs })
}

test "an offer can be dropped, lengthened, shortened or moved" {
  expect Set.of(edits([0, 2, 2], 9))
    == Set.of<Crew>([[0, 0, 0], [2, 2, 2], [0, 2, 2], [0, 0, 2], [0, 2, 0], [2, 2, 0]])
}

test "either of two offers can be merged into the other" {
  crews = edits([1, 3, 3, 1], 9)
  expect crews.has([3, 3, 3, 3]) and crews.has([0, 3, 3, 0])
}

test "an offer that's moved onto another gets only the beds that are left" {
  crews = edits([3, 0, 4], 5)
  expect crews.has([0, 0, 5]) and crews.all(crew => crew.all(size => size <= 5))
}

test "an offer that's dropped or moved leaves its promised jobs behind" {
  crews = edits([0, 3, 3], 9, promised_jobs: [0, 0, 1])
  expect crews.has([0, 0, 1]) and crews.has([3, 3, 1]) and crews.all(crew => crew[2] >= 1)
}

test "the weeks beside an offer are brought up to it, but only if a job is promised" {
  expect edits([3, 0, 2], 9, promised_jobs: [3, 0, 2]).has([3, 3, 3])
  expect edits([3, 0, 2], 9, promised_jobs: [0, 0, 0]) == edits([3, 0, 2], 9)
  expect not edits([3, 0, 2], 9).has([3, 3, 3])
}

test "a crew can be mended for as long as it breaks a term, and no longer" (choice: u16) {
  var orchard = any_orchard_with_terms(most_weeks: 12)
  orchard.beds = 9
  if each(true, false) { orchard = with_any_promises(orchard) }
  var crew = any_crew(orchard)
  for week, edit size in crew { size = orchard.bounded(week, size) }
  while not is_allowed(orchard, crew) {
    mends = mends_of(orchard, crew)
    expect not mends.is_empty()
    crew = mends[Int(choice) % mends.size]
  }

  expect mends_of(orchard, crew).is_empty()
}
