import ./orchard { Crew, max_weeks }
import ./samples { block, steady }

// There are 10 beds.
fn faults(
  crew: [Headcount],
  shortest: Int = 1,
  most_offers: Int = max_weeks,
  promised_jobs: List<Headcount>? = none,
) -> List<Fault> {
  var orchard = Orchard { ..steady(crew.size, [block(10, 0, 5)]), promised_jobs }
  orchard.terms.shortest_contract_weeks = shortest
  orchard.terms.most_offers = most_offers
  faults_of(orchard, crew)
}

test "a contract may be as short as the term, and no shorter, wherever it is" {
  expect faults([1, 1, 0, 2, 3, 3], shortest: 2).is_empty()
  crew: Crew = each([2, 1, 1, 1], [1, 2, 1, 1], [1, 1, 1, 2], [2, 2, 1, 2])
  expect faults(crew, shortest: 2) == [:jobs_too_short]
}

test "offers are counted by their dates, and not by their sizes or the crew's changes" {
  expect faults([1, 3, 3, 1], most_offers: 2).is_empty()
  expect faults([1, 3, 3, 2], most_offers: 2) == [:too_many_offers]
  expect faults([2, 0, 2], most_offers: 1) == [:too_many_offers]
}

test "exactly the promised jobs are enough, and one fewer in any week isn't" {
  expect faults([2, 0, 3], promised_jobs: [2, 0, 3]).is_empty()
  crew: Crew = each([1, 9, 9], [9, 9, 2], [0, 0, 0])
  expect faults(crew, promised_jobs: [2, 0, 3]) == [:breaks_a_promise]
}

test "each fault is given, in order" {
  expect faults([1, 11], shortest: 2, most_offers: 1, promised_jobs: [2, 0])
    == [:too_few_beds, :jobs_too_short, :too_many_offers, :breaks_a_promise]
  expect faults([1, 11], shortest: 2, most_offers: 1)
    == [:too_few_beds, :jobs_too_short, :too_many_offers]
}

test "terms that are left out allow the most offers that there can be" {
  var orchard = steady(max_weeks, [block(10, 0, 5)])
  orchard.beds = max_weeks
  expect is_allowed(orchard, List.filled_by(max_weeks, week => Headcount(week + 1)))
}
