import ./orchard { max_weeks }

fn offer(first: Size, last: Size, jobs: Headcount) -> Offer { Offer { first, last, jobs } }

test "a crew of 3, 5, 2, 4 has four offers" {
  expect offers_of([3, 5, 2, 4]) == [offer(0, 3, 2), offer(0, 1, 1), offer(1, 1, 2), offer(3, 3, 2)]
}

test "a week with no jobs ends every contract, and hiring nobody makes no offers" {
  expect offers_of([2, 2, 0, 2]) == [offer(0, 1, 2), offer(3, 3, 2)]
  expect offers_of([0, 0]).is_empty()
}

// Follows each job through the weeks. Each unbroken run of them is a contract.
fn offers_job_by_job(crew: [Headcount]) -> List<Offer> {
  var contracts = Map<(Size, Size), Int>()
  for job in 1..=(crew.max() else 0) {
    var since: Size? = none
    for week in 0..=crew.size {
      if (crew.get(week) else 0) >= job {
        since = since else week
      } else if since.take() is some(first) {
        contracts.increment((first, week - 1))
      }
    }
  }

  offers = contracts.map(((first, last), jobs) => offer(first, last, jobs))
  offers.sorted_by(it => (it.first, -it.weeks()))
}

test "the offers are the contracts, grouped by their dates" (sizes: List<u8>, most: u8) {
  crew = sizes.first_items(max_weeks).map(size => Headcount(size % (Int(most) + 1)))
  expect offers_of(crew) == offers_job_by_job(crew)
}
