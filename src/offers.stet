// Turns a crew's head counts into the jobs that are advertised.
part proofs/offers

import ./orchard { Headcount }

// So many jobs, from the start of one week to the end of another.
pub data Offer { first: Size, last: Size, jobs: Headcount }

pub fn Offer.weeks(self) -> Int { @last - @first + 1 }

// Each week's jobs are numbered from 1, and a contract is one job's unbroken run of weeks.
pub spec fn is_contract(crew: [Headcount], job: Int, first: Int, last: Int) -> Bool {
  job >= 1
    and 0 <= first <= last < crew.size
    and (every week in first..last + 1 { crew[week] >= job })
    and (first == 0 or crew[first - 1] < job)
    and (last + 1 == crew.size or crew[last + 1] < job)
}

pub spec fn jobs_in_week(offers: [Offer], week: Int) -> Int {
  offers.sum(offer => if offer.first <= week <= offer.last { Int(offer.jobs) } else { 0 })
}

spec fn comes_before(one: Offer, other: Offer) -> Bool {
  one.first < other.first or (one.first == other.first and one.last > other.last)
}

// Contracts with the same first and last week make one offer.
pub fn offers_of(crew: [Headcount]) -> List<Offer> {
  // In every week, the offers that cover it add up to its jobs.
  claim every week, headcount in crew { jobs_in_week(result, week) == headcount }

  // The offers have the contracts' dates, and no others.
  claim every offer in result {
    offer.jobs > 0 and any job: Int { is_contract(crew, job, offer.first, offer.last) }
  }

  claim every job: Int, first: Int, last: Int {
    if is_contract(crew, job, first, last) {
      any offer in result { offer.first == first and offer.last == last }
    }
  }

  // They go by first week and then longest first, so no two have the same dates.
  claim every at in 1..result.size { comes_before(result[at - 1], result[at]) }

  var offers = List<Offer>()
  for first, headcount in crew {
    invariant every week in 0..crew.size {
      jobs_in_week(offers, week) == jobs_so_far(crew, week, first, jobs_before(crew, first))
    }

    var offered: Headcount = if first == 0 { 0 } else { crew[first - 1] }
    while offered < headcount {
      invariant are_offers_so_far(crew, offers, first, offered)
      invariant every week in 0..crew.size {
        jobs_in_week(offers, week) == jobs_so_far(crew, week, first, offered)
      }

      offer = next_offer(crew, first, offered)
      prove is_contract(crew, offered + 1, offer.first, offer.last)
      offers.push(offer)
      offered += offer.jobs
    }
  }

  offers
}

// The offer of the oldest job in week `first` that isn't among the `offered`.
fn next_offer(crew: [Headcount], first: Size, offered: Headcount) -> Offer {
  proved require first < crew.size and offered < crew[first]
  claim is_next_offer(crew, result, first, offered)

  var last = first, fewest = crew[first]
  while last + 1 < crew.size and crew[last + 1] > offered {
    last += 1
    fewest = min(fewest, crew[last])
  }

  Offer { first, last, jobs: fewest - offered }
}
