// What `offers_of` has done once it has offered every job that starts before week `first`, and that
// week's jobs up to number `offered`.
part of offers

spec fn jobs_before(crew: [Headcount], week: Int) -> Int { crew.get(week - 1) else 0 }

// How many jobs last from one week to the other.
spec fn lasting(crew: [Headcount], first: Int, last: Int) -> Int {
  require 0 <= first <= last < crew.size
  claim every week in first..last + 1 { result <= crew[week] }
  claim any week in first..last + 1 { result == crew[week] }

  if first == last { crew[first] } else { min(Int(crew[first]), lasting(crew, first + 1, last)) }
}

spec fn jobs_so_far(crew: [Headcount], week: Int, first: Int, offered: Int) -> Int {
  require 0 <= week < crew.size, first >= 0

  if week < first { crew[week] } else { min(offered, lasting(crew, first, week)) }
}

spec fn are_offers_so_far(crew: [Headcount], offers: [Offer], first: Int, offered: Int) -> Bool {
  (every offer in offers {
    offer.jobs > 0 and any job: Int { is_contract(crew, job, offer.first, offer.last) }
  })
    and (every job: Int, from: Int, last: Int {
      if is_contract(crew, job, from, last)
          and (from < first or (from == first and job <= offered)) {
        any offer in offers { offer.first == from and offer.last == last }
      }
    })
    and (every at in 1..offers.size { comes_before(offers[at - 1], offers[at]) })
    and if offers.last() is some(latest) {
      latest.first < first
        or (latest.first == first
          and offered > 0
          and any week in first..latest.last + 1 { crew.get(week) == offered })
    }
}

spec fn is_next_offer(crew: [Headcount], offer: Offer, first: Int, offered: Int) -> Bool {
  offer.first == first
    and first <= offer.last < crew.size
    and offer.jobs > 0
    and (every week in first..offer.last + 1 { crew[week] >= offered + offer.jobs })
    and (any week in first..offer.last + 1 { crew[week] == offered + offer.jobs })
    and (offer.last + 1 == crew.size or crew[offer.last + 1] <= offered)
}
