// The ways to change one of a crew's offers, for the search to weigh.
import ./offers { Offer, offers_of }
import ./orchard { Headcount, Orchard, Terms }

type Crew = List<Headcount>

// Each offer is dropped, started or ended in another week, moved whole, or merged into another.
// Some of these repeat, and some break the terms, but none breaks a promise that the crew keeps.
pub fn edits_of(crew: Crew, orchard: Orchard) -> List<Crew> {
  offers = offers_of(crew)
  var crews = List<Crew>()
  for offer in offers {
    var others = [Offer { ..offer, jobs: 0 }] + offers.map(it => Offer { ..it, jobs: offer.jobs })
    for week in 0..crew.size {
      if week <= offer.last { others.push(Offer { ..offer, first: week }) }
      if week >= offer.first { others.push(Offer { ..offer, last: week }) }
      last = week + offer.last - offer.first
      if last < crew.size { others.push(Offer { ..offer, first: week, last }) }
    }

    for other in others { crews.push(replaced(crew, offer, other, orchard)) }
    if orchard.has_promises() { crews.append(fills_of(crew, offer)) }
  }

  crews
}

// A promised job can't be dropped, so the weeks beside it may have to be brought up to it instead.
// These bring the crew up to the offer's level from each earlier week, and until each later one.
fn fills_of(crew: Crew, offer: Offer) -> List<Crew> {
  level = crew[offer.first..offer.last + 1].min() else panic("an offer has a week")
  List.filled_by(crew.size, until => {
    run = Offer { ..offer, first: min(offer.first, until), last: max(offer.last, until) }
    List.filled_by(crew.size, week => {
      if run.covers(week) { max(crew[week], level) } else { crew[week] }
    })
  })
}

// The edits that come closer to keeping the terms. Dropping an offer that's at fault always does,
// unless its jobs are promised.
pub fn mends_of(orchard: Orchard, crew: Crew) -> List<Crew> {
  before = distance_from(orchard.terms, crew)
  edits_of(crew, orchard).filter(it => distance_from(orchard.terms, it) < before)
}

// The weeks that its offers are short by, and the offers that it has too many.
fn distance_from(terms: Terms, crew: Crew) -> Int {
  offers = offers_of(crew)
  offers.sum(offer => max(terms.shortest_contract_weeks - offer.weeks(), 0))
    + max(offers.size - terms.most_offers, 0)
}

// Any jobs that would have no bed are left out, and any that are promised stay.
fn replaced(crew: Crew, offer: Offer, other: Offer, orchard: Orchard) -> Crew {
  List.filled_by(crew.size, week => {
    change = other.jobs * Int(other.covers(week)) - offer.jobs * Int(offer.covers(week))
    orchard.bounded(week, crew[week] + change)
  })
}
