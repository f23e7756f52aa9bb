// The ways to change one of a crew's offers, for the search within the terms to weigh.
import ../offers { Offer, offers_of }
import ../orchard { Crew, Orchard, Terms }
import ./runs { Run, changed, run_of }

// Each offer is dropped, started or ended in another week, moved whole, or merged into another.
// Some of these repeat, and some break the terms, but none breaks a promise that the crew keeps.
pub fn edits_of(crew: Crew, orchard: Orchard) -> List<Crew> {
  offers = offers_of(crew)
  var crews = List<Crew>()
  for offer in offers {
    var new_dates = offers.map(it => run_of(it))
    for week in 0..crew.size {
      if week <= offer.last { new_dates.push(Run { first: week, last: offer.last }) }
      if week >= offer.first { new_dates.push(Run { first: offer.first, last: week }) }
      last = week + offer.last - offer.first
      if last < crew.size { new_dates.push(Run { first: week, last }) }
    }

    dropped = run_of(offer).loses(offer.jobs)
    crews.push(changed(orchard, crew, [dropped]))
    for run in new_dates {
      crews.push(changed(orchard, crew, [dropped, run.gains(offer.jobs)]))
    }

    if orchard.has_promises() { crews.append(fills_of(crew, offer)) }
  }

  crews
}

// A promised job can't be dropped, so the weeks beside it may have to be brought up to it instead.
// These bring the crew up to the offer's level from each earlier week, and until each later one.
fn fills_of(crew: Crew, offer: Offer) -> List<Crew> {
  level = crew[offer.first..offer.last + 1].min() else panic("an offer has a week")
  List.filled_by(crew.size, until => {
    run = Run { first: min(offer.first, until), last: max(offer.last, until) }
    List.filled_by(crew.size, week => {
      if run.covers(week) { max(crew[week], level) } else { crew[week] }
    })
  })
}

// The edits that come closer to keeping the terms. Dropping an offer that's at fault always does,
// unless its jobs are promised.
pub fn mends_of(orchard: Orchard, crew: Crew) -> List<Crew> {
  before = distance_from(orchard.terms, crew)
  edits_of(crew, orchard).filter(it => distance_from(orchard.terms, it) < before)
}

// The weeks that its offers are short by, and the offers that it has too many.
fn distance_from(terms: Terms, crew: Crew) -> Int {
  offers = offers_of(crew)
  offers.sum(offer => max(terms.shortest_contract_weeks - offer.weeks(), 0))
    + max(offers.size - terms.most_offers, 0)
}
