// The ways to change one of a crew's offers, for the search to weigh.
import random
import ./offers { Offer, offers_of }
import ./orchard { Crew, Headcount, Orchard, Terms }

// Each offer is dropped, started or ended in another week, moved whole, or merged into another.
// Some of these repeat, and some break the terms, but none breaks a promise that the crew keeps.
pub fn edits_of(crew: Crew, orchard: Orchard) -> List<Crew> {
  offers = offers_of(crew)
  var crews = List<Crew>()
  for offer in offers {
    var others = [Offer { ..offer, jobs: 0 }] + offers.map(it => Offer { ..it, jobs: offer.jobs })
    for week in 0..crew.size {
      if week <= offer.last { others.push(Offer { ..offer, first: week }) }
      if week >= offer.first { others.push(Offer { ..offer, last: week }) }
      last = week + offer.last - offer.first
      if last < crew.size { others.push(Offer { ..offer, first: week, last }) }
    }

    for other in others { crews.push(replaced(crew, offer, other, orchard)) }
    if orchard.has_promises() { crews.append(fills_of(crew, offer)) }
  }

  crews
}

// A promised job can't be dropped, so the weeks beside it may have to be brought up to it instead.
// These bring the crew up to the offer's level from each earlier week, and until each later one.
fn fills_of(crew: Crew, offer: Offer) -> List<Crew> {
  level = crew[offer.first..offer.last + 1].min() else panic("an offer has a week")
  List.filled_by(crew.size, until => {
    run = Offer { ..offer, first: min(offer.first, until), last: max(offer.last, until) }
    List.filled_by(crew.size, week => {
      if run.covers(week) { max(crew[week], level) } else { crew[week] }
    })
  })
}

// The edits that come closer to keeping the terms. Dropping an offer that's at fault always does,
// unless its jobs are promised.
pub fn mends_of(orchard: Orchard, crew: Crew) -> List<Crew> {
  before = distance_from(orchard.terms, crew)
  edits_of(crew, orchard).filter(it => distance_from(orchard.terms, it) < before)
}

// The weeks that its offers are short by, and the offers that it has too many.
fn distance_from(terms: Terms, crew: Crew) -> Int {
  offers = offers_of(crew)
  offers.sum(offer => max(terms.shortest_contract_weeks - offer.weeks(), 0))
    + max(offers.size - terms.most_offers, 0)
}

type EditKind = resize_run | resize_offer | replace_offer | match_next_week | move_to_near_week

// One edit, drawn at random. It may change nothing or break the terms, but it keeps to the beds and
// the promises.
pub fn random_edit(edit rng: random.Rng, crew: Crew, orchard: Orchard) -> Crew {
  week = rng.below(crew.size)
  jobs = random_jobs(edit rng, crew, orchard.beds)
  match rng.choice(EditKind.all) else panic("there are kinds of edit") {
    :resize_run => {
      run = random_run(edit rng, crew.size, jobs)
      resized(edit rng, crew, run, orchard)
    }
    :resize_offer => {
      offer = rng.choice(offers_of(crew)) else return crew
      resized(edit rng, crew, Offer { ..offer, jobs }, orchard)
    }
    :replace_offer => {
      offer = rng.choice(offers_of(crew)) else return crew
      var other = random_run(edit rng, crew.size, 0)

      // The new offer has about as many weeks of work as the old one, or none.
      if rng.below(3) > 0 {
        other.jobs =
          Headcount(min(max(offer.jobs * offer.weeks() / other.weeks(), 1), orchard.beds))
      }

      replaced(crew, offer, other, orchard)
    }
    :match_next_week => {
      near = week_near(edit rng, week, 1, crew.size)
      replaced(crew, one_week(week, crew[week]), one_week(week, crew[near]), orchard)
    }
    :move_to_near_week => {
      // Fewer jobs may do the same work there.
      moved = if rng.below(2) == 0 { crew[week] } else { min(jobs, crew[week]) }
      needed = Headcount(min(rng.between(0, moved + 1), orchard.beds))
      near = week_near(edit rng, week, 2, crew.size)
      replaced(crew, one_week(week, moved), one_week(near, needed), orchard)
    }
  }
}

// Up to the crew's peak, or half of it, and so on, so that small edits are common however many beds
// are spare. Now and then it goes by the beds, since a far larger crew may pay.
fn random_jobs(edit rng: random.Rng, crew: Crew, beds: Headcount) -> Headcount {
  scale = if rng.below(4) == 0 { beds } else { crew.max() else 0 }
  most = max(scale >> rng.below(5), 1)
  Headcount(rng.between(1, most))
}

// Runs of a week or two are favored.
fn random_run(edit rng: random.Rng, weeks: Size, jobs: Headcount) -> Offer {
  one = rng.below(weeks)
  other = if rng.below(3) == 0 { week_near(edit rng, one, 1, weeks) } else { rng.below(weeks) }
  Offer { first: min(one, other), last: max(one, other), jobs }
}

fn week_near(edit rng: random.Rng, week: Size, reach: Size, weeks: Size) -> Size {
  rng.between(max(week - reach, 0), min(week + reach, weeks - 1))
}

fn one_week(week: Size, jobs: Headcount) -> Offer { Offer { first: week, last: week, jobs } }

// The run's jobs are either added or taken away.
fn resized(edit rng: random.Rng, crew: Crew, run: Offer, orchard: Orchard) -> Crew {
  nobody = Offer { ..run, jobs: 0 }
  if rng.below(2) == 0 {
    replaced(crew, nobody, run, orchard)
  } else {
    replaced(crew, run, nobody, orchard)
  }
}

// Any jobs that would have no bed are left out, and any that are promised stay.
fn replaced(crew: Crew, offer: Offer, other: Offer, orchard: Orchard) -> Crew {
  List.filled_by(crew.size, week => {
    change = other.jobs * Int(other.covers(week)) - offer.jobs * Int(offer.covers(week))
    orchard.bounded(week, crew[week] + change)
  })
}
