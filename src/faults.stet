// Decides which plans are allowed, and why the others aren't.
import ./offers { is_contract, offers_of }
import ./orchard { Headcount, Orchard }

// They're in the order that the report gives them.
pub table Fault    | label: Str {
  too_few_beds     | "too few beds"
  jobs_too_short   | "jobs too short"
  too_many_offers  | "too many offers"
  breaks_a_promise | "breaks a promise"
}

pub fn faults_of(orchard: Orchard, crew: [Headcount]) -> List<Fault> {
  claim result.has(:too_few_beds) == any headcount in crew { headcount > orchard.beds }
  claim result.has(:jobs_too_short) == has_short_contract(orchard, crew)
  claim result.has(:too_many_offers) == (offers_of(crew).size > orchard.terms.most_offers)
  claim result.has(:breaks_a_promise) == not keeps_promises(orchard, crew)

  offers = offers_of(crew)
  var faults = List<Fault>()
  if crew.any(headcount => headcount > orchard.beds) { faults.push(:too_few_beds) }
  if offers.any(offer => offer.weeks() < orchard.terms.shortest_contract_weeks) {
    faults.push(:jobs_too_short)
  }

  if offers.size > orchard.terms.most_offers { faults.push(:too_many_offers) }
  for week in 0..orchard.weeks() {
    if crew[week] < orchard.promised(week) { faults.push_unique(:breaks_a_promise) }
  }

  faults
}

pub fn is_allowed(orchard: Orchard, crew: [Headcount]) -> Bool {
  claim result
    == ((every headcount in crew { headcount <= orchard.beds })
      and not has_short_contract(orchard, crew)
      and offers_of(crew).size <= orchard.terms.most_offers
      and keeps_promises(orchard, crew))

  // Hiring nobody is, unless a job is promised. A full house always is.
  claim if crew.all(headcount => headcount == 0) and keeps_promises(orchard, crew) { result }
  claim if crew == List.filled(orchard.weeks(), orchard.beds) { result }

  faults_of(orchard, crew).is_empty()
}

pub spec fn has_short_contract(orchard: Orchard, crew: [Headcount]) -> Bool {
  any job: Int, first: Int, last: Int {
    is_contract(crew, job, first, last) and last - first + 1 < orchard.terms.shortest_contract_weeks
  }
}

pub spec fn keeps_promises(orchard: Orchard, crew: [Headcount]) -> Bool {
  if orchard.promised_jobs is some(promised) {
    every week, jobs in promised { week < crew.size and crew[week] >= jobs }
  }
}
