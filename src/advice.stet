// Compares the plans, and chooses one.
import ./faults { is_allowed }
import ./offers { jobs_in_week, offers_of }
import ./orchard { Crew, Orchard, Plan }
import ./outcome { Bill }
import ./pay { Pay }
import ./simulator { Simulator }
import ./summary { Summary }

pub type Advice {
  pub readonly summaries: List<Summary>,
  pub readonly recommended: Size?,  // none if no plan is allowed
  pub readonly offers: List<Pay>,   // the recommended plan's
}

// `search_bills` has what the search went by. Any that's for one of these plans is checked.
pub fn advise(simulator: Simulator, plans: [Plan], search_bills: Map<Crew, Bill>) -> Advice {
  // Each plan is reported, with every bin counted once and the guarantee paid.
  claim result.summaries.size == plans.size
  claim every at, it in result.summaries {
    it.plan == plans[at]
      and it.counts_every_bin(simulator.orchard)
      and it.pays_the_guarantee(simulator.orchard)
  }

  // Everyone in the recommended plan has a bed, in every week.
  claim if result.recommended is some(at) {
    every headcount in result.summaries[at].plan.crew { headcount <= simulator.orchard.beds }
  }

  // No week of it has fewer jobs than were promised.
  claim if result.recommended is some(at) and simulator.orchard.promised_jobs is some(promised) {
    every week, jobs in promised { result.summaries[at].plan.crew[week] >= jobs }
  }

  // It keeps both terms too.
  claim if result.recommended is some(at) { is_allowed(simulator.orchard, plans[at].crew) }

  // A plan is recommended if any is allowed, and none that's allowed is cheaper.
  claim every it in result.summaries {
    if is_allowed(simulator.orchard, it.plan.crew) {
      result.recommended is some(at) and total_cents(result.summaries[at]) <= total_cents(it)
    }
  }

  // In every week, the offers add up to the recommended plan's jobs. None pays under its guarantee.
  claim if result.recommended is some(at) {
    every week, headcount in plans[at].crew {
      jobs_in_week(result.offers.map(it => it.offer), week) == headcount
    }
  }

  claim if result.recommended is some(at) {
    result.offers.map(it => it.offer) == offers_of(plans[at].crew)
  }

  claim every it in result.offers { it.keeps_the_guarantee(simulator.orchard) }

  ledgers = simulator.ledgers(plans.map(plan => plan.crew))
  for at, plan in plans {
    if search_bills.get(plan.crew) is some(bill) and bill != ledgers[at].bill {
      panic("the search and the plain run disagree on a plan's bill")
    }
  }

  summaries = List.filled_by(plans.size, at => Summary(simulator.orchard, plans[at], ledgers[at]))
  recommended = choose(summaries.map(it => Merits(simulator.orchard, it)))
  chosen = recommended else return Advice { summaries, recommended, offers: [] }
  offers = offers_of(plans[chosen].crew).map(it => Pay(simulator.orchard, ledgers[chosen], it))
  Advice { summaries, recommended, offers }
}

spec fn total_cents(summary: Summary) -> Int {
  summary.lost_fruit.units + summary.wages.units + summary.hiring.units
}

// What the choice goes by: the cost in cents, and the hours to count on in tenths.
type Merits { is_allowed: Bool, cost: Int, hours: Int }

fn Merits.new(orchard: Orchard, summary: Summary) -> Merits {
  Merits {
    is_allowed: is_allowed(orchard, summary.plan.crew),
    cost: summary.cost().units,
    hours: summary.sure_hours?.units else 0,
  }
}

fn choose(plans: [Merits]) -> Size? {
  claim (result is none) == every plan in plans { not plan.is_allowed }
  claim if result is some(at) { at < plans.size and plans[at].is_allowed }

  // No plan that's allowed is cheaper, or as cheap with more hours to count on.
  claim if result is some(at) {
    every plan in plans {
      not plan.is_allowed
        or plan.cost > plans[at].cost
        or (plan.cost == plans[at].cost and plan.hours <= plans[at].hours)
    }
  }

  var best: Size? = none
  for at, plan in plans {
    if not plan.is_allowed { continue }
    if best is some(leader) and not plan.beats(plans[leader]) { continue }
    best = at
  }

  best
}

fn Merits.beats(self, other: Merits) -> Bool {
  if @cost == other.cost { @hours > other.hours } else { @cost < other.cost }
}
