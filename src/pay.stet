// What an offer pays one picker who stays throughout.
part proofs/pay

import ./ledger { Ledger, WeekLedger }
import ./offers { Offer }
import ./orchard { Orchard, Tenths }
import ./outcome { guaranteed_wage }
import ./summary { sure_hours_of }

// These are promises, so each is rounded down, once. The pay is in whole units.
pub data Pay {
  offer: Offer,
  guaranteed: Int,
  sure: Int,
  average: Int,
  sure_hours: Tenths,  // a week
}

// The guaranteed pay is the guarantee for all of the offer's weeks, and nothing is below it.
pub spec fn Pay.keeps_the_guarantee(self, orchard: Orchard) -> Bool {
  is_rounded_down(@guaranteed, (@offer.last - @offer.first + 1) * guaranteed_wage(orchard), 100)
    and @sure >= @guaranteed
    and @average >= @guaranteed
    and @sure_hours.units >= 10 * orchard.terms.guaranteed_hours
}

spec fn is_rounded_down(figure: Int, amount: Int, divisor: Int) -> Bool {
  figure * divisor <= amount < (figure + 1) * divisor
}

spec fn hours_in(ledger: Ledger, offer: Offer, season: Int) -> Int {
  require 0 <= offer.first <= offer.last < ledger.weeks.size

  ledger.weeks[offer.first..offer.last + 1].sum(week => Int(week.paid_hours.get(season) else 0))
}

pub fn Pay.new(orchard: Orchard, ledger: Ledger, offer: Offer) -> Pay {
  require ledger.season_count() > 0, offer.first <= offer.last < ledger.weeks.size
  proved require ledger.keeps_the_rules(orchard)
  claim result.offer == offer and result.keeps_the_guarantee(orchard)

  // No more than one season in ten pays less than the sure pay.
  spec seasons = range_list(0, ledger.season_count()).map(season => hours_in(ledger, offer, season))
  claim 10 * seasons.count(it => it * orchard.terms.hourly_wage.units < 100 * result.sure)
    <= seasons.size
  claim is_rounded_down(
    result.average,
    seasons.sum() * orchard.terms.hourly_wage.units,
    100 * seasons.size,
  )

  wage = orchard.terms.hourly_wage.units
  hours = hours_by_season(ledger.weeks[offer.first..offer.last + 1], ledger.season_count())
  prove seasons == hours.map(it => Int(it))
  spec least = offer.weeks() * orchard.terms.guaranteed_hours
  prove every it in hours { it >= least }
  sure_hours = sure_hours_of(hours) else panic("there's a season")
  prove sure_hours >= least
  proof rarely_less(hours, sure_hours, wage)
  proof mean_is_enough(hours.sum(it => Int(it)), hours.size, least, wage)
  Pay {
    offer,
    guaranteed: offer.weeks() * orchard.terms.guaranteed_hours * wage / 100,
    sure: sure_hours * wage / 100,
    average: hours.sum(it => Int(it)) * wage / (100 * hours.size),
    sure_hours: Tenths.units(10 * sure_hours / offer.weeks()),
  }
}

fn hours_by_season(weeks: [WeekLedger], season_count: Size) -> List<u32> {
  proved require every week in weeks { week.paid_hours.size == season_count }
  claim result.size == season_count
  claim every season, hours in result { hours == weeks.sum(week => week.paid_hours[season]) }

  List.filled_by(season_count, season => u32(weeks.sum(week => Int(week.paid_hours[season]))))
}
