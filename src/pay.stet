// What an offer pays one picker who stays throughout.
import ./ledger { Ledger, WeekLedger }
import ./offers { Offer }
import ./orchard { Orchard, Tenths }
import ./outcome { guaranteed_wage }
import ./summary { reliable }

// These are promises, so each is rounded down, once. The pay is in whole units.
pub data Pay {
  offer: Offer,
  guaranteed: Int,
  sure: Int,
  average: Int,
  sure_hours: Tenths,  // a week
}

// The guaranteed pay is the guarantee for all of the offer's weeks, and nothing is below it.
pub spec fn Pay.keeps_the_guarantee(self, orchard: Orchard) -> Bool {
  is_rounded_down(@guaranteed, (@offer.last - @offer.first + 1) * guaranteed_wage(orchard), 100)
    and @sure >= @guaranteed
    and @average >= @guaranteed
    and @sure_hours.units >= 10 * orchard.terms.guaranteed_hours
}

spec fn is_rounded_down(figure: Int, amount: Int, divisor: Int) -> Bool {
  figure * divisor <= amount < (figure + 1) * divisor
}

pub fn Pay.new(orchard: Orchard, ledger: Ledger, offer: Offer) -> Pay {
  require ledger.season_count() > 0, offer.first <= offer.last < ledger.weeks.size
  proved require ledger.keeps_the_rules(orchard)
  claim result.offer == offer and result.keeps_the_guarantee(orchard)

  wage = orchard.terms.hourly_wage.units
  hours = hours_by_season(ledger.weeks[offer.first..offer.last + 1], ledger.season_count())
  sure_hours = reliable(hours) else panic("there's a season")
  Pay {
    offer,
    guaranteed: offer.weeks() * orchard.terms.guaranteed_hours * wage / 100,
    sure: sure_hours * wage / 100,
    average: hours.sum(it => Int(it)) * wage / (100 * hours.size),
    sure_hours: Tenths.units(10 * sure_hours / offer.weeks()),
  }
}

fn hours_by_season(weeks: [WeekLedger], season_count: Size) -> List<u32> {
  List.filled_by(season_count, season => u32(weeks.sum(week => Int(week.paid_hours[season]))))
}
