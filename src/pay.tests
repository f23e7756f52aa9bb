import sim
import ./crop { Tally }
import ./hourly
import ./offers { offers_of }
import ./orchard { Price }
import ./outcome { Outcome, Week }
import ./samples { any_crew, any_orchard, block, steady }
import ./season { Season }
import ./simulator { Simulator }

// Each season has the hours worked in each week, or none if the job is empty. 20 are guaranteed.
fn pay_for(seasons: [List<Size?>], hourly_wage: Price = 10) -> Pay {
  var orchard = steady(seasons[0].size, [block(10, 0, 5)])
  orchard.terms.hourly_wage = hourly_wage
  var sums = Ledger(orchard)
  for season in seasons {
    weeks = season.map(hours => Week {
      pickers: Int(hours is not none),
      hires: 0,
      bins_picked: 0,
      worked_hours: hours else 0,
      paid_hours: max(hours else 0, 20),
    })

    sums.add(orchard, Outcome { blocks: [Tally { spoiled: 10 }], weeks })
  }

  Pay(orchard, sums, Offer { first: 0, last: orchard.weeks() - 1, jobs: 1 })
}

test "sure pay goes by each season's whole contract, and not by each week's sure hours" {
  pay = pay_for([[40, 0], [0, 40]])
  expect (pay.guaranteed, pay.sure, pay.average) == (400, 600, 600) and pay.sure_hours == 30
}

test "a week in which no job is filled counts at the guarantee, in its own season" {
  pay = pay_for([[none, 40], [30, 25], [40, none]])
  expect (pay.guaranteed, pay.sure, pay.average) == (400, 550, 583) and pay.sure_hours == 27.5
}

test "nine seasons in ten reach the sure pay" {
  (count, sure) = each((9, 210), (10, 220), (19, 220), (20, 230))
  expect pay_for(List.filled_by(count, number => [20 + count - number])).sure == sure
}

test "each figure is rounded down, once" {
  // The average is 80.5 hours, or 804.195. The sure hours are 26.67 a week, or 799.20 in all.
  pay = pay_for([[40, 20, 20], [40, 21, 20]], hourly_wage: 9.99)
  expect (pay.guaranteed, pay.sure, pay.average) == (599, 799, 804) and pay.sure_hours == 26.6

  // Rounded to the nearest cent first, this average of 20.9967 would be 21.
  expect pay_for(List.filled(299, [21]) + [[20]], hourly_wage: 1).average == 20
}

test "the most seasons of the longest contract, at the highest wage, don't overflow" {
  var orchard = steady(52, [block(10, 0, 5)])
  orchard.terms.hourly_wage = 10_000_000
  sums = Ledger {
    costs: List.filled(100_000, 0),
    blocks: [Tally { picked: 10 * 100_000 }],
    weeks: List.filled(52, WeekLedger { paid_hours: List.filled(100_000, u8(168)) }),
  }

  expect Pay(orchard, sums, Offer { first: 0, last: 51, jobs: 1 }).average == 52 * 168 * 10_000_000
}

test "the pay is what a picker gets in the hourly model's seasons" (seed: Int) {
  var orchard = any_orchard()
  orchard.beds = 9
  crew = any_crew(orchard)
  count = 1 + Sim.below(24)
  sums = Simulator(orchard, seed, count, likely_crew: crew).ledgers([crew])[0]
  outcomes = List.filled_by(count, at => hourly.play(orchard, Season.draw(orchard, seed, at), crew))
  (guarantee, wage) = (orchard.terms.guaranteed_hours, orchard.terms.hourly_wage)
  for offer in offers_of(crew) {
    seasons = outcomes.map(outcome => {
      weeks = outcome.weeks[offer.first..offer.last + 1]
      weeks.sum(week => if week.pickers == 0 { guarantee } else { week.paid_hours })
    })

    sure = seasons.filter(hours => 10 * seasons.count(it => it >= hours) >= 9 * count).max() else 0
    expect Pay(orchard, sums, offer) == Pay {
      offer,
      guaranteed: (wage * guarantee * offer.weeks()).to_int(:down),
      sure: (wage * sure).to_int(:down),
      average: (wage * seasons.sum()).to_int(:down) / count,
      sure_hours: Tenths.from_ratio(sure, offer.weeks(), :down) else panic("an offer has weeks"),
    }
  }
}
