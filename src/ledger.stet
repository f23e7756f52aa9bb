// Adds up a plan's seasons as they're played, and keeps just what its summary needs.
import ./crop { Tally }
import ./orchard { Orchard, Tenths }
import ./outcome { Bill, Outcome, counts_every_bin, guaranteed_wage, paid_hours_cover }

pub data Ledger {
  bill: Bill = Bill {},
  costs: List<Int> = [],         // each season's, in cents
  weekly_hours: List<u32> = [],  // in tenths, for each season in which anybody is hired
  blocks: List<Tally>,
  weeks: List<WeekLedger>,
}

pub data WeekLedger {
  staffed_seasons: Size = 0,  // those in which the week has any pickers
  pickers: Size = 0,
  hires: Size = 0,
  bins_picked: Size = 0,
  worked_hours: Size = 0,
  paid_hours: List<u8> = [],  // by season, with the guarantee for one that isn't staffed
}

// No bin has been dropped or doubled, and neither the wages nor any hours are under the guarantee.
pub spec fn Ledger.keeps_the_rules(self, orchard: Orchard) -> Bool {
  guarantee = orchard.terms.guaranteed_hours
  counts_every_bin(orchard, @blocks, @costs.size)
    and @weeks.size == orchard.weather.rain_percent_by_week.size
    and @bill.lost_fruit >= 0
    and @bill.hiring >= 0
    and @bill.wages >= @weeks.sum(week => week.pickers) * guaranteed_wage(orchard)
    and (every tenths in @weekly_hours { tenths >= 10 * guarantee })
    and every week in @weeks {
      week.paid_hours.size == @costs.size and every hours in week.paid_hours { hours >= guarantee }
    }
}

spec fn is_bill_of_both(bill: Bill, one: Bill, other: Bill) -> Bool {
  bill.lost_fruit == one.lost_fruit + other.lost_fruit
    and bill.wages == one.wages + other.wages
    and bill.hiring == one.hiring + other.hiring
}

spec fn is_sum(sums: [Tally], these: [Tally], those: [Tally]) -> Bool {
  sums.size == these.size and sums.size == those.size and every at, sum in sums {
    sum.picked == these[at].picked + those[at].picked
      and sum.spoiled == these[at].spoiled + those[at].spoiled
      and sum.on_tree == these[at].on_tree + those[at].on_tree
  }
}

pub fn Ledger.new(orchard: Orchard) -> Ledger {
  claim result.keeps_the_rules(orchard) and result.season_count() == 0

  Ledger {
    blocks: List.filled(orchard.blocks.size, Tally {}),
    weeks: List.filled(orchard.weeks(), WeekLedger {}),
  }
}

pub fn Ledger.season_count(self) -> Size { @costs.size }

pub fn Ledger.add(edit self, orchard: Orchard, outcome: Outcome) {
  proved require @keeps_the_rules(orchard) and counts_every_bin(orchard, outcome.blocks, 1)
  proved require outcome.weeks.size == @weeks.size and outcome.pays_fairly(orchard)
  claim @keeps_the_rules(orchard) and @season_count() == (old self).season_count() + 1
  claim is_sum(@blocks, old @blocks, outcome.blocks)
  claim every at, week in @weeks {
    week.pickers == (old @weeks)[at].pickers + outcome.weeks[at].pickers
  }

  claim is_bill_of_both(@bill, old @bill, outcome.bill(orchard))

  bill = outcome.bill(orchard)
  @bill.add(bill)
  @costs.push(Int(bill.total()))
  if weekly_paid_hours(outcome) is some(hours) {
    proof paid_hours_cover(outcome.weeks, orchard.terms.guaranteed_hours)
    prove hours.units >= 10 * orchard.terms.guaranteed_hours
    @weekly_hours.push(u32(hours.units))
  }

  @add_tallies(outcome.blocks)
  for at, week in outcome.weeks {
    invariant @weeks.sum(it => it.pickers)
      == (old @weeks).sum(it => it.pickers) + outcome.weeks[..at].sum(it => it.pickers)
    invariant every it in @weeks {
      every hours in it.paid_hours { hours >= orchard.terms.guaranteed_hours }
    }

    edit sum = @weeks[at]
    sum.pickers += week.pickers
    sum.hires += week.hires
    sum.bins_picked += week.bins_picked
    if week.pickers == 0 {
      sum.paid_hours.push(u8(orchard.terms.guaranteed_hours))
      continue
    }

    sum.staffed_seasons += 1
    sum.worked_hours += week.worked_hours
    sum.paid_hours.push(u8(week.paid_hours))
  }
}

pub fn Ledger.merge(edit self, orchard: Orchard, other: Ledger) {
  proved require @keeps_the_rules(orchard) and other.keeps_the_rules(orchard)
  claim @keeps_the_rules(orchard)
  claim @season_count() == (old self).season_count() + other.season_count()
  claim is_sum(@blocks, old @blocks, other.blocks)
  claim every at, week in @weeks {
    week.pickers == (old @weeks)[at].pickers + other.weeks[at].pickers
  }

  claim is_bill_of_both(@bill, old @bill, other.bill)

  @bill.add(other.bill)
  @costs.extend(other.costs)
  @weekly_hours.extend(other.weekly_hours)
  @add_tallies(other.blocks)
  for at, week in other.weeks {
    invariant @weeks.sum(it => it.pickers)
      == (old @weeks).sum(it => it.pickers) + other.weeks[..at].sum(it => it.pickers)

    edit sum = @weeks[at]
    sum.pickers += week.pickers
    sum.hires += week.hires
    sum.bins_picked += week.bins_picked
    sum.staffed_seasons += week.staffed_seasons
    sum.worked_hours += week.worked_hours
    sum.paid_hours.extend(week.paid_hours)
  }
}

fn Ledger.add_tallies(edit self, tallies: [Tally]) {
  proved require tallies.size == @blocks.size
  claim is_sum(@blocks, old @blocks, tallies)

  for at, tally in tallies {
    edit sum = @blocks[at]
    sum.picked += tally.picked
    sum.spoiled += tally.spoiled
    sum.on_tree += tally.on_tree
  }
}

// It's rounded down, so that it never promises more than was paid.
pub fn weekly_paid_hours(outcome: Outcome) -> Tenths? {
  spec paid = outcome.weeks.sum(week => week.pickers * week.paid_hours)
  spec pickers = outcome.weeks.sum(week => week.pickers)
  claim if result is some(hours) {
    hours.units * pickers <= 10 * paid < (hours.units + 1) * pickers
  }

  paid_hours = outcome.weeks.sum(week => week.pickers * week.paid_hours)
  Tenths.from_ratio(paid_hours, outcome.weeks.sum(week => week.pickers), :down)
}
