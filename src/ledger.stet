// Adds up a plan's seasons as they're played, and keeps just what its summary needs.
import ./crop { Tally }
import ./orchard { Orchard, Tenths }
import ./outcome { Bill, Outcome }

pub data Ledger {
  bill: Bill = Bill {},
  costs: List<Int> = [],         // each season's, in cents
  weekly_hours: List<u32> = [],  // in tenths, for each season in which anybody is hired
  blocks: List<Tally>,
  weeks: List<WeekLedger>,
}

// The hours are over the seasons in which the week has any pickers.
pub data WeekLedger {
  pickers: Size = 0,
  hires: Size = 0,
  bins_picked: Size = 0,
  worked_hours: Size = 0,
  paid_hours: List<u8> = [],
}

pub fn Ledger.new(orchard: Orchard) -> Ledger {
  Ledger {
    blocks: List.filled(orchard.blocks.size, Tally {}),
    weeks: List.filled(orchard.weeks(), WeekLedger {}),
  }
}

pub fn Ledger.season_count(self) -> Size { @costs.size }

pub fn Ledger.add(edit self, orchard: Orchard, outcome: Outcome) {
  bill = outcome.bill(orchard)
  @bill.add(bill)
  @costs.push(Int(bill.total()))
  if weekly_paid_hours(outcome) is some(hours) { @weekly_hours.push(u32(hours.units)) }
  @add_tallies(outcome.blocks)
  for at, week in outcome.weeks {
    edit sum = @weeks[at]
    sum.pickers += week.pickers
    sum.hires += week.hires
    sum.bins_picked += week.bins_picked
    if week.pickers == 0 { continue }
    sum.worked_hours += week.worked_hours
    sum.paid_hours.push(u8(week.paid_hours))
  }
}

pub fn Ledger.merge(edit self, other: Ledger) {
  @bill.add(other.bill)
  @costs.extend(other.costs)
  @weekly_hours.extend(other.weekly_hours)
  @add_tallies(other.blocks)
  for at, week in other.weeks {
    edit sum = @weeks[at]
    sum.pickers += week.pickers
    sum.hires += week.hires
    sum.bins_picked += week.bins_picked
    sum.worked_hours += week.worked_hours
    sum.paid_hours.extend(week.paid_hours)
  }
}

fn Ledger.add_tallies(edit self, tallies: [Tally]) {
  for at, tally in tallies {
    edit sum = @blocks[at]
    sum.picked += tally.picked
    sum.spoiled += tally.spoiled
    sum.on_tree += tally.on_tree
  }
}

// It's rounded down, so that it never promises more than was paid.
pub fn weekly_paid_hours(outcome: Outcome) -> Tenths? {
  paid_hours = outcome.weeks.sum(week => week.pickers * week.paid_hours)
  Tenths.from_ratio(paid_hours, outcome.weeks.sum(week => week.pickers), :down)
}
