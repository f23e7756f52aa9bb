// Boils a plan's many seasons down to averages, and to what holds in nine seasons out of ten.
import ./crop { Tally }
import ./orchard { Bins, Money, Orchard, Plan, Tenths }
import ./outcome { Bill, Outcome, Week }

// The figures are averages, unless their names say otherwise.
pub data Summary {
  plan: Plan,
  lost_fruit: Money,
  wages: Money,
  hiring: Money,
  bad_year_cost: Money,
  reliable_hours: Tenths?,  // a picker's weekly paid hours, or none if nobody is hired
  blocks: List<BlockSummary>,
  weeks: List<WeekSummary>,
}

pub data BlockSummary { picked: Tenths, spoiled: Tenths, on_tree: Tenths }

// The hours are over the seasons in which the week has any pickers.
pub data WeekSummary {
  pickers: Tenths,
  hires: Tenths,
  bins_picked: Tenths,
  worked_hours: Tenths?,
  reliable_hours: Int?,
}

pub fn Summary.cost(self) -> Money { @lost_fruit + @wages + @hiring }

pub fn Summary.lost_bins(self) -> Tenths { @blocks.sum(block => block.spoiled + block.on_tree) }

pub fn Summary.new(orchard: Orchard, plan: Plan, outcomes: [Outcome]) -> Summary {
  require outcomes.size > 0

  bills = outcomes.map(it => it.bill(orchard))
  var sum = Bill {}
  for bill in bills { sum.add(bill) }

  costs = bills.map(bill => Money.units(Int(bill.total())))
  Summary {
    plan,
    lost_fruit: mean_money(sum.lost_fruit, outcomes.size),
    wages: mean_money(sum.wages, outcomes.size),
    hiring: mean_money(sum.hiring, outcomes.size),
    bad_year_cost: past_worst_tenth(costs.sorted().reversed()) else panic("there's a season"),
    reliable_hours: past_worst_tenth(outcomes.filter_map(it => weekly_paid_hours(it)).sorted()),
    blocks: List.filled_by(orchard.blocks.size, at => {
      summarize_block(orchard.blocks[at].bins, outcomes.map(it => it.blocks[at]))
    }),
    weeks: List.filled_by(orchard.weeks(), at => summarize_week(outcomes.map(it => it.weeks[at]))),
  }
}

// Given values with the worst first, returns the best one that nine in ten of them match or beat.
fn past_worst_tenth<T: Copy>(values: [T]) -> T? { values.get(values.size / 10) }

fn mean_money(cents: i128, count: Size) -> Money { Money.units(Int((cents + count / 2) / count)) }

fn mean(weeks: [Week], figure: fn(Week) -> Int) -> Tenths {
  require weeks.size > 0

  Tenths.units(10 * weeks.sum(figure)).div(weeks.size, :half_up)
}

// It's rounded down, so that it never promises more than was paid.
fn weekly_paid_hours(outcome: Outcome) -> Tenths? {
  paid_hours = outcome.weeks.sum(week => week.pickers * week.paid_hours)
  Tenths.from_ratio(paid_hours, outcome.weeks.sum(week => week.pickers), :down)
}

fn summarize_block(bins: Bins, tallies: [Tally]) -> BlockSummary {
  // Rounding neither loses a bin nor makes one up.
  claim result.picked.units + result.spoiled.units + result.on_tree.units == 10 * bins

  totals = [
    tallies.sum(tally => tally.picked),
    tallies.sum(tally => tally.spoiled),
    tallies.sum(tally => tally.on_tree),
  ]

  shares = Tenths.units(10 * bins).split_by_weights(totals) else panic("every bin is somewhere")
  BlockSummary { picked: shares[0], spoiled: shares[1], on_tree: shares[2] }
}

fn summarize_week(weeks: [Week]) -> WeekSummary {
  staffed = weeks.filter(week => week.pickers > 0)
  WeekSummary {
    pickers: mean(weeks, week => week.pickers),
    hires: mean(weeks, week => week.hires),
    bins_picked: mean(weeks, week => week.bins_picked),
    worked_hours: if staffed.is_empty() { none } else { mean(staffed, week => week.worked_hours) },
    reliable_hours: past_worst_tenth(staffed.map(week => Int(week.paid_hours)).sorted()),
  }
}
