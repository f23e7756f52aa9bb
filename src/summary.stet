// Boils a plan's many seasons down to averages, and to what holds in nine seasons out of ten.
part proofs/summary

import sorted/numbers
import ./crop { Tally }
import ./ledger { Ledger, WeekLedger }
import ./orchard { Bins, Money, Orchard, Plan, Tenths }
import ./outcome { guaranteed_wage }

// The figures are averages, unless their names say otherwise.
pub data Summary {
  plan: Plan,
  lost_bins: Tenths,
  lost_fruit: Money,
  wages: Money,
  hiring: Money,
  bad_year_cost: Money,
  sure_hours: Tenths?,  // a picker's weekly paid hours, or none if nobody is hired
  blocks: List<BlockSummary>,
  weeks: List<WeekSummary>,
}

pub data BlockSummary { picked: Tenths, spoiled: Tenths, on_tree: Tenths }

// The hours are over the seasons in which the week has any pickers.
pub data WeekSummary {
  pickers: Tenths,
  hires: Tenths,
  bins_picked: Tenths,
  worked_hours: Tenths?,
  sure_hours: Int?,
}

pub fn Summary.cost(self) -> Money { @lost_fruit + @wages + @hiring }

// Each block's picked, spoiled and unpicked bins add up to its crop.
pub spec fn Summary.counts_every_bin(self, orchard: Orchard) -> Bool {
  @blocks.size == orchard.blocks.size and every at, it in @blocks {
    it.picked.units + it.spoiled.units + it.on_tree.units == 10 * orchard.blocks[at].bins
  }
}

// No hours to count on are under the guarantee, and the wages cover it for the jobs that are shown
// as filled. Rounding can take a cent off the wages, and add a twentieth of a picker to each week.
pub spec fn Summary.pays_the_guarantee(self, orchard: Orchard) -> Bool {
  guarantee = orchard.terms.guaranteed_hours
  twentieths = @weeks.sum(week => 2 * week.pickers.units - 1)
  20 * (@wages.units + 1) >= twentieths * guaranteed_wage(orchard)
    and (if @sure_hours is some(hours) { hours.units >= 10 * guarantee })
    and every week in @weeks {
      if week.sure_hours is some(hours) { hours >= guarantee }
    }
}

// The amount is the seasons' true average, to the nearest cent.
spec fn is_mean(amount: Money, cents: Int, season_count: Int) -> Bool {
  2 * (amount.units * season_count - cents).abs() <= season_count
}

// Each figure is less than a tenth of a bin from the seasons' true average.
spec fn is_average(block: BlockSummary, sum: Tally, season_count: Int) -> Bool {
  (block.picked.units * season_count - 10 * sum.picked).abs() < season_count
    and (block.spoiled.units * season_count - 10 * sum.spoiled).abs() < season_count
    and (block.on_tree.units * season_count - 10 * sum.on_tree).abs() < season_count
}

// The figure is the seasons' true average, to the nearest tenth.
spec fn is_nearest_tenth(figure: Tenths, total: Int, season_count: Int) -> Bool {
  2 * (figure.units * season_count - 10 * total).abs() <= season_count
}

spec fn shows_pickers(week: WeekSummary, sum: WeekLedger, season_count: Int) -> Bool {
  is_nearest_tenth(week.pickers, sum.pickers, season_count)
}

pub fn Summary.new(orchard: Orchard, plan: Plan, ledger: Ledger) -> Summary {
  require ledger.season_count() > 0
  proved require ledger.keeps_the_rules(orchard)
  claim result.plan == plan and result.counts_every_bin(orchard)
  claim result.pays_the_guarantee(orchard)
  claim is_mean(result.lost_fruit, ledger.bill.lost_fruit, ledger.season_count())
  claim is_mean(result.hiring, ledger.bill.hiring, ledger.season_count())
  claim is_mean(result.wages, ledger.bill.wages, ledger.season_count())
  claim is_nearest_tenth(
    result.lost_bins,
    ledger.blocks.sum(tally => tally.spoiled + tally.on_tree),
    ledger.season_count(),
  )

  claim every at, block in result.blocks {
    is_average(block, ledger.blocks[at], ledger.season_count())
  }

  claim result.weeks.size == ledger.weeks.size and every at, week in result.weeks {
    shows_pickers(week, ledger.weeks[at], ledger.season_count())
  }

  count = ledger.season_count()
  var costs = copy ledger.costs
  numbers.sort_ints(edit costs)
  costs.reverse()
  weeks = ledger.weeks.map(week => summarize_week(week, count))
  wages = mean_money(ledger.bill.wages, count)
  proof rounded_pickers(weeks, ledger.weeks, count)
  proof wages_cover(
    wages.units,
    ledger.bill.wages,
    count,
    weeks.sum(week => 2 * week.pickers.units - 1),
    ledger.weeks.sum(week => week.pickers),
    guaranteed_wage(orchard),
  )
  Summary {
    plan,
    lost_bins: mean(ledger.blocks.sum(tally => tally.spoiled + tally.on_tree), count),
    lost_fruit: mean_money(ledger.bill.lost_fruit, count),
    wages,
    hiring: mean_money(ledger.bill.hiring, count),
    bad_year_cost: Money.units(past_worst_tenth(costs) else panic("there's a season")),
    sure_hours: sure_hours_of(ledger.weekly_hours).map(tenths => Tenths.units(tenths)),
    blocks: List.filled_by(orchard.blocks.size, at => {
      summarize_block(orchard.blocks[at].bins, ledger.blocks[at], count)
    }),
    weeks,
  }
}

pub fn sure_hours_of(take hours: List<u32>) -> Int? {
  claim if result is some(found) {
    any it in old hours { it == found }
  }

  claim if result is some(found) { 10 * (old hours).count(it => it < found) <= (old hours).size }

  numbers.sort_u32s(edit hours)
  past_worst_tenth(hours).map(it => Int(it))
}

// Given values with the worst first, returns the best one that nine in ten of them match or beat.
fn past_worst_tenth<T: Copy>(values: [T]) -> T? { values.get(values.size / 10) }

fn mean_money(cents: i128, count: Size) -> Money {
  claim if cents >= 0 { is_mean(result, cents, count) }

  Money.units(Int((cents + count / 2) / count))
}

fn mean(total: Size, count: Size) -> Tenths {
  require count > 0

  Tenths.units(10 * total).div(count, :half_up)
}

fn summarize_block(bins: Bins, sum: Tally, season_count: Size) -> BlockSummary {
  // The split below would stretch any other total to the crop, and hide a bin that was miscounted.
  proved require sum.picked + sum.spoiled + sum.on_tree == bins * season_count
  claim is_average(result, sum, season_count)

  // Rounding neither loses a bin nor makes one up.
  claim result.picked.units + result.spoiled.units + result.on_tree.units == 10 * bins

  totals = [Int(sum.picked), Int(sum.spoiled), Int(sum.on_tree)]
  shares = Tenths.units(10 * bins).split_by_weights(totals) else panic("every bin is somewhere")
  prove totals.sum() == bins * season_count and shares.size == 3
  prove every at in 0..3 {
    (shares[at].units * season_count - 10 * totals[at]).abs() < season_count
  }

  BlockSummary { picked: shares[0], spoiled: shares[1], on_tree: shares[2] }
}

fn summarize_week(week: WeekLedger, season_count: Size) -> WeekSummary {
  claim shows_pickers(result, week, season_count)
  claim if result.sure_hours is some(hours) {
    any it in week.paid_hours { it == hours }
  }

  // The seasons that aren't staffed have the guarantee, so they sort first, and are left out.
  staffed = week.staffed_seasons
  var hours = week.paid_hours.map(it => u32(it))
  numbers.sort_u32s(edit hours)
  WeekSummary {
    pickers: mean(week.pickers, season_count),
    hires: mean(week.hires, season_count),
    bins_picked: mean(week.bins_picked, season_count),
    worked_hours: if staffed == 0 { none } else { mean(week.worked_hours, staffed) },
    sure_hours: past_worst_tenth(hours.last_items(staffed)).map(it => Int(it)),
  }
}
