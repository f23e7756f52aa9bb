// How one season ended under one plan. The plain run and the lanes both give one of these.
import ./crop { Tally }
import ./orchard { Orchard }

pub data Outcome {
  blocks: List<Tally>,  // in the orchard's order
  weeks: List<Week>,
}

// The crew works together, so the hours are each picker's.
pub data Week {
  pickers: Size,
  hires: Size,
  bins_picked: Size,
  worked_hours: Size,
  paid_hours: Size,
}

// Each block's bins add up to its crop, once for each season.
pub spec fn counts_every_bin(orchard: Orchard, blocks: [Tally], season_count: Int) -> Bool {
  blocks.size == orchard.blocks.size and every at, tally in blocks {
    tally.picked + tally.spoiled + tally.on_tree == orchard.blocks[at].bins * season_count
  }
}

// Every week pays its guarantee, and no work goes unpaid.
pub spec fn Outcome.pays_fairly(self, orchard: Orchard) -> Bool {
  every week in @weeks {
    week.paid_hours == max(week.worked_hours, orchard.terms.guaranteed_hours)
  }
}

// What it costs to pay the guarantee to one picker for one week, in cents.
pub spec fn guaranteed_wage(orchard: Orchard) -> Int {
  orchard.terms.guaranteed_hours * orchard.terms.hourly_wage.units
}

// What one or more seasons cost in all, in cents.
pub data Bill { lost_fruit: i128 = 0, wages: i128 = 0, hiring: i128 = 0 }

pub fn Bill.total(self) -> i128 { @lost_fruit + @wages + @hiring }

pub fn Bill.add(edit self, other: Bill) {
  @lost_fruit += other.lost_fruit
  @wages += other.wages
  @hiring += other.hiring
}

// Fruit that's still on the tree is lost too, since the crew has gone home.
pub fn Outcome.bill(self, orchard: Orchard) -> Bill {
  proved require @pays_fairly(orchard) and counts_every_bin(orchard, @blocks, 1)
  claim result.wages
    == @weeks.sum(week => week.pickers * week.paid_hours) * orchard.terms.hourly_wage.units
  claim result.lost_fruit >= 0 and result.hiring >= 0

  // The wages cover each picker's guarantee, and each hour that they worked.
  claim result.wages >= @weeks.sum(week => week.pickers) * guaranteed_wage(orchard)
  claim result.wages
    >= @weeks.sum(week => week.pickers * week.worked_hours) * orchard.terms.hourly_wage.units

  // Every bin that isn't picked is charged for, once.
  claim result.lost_fruit == range_list(0, @blocks.size).sum(at => {
    (orchard.blocks[at].bins - @blocks[at].picked) * orchard.blocks[at].bin_value.units
  })

  proof paid_hours_cover(@weeks, orchard.terms.guaranteed_hours)
  var lost_fruit = 0
  for at, tally in @blocks {
    lost_fruit += (tally.spoiled + tally.on_tree) * orchard.blocks[at].bin_value.units
  }

  Bill {
    lost_fruit,
    wages: @weeks.sum(week => week.pickers * week.paid_hours) * orchard.terms.hourly_wage.units,
    hiring: @weeks.sum(week => week.hires) * orchard.terms.cost_per_hire.units,
  }
}

pub proof fn paid_hours_cover(weeks: [Week], guaranteed_hours: Int) {
  require every week in weeks { week.paid_hours == max(week.worked_hours, guaranteed_hours) }
  claim weeks.sum(week => week.pickers * week.paid_hours)
    >= weeks.sum(week => week.pickers) * guaranteed_hours
  claim weeks.sum(week => week.pickers * week.paid_hours)
    >= weeks.sum(week => week.pickers * week.worked_hours)

  if weeks.size > 0 { paid_hours_cover(weeks[..weeks.size - 1], guaranteed_hours) }
}
