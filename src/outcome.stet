// How one season ended under one plan. The plain run and the lanes both give one of these.
import ./crop { Tally }
import ./orchard { Orchard }

pub data Outcome {
  blocks: List<Tally>,  // in the orchard's order
  weeks: List<Week>,
}

// The crew works together, so the hours are each picker's.
pub data Week {
  pickers: Size,
  hires: Size,
  bins_picked: Size,
  worked_hours: Size,
  paid_hours: Size,
}

// Each block's bins add up to its crop, once for each season.
pub spec fn counts_every_bin(orchard: Orchard, blocks: [Tally], season_count: Int) -> Bool {
  blocks.size == orchard.blocks.size and every at, tally in blocks {
    tally.picked + tally.spoiled + tally.on_tree == orchard.blocks[at].bins * season_count
  }
}

// What one or more seasons cost in all, in cents.
pub data Bill { lost_fruit: i128 = 0, wages: i128 = 0, hiring: i128 = 0 }

pub fn Bill.total(self) -> i128 { @lost_fruit + @wages + @hiring }

pub fn Bill.add(edit self, other: Bill) {
  @lost_fruit += other.lost_fruit
  @wages += other.wages
  @hiring += other.hiring
}

// Fruit that's still on the tree is lost too, since the crew has gone home.
pub fn Outcome.bill(self, orchard: Orchard) -> Bill {
  var lost_fruit = 0
  for at, tally in @blocks {
    lost_fruit += (tally.spoiled + tally.on_tree) * orchard.blocks[at].bin_value.units
  }

  Bill {
    lost_fruit,
    wages: @weeks.sum(week => week.pickers * week.paid_hours) * orchard.terms.hourly_wage.units,
    hiring: @weeks.sum(week => week.hires) * orchard.terms.cost_per_hire.units,
  }
}
