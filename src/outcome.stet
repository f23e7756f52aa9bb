// How one season ended under one plan. The plain run and the lanes both give one of these.
import ./crop { Tally }

pub data Outcome {
  blocks: List<Tally>,  // in the orchard's order
  weeks: List<Week>,
}

// The crew works together, so the hours are each picker's.
pub data Week {
  pickers: Size,
  hires: Size,
  bins_picked: Size,
  worked_hours: Size,
  paid_hours: Size,
}
