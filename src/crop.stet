// The fruit in a plain run: what a day's picking and a night's spoiling do to each block.
import ./orchard { Bins, full_bin }
import ./season { Window }

// Where a block's bins are.
pub data Tally { picked: Size = 0, spoiled: Size = 0, on_tree: Size = 0 }

// One block's crop in one season.
pub type Crop { pub readonly bins: Bins, pub readonly window: Window, pub readonly tally: Tally }
  // Every bin is counted once.
  claim @tally.picked + @tally.spoiled + @tally.on_tree == @bins

pub fn Crop.new(bins: Bins, window: Window) -> Crop {
  Crop { bins, window, tally: Tally { on_tree: bins } }
}

fn Crop.has_ripe_fruit(self, day: Int) -> Bool {
  @window.first <= day <= @window.last and @tally.on_tree > 0
}

// Spoils what's left on the tree, if the window has closed by the end of this day.
pub fn Crop.end_day(edit self, day: Int) {
  claim @bins == old @bins and @window == old @window and @tally.picked == old @tally.picked
  claim if day < @window.last { @tally == old @tally } else { @tally.on_tree == 0 }

  if day >= @window.last {
    @tally = Tally { picked: @tally.picked, spoiled: @tally.spoiled + @tally.on_tree }
  }
}

pub spec fn is_waiting(crop: Crop, day: Int) -> Bool {
  crop.window.first <= day and day <= crop.window.last and crop.tally.on_tree != 0
}

pub spec fn bins_picked(crops: [Crop]) -> Int { crops.sum(crop => crop.tally.picked) }

// A block is touched only when no block before it has ripe fruit left.
spec fn picks_in_order(before: [Crop], after: [Crop], day: Int) -> Bool {
  after.size == before.size and every at in 0..after.size {
    every earlier in 0..at {
      if is_waiting(after[earlier], day) { after[at] == before[at] }
    }
  }
}

// All that picking on this day may do to a block: take bins off the tree while they're ripe.
pub spec fn only_picks_ripe(before: Crop, after: Crop, day: Int) -> Bool {
  after.bins == before.bins
    and after.window == before.window
    and after.tally.spoiled == before.tally.spoiled
    and after.tally.picked >= before.tally.picked
    and (before.window.first <= day <= before.window.last or after.tally == before.tally)
}

// Picks up to `bins` ripe bins, and returns how many. The most urgent crop is the first.
fn pick(edit crops: [Crop], day: Int, bins: Size) -> Size {
  claim result == bins_picked(crops) - bins_picked(old crops)
  claim every at in 0..crops.size { only_picks_ripe((old crops)[at], crops[at], day) }
  claim picks_in_order(old crops, crops, day)

  // It picks all that it's asked to, unless the ripe fruit runs out.
  claim result <= bins
  claim result == bins or every crop in crops { not is_waiting(crop, day) }

  var wanted = bins
  for done, edit crop in crops {
    invariant every at in 0..done { wanted == 0 or not is_waiting(crops[at], day) }

    if not crop.has_ripe_fruit(day) { continue }
    taken = min(wanted, crop.tally.on_tree)
    crop.tally = Tally {
      ..crop.tally,
      picked: crop.tally.picked + taken,
      on_tree: crop.tally.on_tree - taken,
    }

    wanted -= taken
    if wanted == 0 { break }
  }

  bins - wanted
}

// What the crew has to work with on one day.
pub data Workday { day: Int, is_rainy: Bool, hours: Size, pace: Size }

// Picks until the day or the ripe fruit runs out, and returns how many hours were begun.
// `part_bin` is the work on a bin that isn't full yet, which is kept for the next day.
pub fn pick_for_day(edit crops: [Crop], edit part_bin: Size, today: Workday) -> Size {
  proved require part_bin < full_bin
  claim part_bin < full_bin

  // Nothing is picked during rain, or before it's ripe.
  claim if today.is_rainy { crops == old crops and result == 0 }
  claim every at in 0..crops.size { only_picks_ripe((old crops)[at], crops[at], today.day) }
  claim picks_in_order(old crops, crops, today.day)

  // No bin is picked without the hours that it takes.
  claim result <= today.hours
  claim (bins_picked(crops) - bins_picked(old crops)) * full_bin + part_bin
    <= old part_bin + today.pace * result

  // On a dry day, ripe fruit is only left once the crew has picked all that it can.
  claim if not today.is_rainy and crops.any(crop => is_waiting(crop, today.day)) {
    bins_picked(crops) - bins_picked(old crops)
        == (old part_bin + today.pace * today.hours) / full_bin
      and result == today.hours
  }

  // Ripe fruit on a dry day is always some work.
  claim if not today.is_rainy and (old crops).any(crop => is_waiting(crop, today.day)) {
    result >= min(1, today.hours)
  }

  if today.is_rainy { return 0 }

  work = part_bin + today.pace * today.hours
  picked = pick(edit crops, today.day, work / full_bin)
  if picked == work / full_bin and crops.any(crop => crop.has_ripe_fruit(today.day)) {
    part_bin = work % full_bin
    return today.hours
  }

  needed = max(picked * full_bin - part_bin, 0)
  part_bin = 0  // With the fruit gone, the rest of the last hour filled nothing.
  if needed == 0 { 0 } else { needed.ceil_div(today.pace) }  // Beginners' pace may be 0.
}
