// What holds between the steps of the plain run.
part of plain

spec fn picked(crops: [Crop]) -> [Int] { crops.map(it => Int(it.tally.picked)) }

// The crops are the orchard's blocks in this season, with the most urgent first.
spec fn are_in_order(orchard: Orchard, season: Season, crops: [Crop]) -> Bool {
  crops.size == orchard.blocks.size
    and crops.size == season.by_urgency.size
    and crops.size == season.windows.size
    and every rank, at in season.by_urgency {
      at < crops.size
        and crops[rank].bins == orchard.blocks[at].bins
        and crops[rank].window == season.windows[at]
    }
}

spec fn headcount_of(intakes: [Intake]) -> Int { intakes.sum(it => Int(it.pickers)) }

// Each job has one picker, who has started or will.
spec fn Staff.counts_each_job(self) -> Bool { headcount_of(@intakes) == @start_weeks.size }

spec fn have_pace(orchard: Orchard, intakes: [Intake]) -> Bool {
  every it in intakes {
    orchard.pickers.starting_bins_per_hour.units
      <= it.pace
      <= orchard.pickers.full_bins_per_hour.units
  }
}

// Every picker has got faster, or is at full speed.
spec fn have_learned(orchard: Orchard, before: [Intake], after: [Intake]) -> Bool {
  after.size == before.size and every at, it in after {
    it.pace > before[at].pace or it.pace == orchard.pickers.full_bins_per_hour.units
  }
}

spec fn InSeason.suits(self, crops: [Crop]) -> Bool {
  @start <= @end <= crops.size
    and @longest_window >= 0
    and (every it in crops { it.window.last - it.window.first <= @longest_window })
    and every later in 0..crops.size {
      every at in 0..later { crops[at].window.last <= crops[later].window.last }
    }
}

// No crop that's left out has ripe fruit on any of these days.
spec fn InSeason.covers(self, crops: [Crop], first_day: Int, last_day: Int) -> Bool {
  @start <= @end <= crops.size
    and (every at in 0..@start {
      crops[at].tally.on_tree == 0 or crops[at].window.last < first_day
    })
    and every at in @end..crops.size {
      crops[at].window.first > last_day and crops[at].window.last > last_day
    }
}

// All that's due has spoiled, and nothing else has.
spec fn InSeason.is_between_weeks(self, crops: [Crop], week: Int) -> Bool {
  every at, it in crops {
    (it.tally.spoiled == 0 or it.window.last < 7 * week)
      and (it.tally.on_tree == 0 or (at >= @start and (week == 0 or it.window.last >= 7 * week)))
  }
}

proof fn picked_within(before: [Crop], after: [Crop], start: Int, end: Int) {
  require 0 <= start <= end <= before.size, after.size == before.size
  require every at in 0..before.size { start <= at < end or after[at] == before[at] }
  claim picked(after).sum() - picked(before).sum()
    == bins_picked(after[start..end]) - bins_picked(before[start..end])

  prove after[..start] == before[..start] and after[end..] == before[end..]
  prove after == after[..start] + after[start..end] + after[end..]
  prove before == before[..start] + before[start..end] + before[end..]
}

proof fn pace_of_crew(intakes: [Intake], least: Int, most: Int) {
  require every it in intakes { least <= it.pace <= most }
  claim intakes.sum(it => Int(it.pickers) * it.pace) >= headcount_of(intakes) * least
  claim intakes.sum(it => Int(it.pickers) * it.pace) <= headcount_of(intakes) * most

  if intakes.size > 0 { pace_of_crew(intakes[..intakes.size - 1], least, most) }
}
