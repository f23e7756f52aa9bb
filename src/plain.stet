// The plain run: one season, a day at a time and a block at a time. It defines what the lanes have
// to match, and replays every season that's reported.
import masks
import ./crop { Crop, Workday, pick_for_day }
import ./orchard { Headcount, Orchard, Pickers }
import ./outcome { Outcome, Week }
import ./season { Season, job_ticket, quit_roll, quit_threshold }

// A job is empty until its start week, when a new picker takes it.
type Staff {
  start_weeks: List<u8> = [],  // by job
  intakes: List<Intake>,       // by start week
}

// Pickers who start in the same week learn together.
type Intake { pickers: i32 = 0, pace: i32 }

// The crops outside these positions have closed, or can't be ripe yet.
type InSeason { start: Size = 0, end: Size = 0, longest_window: Int }

// Plays a season with `crew[week]` jobs in each week.
pub fn play(orchard: Orchard, season: Season, crew: [Headcount]) -> Outcome {
  // Every bin of every block is counted once.
  claim result.blocks.size == orchard.blocks.size
  claim every at, tally in result.blocks {
    tally.picked + tally.spoiled + tally.on_tree == orchard.blocks[at].bins
  }

  // Every week pays its guarantee, and no work goes unpaid.
  claim result.weeks.size == crew.size
  claim every week in result.weeks {
    week.paid_hours >= orchard.terms.guaranteed_hours and week.paid_hours >= week.worked_hours
  }

  order = season.by_urgency
  var crops = order.map(at => Crop(orchard.blocks[at].bins, season.windows[at]))
  var in_season = InSeason(season), staff = Staff(orchard.pickers, crew.size), weeks = List<Week>()
  for week, headcount in crew {
    staff.resize(week, headcount)
    weeks.push(
      play_week(orchard, season, week, edit staff.intakes[..week + 1], edit in_season, edit crops)
    )
    staff.replace_leavers(orchard.pickers, season, week)
  }

  var ranks = List.filled(order.size, 0)
  for rank, at in order { ranks[at] = rank }
  blocks = List.filled_by(orchard.blocks.size, at => {
    if order[ranks[at]] != at { panic("every block has a place in the order") }
    crops[ranks[at]].tally
  })

  Outcome { blocks, weeks }
}

fn play_week(
  orchard: Orchard,
  season: Season,
  week: Size,
  edit intakes: [Intake],
  edit in_season: InSeason,
  edit crops: [Crop],
) -> Week {
  claim every at in 0..crops.size { crops[at].bins == (old crops)[at].bins }
  claim result.paid_hours == max(result.worked_hours, orchard.terms.guaranteed_hours)

  terms = orchard.terms
  (gain, full_pace) = (i32(orchard.pickers.daily_gain()), i32(orchard.pickers.full_pace()))
  in_season.open_until(crops, 7 * week + 6)
  first = in_season.start
  picked_before = crops[first..in_season.end].sum(it => it.tally.picked)
  var worked_hours: Size = 0, part_bin: Size = 0
  for weekday in 0..7 {
    day = 7 * week + weekday
    if weekday < terms.days_per_week {
      pace = intakes.sum(it => Int(it.pickers) * it.pace)
      today = Workday { day, is_rainy: season.is_rainy[day], hours: terms.hours_per_day, pace }
      hours = pick_for_day(edit crops[in_season.start..in_season.end], edit part_bin, today)
      worked_hours += hours
      if hours > 0 {
        for edit it in intakes { it.pace = min(it.pace + gain, full_pace) }
      }
    }

    in_season.skip_finished(crops, day)
  }

  // Nothing is picked after its last day, so the week's spoiling can wait until now.
  for edit it in crops[first..in_season.end] { it.end_day(7 * week + 6) }

  Week {
    pickers: intakes.sum(it => Int(it.pickers)),
    hires: intakes[week].pickers,
    bins_picked: crops[first..in_season.end].sum(it => it.tally.picked) - picked_before,
    worked_hours,
    paid_hours: max(worked_hours, terms.guaranteed_hours),
  }
}

fn InSeason.new(season: Season) -> InSeason {
  var longest_window = 0
  for window in season.windows {
    longest_window = max(longest_window, window.last - window.first)
  }

  InSeason { longest_window }
}

fn InSeason.open_until(edit self, crops: [Crop], day: Int) {
  while @end < crops.size and crops[@end].window.last - @longest_window <= day { @end += 1 }
}

fn InSeason.skip_finished(edit self, crops: [Crop], day: Int) {
  while @start < @end and (crops[@start].tally.on_tree == 0 or crops[@start].window.last <= day) {
    @start += 1
  }
}

fn Staff.new(pickers: Pickers, weeks: Size) -> Staff {
  beginners = Intake { pace: i32(pickers.starting_pace()) }
  Staff { intakes: List.filled(weeks + 1 + pickers.weeks_to_replace, beginners) }
}

// Ends the newest jobs, or opens more.
fn Staff.resize(edit self, week: Size, headcount: Headcount) {
  kept = min(headcount, @start_weeks.size)
  for start_week in @start_weeks[kept..] { @intakes[start_week].pickers -= 1 }
  @start_weeks.truncate(kept)
  @start_weeks.grow_to(headcount, u8(week))
  @intakes[week].pickers += i32(headcount - kept)
}

// Few pickers leave, so it looks for them among 64 jobs at a time.
simd fn Staff.replace_leavers(edit self, pickers: Pickers, season: Season, week: Size) {
  threshold = quit_threshold(pickers.weekly_quit_percent)
  refill_week = u8(week + 1 + pickers.weeks_to_replace)
  key = season.turnover_key
  for first in 0..@start_weeks.size by 64 {
    var leavers: u64 = 0
    for offset in 0..64 by 16 {
      var rolls = [job_ticket(week, first + offset); 16]
      for k in 0..16 { rolls[k] = quit_roll(key, rolls[k] +% u32(k)) }
      leavers |= u64(masks.bitmask_x16(k => rolls[k] < threshold)) << offset
    }

    while leavers != 0 {
      job = first + masks.first_set_bit(leavers)
      leavers = masks.clear_first_set_bit(leavers)
      if job >= @start_weeks.size or @start_weeks[job] > week { continue }
      @intakes[@start_weeks[job]].pickers -= 1
      @intakes[refill_week].pickers += 1
      @start_weeks[job] = refill_week
    }
  }
}
