// The plain run: one season, a day at a time and a block at a time. It defines what the lanes have
// to match, and replays every season that's reported.
part proofs/plain

import masks
import ./crop { Crop, Tally, Workday, bins_picked, is_waiting, only_picks_ripe, pick_for_day }
import ./diary {
  Diary, dry_workdays, has_dry_workday, has_true_hours, is_dry_workday, is_fair_day, is_fair_season,
  is_fair_week,
}
import ./orchard { Headcount, Orchard, Pickers, full_bin }
import ./outcome { Outcome, Week, counts_every_bin }
import ./season { Season, Window, job_ticket, quit_roll, quit_threshold }

// A job is empty until its start week, when a new picker takes it.
type Staff {
  start_weeks: List<u8> = [],  // by job
  intakes: List<Intake>,       // by start week
}

// Pickers who start in the same week learn together.
type Intake { pickers: u16 = 0, pace: u16 }

// The crops outside these positions have closed, or can't be ripe yet.
type InSeason { start: Size = 0, end: Size = 0, longest_window: Int }

// Plays a season with `crew[week]` jobs in each week.
pub fn play(orchard: Orchard, season: Season, crew: [Headcount]) -> Outcome {
  require crew.size == orchard.weeks()
  proved require season.is_ranked(orchard)

  // Every bin of every block is counted once.
  claim counts_every_bin(orchard, result.blocks, 1)

  // Unpicked fruit has spoiled if its window has closed, and is otherwise still on the tree.
  claim every at, tally in result.blocks {
    if season.windows[at].last < 7 * crew.size { tally.on_tree == 0 } else { tally.spoiled == 0 }
  }

  // On each day, the crew picks only ripe fruit, only if it's dry, and the most urgent first.
  claim is_fair_season(orchard, season, result)

  // A block that's never ripe on a dry working day gives nothing.
  claim every at, tally in result.blocks {
    tally.picked == 0 or has_dry_workday(orchard, season, season.windows[at], 7 * crew.size)
  }

  // Every week pays its guarantee, and no work goes unpaid.
  claim result.weeks.size == crew.size and result.pays_fairly(orchard)

  // The hours worked are enough for the bins, and none of them is on a wet day or a day off.
  claim every number, week in result.weeks { has_true_hours(orchard, season, number, week) }

  // No week has more pickers than jobs, so a plan that fits the beds houses them all.
  claim every number, week in result.weeks { week.pickers <= crew[number] }

  order = season.by_urgency
  var crops = order.map(at => Crop(orchard.blocks[at].bins, season.windows[at]))
  var in_season = InSeason(season), staff = Staff(orchard.pickers, crew.size), weeks = List<Week>()
  spec var week_starts: List<List<Int>> = [picked(crops)]
  for week, headcount in crew {
    invariant are_in_order(orchard, season, crops) and in_season.suits(crops)
    invariant have_pace(orchard, staff.intakes)
    invariant weeks.size == week
      and week_starts.size == week + 1
      and week_starts[week] == picked(crops)
    invariant every bins in week_starts[0] { bins == 0 }
    invariant every number, it in weeks {
      is_fair_week(orchard, season, number, it, week_starts[number], week_starts[number + 1])
    }

    invariant every it in crops {
      it.tally.picked == 0 or has_dry_workday(orchard, season, it.window, 7 * week)
    }

    staff.resize(week, headcount)
    weeks.push(
      play_week(orchard, season, week, edit staff.intakes[..week + 1], edit in_season, edit crops)
    )
    staff.replace_leavers(orchard.pickers, season, week)
    spec week_starts = week_starts + [picked(crops)]
  }

  var blocks = List.filled(order.size, Tally {})
  for rank, at in order {
    invariant every done in 0..rank { blocks[order[done]] == crops[done].tally }

    blocks[at] = crops[rank].tally
  }

  outcome = Outcome { blocks, weeks }
  spec whole = Diary { mornings: week_starts }
  prove whole.mornings[outcome.weeks.size]
    == season.by_urgency.map(at => outcome.blocks.get(at)?.picked else 0)
  outcome
}

fn play_week(
  orchard: Orchard,
  season: Season,
  week: Size,
  edit intakes: [Intake],
  edit in_season: InSeason,
  edit crops: [Crop],
) -> Week {
  proved require are_in_order(orchard, season, crops) and in_season.suits(crops)
  proved require in_season.is_between_weeks(crops, week) and have_pace(orchard, intakes)
  claim are_in_order(orchard, season, crops) and in_season.suits(crops)
  claim in_season.is_between_weeks(crops, week + 1) and have_pace(orchard, intakes)
  claim is_fair_week(orchard, season, week, result, picked(old crops), picked(crops))
  claim every at, it in crops {
    it.tally.picked == (old crops)[at].tally.picked
      or has_dry_workday(orchard, season, it.window, 7 * week + 7)
  }

  claim has_true_hours(orchard, season, week, result)
  claim result.pickers == headcount_of(intakes) and result.pickers == headcount_of(old intakes)
  claim result.paid_hours == max(result.worked_hours, orchard.terms.guaranteed_hours)

  in_season.open_until(crops, 7 * week + 6)
  first = in_season.start
  picked_before = crops[first..in_season.end].sum(it => it.tally.picked)
  pickers = intakes.sum(it => Int(it.pickers))
  var worked_hours: Size = 0, part_bin: Size = 0
  spec at_start = crops
  spec var mornings: List<List<Int>> = [picked(crops)]
  for weekday in 0..7 {
    invariant are_in_order(orchard, season, crops) and in_season.suits(crops)
    invariant first <= in_season.start and in_season.covers(crops, 7 * week + weekday, 7 * week + 6)
    invariant have_pace(orchard, intakes) and pickers == headcount_of(intakes)
    invariant part_bin < full_bin
    invariant (picked(crops).sum() - picked(at_start).sum()) * full_bin + part_bin
      <= pickers * orchard.pickers.full_pace() * worked_hours
    invariant worked_hours
      <= orchard.terms.hours_per_day * dry_workdays(orchard, season, 7 * week, 7 * week + weekday)
    invariant every at, it in crops {
      it.tally.spoiled == at_start[at].tally.spoiled
        and it.window == at_start[at].window
        and it.tally.on_tree <= at_start[at].tally.on_tree
        and (first <= at < in_season.end or it == at_start[at])
    }

    invariant every at, it in crops {
      it.tally.picked == at_start[at].tally.picked
        or has_dry_workday(orchard, season, it.window, 7 * week + 7)
    }

    invariant mornings.size == weekday + 1
      and mornings[0] == picked(at_start)
      and mornings[weekday] == picked(crops)
    invariant every done in 0..weekday {
      is_fair_day(orchard, season, 7 * week + done, pickers, mornings[done], mornings[done + 1])
    }

    day = 7 * week + weekday
    worked_hours += play_day(
      orchard,
      season,
      day,
      edit intakes,
      in_season,
      edit crops,
      edit part_bin,
    )
    in_season.skip_finished(crops, day)
    spec mornings = mornings + [picked(crops)]
  }

  spec after_picking = crops

  // Nothing is picked after its last day, so the week's spoiling can wait until now.
  end_day(edit crops[first..in_season.end], 7 * week + 6)
  prove picked(crops) == picked(after_picking)
  prove crops[..first] == at_start[..first] and crops[in_season.end..] == at_start[in_season.end..]
  proof picked_within(at_start, crops, first, in_season.end)
  spec days = Diary { mornings }
  prove days.mornings[7] == picked(crops)

  Week {
    pickers,
    hires: intakes[week].pickers,
    bins_picked: crops[first..in_season.end].sum(it => it.tally.picked) - picked_before,
    worked_hours,
    paid_hours: max(worked_hours, orchard.terms.guaranteed_hours),
  }
}

inline fn end_day(edit crops: [Crop], day: Int) {
  claim every at, it in crops {
    it.bins == (old crops)[at].bins
      and it.window == (old crops)[at].window
      and it.tally.picked == (old crops)[at].tally.picked
      and if day < it.window.last {
        it.tally == (old crops)[at].tally
      } else {
        it.tally.on_tree == 0
      }
  }

  for edit it in crops { it.end_day(day) }
}

// Returns the hours worked.
inline fn play_day(
  orchard: Orchard,
  season: Season,
  day: Size,
  edit intakes: [Intake],
  in_season: InSeason,
  edit crops: [Crop],
  edit part_bin: Size,
) -> Size {
  proved require are_in_order(orchard, season, crops) and in_season.covers(crops, day, day)
  proved require every it in crops { it.tally.spoiled == 0 or it.window.last < day }
  proved require have_pace(orchard, intakes) and part_bin < full_bin
  claim have_pace(orchard, intakes) and part_bin < full_bin
  claim headcount_of(intakes) == headcount_of(old intakes)
  claim every at, it in crops {
    only_picks_ripe((old crops)[at], it, day)
      and (it == (old crops)[at]
        or (in_season.start <= at < in_season.end and is_dry_workday(orchard, season, day)))
  }

  claim is_fair_day(orchard, season, day, headcount_of(intakes), picked(old crops), picked(crops))
  claim result <= if is_dry_workday(orchard, season, day) { orchard.terms.hours_per_day } else { 0 }
  claim (picked(crops).sum() - picked(old crops).sum()) * full_bin + part_bin
    <= old part_bin + headcount_of(intakes) * orchard.pickers.full_pace() * result

  // However slow the pickers are, ripe fruit on a dry working day brings them out. They work the
  // whole day unless it runs out, and each is the faster for it, up to full speed.
  spec can_pick = is_dry_workday(orchard, season, day) and headcount_of(old intakes) > 0
  claim if can_pick and crops.any(it => is_waiting(it, day)) {
    result == orchard.terms.hours_per_day
  }

  claim if can_pick and (old crops).any(it => is_waiting(it, day)) {
    result > 0 and have_learned(orchard, old intakes, intakes)
  }

  terms = orchard.terms
  if day % 7 >= terms.days_per_week or intakes.sum(it => Int(it.pickers)) == 0 { return 0 }

  pace = intakes.sum(it => Int(it.pickers) * it.pace)
  proof pace_of_crew(intakes, orchard.pickers.starting_pace(), orchard.pickers.full_pace())
  today = Workday { day, is_rainy: season.is_rainy[day], hours: terms.hours_per_day, pace }
  hours = pick_for_day(edit crops[in_season.start..in_season.end], edit part_bin, today)
  proof picked_within(old crops, crops, in_season.start, in_season.end)
  if hours > 0 { learn(orchard, edit intakes) }
  hours
}

inline fn learn(orchard: Orchard, edit intakes: [Intake]) {
  proved require have_pace(orchard, intakes)
  claim have_pace(orchard, intakes)
  claim headcount_of(intakes) == headcount_of(old intakes)
  claim have_learned(orchard, old intakes, intakes)

  (gain, full_pace) = (u16(orchard.pickers.daily_gain()), u16(orchard.pickers.full_pace()))
  for edit it in intakes { it.pace = min(it.pace + gain, full_pace) }
}

fn InSeason.new(season: Season) -> InSeason {
  claim result.start == 0 and result.end == 0 and result.longest_window >= 0
  claim every window in season.windows { window.last - window.first <= result.longest_window }

  var longest_window = 0
  for window in season.windows {
    longest_window = max(longest_window, window.last - window.first)
  }

  InSeason { longest_window }
}

fn InSeason.open_until(edit self, crops: [Crop], day: Int) {
  proved require @suits(crops)
  claim @suits(crops) and @start == old @start
  claim every at in @end..crops.size {
    crops[at].window.first > day and crops[at].window.last > day
  }

  while @end < crops.size and crops[@end].window.last - @longest_window <= day { @end += 1 }
}

fn InSeason.skip_finished(edit self, crops: [Crop], day: Int) {
  proved require @start <= @end <= crops.size
  claim old @start <= @start <= @end
  claim every at in old @start..@start {
    crops[at].tally.on_tree == 0 or crops[at].window.last <= day
  }

  while @start < @end and (crops[@start].tally.on_tree == 0 or crops[@start].window.last <= day) {
    @start += 1
  }
}

fn Staff.new(pickers: Pickers, weeks: Size) -> Staff {
  beginners = Intake { pace: u16(pickers.starting_pace()) }
  Staff { intakes: List.filled(weeks + 1 + pickers.weeks_to_replace, beginners) }
}

// Ends the newest jobs, or opens more.
fn Staff.resize(edit self, week: Size, headcount: Headcount) {
  proved require @counts_each_job()
  claim @counts_each_job() and @start_weeks.size == headcount
  claim @intakes.size == old @intakes.size
  claim every at, it in @intakes { it.pace == (old @intakes)[at].pace }

  kept = min(headcount, @start_weeks.size)
  for ended, start_week in @start_weeks[kept..] {
    invariant headcount_of(@intakes) == @start_weeks.size - ended

    @intakes[start_week].pickers -= 1
  }

  @start_weeks.truncate(kept)
  @start_weeks.grow_to(headcount, u8(week))
  @intakes[week].pickers += u16(headcount - kept)
}

// Few pickers leave, so it looks for them among 64 jobs at a time.
simd fn Staff.replace_leavers(edit self, pickers: Pickers, season: Season, week: Size) {
  proved require @counts_each_job()
  claim @counts_each_job()
  claim @intakes.size == old @intakes.size
  claim every at, it in @intakes { it.pace == (old @intakes)[at].pace }

  threshold = quit_threshold(pickers.weekly_quit_percent)
  refill_week = u8(week + 1 + pickers.weeks_to_replace)
  key = season.turnover_key
  for first in 0..@start_weeks.size by 64 {
    var leavers: u64 = 0
    for offset in 0..64 by 16 {
      var rolls = [job_ticket(week, first + offset); 16]
      for k in 0..16 { rolls[k] = quit_roll(key, rolls[k] +% u32(k)) }
      leavers |= u64(masks.bitmask_x16(k => rolls[k] < threshold)) << offset
    }

    while leavers != 0 {
      job = first + masks.first_set_bit(leavers)
      leavers = masks.clear_first_set_bit(leavers)
      if job >= @start_weeks.size or @start_weeks[job] > week { continue }
      @intakes[@start_weeks[job]].pickers -= 1
      @intakes[refill_week].pickers += 1
      @start_weeks[job] = refill_week
    }
  }
}
