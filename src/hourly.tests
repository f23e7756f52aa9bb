// The hourly model: the plain run without its tuning, a picker at a time and an hour at a time,
// over all blocks. Both plain.stet and the lanes are tested against it.
import ./crop { Tally }
import ./orchard { Bins, Headcount, Orchard, Pickers, full_bin }
import ./outcome { Outcome, Week }
import ./season { Season, Window, quit_threshold, quits }

// One block's crop in one season.
type Crop { bins: Bins, window: Window, tally: Tally }

fn Crop.new(bins: Bins, window: Window) -> Crop {
  Crop { bins, window, tally: Tally { on_tree: bins } }
}

fn Crop.has_ripe_fruit(self, day: Int) -> Bool {
  @window.first <= day <= @window.last and @tally.on_tree > 0
}

// Spoils what's left on the tree, if the window has closed by the end of this day.
fn Crop.end_day(edit self, day: Int) {
  if day >= @window.last {
    @tally = Tally { picked: @tally.picked, spoiled: @tally.spoiled + @tally.on_tree }
  }
}

// Picks up to `bins` ripe bins. The crops are in order, with the most urgent first.
fn pick(edit crops: [Crop], day: Int, bins: Size) {
  var wanted = bins
  for done, edit crop in crops {
    if not crop.has_ripe_fruit(day) { continue }
    taken = min(wanted, crop.tally.on_tree)
    crop.tally = Tally {
      ..crop.tally,
      picked: crop.tally.picked + taken,
      on_tree: crop.tally.on_tree - taken,
    }

    wanted -= taken
  }
}

// What the crew has to work with on one day.
data Workday { day: Int, is_rainy: Bool, hours: Size, pace: Size }

// Picks hour by hour until the day or the ripe fruit runs out, and returns how many hours were
// begun. `part_bin` is the work on a bin that isn't full yet, which is kept for the next day.
fn pick_for_day(edit crops: [Crop], edit part_bin: Size, today: Workday) -> Size {
  if today.is_rainy { return 0 }

  var hours: Size = 0
  while crops.any(crop => crop.has_ripe_fruit(today.day)) {
    if hours == today.hours { return hours }
    work = part_bin + today.pace
    pick(edit crops, today.day, work / full_bin)
    part_bin = work % full_bin
    hours += 1
  }

  part_bin = 0  // With the fruit gone, the rest of the last hour filled nothing.
  hours
}

// A job is empty until `start_week`, when a new picker takes it.
type Job { start_week: Int, days_picked: Size = 0 }

fn Job.is_filled(self, week: Int) -> Bool { @start_week <= week }

fn Job.pace(self, pickers: Pickers, week: Int) -> Size {
  if not @is_filled(week) { return 0 }
  min(pickers.starting_pace() + @days_picked * pickers.daily_gain(), pickers.full_pace())
}

// Plays a season with `crew[week]` jobs in each week.
pub fn play(orchard: Orchard, season: Season, crew: [Headcount]) -> Outcome {
  order = List
    .filled_by(orchard.blocks.size, at => at)
    .sorted_by(at => (season.windows[at].last, -orchard.blocks[at].bin_value.units))
  var crops = order.map(at => Crop(orchard.blocks[at].bins, season.windows[at]))
  var jobs = List<Job>(), weeks = List<Week>()
  for week, headcount in crew {
    jobs.truncate(headcount)
    jobs.grow_to(headcount, Job { start_week: week })
    weeks.push(play_week(orchard, season, week, edit jobs, edit crops))
    replace_leavers(orchard.pickers, season, week, edit jobs)
  }

  blocks = List.filled_by(orchard.blocks.size, at => {
    crops[order.find(at) else panic("every block has a place in the order")].tally
  })

  Outcome { blocks, weeks }
}

fn play_week(
  orchard: Orchard,
  season: Season,
  week: Size,
  edit jobs: [Job],
  edit crops: [Crop],
) -> Week {
  terms = orchard.terms
  picked_before = crops.sum(it => it.tally.picked)
  var worked_hours: Size = 0, part_bin: Size = 0
  for weekday in 0..7 {
    day = 7 * week + weekday
    if weekday < terms.days_per_week and jobs.any(job => job.is_filled(week)) {
      pace = jobs.sum(job => job.pace(orchard.pickers, week))
      today = Workday { day, is_rainy: season.is_rainy[day], hours: terms.hours_per_day, pace }
      hours = pick_for_day(edit crops, edit part_bin, today)
      worked_hours += hours
      for edit job in jobs {
        if hours > 0 and job.is_filled(week) { job.days_picked += 1 }
      }
    }

    for edit it in crops { it.end_day(day) }
  }

  Week {
    pickers: jobs.count(job => job.is_filled(week)),
    hires: jobs.count(job => job.start_week == week),
    bins_picked: crops.sum(it => it.tally.picked) - picked_before,
    worked_hours,
    paid_hours: max(worked_hours, terms.guaranteed_hours),
  }
}

fn replace_leavers(pickers: Pickers, season: Season, week: Size, edit jobs: [Job]) {
  threshold = quit_threshold(pickers.weekly_quit_percent)
  for number, edit job in jobs {
    if job.is_filled(week) and quits(season.turnover_key, week, number, threshold) {
      job = Job { start_week: week + 1 + pickers.weeks_to_replace }
    }
  }
}
