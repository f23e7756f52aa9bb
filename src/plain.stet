// The plain run: one season, a picker at a time and an hour at a time. It defines what the lanes
// have to match, so it's written to be read and proved, and not to be fast.
import ./crop { Crop, Workday, pick_for_day }
import ./orchard { Headcount, Orchard, Pickers }
import ./outcome { Outcome, Week }
import ./season { Season, quit_threshold, quits }

// A job is empty until `start_week`, when a new picker takes it.
type Job { start_week: Int, days_picked: Size = 0 }

fn Job.is_filled(self, week: Int) -> Bool { @start_week <= week }

fn Job.pace(self, pickers: Pickers, week: Int) -> Size {
  if not @is_filled(week) { return 0 }
  min(pickers.starting_pace() + @days_picked * pickers.daily_gain(), pickers.full_pace())
}

// Plays a season with `crew[week]` jobs in each week.
pub fn play(orchard: Orchard, season: Season, crew: [Headcount]) -> Outcome {
  // Every bin of every block is counted once.
  claim result.blocks.size == orchard.blocks.size
  claim every at, tally in result.blocks {
    tally.picked + tally.spoiled + tally.on_tree == orchard.blocks[at].bins
  }

  // Every week pays its guarantee, and no work goes unpaid.
  claim result.weeks.size == crew.size
  claim every week in result.weeks {
    week.paid_hours >= orchard.terms.guaranteed_hours and week.paid_hours >= week.worked_hours
  }

  order = season.blocks_by_urgency(orchard.blocks)
  var crops = order.map(at => Crop(orchard.blocks[at].bins, season.windows[at]))
  var jobs = List<Job>(), weeks = List<Week>()
  for week, headcount in crew {
    jobs.truncate(headcount)
    jobs.grow_to(headcount, Job { start_week: week })
    weeks.push(play_week(orchard, season, week, edit jobs, edit crops))
    replace_leavers(orchard.pickers, season, week, edit jobs)
  }

  blocks = List.filled_by(orchard.blocks.size, at => {
    crops[order.find(at) else panic("every block has a place in the order")].tally
  })

  Outcome { blocks, weeks }
}

fn play_week(
  orchard: Orchard,
  season: Season,
  week: Size,
  edit jobs: [Job],
  edit crops: [Crop],
) -> Week {
  claim every at in 0..crops.size { crops[at].bins == (old crops)[at].bins }
  claim result.paid_hours == max(result.worked_hours, orchard.terms.guaranteed_hours)

  terms = orchard.terms
  picked_before = crops.sum(it => it.tally.picked)
  var worked_hours: Size = 0, part_bin: Size = 0
  for weekday in 0..7 {
    day = 7 * week + weekday
    if weekday < terms.days_per_week {
      pace = jobs.sum(job => job.pace(orchard.pickers, week))
      today = Workday { day, is_rainy: season.is_rainy[day], hours: terms.hours_per_day, pace }
      hours = pick_for_day(edit crops, edit part_bin, today)
      worked_hours += hours
      for edit job in jobs {
        if hours > 0 and job.is_filled(week) { job.days_picked += 1 }
      }
    }

    for edit it in crops { it.end_day(day) }
  }

  Week {
    pickers: jobs.count(job => job.is_filled(week)),
    hires: jobs.count(job => job.start_week == week),
    bins_picked: crops.sum(it => it.tally.picked) - picked_before,
    worked_hours,
    paid_hours: max(worked_hours, terms.guaranteed_hours),
  }
}

fn replace_leavers(pickers: Pickers, season: Season, week: Size, edit jobs: [Job]) {
  threshold = quit_threshold(pickers.weekly_quit_percent)
  for number, edit job in jobs {
    if job.is_filled(week) and quits(season.turnover_key, week, number, threshold) {
      job = Job { start_week: week + 1 + pickers.weeks_to_replace }
    }
  }
}
