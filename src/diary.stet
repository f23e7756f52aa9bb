// The rules of picking over a whole season, for the claims of plain.stet. None of this is compiled.
//
// An Outcome only has totals, so the rules are about a diary that adds up to it. The diary says how
// many bins had been picked from each block by each morning, with the most urgent block first.
import ./orchard { Orchard, full_bin }
import ./outcome { Outcome, Week }
import ./season { Season, Window }

pub spec data Diary { mornings: List<List<Int>> }

pub spec fn is_dry_workday(orchard: Orchard, season: Season, day: Int) -> Bool {
  day % 7 < orchard.terms.days_per_week and season.is_rainy.get(day) == false
}

pub spec fn has_dry_workday(orchard: Orchard, season: Season, window: Window, days: Int) -> Bool {
  any day in 0..days {
    window.first <= day <= window.last and is_dry_workday(orchard, season, day)
  }
}

// Whether the block at this place in the order of urgency is within its window.
pub spec fn is_ripe(season: Season, rank: Int, day: Int) -> Bool {
  season.by_urgency.get(rank) is some(at)
    and season.windows.get(at) is some(window)
    and window.first <= day <= window.last
}

pub spec fn bins_at(orchard: Orchard, season: Season, rank: Int) -> Int {
  at = season.by_urgency.get(rank) else return 0
  orchard.blocks.get(at)?.bins else 0
}

pub spec fn is_fair_day(
  orchard: Orchard,
  season: Season,
  day: Int,
  pickers: Int,
  before: [Int],
  after: [Int],
) -> Bool {
  if before.size != orchard.blocks.size or after.size != orchard.blocks.size { return false }

  picks_what_is_there = every rank in 0..after.size {
    before[rank] <= after[rank] <= bins_at(orchard, season, rank)
  }

  picks_ripe_and_dry = every rank in 0..after.size {
    after[rank] == before[rank]
      or (is_ripe(season, rank, day) and is_dry_workday(orchard, season, day))
  }

  // While a block has ripe fruit left, no less urgent one is touched, and on a dry working day the
  // crew picks at least what as many beginners would.
  days_work = pickers * orchard.pickers.starting_bins_per_hour.units * orchard.terms.hours_per_day
  picks_the_most_urgent = every rank in 0..after.size {
    if is_ripe(season, rank, day) and after[rank] < bins_at(orchard, season, rank) {
      (every later in rank + 1..after.size { after[later] == before[later] })
        and (not is_dry_workday(orchard, season, day)
          or after.sum() - before.sum() >= days_work / full_bin)
    }
  }

  picks_what_is_there and picks_ripe_and_dry and picks_the_most_urgent
}

// Whether seven fair days can lead from `before` to `after`, and pick the bins that `week` reports.
pub spec fn is_fair_week(
  orchard: Orchard,
  season: Season,
  number: Int,
  week: Week,
  before: [Int],
  after: [Int],
) -> Bool {
  week.bins_picked == after.sum() - before.sum() and any diary: Diary {
    diary.mornings.size == 8
      and diary.mornings[0] == before
      and diary.mornings[7] == after
      and every weekday in 0..7 {
        is_fair_day(
          orchard,
          season,
          7 * number + weekday,
          week.pickers,
          diary.mornings[weekday],
          diary.mornings[weekday + 1],
        )
      }
  }
}

// Whether fair weeks can lead from untouched trees to the bins that `outcome` reports as picked.
pub spec fn is_fair_season(orchard: Orchard, season: Season, outcome: Outcome) -> Bool {
  any diary: Diary {
    diary.mornings.size == outcome.weeks.size + 1
      and (every picked in diary.mornings[0] { picked == 0 })
      and diary.mornings[outcome.weeks.size]
        == season.by_urgency.map(at => outcome.blocks.get(at)?.picked else 0)
      and every number, week in outcome.weeks {
        is_fair_week(
          orchard,
          season,
          number,
          week,
          diary.mornings[number],
          diary.mornings[number + 1],
        )
      }
  }
}

pub spec fn dry_workdays(orchard: Orchard, season: Season, start: Int, end: Int) -> Int {
  range_list(start, end).count(day => is_dry_workday(orchard, season, day))
}

// Even at full speed the week's bins take its hours, and its dry working days have room for them.
pub spec fn has_true_hours(orchard: Orchard, season: Season, number: Int, week: Week) -> Bool {
  top_pace = week.pickers * orchard.pickers.full_bins_per_hour.units
  days = dry_workdays(orchard, season, 7 * number, 7 * number + 7)
  week.bins_picked * full_bin <= top_pace * week.worked_hours
    and week.worked_hours <= orchard.terms.hours_per_day * days
}
