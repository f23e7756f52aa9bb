// What the grower tells us, as it's written in the orchard file. Every range is checked here, as
// the file is read.
import json { Json }
import time

// These limits keep a day's work within a 32-bit lane, and a season's cents within an Int.
pub const max_crew = 5000
pub const max_blocks = 1000
pub const max_weeks = 52

pub type Money = Decimal(2)
pub type Price = Money where 0 <= it <= 10_000_000
pub type Bins = Int where 1 <= it <= 1_000_000
pub type Headcount = Int where 0 <= it <= max_crew
pub type Days = Int where 0 <= it <= 365
pub type Tenths = Decimal(1)
pub type Percent = Tenths where 0 <= it <= 100
pub type Thousandths = Decimal(3)
pub type BinsPerHour = Thousandths where 0 <= it <= 10

pub type StartDate = time.Date
  where it.plus_days(7 * max_weeks) is not none, "is too near the end of the calendar"

// Picking is measured in thousandths of a bin. A pace is so many of those in an hour.
pub const full_bin = 1000

pub data Orchard {
  first_day: StartDate,
  beds: Headcount,
  weather: Weather,
  terms: Terms,
  pickers: Pickers,
  blocks: List<Block> where 1 <= it.size <= max_blocks,
  promised_jobs: List<Headcount>? = none,  // the fewest jobs that each week may have
  plans: List<Plan> = [],
}
  where plans.all(plan => plan.crew.size == weather.rain_percent_by_week.size),
    "each plan needs one crew size for each week in rain_percent_by_week",
    terms.shortest_contract_weeks <= weather.rain_percent_by_week.size,
    "shortest_contract_weeks is more than the weeks in rain_percent_by_week",
    promised_jobs is not some(jobs) or jobs.size == weather.rain_percent_by_week.size,
    "promised_jobs needs one number for each week in rain_percent_by_week",
    promised_jobs is not some(jobs) or jobs.all(headcount => headcount <= beds),
    "promised_jobs has more jobs in a week than there are beds"

Orchard is Json { null_is_none = false }

pub data Weather {
  // The chance that a day is rained off. The harvest has as many weeks as this has items.
  rain_percent_by_week: List<Percent> where 1 <= it.size <= max_weeks,
  // The chance that a day carries on the wet or dry spell of the day before.
  spell_percent: Percent = 0,
  // How far an early or a late year can move all of the blocks' windows together.
  shift_days: Days = 0,
}

// The job that's offered.
pub data Terms {
  days_per_week: Int where 1 <= it <= 7,
  hours_per_day: Int where 1 <= it <= 24,
  guaranteed_hours: Int where 0 <= it <= 7 * 24,
  hourly_wage: Price,
  cost_per_hire: Price = 0,
  // These defaults limit nothing, since no plan has more offers than weeks.
  shortest_contract_weeks: Int where 1 <= it <= max_weeks = 1,
  most_offers: Int where 1 <= it <= max_weeks = max_weeks,
}

pub data Pickers {
  starting_bins_per_hour: BinsPerHour,
  full_bins_per_hour: BinsPerHour,
  days_to_full_speed: Int where 1 <= it <= 365,
  weekly_quit_percent: Percent,
  weeks_to_replace: Int where 0 <= it <= max_weeks,
}
  where starting_bins_per_hour <= full_bins_per_hour,
    "starting_bins_per_hour is above full_bins_per_hour"

pub data Block {
  name: Text,
  bins: Bins,
  bin_value: Price,
  ripe_from: time.Date,
  ripe_until: time.Date,
  // How far this block's window can move, on top of the year's shift.
  shift_days: Days = 0,
} where ripe_from <= ripe_until, "ripe_until is before ripe_from"

// How many jobs there are in each week.
pub type Crew = List<Headcount>

pub data Plan { name: Text, crew: Crew }

pub fn Plan.beds_needed(self) -> Int { @crew.max() else 0 }

pub fn Orchard.parse(source: [u8]) -> Orchard { json.decode_strict<Orchard>(source) }

pub fn Orchard.weeks(self) -> Size { @weather.rain_percent_by_week.size }

// Day 0 is the first day.
pub fn Orchard.date(self, day: Int) -> time.Date {
  @first_day.plus_days(day) else panic("an Orchard's weeks all have dates")
}

pub fn Orchard.promised(self, week: Size) -> Headcount {
  if @promised_jobs is some(jobs) { jobs[week] } else { 0 }
}

pub fn Orchard.has_promises(self) -> Bool {
  @promised_jobs is some(jobs) and jobs.any(headcount => headcount > 0)
}

// The nearest to so many jobs that keeps the week's promise and fits the beds.
pub fn Orchard.bounded(self, week: Size, jobs: Int) -> Headcount {
  Headcount(jobs.clamp(@promised(week), @beds))
}

// Whether the terms could rule out a plan that fits the beds and keeps the promises.
pub fn Orchard.limits_offers(self) -> Bool {
  @terms.shortest_contract_weeks > 1 or @terms.most_offers < @weeks()
}

// No plan has more jobs in a week, whether it's the grower's or the search's.
pub fn Orchard.most_jobs(self) -> Headcount {
  var most: Headcount = @beds
  for plan in @plans { most = max(most, plan.beds_needed()) }
  most
}

pub fn Pickers.starting_pace(self) -> Size { @starting_bins_per_hour.units }

pub fn Pickers.full_pace(self) -> Size { @full_bins_per_hour.units }

// The pace that a day of picking adds. It's rounded up, so that full speed never comes late.
pub fn Pickers.daily_gain(self) -> Size {
  (@full_pace() - @starting_pace()).ceil_div(@days_to_full_speed)
}
