// Orchards and helpers for the other modules' tests.
import sim
import tasks
import time
import ./orchard {
  Bins, BinsPerHour, Block, Headcount, Orchard, Percent, Pickers, Price, Terms, Weather,
}

pub const example_source: [u8] = embed "../examples/orchard.json"

pub fn example() -> Orchard { Orchard.parse(example_source) }

fn date(day: Int) -> time.Date {
  time.Date.of(2027, 9, 6)?.plus_days(day) else panic("the tests use nearby days")
}

pub fn block(bins: Bins, first: Int, last: Int, bin_value: Price = 100) -> Block {
  Block { name: "Gala", bins, bin_value, ripe_from: date(first), ripe_until: date(last) }
}

// An orchard with no luck in it, where a picker fills a bin an hour, 8 hours a day, 5 days a week.
pub fn steady(weeks: Size, take blocks: List<Block>) -> Orchard {
  Orchard {
    first_day: date(0),
    beds: 10,
    weather: Weather { rain_percent_by_week: List.filled(weeks, 0) },
    terms: Terms { days_per_week: 5, hours_per_day: 8, guaranteed_hours: 20, hourly_wage: 10 },
    pickers: Pickers {
      starting_bins_per_hour: 1,
      full_bins_per_hour: 1,
      days_to_full_speed: 1,
      weekly_quit_percent: 0,
      weeks_to_replace: 0,
    },
    blocks,
  }
}

fn any_percent() -> Percent {
  Percent.units(sim.one_of([0, 100, 300, Sim.below(1001), 1000]))
}

// Its window may begin before the first week, or end after the last.
fn any_block(weeks: Size) -> Block {
  first = Sim.below(7 * weeks + 6) - 5
  bins = 1 + Sim.below(sim.one_of([5, 60, 600]))
  Block {
    ..block(bins, first, first + Sim.below(12), Price.units(Sim.below(3) * 7525)),
    shift_days: Sim.below(4),
  }
}

// A small orchard with every setting drawn, for a test that has parameters.
pub fn any_orchard(most_weeks: Size = 4, most_blocks: Size = 5) -> Orchard {
  weeks = 1 + Sim.below(most_weeks)
  starting_pace = sim.one_of([1000, 0, 30, Sim.below(2000)])
  Orchard {
    first_day: date(0),
    beds: Sim.below(8),
    weather: Weather {
      rain_percent_by_week: List.filled_by(weeks, _ => any_percent()),
      spell_percent: any_percent(),
      shift_days: Sim.below(5),
    },
    terms: Terms {
      days_per_week: 7 - Sim.below(7),
      hours_per_day: 1 + Sim.below(24),
      guaranteed_hours: Sim.below(50),
      hourly_wage: Price.units(Sim.below(2500)),
      cost_per_hire: Price.units(Sim.below(30_000)),
    },
    pickers: Pickers {
      starting_bins_per_hour: BinsPerHour.units(starting_pace),
      full_bins_per_hour: BinsPerHour.units(starting_pace + sim.one_of([0, Sim.below(2000)])),
      days_to_full_speed: 1 + Sim.below(15),
      weekly_quit_percent: any_percent(),
      weeks_to_replace: Sim.below(3),
    },
    blocks: List.filled_by(1 + Sim.below(most_blocks), _ => any_block(weeks)),
  }
}

pub fn any_crew(orchard: Orchard) -> List<Headcount> {
  List.filled_by(orchard.weeks(), _ => Headcount(Sim.below(10)))
}

// Whether `work` ends in a panic.
pub fn stops(work: fn()) -> Bool {
  sim.allow_panics(1)
  tasks.isolated(work) catch tasks.StopReport(_) { return true }
  false
}
