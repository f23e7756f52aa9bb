// Orchards for the other modules' tests.
import time
import ./orchard { Bins, Block, Orchard, Pickers, Price, Terms, Weather }

pub const example_source: [u8] = embed "../examples/orchard.json"

pub fn example() -> Orchard { Orchard.parse(example_source) }

fn date(day: Int) -> time.Date {
  time.Date.of(2027, 9, 6)?.plus_days(day) else panic("the tests use nearby days")
}

pub fn block(bins: Bins, first: Int, last: Int, bin_value: Price = 100) -> Block {
  Block { name: "Gala", bins, bin_value, ripe_from: date(first), ripe_until: date(last) }
}

// An orchard with no luck in it, where a picker fills a bin an hour, 8 hours a day, 5 days a week.
pub fn steady(weeks: Size, take blocks: List<Block>) -> Orchard {
  Orchard {
    first_day: date(0),
    beds: 10,
    weather: Weather { rain_percent_by_week: List.filled(weeks, 0) },
    terms: Terms { days_per_week: 5, hours_per_day: 8, guaranteed_hours: 20, hourly_wage: 10 },
    pickers: Pickers {
      starting_bins_per_hour: 1,
      full_bins_per_hour: 1,
      days_to_full_speed: 1,
      weekly_quit_percent: 0,
      weeks_to_replace: 0,
    },
    blocks,
  }
}
