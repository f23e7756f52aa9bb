// Orchards and helpers for the other modules' tests.
import random
import sim
import tasks
import time
import ./orchard {
  Bins, BinsPerHour, Block, Crew, Headcount, Orchard, Percent, Pickers, Price, Terms, Weather,
  max_blocks, max_crew, max_weeks,
}

pub const example_source: [u8] = embed "../examples/orchard.json"

pub fn example() -> Orchard { Orchard.parse(example_source) }

fn date(day: Int) -> time.Date {
  time.Date.of(2027, 9, 6)?.plus_days(day) else panic("the tests use nearby days")
}

pub fn block(bins: Bins, first: Int, last: Int, bin_value: Price = 100) -> Block {
  Block { name: "Gala", bins, bin_value, ripe_from: date(first), ripe_until: date(last) }
}

// An orchard with no luck in it, where a picker fills a bin an hour, 8 hours a day, 5 days a week.
pub fn steady(weeks: Size, take blocks: List<Block>) -> Orchard {
  Orchard {
    first_day: date(0),
    beds: 10,
    weather: Weather { rain_percent_by_week: List.filled(weeks, 0) },
    terms: Terms { days_per_week: 5, hours_per_day: 8, guaranteed_hours: 20, hourly_wage: 10 },
    pickers: Pickers {
      starting_bins_per_hour: 1,
      full_bins_per_hour: 1,
      days_to_full_speed: 1,
      weekly_quit_percent: 0,
      weeks_to_replace: 0,
    },
    blocks,
  }
}

fn any_percent() -> Percent {
  Percent.units(sim.one_of([0, 100, 300, Sim.below(1001), 1000]))
}

// Its window may begin before the first week, or end after the last.
fn any_block(weeks: Size) -> Block {
  first = Sim.below(7 * weeks + 6) - 5
  bins = 1 + Sim.below(sim.one_of([5, 60, 600]))
  Block {
    ..block(bins, first, first + Sim.below(12), Price.units(Sim.below(3) * 7525)),
    shift_days: Sim.below(4),
  }
}

// A small orchard with every setting drawn, for a test that has parameters.
pub fn any_orchard(most_weeks: Size = 4, most_blocks: Size = 5) -> Orchard {
  weeks = 1 + Sim.below(most_weeks)
  starting_pace = sim.one_of([1000, 0, 30, Sim.below(2000)])
  Orchard {
    first_day: date(0),
    beds: Sim.below(8),
    weather: Weather {
      rain_percent_by_week: List.filled_by(weeks, _ => any_percent()),
      spell_percent: any_percent(),
      shift_days: Sim.below(5),
    },
    terms: Terms {
      days_per_week: 7 - Sim.below(7),
      hours_per_day: 1 + Sim.below(24),
      guaranteed_hours: Sim.below(50),
      hourly_wage: Price.units(Sim.below(2500)),
      cost_per_hire: Price.units(Sim.below(30_000)),
    },
    pickers: Pickers {
      starting_bins_per_hour: BinsPerHour.units(starting_pace),
      full_bins_per_hour: BinsPerHour.units(starting_pace + sim.one_of([0, Sim.below(2000)])),
      days_to_full_speed: 1 + Sim.below(15),
      weekly_quit_percent: any_percent(),
      weeks_to_replace: Sim.below(3),
    },
    blocks: List.filled_by(1 + Sim.below(most_blocks), _ => any_block(weeks)),
  }
}

// The same, with either term, both or neither.
pub fn any_orchard_with_terms(most_weeks: Size = 5) -> Orchard {
  var orchard = any_orchard(most_weeks)
  if Sim.below(3) > 0 {
    orchard.terms.shortest_contract_weeks = 1 + Sim.below(orchard.weeks())
  }

  if Sim.below(3) > 0 { orchard.terms.most_offers = 1 + Sim.below(3) }
  orchard
}

// The same orchard, with jobs promised in some weeks or in all of them.
pub fn with_any_promises(take orchard: Orchard) -> Orchard {
  most = Sim.below(orchard.beds + 1)
  jobs = List.filled_by(orchard.weeks(), _ => Headcount(sim.one_of([most, 0, Sim.below(most + 1)])))
  Orchard { ..orchard, promised_jobs: jobs }
}

// A block or two that are well worth picking, with windows that cut across the weeks. Idle hours
// are paid and beginners are slow, so a job costs far more for each bin in some weeks than others.
// The seed draws it, and not `Sim`, which favors blocks so small that one picker clears them.
pub fn uneven_orchard(seed: Int, weeks: Size, beds: Headcount) -> Orchard {
  var rng = random.new(seed)
  var orchard = steady(weeks, List.filled_by(rng.between(1, 2), _ => {
    first = rng.below(7 * weeks - 7)
    block(rng.between(10 * beds, 50 * beds), first, first + rng.between(6, 12), 480)
  }))

  orchard.beds = beds
  orchard.terms.guaranteed_hours = 10 * rng.between(2, 4)
  orchard.terms.cost_per_hire = Price.units(20_000 * rng.below(3))
  orchard.pickers.starting_bins_per_hour = BinsPerHour.units(250 * rng.between(1, 4))
  orchard.pickers.days_to_full_speed = rng.between(1, 10)
  if rng.below(4) == 0 {
    orchard.weather.rain_percent_by_week.fill(15)
    orchard.pickers.weekly_quit_percent = 4
  }

  if rng.below(4) == 0 { orchard.terms.shortest_contract_weeks = 2 }
  if rng.below(4) == 0 { orchard.terms.most_offers = rng.between(1, 3) }
  if rng.below(4) > 0 { return orchard }
  Orchard { ..orchard, promised_jobs: List.filled_by(weeks, _ => Headcount(rng.below(2))) }
}

pub fn any_crew(orchard: Orchard) -> Crew {
  List.filled_by(orchard.weeks(), _ => Headcount(Sim.below(10)))
}

// Whether `work` ends in a panic.
pub fn stops(work: fn()) -> Bool {
  sim.allow_panics(1)
  tasks.isolated(work) catch tasks.StopReport(_) { return true }
  false
}

// From 0 to `most`, which it favors.
fn up_to(most: Size) -> Size { sim.one_of([most, Sim.below(most + 1), Sim.below(most + 1)]) }

fn any_price() -> Price { Price.units(up_to(sim.one_of([2, 50_000, 1_000_000_000]))) }

// An orchard of any size up to the file's limits. Its crop is about what a full house can pick, so
// that some is picked and some is lost. With `for_f32`, it tends to be near the limits of an F32.
pub fn any_large_orchard(for_f32: Bool) -> Orchard {
  weeks = 1 + up_to(sim.one_of([16, max_weeks - 1]))
  beds =
    1 + up_to(if for_f32 { min((1 << 23) / (168 * weeks), max_crew) - 1 } else { max_crew - 1 })
  (days, hours) = (1 + up_to(6), 1 + up_to(23))
  full_pace = up_to(if for_f32 { min(((1 << 23) - 1000) / (beds * hours), 10_000) } else { 10_000 })
  block_count = 1 + up_to(sim.one_of([5, 60, max_blocks - 1]))
  longest_window = sim.one_of([3, 15, 60, 400])
  most_shift = sim.one_of([0, 3, 3, 20, 365])
  capacity = beds * full_pace * hours * days * weeks / 1000
  var most_bins = min(sim.one_of([1, 2, 4]) * capacity / block_count, 999_999)
  if for_f32 {
    most_ripe = block_count * (longest_window + 2 * most_shift) / (7 * weeks) + 1
    most_bins = min(most_bins, 65_534 / min(most_ripe, block_count))
  }

  Orchard {
    first_day: date(0),
    beds,
    weather: Weather {
      rain_percent_by_week: List.filled_by(weeks, _ => any_percent()),
      spell_percent: any_percent(),
      shift_days: up_to(most_shift),
    },
    terms: Terms {
      days_per_week: days,
      hours_per_day: hours,
      guaranteed_hours: up_to(sim.one_of([days * hours, 7 * 24])),
      hourly_wage: any_price(),
      cost_per_hire: any_price(),
    },
    pickers: Pickers {
      starting_bins_per_hour: BinsPerHour.units(up_to(full_pace)),
      full_bins_per_hour: BinsPerHour.units(full_pace),
      days_to_full_speed: 1 + up_to(sim.one_of([40, 364])),
      weekly_quit_percent: any_percent(),
      weeks_to_replace: up_to(sim.one_of([2, 8, max_weeks])),
    },
    blocks: List.filled_by(block_count, _ => {
      first = Sim.below(7 * weeks + 10) - 10
      Block {
        ..block(1 + Sim.below(most_bins + 1), first, first + up_to(longest_window), any_price()),
        shift_days: Sim.below(most_shift + 1),
      }
    }),
  }
}

// Crews like the search's: each differs from the one before in a run of weeks.
pub fn any_large_crews(orchard: Orchard, count: Size) -> List<Crew> {
  weeks = orchard.weeks()
  var crew = List.filled(weeks, orchard.beds)
  for edit size in crew {
    size -= Sim.below(sim.one_of([1, 1 + orchard.beds / 8, orchard.beds]))
  }

  List.filled_by(count, _ => {
    first = Sim.below(weeks)
    step = sim.one_of([-1, 1]) * up_to(sim.one_of([1, 40, orchard.beds]))
    for edit size in crew[first..first + up_to(weeks - first)] {
      size = (size + step).clamp(0, orchard.beds)
    }

    crew
  })
}
