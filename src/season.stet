// One season's luck: when it rains, when each block is ripe, and who quits. None of it depends on
// the hiring plan, so every plan is judged on the very same seasons.
import random
import time
import sorted/numbers
import ./orchard { Block, Orchard, Percent, Weather, max_crew }

// The days on which a block can be picked, including both ends. Day 0 is the orchard's first day.
pub data Window { first: Int, last: Int }

// The block's window as the grower wrote it.
pub fn unshifted_window(orchard: Orchard, block: Block) -> Window {
  Window {
    first: time.days_between(orchard.first_day, block.ripe_from),
    last: time.days_between(orchard.first_day, block.ripe_until),
  }
}

pub data Season {
  is_rainy: List<Bool>,   // by day
  windows: List<Window>,  // by block
  by_urgency: List<u16>,  // the blocks' positions, with the most urgent first
  turnover_key: u32,
}

// The most urgent block is the one that spoils first, then the one whose bins are worth most, and
// then the one that's listed first.
spec fn is_more_urgent(blocks: [Block], windows: [Window], one: Int, other: Int) -> Bool {
  require 0 <= one < blocks.size, 0 <= other < blocks.size, windows.size == blocks.size

  if windows[one].last != windows[other].last { return windows[one].last < windows[other].last }
  (value, other_value) = (blocks[one].bin_value.units, blocks[other].bin_value.units)
  if value != other_value { value > other_value } else { one < other }
}

// The order has every block once, and each is more urgent than all that follow it.
spec fn is_ranking(blocks: [Block], windows: [Window], order: [u16]) -> Bool {
  windows.size == blocks.size
    and order.size == blocks.size
    and (every at in order { at < blocks.size })
    and (every at in 0..blocks.size {
      any listed in order { listed == at }
    })
    and every later in 0..order.size {
      every rank in 0..later { is_more_urgent(blocks, windows, order[rank], order[later]) }
    }
}

pub spec fn Season.is_ranked(self, orchard: Orchard) -> Bool {
  is_ranking(orchard.blocks, @windows, @by_urgency)
}

// The window is the block's own, moved no further than the year's shift and the block's allow.
spec fn is_likely_window(orchard: Orchard, block: Block, window: Window) -> Bool {
  shift = window.first - time.days_between(orchard.first_day, block.ripe_from)
  shift.abs() <= orchard.weather.shift_days + block.shift_days
    and window.last == time.days_between(orchard.first_day, block.ripe_until) + shift
}

// Draws the season with this number. It's the same however many others are drawn.
pub fn Season.draw(orchard: Orchard, seed: Int, number: Size) -> Season {
  claim result.is_ranked(orchard) and result.is_rainy.size == 7 * orchard.weeks()
  claim every at, block in orchard.blocks { is_likely_window(orchard, block, result.windows[at]) }

  var rng = random.stream(seed, number)
  turnover_key = u32.wrap(rng.next())
  year_shift = draw_shift(edit rng, orchard.weather.shift_days)
  is_rainy = draw_rain(edit rng, orchard.weather)
  windows = orchard.blocks.map(block => draw_window(edit rng, orchard, block, year_shift))
  by_urgency = rank_blocks(orchard.blocks, windows)
  Season { is_rainy, windows, by_urgency, turnover_key }
}

fn draw_window(edit rng: random.Rng, orchard: Orchard, block: Block, year_shift: Int) -> Window {
  proved require year_shift.abs() <= orchard.weather.shift_days
  claim is_likely_window(orchard, block, result)

  shift = year_shift + draw_shift(edit rng, block.shift_days)
  window = unshifted_window(orchard, block)
  Window { first: window.first + shift, last: window.last + shift }
}

// Up to `limit` days either way, with small shifts the likeliest.
fn draw_shift(edit rng: random.Rng, limit: Size) -> Int {
  claim result.abs() <= limit

  rng.between(0, limit) - rng.between(0, limit)
}

// A spell keeps yesterday's roll and not yesterday's weather, so that it bunches wet days together
// without changing any week's odds.
fn draw_rain(edit rng: random.Rng, weather: Weather) -> List<Bool> {
  claim result.size == 7 * weather.rain_percent_by_week.size

  var is_rainy = List<Bool>(), roll = draw_percent(edit rng)
  for rain_percent in weather.rain_percent_by_week {
    for _ in 0..7 {
      if draw_percent(edit rng) >= weather.spell_percent { roll = draw_percent(edit rng) }
      is_rainy.push(roll < rain_percent)
    }
  }

  is_rainy
}

// From 0.0 to 99.9.
fn draw_percent(edit rng: random.Rng) -> Percent { Percent.units(rng.below(1000)) }

// What makes a block urgent is packed into one number, which sorts fastest: dates are fewer than
// 2^22 days apart, a price is under 2^30 cents, and there are under 2^10 blocks.
fn rank_blocks(blocks: [Block], windows: [Window]) -> List<u16> {
  proved require windows.size == blocks.size <= 1 << 10
  claim is_ranking(blocks, windows, result)

  var keys = List.filled_by(blocks.size, at => {
    (windows[at].last * (1 << 30) - blocks[at].bin_value.units) * (1 << 10) + at
  })

  spec unsorted = keys
  prove every at, key in unsorted { key.floor_mod(1 << 10) == at }
  numbers.sort_ints(edit keys)
  proof permutation_has_same_items(keys, unsorted)
  prove every key in keys {
    key.floor_mod(1 << 10) < blocks.size and unsorted[key.floor_mod(1 << 10)] == key
  }

  prove every later in 0..keys.size {
    every rank in 0..later { keys[rank] < keys[later] }
  }

  keys.map(key => u16(key.floor_mod(1 << 10)))
}

const quit_bits = 24

// A chance of quitting, in the form that `quits` takes.
pub fn quit_threshold(chance: Percent) -> u32 { u32((chance.units << quit_bits) / 1000) }

// Whether whoever holds this job leaves at the end of this week. It's a hash and not a generator,
// so that the answer is the same in a crew of any size, and a lane can work it out by itself.
pub inline fn quits(turnover_key: u32, week: Size, job: Size, threshold: u32) -> Bool {
  quit_roll(turnover_key, job_ticket(week, job)) < threshold
}

// A week's jobs have consecutive tickets.
pub inline fn job_ticket(week: Size, job: Size) -> u32 { u32.wrap(week *% max_crew +% job) }

pub inline fn quit_roll(turnover_key: u32, ticket: u32) -> u32 {
  scramble(turnover_key ^ scramble(ticket)) >> (32 - quit_bits)
}

// MurmurHash3's finalizer.
inline fn scramble(input: u32) -> u32 {
  once = (input ^ (input >> 16)) *% 0x85eb_ca6b
  twice = (once ^ (once >> 13)) *% 0xc2b2_ae35
  twice ^ (twice >> 16)
}
