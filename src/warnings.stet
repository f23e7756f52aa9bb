// Spots input that's valid, but likely to be a slip that makes the advice useless.
import printf
import time
import ./orchard { Block, Orchard }
import ./season { unshifted_window }

// They're in the order that they're given.
pub type Warning = never_ripe | rain_as_fraction | few_seasons

const enough_seasons = 100

pub fn warnings_of(orchard: Orchard, season_count: Int) -> List<Warning> {
  claim result.has(:never_ripe) == any block in orchard.blocks { not can_ripen(orchard, block) }
  claim result.has(:rain_as_fraction)
    == ((not any chance in orchard.weather.rain_percent_by_week { chance > 1 })
      and any chance in orchard.weather.rain_percent_by_week { 0 < chance < 1 })
  claim result.has(:few_seasons) == (season_count < 100)

  // They're in order, so none is given twice.
  claim every at in 1..result.size { Int(result[at - 1]) < Int(result[at]) }

  var warnings = List<Warning>()
  if not never_ripe(orchard).is_empty() { warnings.push(:never_ripe) }
  rain = orchard.weather.rain_percent_by_week
  if rain.all(chance => chance <= 1) and rain.any(chance => 0 < chance < 1) {
    warnings.push(:rain_as_fraction)
  }

  if season_count < enough_seasons { warnings.push(:few_seasons) }
  warnings
}

// One line, whatever a block is called.
pub fn Warning.message(self, orchard: Orchard) -> Text {
  match self {
    :never_ripe => {
      blocks = never_ripe(orchard)
      count = blocks.size.with_noun("block", "blocks")
      name = printf.replace_control_chars(blocks[0].name)
      last_day = orchard.date(7 * orchard.weeks() - 1)
      "{count} can never be ripe during the harvest, starting with \"{name}\". "
        + "Check the dates: first_day is {orchard.first_day}, and the last day is {last_day}."
    }
    :rain_as_fraction => "rain_percent_by_week looks like fractions, but is read as percentages: "
      + "20 means 20%, and 0.2 means 0.2%."
    :few_seasons => "with --seasons under {enough_seasons}, "
      + "the bad year, sure hours and sure pay can't be relied on."
  }
}

fn never_ripe(orchard: Orchard) -> List<Block> {
  orchard.blocks.filter(block => not can_ripen(orchard, block))
}

// The block's window, moved by so many days, has a day in common with the harvest's weeks.
spec fn meets_harvest(orchard: Orchard, block: Block, shift: Int) -> Bool {
  first = time.days_between(orchard.first_day, block.ripe_from) + shift
  last = time.days_between(orchard.first_day, block.ripe_until) + shift
  first <= 7 * orchard.weeks() - 1 and last >= 0
}

fn can_ripen(orchard: Orchard, block: Block) -> Bool {
  claim result == any shift: Int {
    shift.abs() <= orchard.weather.shift_days + block.shift_days
      and meets_harvest(orchard, block, shift)
  }

  most_shift = orchard.weather.shift_days + block.shift_days
  window = unshifted_window(orchard, block)
  reaches = window.first - most_shift < 7 * orchard.weeks() and window.last + most_shift >= 0
  prove if reaches {
    meets_harvest(orchard, block, (-window.first).clamp(-most_shift, most_shift))
  }

  reaches
}
