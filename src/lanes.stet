// Plays 16 seasons side by side, one in each SIMD lane, with the same results as plain.stet.
//
// The lanes use `+%` and `*%` only to keep overflow tests out of the vector loops, and nothing
// wraps. The largest number is a day's work at orchard.stet's limits, which is 1.2 billion.
import ./crop { Tally }
import ./orchard { Headcount, Orchard, Pickers, full_bin }
import ./outcome { Bill, Outcome, Week }
import ./season { Season, quit_threshold, quits }

pub const lane_count = 16

// One number for each season.
type Row = [i32; lane_count]

const zeros: Row = [0; lane_count]

// Seasons that are laid out for the lanes. That's done once, and serves every plan.
pub type Batch {
  size: Size,           // The lanes after these repeat a season, and are never read.
  is_rainy: List<Row>,  // by day
  ranks: List<Rank>,
  ripe_ranks: List<Span>,  // by day: outside this span, no lane has a ripe block
  turnover_keys: [u32; lane_count],
}

// Each lane's nth most urgent block. A season's order never changes, so sorting each lane's blocks
// beforehand turns "find the most urgent" into one pass down the ranks, with no gathers.
type Rank { block: Row, bins: Row, first_day: Row, last_day: Row }

type Span { start: Size, end: Size }

pub fn Batch.new(orchard: Orchard, seasons: [Season]) -> Batch {
  require 1 <= seasons.size <= lane_count

  days = 7 * orchard.weeks()
  var is_rainy = List.filled(days, zeros), turnover_keys = [u32(0); lane_count]
  var ranks = List.filled(orchard.blocks.size, Rank {
    block: zeros,
    bins: zeros,
    first_day: zeros,
    last_day: zeros,
  })

  for lane in 0..lane_count {
    season = seasons[lane % seasons.size]
    turnover_keys[lane] = season.turnover_key
    for day, is_wet in season.is_rainy { is_rainy[day][lane] = i32(is_wet) }
    for position, at in season.blocks_by_urgency(orchard.blocks) {
      edit rank = ranks[position]
      rank.block[lane] = i32(at)
      rank.bins[lane] = i32(orchard.blocks[at].bins)
      rank.first_day[lane] = i32(season.windows[at].first)
      rank.last_day[lane] = i32(season.windows[at].last)
    }
  }

  ripe_ranks = List.filled_by(days, day => ripe_span(ranks, i32(day)))
  Batch { size: seasons.size, is_rainy, ranks, ripe_ranks, turnover_keys }
}

inline fn Rank.is_ripe(self, lane: Int, day: i32) -> Bool {
  (@first_day[lane] <= day) & (day <= @last_day[lane])
}

fn ripe_span(ranks: [Rank], day: i32) -> Span {
  var start: Size? = none, end: Size = 0
  for position, rank in ranks {
    for lane in 0..lane_count {
      if rank.is_ripe(lane, day) { (start, end) = (start else position, position + 1) }
    }
  }

  Span { start: start else end, end }
}

// One job in every lane. It's empty until `start_week`, and `pace` is as of the week's start.
type Job { start_week: Row, pace: Row }

type WeekRows {
  pickers: Row = zeros,
  hires: Row = zeros,
  bins_picked: Row = zeros,
  days_picked: Row = zeros,
  worked_hours: Row = zeros,
  paid_hours: Row = zeros,
}

// The whole crew's pace after 0 to 6 more days of picking.
type Paces = [Row; 7]

type Harvest {
  unpicked: List<Row>,  // by rank
  weeks: List<WeekRows>,
}

simd fn Batch.play(self, orchard: Orchard, crew: [Headcount]) -> Harvest {
  terms = orchard.terms
  guaranteed_hours = i32(terms.guaranteed_hours)
  var unpicked = @ranks.map(rank => rank.bins)
  var jobs = List<Job>(), weeks = List<WeekRows>(), practice = zeros
  for week, headcount in crew {
    jobs.truncate(headcount)
    jobs.grow_to(headcount, Job { start_week: [i32(week); lane_count], pace: zeros })

    var rows = WeekRows {}, part_bin = zeros
    var paces = @muster(orchard.pickers, week, practice, edit jobs, edit rows)
    for day in 7 * week..7 * week + terms.days_per_week {
      (picked, hours) =
        @pick_for_day(day, terms.hours_per_day, paces[0], edit part_bin, edit unpicked)
      for k in 0..lane_count {
        rows.bins_picked[k] +%= picked[k]
        rows.days_picked[k] +%= i32(hours[k] > 0)
        rows.worked_hours[k] +%= hours[k]
      }

      for ahead in 0..6 {
        for k in 0..lane_count {
          paces[ahead][k] = if hours[k] > 0 { paces[ahead + 1][k] } else { paces[ahead][k] }
        }
      }
    }

    for k in 0..lane_count {
      rows.paid_hours[k] = max(rows.worked_hours[k], guaranteed_hours)
    }

    practice = rows.days_picked
    weeks.push(rows)
  }

  Harvest { unpicked, weeks }
}

// The week's only pass over the jobs. It adds last week's days of `practice` to each pace, counts
// the pickers and the hires into `rows`, and notes who will leave when the week ends.
inline fn Batch.muster(
  self,
  pickers: Pickers,
  week: Size,
  practice: Row,
  edit jobs: [Job],
  edit rows: WeekRows,
) -> Paces {
  starting_pace = i32(pickers.starting_pace())
  full_pace = i32(pickers.full_pace())
  gain = i32(pickers.daily_gain())
  threshold = quit_threshold(pickers.weekly_quit_percent)
  this_week = i32(week)
  refill_week = i32(week + 1 + pickers.weeks_to_replace)
  keys = @turnover_keys

  var paces: Paces = [zeros; 7]
  for number, edit job in jobs {
    var start_week = job.start_week, pace = job.pace, top_pace = zeros
    for k in 0..lane_count {
      is_filled = start_week[k] <= this_week
      is_new = start_week[k] == this_week
      rows.pickers[k] +%= i32(is_filled)
      rows.hires[k] +%= i32(is_new)
      top_pace[k] = if is_filled { full_pace } else { 0 }
      pace[k] = if is_new { starting_pace } else { min(pace[k] +% practice[k] *% gain, full_pace) }
      leaves = is_filled & quits(keys[k], week, number, threshold)
      start_week[k] = if leaves { refill_week } else { start_week[k] }
    }

    for ahead in 0..7 {
      for k in 0..lane_count {
        paces[ahead][k] +%= min(pace[k] +% i32(ahead) *% gain, top_pace[k])
      }
    }

    job = Job { start_week, pace }
  }

  paces
}

// Shares a whole day's bins among the ripe blocks, and returns the bins picked and the hours begun.
inline fn Batch.pick_for_day(
  self,
  day: Size,
  hours_per_day: Size,
  pace: Row,
  edit part_bin: Row,
  edit unpicked: [Row],
) -> (Row, Row) {
  today = i32(day)
  full_day = i32(hours_per_day)
  is_rainy = @is_rainy[day]
  var capacity = zeros
  for k in 0..lane_count {
    capacity[k] = if is_rainy[k] != 0 { 0 } else { (part_bin[k] +% pace[k] *% full_day) / full_bin }
  }

  var picked = zeros, ripe_left = zeros
  span = @ripe_ranks[day]
  for position in span.start..span.end {
    rank = @ranks[position]
    var left = unpicked[position]
    for k in 0..lane_count {
      ripe = if rank.is_ripe(k, today) { left[k] } else { 0 }
      taken = min(ripe, capacity[k] -% picked[k])
      left[k] -%= taken
      picked[k] +%= taken
      ripe_left[k] +%= ripe -% taken
    }

    unpicked[position] = left
  }

  // Lanes can't divide by the pace, so count the hours that began with work still to do.
  var hours = zeros, work = copy part_bin
  for _ in 0..hours_per_day {
    for k in 0..lane_count {
      hours[k] +%= i32((ripe_left[k] > 0) | (work[k] < picked[k] *% full_bin))
      work[k] +%= pace[k]
    }
  }

  for k in 0..lane_count {
    is_out = (is_rainy[k] == 0) & (pace[k] > 0)
    unfinished = if ripe_left[k] > 0 { work[k] -% picked[k] *% full_bin } else { 0 }
    part_bin[k] = if is_out { unfinished } else { part_bin[k] }
    hours[k] = if is_out { hours[k] } else { 0 }
  }

  (picked, hours)
}

// How each of the batch's seasons ends with `crew[week]` jobs in each week.
pub fn Batch.outcomes(self, orchard: Orchard, crew: [Headcount]) -> List<Outcome> {
  harvest = @play(orchard, crew)
  List.filled_by(@size, lane => {
    var blocks = List.filled(@ranks.size, Tally {})
    for position, rank in @ranks {
      left = Int(harvest.unpicked[position][lane])
      picked = rank.bins[lane] - left
      has_closed = rank.last_day[lane] < 7 * crew.size
      blocks[rank.block[lane]] = if has_closed {
        Tally { picked, spoiled: left }
      } else {
        Tally { picked, on_tree: left }
      }
    }

    Outcome { blocks, weeks: harvest.weeks.map(rows => rows.in_lane(lane)) }
  })
}

// The sum of those outcomes' bills, without the work of building them.
pub fn Batch.bill(self, orchard: Orchard, crew: [Headcount]) -> Bill {
  harvest = @play(orchard, crew)
  var lost_fruit: i128 = 0, paid_hours = 0, hires = 0
  for position, rank in @ranks {
    for lane in 0..@size {
      value = orchard.blocks[rank.block[lane]].bin_value
      lost_fruit += Int(harvest.unpicked[position][lane]) * value.units
    }
  }

  for rows in harvest.weeks {
    for lane in 0..@size {
      paid_hours += Int(rows.pickers[lane]) * rows.paid_hours[lane]
      hires += rows.hires[lane]
    }
  }

  Bill {
    lost_fruit,
    wages: i128(paid_hours) * orchard.terms.hourly_wage.units,
    hiring: i128(hires) * orchard.terms.cost_per_hire.units,
  }
}

fn WeekRows.in_lane(self, lane: Int) -> Week {
  Week {
    pickers: @pickers[lane],
    hires: @hires[lane],
    bins_picked: @bins_picked[lane],
    worked_hours: @worked_hours[lane],
    paid_hours: @paid_hours[lane],
  }
}
