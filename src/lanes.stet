// Plays 16 seasons side by side, one in each SIMD lane, with the same results as plain.stet.
//
// The lanes use `+%` and `*%` only to keep overflow tests out of the vector loops, and nothing
// wraps. The largest number is a day's work at orchard.stet's limits, which is 1.2 billion.
import ./crop { Tally }
import ./orchard { Headcount, Orchard, Pickers, full_bin }
import ./outcome { Bill, Outcome, Week }
import ./crew_tree { CrewTree }
import ./rows { lane_count }
import ./season { Season }
import ./turnover { Census, Turnover, usual_stays }

// One number for each season.
type Row = [i32; lane_count]

const zeros: Row = [0; lane_count]

// Seasons that are laid out for the lanes. That's done once, and serves every plan.
pub type Batch {
  size: Size,           // The lanes after these repeat a season, and are never read.
  is_rainy: List<Row>,  // by day
  ranks: List<Rank>,
  ripe_ranks: List<Span>,  // by day: outside this span, no lane has a ripe block
  turnover: Turnover,
}

// Each lane's nth most urgent block. A season's order never changes, so sorting each lane's blocks
// beforehand turns "find the most urgent" into one pass down the ranks, with no gathers.
type Rank { block: Row, bins: Row, first_day: Row, last_day: Row }

type Span { start: Size, end: Size }

pub fn Batch.new(orchard: Orchard, seasons: [Season]) -> Batch {
  require 1 <= seasons.size <= lane_count

  days = 7 * orchard.weeks()
  var is_rainy = List.filled(days, zeros), turnover_keys = [u32(0); lane_count]
  var ranks = List.filled(orchard.blocks.size, Rank {
    block: zeros,
    bins: zeros,
    first_day: zeros,
    last_day: zeros,
  })

  for lane in 0..lane_count {
    season = seasons[lane % seasons.size]
    turnover_keys[lane] = season.turnover_key
    for day, is_wet in season.is_rainy { is_rainy[day][lane] = i32(is_wet) }
    for position, at in season.blocks_by_urgency(orchard.blocks) {
      edit rank = ranks[position]
      rank.block[lane] = i32(at)
      rank.bins[lane] = i32(orchard.blocks[at].bins)
      rank.first_day[lane] = i32(season.windows[at].first)
      rank.last_day[lane] = i32(season.windows[at].last)
    }
  }

  ripe_ranks = List.filled_by(days, day => ripe_span(ranks, i32(day)))
  Batch {
    size: seasons.size,
    is_rainy,
    ranks,
    ripe_ranks,
    turnover: Turnover(orchard, turnover_keys, orchard.most_jobs()),
  }
}

inline fn Rank.is_ripe(self, lane: Int, day: i32) -> Bool {
  (@first_day[lane] <= day) & (day <= @last_day[lane])
}

fn ripe_span(ranks: [Rank], day: i32) -> Span {
  var start: Size? = none, end: Size = 0
  for position, rank in ranks {
    for lane in 0..lane_count {
      if rank.is_ripe(lane, day) { (start, end) = (start else position, position + 1) }
    }
  }

  Span { start: start else end, end }
}

type WeekRows {
  pickers: Row = zeros,
  hires: Row = zeros,
  bins_picked: Row = zeros,
  days_picked: Row = zeros,
  worked_hours: Row = zeros,
  paid_hours: Row = zeros,
}

// The whole crew's pace after 0 to 6 more days of picking.
type Paces = [Row; 7]

// The crew that was played last. The next one keeps the weeks that they share.
type Harvest {
  census: Census,
  unpicked: List<List<Row>>,  // by the weeks played, and then by rank
  weeks: List<WeekRows> = [],
}

fn Batch.start(self, tree: CrewTree) -> Harvest {
  var census = Census(tree)
  census.restart(tree, @turnover)
  Harvest { census, unpicked: [@ranks.map(rank => rank.bins)] }
}

simd fn Batch.play(
  self,
  orchard: Orchard,
  tree: CrewTree,
  branch: crew_tree.Branch,
  edit harvest: Harvest,
) {
  terms = orchard.terms
  guaranteed_hours = i32(terms.guaranteed_hours)
  harvest.weeks.truncate(branch.first_week)
  harvest.unpicked.truncate(branch.first_week + 1)
  for roster in branch.rosters {
    week = harvest.weeks.size
    var unpicked = harvest.unpicked[week], totals = WeekRows {}, part_bin = zeros
    stayers = harvest.census.count(tree, @turnover, roster)
    for k in 0..lane_count {
      totals.pickers[k] = i32(stayers[0][k])
      totals.hires[k] = i32(stayers[0][k] - stayers[1][k])
    }

    var paces = find_paces(orchard.pickers, stayers, harvest.weeks)
      else find_paces(
        orchard.pickers,
        harvest.census.count_all(tree, @turnover, roster, week),
        harvest.weeks,
      )
      else panic("nobody was hired before the first week")
    for day in 7 * week..7 * week + terms.days_per_week {
      (picked, hours) =
        @pick_for_day(day, terms.hours_per_day, paces[0], edit part_bin, edit unpicked)
      for k in 0..lane_count {
        totals.bins_picked[k] +%= picked[k]
        totals.days_picked[k] +%= i32(hours[k] > 0)
        totals.worked_hours[k] +%= hours[k]
      }

      for ahead in 0..6 {
        for k in 0..lane_count {
          paces[ahead][k] = if hours[k] > 0 { paces[ahead + 1][k] } else { paces[ahead][k] }
        }
      }
    }

    for k in 0..lane_count {
      totals.paid_hours[k] = max(totals.worked_hours[k], guaranteed_hours)
    }

    harvest.weeks.push(totals)
    harvest.unpicked.push(unpicked)
  }
}

// Takes what each week's hires still have to learn off a crew at full speed. It's none if pickers
// who have stayed longer than `stayers` tells apart may still be learning.
inline fn find_paces(pickers: Pickers, stayers: [rows.Row<u32>], past: [WeekRows]) -> Paces? {
  full_pace = i32(pickers.full_pace())
  gain = i32(pickers.daily_gain())
  var top_pace = zeros, to_learn = [full_pace - i32(pickers.starting_pace()); lane_count]
  for k in 0..lane_count { top_pace[k] = i32(stayers[0][k]) *% full_pace }

  var paces: Paces = [top_pace; 7]
  for ago in 0..stayers.size - 1 {
    var hired = zeros
    for k in 0..lane_count { hired[k] = i32(stayers[ago][k] - stayers[ago + 1][k]) }
    for ahead in 0..7 {
      for k in 0..lane_count {
        paces[ahead][k] -%= hired[k] *% max(to_learn[k] -% i32(ahead) *% gain, 0)
      }
    }

    if ago == past.size { return paces }
    practice = past[past.size - 1 - ago].days_picked
    for k in 0..lane_count { to_learn[k] -%= practice[k] *% gain }
    if to_learn.all(pace => pace <= 0) { return paces }
  }

  none
}

// Shares a whole day's bins among the ripe blocks, and returns the bins picked and the hours begun.
inline fn Batch.pick_for_day(
  self,
  day: Size,
  hours_per_day: Size,
  pace: Row,
  edit part_bin: Row,
  edit unpicked: [Row],
) -> (Row, Row) {
  today = i32(day)
  full_day = i32(hours_per_day)
  is_rainy = @is_rainy[day]
  var capacity = zeros
  for k in 0..lane_count {
    capacity[k] = if is_rainy[k] != 0 { 0 } else { (part_bin[k] +% pace[k] *% full_day) / full_bin }
  }

  var picked = zeros, ripe_left = zeros
  span = @ripe_ranks[day]
  for position in span.start..span.end {
    rank = @ranks[position]
    var left = unpicked[position]
    for k in 0..lane_count {
      ripe = if rank.is_ripe(k, today) { left[k] } else { 0 }
      taken = min(ripe, capacity[k] -% picked[k])
      left[k] -%= taken
      picked[k] +%= taken
      ripe_left[k] +%= ripe -% taken
    }

    unpicked[position] = left
  }

  // Lanes can't divide by the pace, so count the hours that began with work still to do.
  var hours = zeros, work = copy part_bin
  for _ in 0..hours_per_day {
    for k in 0..lane_count {
      hours[k] +%= i32((ripe_left[k] > 0) | (work[k] < picked[k] *% full_bin))
      work[k] +%= pace[k]
    }
  }

  for k in 0..lane_count {
    is_out = (is_rainy[k] == 0) & (pace[k] > 0)
    unfinished = if ripe_left[k] > 0 { work[k] -% picked[k] *% full_bin } else { 0 }
    part_bin[k] = if is_out { unfinished } else { part_bin[k] }
    hours[k] = if is_out { hours[k] } else { 0 }
  }

  (picked, hours)
}

// How each of the batch's seasons ends with `crew[week]` jobs in each week.
pub fn Batch.outcomes(self, orchard: Orchard, crew: [Headcount]) -> List<Outcome> {
  tree = CrewTree(crew.size, [crew])
  var harvest = @start(tree)
  @play(orchard, tree, tree.branches[0], edit harvest)
  List.filled_by(@size, lane => {
    var blocks = List.filled(@ranks.size, Tally {})
    for position, rank in @ranks {
      left = Int(harvest.unpicked[harvest.weeks.size][position][lane])
      picked = rank.bins[lane] - left
      has_closed = rank.last_day[lane] < 7 * crew.size
      blocks[rank.block[lane]] = if has_closed {
        Tally { picked, spoiled: left }
      } else {
        Tally { picked, on_tree: left }
      }
    }

    Outcome { blocks, weeks: harvest.weeks.map(week => week.in_lane(lane)) }
  })
}

// For each of the tree's crews, the sum of those outcomes' bills, without the work of building
// them.
pub fn Batch.bills(self, orchard: Orchard, tree: CrewTree) -> List<Bill> {
  var harvest = @start(tree), bills = List.filled(tree.branches.size, Bill {})
  for branch in tree.branches {
    @play(orchard, tree, branch, edit harvest)
    bills[branch.crew] = @bill(orchard, harvest)
  }

  bills
}

fn Batch.bill(self, orchard: Orchard, harvest: Harvest) -> Bill {
  var lost_fruit: i128 = 0, paid_hours = 0, hires = 0
  for position, rank in @ranks {
    for lane in 0..@size {
      value = orchard.blocks[rank.block[lane]].bin_value
      lost_fruit += Int(harvest.unpicked[harvest.weeks.size][position][lane]) * value.units
    }
  }

  for week in harvest.weeks {
    for lane in 0..@size {
      paid_hours += Int(week.pickers[lane]) * week.paid_hours[lane]
      hires += week.hires[lane]
    }
  }

  Bill {
    lost_fruit,
    wages: i128(paid_hours) * orchard.terms.hourly_wage.units,
    hiring: i128(hires) * orchard.terms.cost_per_hire.units,
  }
}

fn WeekRows.in_lane(self, lane: Int) -> Week {
  Week {
    pickers: @pickers[lane],
    hires: @hires[lane],
    bins_picked: @bins_picked[lane],
    worked_hours: @worked_hours[lane],
    paid_hours: @paid_hours[lane],
  }
}
