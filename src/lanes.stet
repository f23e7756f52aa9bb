// Plays 16 seasons side by side, one in each SIMD lane, with the same results as plain.stet.
//
// The lanes use `+%` and `wrap` only to keep overflow tests out of the vector loops, and nothing
// wraps. The largest number is a batch's lost fruit at orchard.stet's limits, which fits a u64.
import ./calendar { Calendar, Day, stride }
import ./crew_tree { CrewTree }
import ./crop { Tally }
import ./orchard { Orchard, full_bin }
import ./outcome { Bill, Outcome, Week }
import ./rows { Row, Whole, any_lane, greater, lane_count, lesser, row_by, row_of }
import ./season { Season }
import ./turnover { Census, Turnover }

// Seasons that are laid out for the lanes. That's done once, and serves every plan.
pub type Batch<N: Whole> {
  size: Size,  // The lanes after these are never read.
  calendar: Calendar<N>,
  turnover: Turnover,
}

pub fn Batch.new(orchard: Orchard, seasons: [Season]) -> Batch<N> {
  require 1 <= seasons.size <= lane_count

  var keys = [u32(0); lane_count]
  for lane, season in seasons { keys[lane] = season.turnover_key }
  Batch {
    size: seasons.size,
    calendar: Calendar<N>(orchard, seasons),
    turnover: Turnover(orchard, keys, orchard.most_jobs()),
  }
}

// The crew that was played last. The next one keeps the weeks that they share, and overwrites the
// rest. One harvest serves for one batch after another.
type Harvest<N: Whole> {
  census: Census,
  mornings: List<Row<N>>,          // the backlog that each working day starts with
  practice: List<Row<N>>,          // by week: the pace that it adds to a learner's
  totals: List<Totals<N>>,         // by the weeks played
  bounds: List<[Row<N>; stride]>,  // scratch space for the calendar
}

type Totals<N: Whole> { paid_hours: Row<N>, hires: Row<N>, lost_value: Row<u64> }

fn Harvest.new(orchard: Orchard, tree: CrewTree) -> Harvest<N> {
  days = tree.weeks * orchard.terms.days_per_week
  zeros = row_of<N>(0)
  Harvest {
    census: Census(tree),
    mornings: List.filled(stride + days + 1, zeros),
    practice: List.filled(tree.weeks, zeros),
    totals: List.filled(tree.weeks + 1, Totals {
      paid_hours: zeros,
      hires: zeros,
      lost_value: [0; lane_count],
    }),
    bounds: List.filled(days.ceil_div(stride), [zeros; stride]),
  }
}

// The orchard's settings, in the lanes' kind of number.
type Rates<N: Whole> {
  full_pace: N,
  to_learn: N,
  daily_gain: N,
  guaranteed_hours: N,
  days_per_week: Int where 1 <= it <= 7,
}

fn Rates.new(orchard: Orchard) -> Rates<N> {
  pickers = orchard.pickers
  Rates {
    full_pace: N.from_count(i32(pickers.full_pace())),
    to_learn: N.from_count(i32(pickers.full_pace() - pickers.starting_pace())),
    daily_gain: N.from_count(i32(pickers.daily_gain())),
    guaranteed_hours: N.from_count(i32(orchard.terms.guaranteed_hours)),
    days_per_week: orchard.terms.days_per_week,
  }
}

// The whole crew's pace after 0 to 6 more days of picking.
type Paces<N> = [Row<N>; 7]

// A week, as it's being played.
type WeekRows<N: Whole> {
  pickers: Row<N>,
  hires: Row<N>,
  backlog: Row<N>,
  part_bin: Row<N>,
  practice: Row<N>,
  bins_picked: Row<N>,
  worked_hours: Row<N>,
  paid_hours: Row<N>,
}

// `on_loss` gets the position of one of the calendar's dues, and the bins that it loses.
inline fn Batch.play_week(
  self,
  rates: Rates<N>,
  tree: CrewTree,
  number: Size,
  roster: u32,
  edit harvest: Harvest<N>,
  on_loss: fn(Size, Row<u32>),
) -> WeekRows<N> {
  stayers = harvest.census.stayers[roster]
  zeros = row_of<N>(0)
  var paces = [zeros; 7]
  if not find_paces(rates, stayers, harvest.practice[..number], edit paces) {
    all_stayers = harvest.census.count_all(tree, @turnover, roster, number)
    _ = find_paces(rates, all_stayers, harvest.practice[..number], edit paces)
  }

  first_day = number * rates.days_per_week
  var week = WeekRows {
    pickers: row_by(k => N.from_count(stayers[0][k])),
    hires: zeros,
    backlog: harvest.mornings[stride + first_day],
    part_bin: [-work_offset; lane_count],
    practice: zeros,
    bins_picked: zeros,
    worked_hours: zeros,
    paid_hours: zeros,
  }

  var lost_value = harvest.totals[number].lost_value
  days = @calendar.days[first_day..first_day + rates.days_per_week]
  for weekday in 0..7 {  // A fixed count gets the loop unrolled.
    if weekday == days.size { break }
    day = days[weekday]
    week.pick_for_day(rates, day, edit paces)
    if any_lane(k => week.backlog[k] > day.safe_backlog[k]) {
      week.backlog = @calendar.spoil(
        first_day + weekday,
        week.backlog,
        harvest.mornings,
        edit harvest.bounds,
        (due, bins, value) => {
          for k in 0..lane_count { lost_value[k] +%= u64(bins[k]) * u64(value[k]) }
          on_loss(due, bins)
        },
      )
    }

    harvest.mornings[stride + first_day + weekday + 1] = week.backlog
  }

  var paid_hours = harvest.totals[number].paid_hours, hires = harvest.totals[number].hires
  for k in 0..lane_count {
    week.hires[k] = N.from_count(stayers[0][k] -% stayers[1][k])
    week.paid_hours[k] = greater(week.worked_hours[k], rates.guaranteed_hours)
    paid_hours[k] = week.pickers[k].mul_add(week.paid_hours[k], paid_hours[k])
    hires[k] += week.hires[k]
  }

  harvest.practice[number] = week.practice
  harvest.totals[number + 1] = Totals { paid_hours, hires, lost_value }
  week
}

// Takes what each week's hires still have to learn off a crew at full speed. Returns false if
// pickers who have stayed longer than `stayers` tells apart may still be learning.
inline fn find_paces<N: Whole>(
  rates: Rates<N>,
  stayers: [Row<i32>],
  practice: [Row<N>],
  edit paces: Paces<N>,
) -> Bool {
  var to_learn = [rates.to_learn; lane_count], top_pace = row_of<N>(0)
  for k in 0..lane_count { top_pace[k] = N.from_count(stayers[0][k]) * rates.full_pace }

  paces = [top_pace; 7]
  for ago in 0..stayers.size - 1 {
    var minus_hired = row_of<N>(0), shortfall = copy to_learn
    for k in 0..lane_count {
      minus_hired[k] = N.from_count(stayers[ago + 1][k] -% stayers[ago][k])
    }

    for ahead in 0..7 {
      for k in 0..lane_count {
        paces[ahead][k] = minus_hired[k].mul_add(greater(shortfall[k], 0), paces[ahead][k])
        shortfall[k] -= rates.daily_gain
      }
    }

    if ago == practice.size { return true }
    learned = practice[practice.size - 1 - ago]
    for k in 0..lane_count { to_learn[k] -= learned[k] }
    if not any_lane(k => to_learn[k] > 0) { return true }
  }

  false
}

// Work is kept less this much, which is just under half a bin. Rounding it to the nearest bin then
// rounds the true work down, and that's the quicker way to round.
const work_offset = 499.5
const bins_per_work = 1.0 / full_bin

// At a pace of 0 it's infinite, so the crew works the whole day.
inline fn hours_begun<N: Whole>(work: N, pace: N) -> N { (work / pace).rounded_up() }

inline fn WeekRows.pick_for_day(edit self, rates: Rates<N>, day: Day<N>, edit paces: Paces<N>) {
  var pickable = row_of<N>(0)
  for k in 0..lane_count {
    pace = paces[0][k]
    ripe = @backlog[k] + day.ripening[k]
    work = pace.mul_add(day.dry_hours[k], @part_bin[k])
    capacity = work.rounded_product(bins_per_work)
    is_out = (day.dry_hours[k] > 0) & (@pickers[k] > 0)
    is_picking = is_out & (ripe > 0)
    work_to_finish = ripe.mul_add(full_bin, -work_offset - @part_bin[k])
    hours = lesser(hours_begun(work_to_finish, pace), day.dry_hours[k])
    unfinished = capacity.mul_add(-full_bin, work)

    @worked_hours[k] = if is_picking { @worked_hours[k] + hours } else { @worked_hours[k] }
    @practice[k] = if is_picking { @practice[k] + rates.daily_gain } else { @practice[k] }
    @part_bin[k] = if is_out & (ripe <= capacity) { -work_offset } else { unfinished }
    @bins_picked[k] += lesser(ripe, capacity)
    @backlog[k] = greater(ripe - capacity, 0)
    pickable[k] = if is_out { ripe } else { 0 }
  }

  // Inside the loop above, this would keep the F64 version from being vectorized.
  for ahead in 0..6 {
    for k in 0..lane_count {
      paces[ahead][k] = if pickable[k] > 0 { paces[ahead + 1][k] } else { paces[ahead][k] }
    }
  }
}

// One crew's season in one lane, whose bill is given apart so that it can be checked.
pub data Sample { crew: Size, batch: Size, lane: Size }

// For each of the tree's crews, what all of the batches' seasons cost together.
pub simd fn bills<N: Whole>(
  orchard: Orchard,
  batches: [Batch<N>],
  tree: CrewTree,
  sample: Sample?,
) -> (List<Bill>, Bill?) {
  rates = Rates<N>(orchard)
  var harvest = Harvest<N>(orchard, tree), sums = List.filled(tree.branches.size, Bill {})
  var sampled: Bill? = none
  for at, batch in batches {
    harvest.census.count(tree, batch.turnover)
    harvest.totals[0].lost_value = batch.calendar.missed_value
    for branch in tree.branches {
      for later, roster in branch.rosters {
        _ = batch.play_week(
          rates,
          tree,
          branch.first_week + later,
          roster,
          edit harvest,
          (_, _) => {},
        )
      }

      totals = harvest.totals[tree.weeks]
      sums[branch.crew].add(totals.bill(orchard, 0, batch.size))
      if sample is some(it) and it.batch == at and it.crew == branch.crew {
        sampled = totals.bill(orchard, it.lane, it.lane + 1)
      }
    }
  }

  (sums, sampled)
}

// What the lanes from `start` to just before `end` cost together.
inline fn Totals.bill(self, orchard: Orchard, start: Size, end: Size) -> Bill {
  var lost_fruit: u64 = 0, paid_hours: u32 = 0, hires: u32 = 0
  for k in 0..lane_count {
    lost_fruit +%= if start <= k < end { @lost_value[k] } else { 0 }
  }

  for k in 0..lane_count {
    (hours, hired) = (@paid_hours[k].to_count(), @hires[k].to_count())
    paid_hours +%= if start <= k < end { hours } else { 0 }
    hires +%= if start <= k < end { hired } else { 0 }
  }

  Bill {
    lost_fruit,
    wages: Int(paid_hours) * orchard.terms.hourly_wage.units,
    hiring: Int(hires) * orchard.terms.cost_per_hire.units,
  }
}

// How each of the batch's own `seasons` ends with the tree's only crew.
pub simd fn Batch.outcomes(
  self,
  orchard: Orchard,
  seasons: [Season],
  tree: CrewTree,
) -> List<Outcome> {
  require seasons.size == @size, tree.branches.size == 1

  rates = Rates<N>(orchard)
  var harvest = Harvest<N>(orchard, tree), weeks = List<WeekRows<N>>()
  var lost = List.filled(@calendar.dues.size, [u32(0); lane_count])
  harvest.census.count(tree, @turnover)
  for number, roster in tree.branches[0].rosters {
    weeks.push(@play_week(rates, tree, number, roster, edit harvest, (due, bins) => {
      lost[due] = bins
    }))
  }

  List.filled_by(@size, lane => {
    losses = @calendar.losses_by_block(orchard, seasons[lane], due => lost[due][lane])
    blocks = List.filled_by(orchard.blocks.size, at => {
      left = losses[at]
      picked = orchard.blocks[at].bins - left
      has_closed = seasons[lane].windows[at].last < 7 * tree.weeks
      if has_closed { Tally { picked, spoiled: left } } else { Tally { picked, on_tree: left } }
    })

    Outcome { blocks, weeks: weeks.map(week => week.in_lane(lane)) }
  })
}

fn WeekRows.in_lane(self, lane: Int) -> Week {
  Week {
    pickers: @pickers[lane].to_count(),
    hires: @hires[lane].to_count(),
    bins_picked: @bins_picked[lane].to_count(),
    worked_hours: @worked_hours[lane].to_count(),
    paid_hours: @paid_hours[lane].to_count(),
  }
}
