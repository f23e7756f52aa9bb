// What ripens and what falls due on each working day of a batch's seasons. With this, a lane only
// has to keep its backlog, which is how many ripe bins are on the trees in all.
//
// That's enough to tell what spoils, because the crew picks the most urgent fruit first. Cut the
// order of urgency anywhere: the blocks after the cut are touched only when they're all that's
// left. So what remains of them is the least, over all mornings so far, of that morning's backlog
// plus what has ripened of them since. The rest of the backlog is in the blocks before the cut.
import arrays
import time
import ./orchard { Block, Orchard, full_bin }
import ./rows { Row, Whole, any_lane, lane_count, lesser, row_of }
import ./season { Season }

pub type Calendar<N: Whole> {
  pub readonly days: List<Day<N>>,  // Days off are left out.
  pub readonly dues: List<Due<N>>,
  pub readonly due_blocks: List<Row<u16>>,  // each due's position in the orchard
  pub readonly missed_value: Row<u64>,      // of blocks that aren't ripe on any working day
  ripened_since: List<Row<N.Packed>>,
}

// A day's "lasting" bins are those that have ripened by then, and fall due on a later day.
pub type Day<N: Whole> {
  pub readonly ripening: Row<N>,
  pub readonly dry_hours: Row<N>,
  safe_backlog: Row<N>,  // Up to this, nothing can spoil.
  lasting: Row<N.Packed>,
  dues: Span,
  // The lasting bins that have ripened since each of the mornings that can matter.
  ripened_since: Span,
  first_morning: u16,
}

// A block on its last working day, in each lane that has one. The others have no bins.
pub type Due<N: Whole> { pub readonly bins: Row<N.Packed>, first_day: Row<u16>, value: Row<u32> }

type Span { start: u32, end: u32 }

// An F32 is exact up to twice this, and the spare bit makes its quotients round the right way.
const most_in_f32 = 1 << 23

// Whether every number that the lanes need is exact in an F32, and every backlog fits its tables.
pub fn fits_f32(orchard: Orchard) -> Bool {
  jobs = orchard.most_jobs()
  jobs * orchard.pickers.full_pace() * orchard.terms.hours_per_day + full_bin <= most_in_f32
    and jobs * 7 * 24 * orchard.weeks() <= most_in_f32
    and most_ripe_bins(orchard) <= u16.max_value()
}

// The year's shift moves all the windows together, so it can't make more of them overlap.
fn most_ripe_bins(orchard: Orchard) -> Int {
  var changes = List<(Int, Int)>(), ripe = 0, most = 0
  for block in orchard.blocks {
    opens = time.days_between(orchard.first_day, block.ripe_from) - block.shift_days
    closes = time.days_between(orchard.first_day, block.ripe_until) + block.shift_days + 1
    changes.extend([(opens, block.bins), (closes, -block.bins)])
  }

  for (_, change) in changes.sorted() {
    ripe += change
    most = max(most, ripe)
  }

  most
}

fn workdays_before(orchard: Orchard, day: Int) -> Size {
  within = day.clamp(0, 7 * orchard.weeks())
  within / 7 * orchard.terms.days_per_week + min(within % 7, orchard.terms.days_per_week)
}

// Lanes that there's no season for have no fruit.
pub simd fn Calendar.new(orchard: Orchard, seasons: [Season]) -> Calendar<N> {
  terms = orchard.terms
  day_count = orchard.weeks() * terms.days_per_week
  var drafts = List.filled(day_count, Draft {}), missed_value = [u64(0); lane_count]
  for lane, season in seasons {
    for day, edit draft in drafts {
      is_rainy = season.is_rainy[day / terms.days_per_week * 7 + day % terms.days_per_week]
      draft.dry_hours[lane] = u8(Int(not is_rainy) * terms.hours_per_day)
    }

    for at in reverse season.blocks_by_urgency(orchard.blocks) {
      block = orchard.blocks[at]
      start = workdays_before(orchard, season.windows[at].first)
      end = workdays_before(orchard, season.windows[at].last + 1)
      if start == end {
        missed_value[lane] += u64(block.bins * block.bin_value.units)
        continue
      }

      drafts[start].ripening[lane] += u32(block.bins)
      drafts[end - 1].add_due(lane, at, block, start)
    }
  }

  due_count = drafts.sum(draft => draft.dues.size)
  var calendar = Calendar<N> { days: [], dues: [], due_blocks: [], missed_value, ripened_since: [] }
  calendar.days.reserve(day_count)
  calendar.dues.reserve(due_count)
  calendar.due_blocks.reserve(due_count)
  var lasting = Lasting { by_day: drafts.map(draft => draft.ripening) }
  for day in 0..day_count { calendar.add_day(drafts[..day + 1], edit lasting) }
  calendar
}

// A day, while the seasons are being dealt into its lanes.
type Draft {
  ripening: Row<u32> = [0; lane_count],
  dry_hours: Row<u8> = [0; lane_count],
  due_counts: Row<u16> = [0; lane_count],
  dues: List<DraftDue> = [],  // from the least urgent
}

type DraftDue {
  block: Row<u16> = [0; lane_count],
  first_day: Row<u16> = [0; lane_count],
  bins: Row<u32> = [0; lane_count],
  value: Row<u32> = [0; lane_count],
}

inline fn Draft.add_due(edit self, lane: Size, at: Size, block: Block, first_day: Size) {
  if @due_counts[lane] == @dues.size { @dues.push(DraftDue {}) }
  edit due = @dues[@due_counts[lane]]
  due.block[lane] = u16(at)
  due.first_day[lane] = u16(first_day)
  due.bins[lane] = u32(block.bins)
  due.value[lane] = u32(block.bin_value.units)
  @due_counts[lane] += 1
}

// The bins that aren't due yet: by the day that they ripen, and the sum of those that have.
type Lasting { by_day: List<Row<u32>>, ripe: Row<u32> = [0; lane_count] }

// Adds the last of these days.
inline fn Calendar.add_day(edit self, drafts: [Draft], edit lasting: Lasting) {
  draft = drafts[drafts.size - 1]
  for k in 0..lane_count { lasting.ripe[k] += draft.ripening[k] }

  dues = Span { start: u32(@dues.size), end: u32(@dues.size + draft.dues.size) }
  var oldest_due = drafts.size
  for due in draft.dues {
    @dues.push(Due { bins: packed<N>(due.bins), first_day: due.first_day, value: due.value })
    @due_blocks.push(due.block)
    for k in 0..lane_count { lasting.ripe[k] -= due.bins[k] }
    for lane, first_day in due.first_day {
      lasting.by_day[first_day][lane] -= due.bins[lane]
      oldest_due = min(oldest_due, if due.bins[lane] > 0 { Int(first_day) } else { drafts.size })
    }
  }

  // A morning can only matter if fruit has ripened since that's now due, and some that's less
  // urgent was already ripe.
  var since = [u32(0); lane_count], safe = copy lasting.ripe, is_open = copy draft.due_counts
  var first_morning = drafts.size
  start = @ripened_since.size
  while not draft.dues.is_empty() {
    first_morning -= 1
    (ripened, kept) = (drafts[first_morning].ripening, lasting.by_day[first_morning])
    matters =
      @ripened_since.size > start or any_lane(k => (is_open[k] > 0) & (kept[k] < ripened[k]))
    for k in 0..lane_count {
      since[k] += kept[k]
      safe[k] = if is_open[k] > 0 { since[k] } else { safe[k] }
      is_open[k] = if kept[k] < ripened[k] { 0 } else { is_open[k] }
    }

    if first_morning <= oldest_due and since == lasting.ripe { break }
    if matters { @ripened_since.push(packed<N>(since)) }
  }

  @ripened_since[start..].reverse()
  @days.push(Day {
    ripening: arrays.map(draft.ripening, bins => N.from_count(i32(bins))),
    dry_hours: arrays.map(draft.dry_hours, hours => N.from_count(hours)),
    safe_backlog: arrays.map(safe, bins => N.from_count(i32(bins))),
    lasting: packed<N>(lasting.ripe),
    dues,
    ripened_since: Span { start: u32(start), end: u32(@ripened_since.size) },
    first_morning: u16(min(first_morning + 1, drafts.size)),
  })
}

inline fn packed<N: Whole>(bins: Row<u32>) -> Row<N.Packed> { arrays.map(bins, it => N.pack(it)) }

// The backlog once a day's unpicked dues have spoiled, given each morning's so far. `on_loss` gets
// a due's position and its lost bins. `bounds` is scratch space, with a row for each day.
pub inline fn Calendar.spoil(
  self,
  day: Day<N>,
  backlog: Row<N>,
  mornings: [Row<N>],
  edit bounds: [Row<N>],
  on_loss: fn(Size, Row<u32>, Row<u32>),
) -> Row<N> {
  if not any_lane(k => backlog[k] > day.safe_backlog[k]) { return backlog }

  ripened_since = @ripened_since[day.ripened_since.start..day.ripened_since.end]
  backlogs = mornings[day.first_morning..][..ripened_since.size]
  edit by_morning = bounds[..ripened_since.size]
  var ripened = row_of<N>(0)
  for k in 0..lane_count { ripened[k] = N.unpack(day.lasting[k]) }
  var after_cut = copy ripened
  for at, since in ripened_since {
    var bound = backlogs[at]
    for k in 0..lane_count {
      bound[k] += N.unpack(since[k])
      after_cut[k] = lesser(after_cut[k], bound[k])
    }

    by_morning[at] = bound
  }

  if not any_lane(k => backlog[k] > after_cut[k]) { return backlog }

  // Move the cut up past one due after another, until all that spoils is accounted for.
  for k in 0..lane_count { after_cut[k] = lesser(after_cut[k], backlog[k]) }
  unspoiled = after_cut
  for position in Int(day.dues.start)..Int(day.dues.end) {
    due = @dues[position]
    var bins = row_of<N>(0), with_due = backlog, lost = [u32(0); lane_count]
    for k in 0..lane_count {
      bins[k] = N.unpack(due.bins[k])
      ripened[k] += bins[k]
      with_due[k] = lesser(with_due[k], ripened[k])
    }

    var lag = [i32(0); lane_count]
    for k in 0..lane_count { lag[k] = i32(due.first_day[k]) - i32(day.first_morning) }
    for edit stored in by_morning {
      var bound = stored
      for k in 0..lane_count {
        bound[k] = if lag[k] >= 0 { bound[k] + bins[k] } else { bound[k] }
        with_due[k] = lesser(with_due[k], bound[k])
        lag[k] -%= 1
      }

      stored = bound
    }

    for k in 0..lane_count { lost[k] = (with_due[k] - after_cut[k]).to_count() }
    on_loss(position, lost, due.value)
    after_cut = with_due
    if not any_lane(k => backlog[k] > after_cut[k]) { break }
  }

  unspoiled
}
