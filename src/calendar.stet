// What ripens and what falls due on each working day of a batch's seasons. With this, a lane only
// has to keep its backlog, which is how many ripe bins are on the trees in all.
//
// That's enough to tell what spoils, because the crew picks the most urgent fruit first. Cut the
// order of urgency anywhere: the blocks after the cut are touched only when they're all that's
// left. So what remains of them is the least, over all mornings so far, of that morning's backlog
// plus what has ripened of them since. The rest of the backlog is in the blocks before the cut.
import ./orchard { Block, Orchard, full_bin }
import ./rows { Row, Whole, any_lane, lane_count, lesser, row_by, row_of }
import ./season { Season, Window, unshifted_window }

pub type Calendar<N: Whole> {
  pub readonly days: List<Day<N>>,  // Days off are left out.
  pub readonly dues: List<Due<N>>,
  pub readonly missed_value: Row<u64>,  // of blocks that aren't ripe on any working day
  evenings: List<Evening<N>>,           // by day
  ripened_since: List<[Row<N.Packed>; stride]>,
}

// Mornings are looked back on this many at a time.
pub const stride = 8

pub type Day<N: Whole> {
  pub readonly ripening: Row<N>,
  pub readonly dry_hours: Row<N>,
  pub readonly safe_backlog: Row<N>,  // Up to this, nothing can spoil.
}

// The rest of a day, for when something may spoil.
type Evening<N: Whole> {
  lasting: Row<N.Packed>,  // the bins that have ripened by now, and fall due on a later day
  dues: Span,
  // The lasting bins that have ripened since each of the mornings that can matter.
  ripened_since: Span,
  first_morning: u16,  // where those start among the `mornings` that `spoil` is given
}

// A block on its last working day, in each lane that has one. The others have no bins.
pub type Due<N: Whole> { bins: Row<N.Packed>, first_day: Row<u16>, value: Row<u32> }

type Span { start: u32, end: u32 }

// An F32 is exact up to twice this, and the spare bit makes its quotients round the right way.
const most_in_f32 = 1 << 23

// Whether every number that the lanes need is exact in an F32, and every backlog fits its tables.
pub fn fits_f32(orchard: Orchard) -> Bool {
  jobs = orchard.most_jobs()
  jobs * orchard.pickers.full_pace() * orchard.terms.hours_per_day + full_bin <= most_in_f32
    and jobs * 7 * 24 * orchard.weeks() <= most_in_f32
    and most_ripe_bins(orchard) <= u16.max_value()
}

// The year's shift moves all the windows together, so it can't make more of them overlap.
fn most_ripe_bins(orchard: Orchard) -> Int {
  var changes = List<(Int, Int)>(), ripe = 0, most = 0
  for block in orchard.blocks {
    window = unshifted_window(orchard, block)
    opens = window.first - block.shift_days
    closes = window.last + block.shift_days + 1
    changes.extend([(opens, block.bins), (closes, -block.bins)])
  }

  for (_, change) in changes.sorted() {
    ripe += change
    most = max(most, ripe)
  }

  most
}

// The first working day in a window, and the one after its last.
inline fn ripe_workdays(orchard: Orchard, window: Window) -> (Size, Size) {
  (workdays_before(orchard, window.first), workdays_before(orchard, window.last + 1))
}

fn workdays_before(orchard: Orchard, day: Int) -> Size {
  within = day.clamp(0, 7 * orchard.weeks())
  within / 7 * orchard.terms.days_per_week + min(within % 7, orchard.terms.days_per_week)
}

// Lanes that there's no season for have no fruit.
pub simd fn Calendar.new(orchard: Orchard, seasons: [Season]) -> Calendar<N> {
  terms = orchard.terms
  day_count = orchard.weeks() * terms.days_per_week
  var drafts = List.filled(day_count, Draft {}), missed_value = [u64(0); lane_count]
  for lane, season in seasons {
    for week in 0..orchard.weeks() {
      for weekday, edit draft in drafts.chunk(week, terms.days_per_week) {
        draft.dry_hours[lane] =
          u8(Int(not season.is_rainy[7 * week + weekday]) * terms.hours_per_day)
      }
    }

    for at in reverse season.by_urgency {
      block = orchard.blocks[at]
      (start, end) = ripe_workdays(orchard, season.windows[at])
      if start == end {
        missed_value[lane] += u64(block.bins * block.bin_value.units)
        continue
      }

      drafts[start].ripening[lane] += u32(block.bins)
      drafts[end - 1].add_due(lane, block, start)
    }
  }

  due_count = drafts.sum(draft => draft.dues.size)
  var calendar = Calendar<N> { days: [], dues: [], missed_value, evenings: [], ripened_since: [] }

  calendar.days.reserve_exact(day_count)
  calendar.evenings.reserve_exact(day_count)
  calendar.ripened_since.reserve_exact(day_count)
  calendar.dues.reserve_exact(due_count)
  var lasting = Lasting { by_day: drafts.map(draft => draft.ripening) }
  for day in 0..day_count { calendar.add_day(drafts[..day + 1], edit lasting) }
  calendar
}

// The bins that each block loses in one of the calendar's seasons, given those of each due.
pub fn Calendar.losses_by_block(
  self,
  orchard: Orchard,
  season: Season,
  of_due: fn(Size) -> u32,
) -> List<Int> {
  var losses = orchard.blocks.map(block => Int(block.bins)), last_end = 0, due = 0
  for at in reverse season.by_urgency {
    (start, end) = ripe_workdays(orchard, season.windows[at])
    if start == end { continue }
    first_due = Int(@evenings[end - 1].dues.start)
    (due, last_end) = (if end == last_end { due + 1 } else { first_due }, end)
    losses[at] = of_due(due)
  }

  losses
}

// A day, while the seasons are being dealt into its lanes.
type Draft {
  ripening: Row<u32> = [0; lane_count],
  dry_hours: Row<u8> = [0; lane_count],
  due_counts: Row<u16> = [0; lane_count],
  dues: List<DraftDue> = [],  // from the least urgent
}

type DraftDue {
  first_day: Row<u16> = [0; lane_count],
  bins: Row<u32> = [0; lane_count],
  value: Row<u32> = [0; lane_count],
}

inline fn Draft.add_due(edit self, lane: Size, block: Block, first_day: Size) {
  if @due_counts[lane] == @dues.size { @dues.push(DraftDue {}) }
  edit due = @dues[@due_counts[lane]]
  due.first_day[lane] = u16(first_day)
  due.bins[lane] = u32(block.bins)
  due.value[lane] = u32(block.bin_value.units)
  @due_counts[lane] += 1
}

// The bins that aren't due yet: by the day that they ripen, and the sum of those that have.
type Lasting {
  by_day: List<Row<u32>>,
  ripe: Row<u32> = [0; lane_count],
  since: List<Row<u32>> = [],  // scratch space for a day's `ripened_since`
}

// Adds the last of these days.
inline fn Calendar.add_day(edit self, drafts: [Draft], edit lasting: Lasting) {
  draft = drafts[drafts.size - 1]
  for k in 0..lane_count { lasting.ripe[k] += draft.ripening[k] }

  dues = Span { start: u32(@dues.size), end: u32(@dues.size + draft.dues.size) }
  var oldest_due = drafts.size
  for due in draft.dues {
    @dues.push(Due { bins: packed<N>(due.bins), first_day: due.first_day, value: due.value })
    for k in 0..lane_count { lasting.ripe[k] -= due.bins[k] }
    for lane, first_day in due.first_day {
      lasting.by_day[first_day][lane] -= due.bins[lane]
      oldest_due = min(oldest_due, if due.bins[lane] > 0 { Int(first_day) } else { drafts.size })
    }
  }

  // A morning can only matter if fruit has ripened since that's now due, and some that's less
  // urgent was already ripe. Going back, a lane stays open until the morning on which the last of
  // its dues ripened. A backlog no larger than what has ripened since then and lasts is safe.
  var since = [u32(0); lane_count], safe = copy lasting.ripe, is_open = copy draft.due_counts
  var first_morning = drafts.size
  lasting.since.clear()
  while not draft.dues.is_empty() {
    first_morning -= 1
    (ripened, kept) = (drafts[first_morning].ripening, lasting.by_day[first_morning])
    matters =
      not lasting.since.is_empty() or any_lane(k => (is_open[k] > 0) & (kept[k] < ripened[k]))
    for k in 0..lane_count {
      since[k] += kept[k]
      safe[k] = if is_open[k] > 0 { since[k] } else { safe[k] }
      is_open[k] = if kept[k] < ripened[k] { 0 } else { is_open[k] }
    }

    if first_morning <= oldest_due and since == lasting.ripe { break }
    if matters { lasting.since.push(since) }
  }

  // All that's lasting has ripened since any earlier morning, so those can fill out a stride.
  padding = lasting.since.size.round_up(stride) - lasting.since.size
  lasting.since.grow_by(padding, lasting.ripe)
  lasting.since.reverse()
  start = @ripened_since.size
  for rows in lasting.since.chunks(stride) {
    var chunk = [packed<N>(rows[0]); stride]
    for at, row in rows { chunk[at] = packed<N>(row) }
    @ripened_since.push(chunk)
  }

  @days.push(Day {
    ripening: row_by(k => N.from_count(i32(draft.ripening[k]))),
    dry_hours: row_by(k => N.from_count(draft.dry_hours[k])),
    safe_backlog: row_by(k => N.from_count(i32(safe[k]))),
  })

  @evenings.push(Evening {
    lasting: packed<N>(lasting.ripe),
    dues,
    ripened_since: Span { start: u32(start), end: u32(@ripened_since.size) },
    first_morning: u16(stride + first_morning + 1 - padding),
  })
}

inline fn packed<N: Whole>(bins: Row<u32>) -> Row<N.Packed> { row_by(k => N.pack(bins[k])) }

// The backlog once a day's unpicked dues have spoiled. `mornings` has a stride of zeros, and then
// each morning's backlog so far. `bounds` is scratch space, with a row for each day. `on_loss` gets
// a due's position, its lost bins and their value.
pub inline fn Calendar.spoil(
  self,
  day: Size,
  backlog: Row<N>,
  mornings: [Row<N>],
  edit bounds: [[Row<N>; stride]],
  on_loss: fn(Size, Row<u32>, Row<u32>),
) -> Row<N> {
  evening = @evenings[day]
  ripened_since = @ripened_since[evening.ripened_since.start..evening.ripened_since.end]
  edit by_morning = bounds[..ripened_since.size]
  var ripened = row_of<N>(0)
  for k in 0..lane_count { ripened[k] = N.unpack(evening.lasting[k]) }
  var after_cut = copy ripened
  for at, since in ripened_since {
    start = evening.first_morning + stride * at
    backlogs = mornings[start..start + stride]
    edit stored = by_morning[at]
    after_cut = least(after_cut, step => {
      var bound = backlogs[step]
      for k in 0..lane_count { bound[k] += N.unpack(since[step][k]) }
      stored[step] = bound
      bound
    })
  }

  if not any_lane(k => backlog[k] > after_cut[k]) { return backlog }

  // Move the cut up past one due after another, until all that spoils is accounted for.
  for k in 0..lane_count { after_cut[k] = lesser(after_cut[k], backlog[k]) }
  unspoiled = after_cut
  for position in Int(evening.dues.start)..Int(evening.dues.end) {
    due = @dues[position]
    var bins = row_of<N>(0), with_due = row_of<N>(0), lost = [u32(0); lane_count]
    var lag = [i32(0); lane_count]
    for k in 0..lane_count {
      bins[k] = N.unpack(due.bins[k])
      ripened[k] += bins[k]
      with_due[k] = lesser(backlog[k], ripened[k])
      lag[k] = i32(due.first_day[k]) - (i32(evening.first_morning) - stride)
    }

    for edit stored in by_morning {
      with_due = least(with_due, step => {
        var bound = stored[step]
        for k in 0..lane_count {
          bound[k] = if lag[k] >= i32(step) { bound[k] + bins[k] } else { bound[k] }
        }

        stored[step] = bound
        bound
      })

      for k in 0..lane_count { lag[k] -%= stride }
    }

    for k in 0..lane_count {
      lost[k] = (with_due[k] - after_cut[k]).to_count()
      after_cut[k] = with_due[k]
    }

    on_loss(position, lost, due.value)
    if not any_lane(k => backlog[k] > after_cut[k]) { break }
  }

  unspoiled
}

// The least of `other` and a stride of rows. They go in pairs, so that few wait for each other.
inline fn least<N: Whole>(other: Row<N>, row: fn(Size) -> Row<N>) -> Row<N> {
  early = lesser_row(lesser_row(row(0), row(1)), lesser_row(row(2), row(3)))
  late = lesser_row(lesser_row(row(4), row(5)), lesser_row(row(6), row(7)))
  lesser_row(other, lesser_row(early, late))
}

inline fn lesser_row<N: Whole>(one: Row<N>, other: Row<N>) -> Row<N> {
  var found = one
  for k in 0..lane_count { found[k] = lesser(one[k], other[k]) }
  found
}
