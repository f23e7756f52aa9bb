// Counts each roster's pickers by how long they've stayed, 32 jobs at a time. Who quits doesn't
// depend on the picking, and pickers who were hired together have the same pace, so the lanes need
// nothing else about the jobs.
//
// The `+%` only keeps overflow tests out of the vector loops. No count is above `max_crew`.
import ./crew_tree { CrewTree, Roster, word_size }
import ./orchard { Headcount, Orchard }
import ./rows { Row, lane_count }
import ./season { quit_threshold, quits }

// A bit for each of a word's jobs.
type Jobs = Row<u32>

const no_jobs: Jobs = [0; lane_count]
const all_jobs: Jobs = [0xffff_ffff; lane_count]
const nobody: Row<i32> = [0; lane_count]

// Whose picker would stay on after each week, in one batch's seasons.
pub type Turnover {
  weeks_to_replace: Size,
  stays: List<Jobs>,  // by word, and then by week
}

pub simd fn Turnover.new(orchard: Orchard, keys: Row<u32>, most_jobs: Headcount) -> Turnover {
  weeks = orchard.weeks()
  threshold = quit_threshold(orchard.pickers.weekly_quit_percent)
  var stays = List.filled(most_jobs.ceil_div(word_size) * weeks, no_jobs)
  for at, edit word in stays {
    (first_job, week) = (at / weeks * word_size, at % weeks)
    var bits = no_jobs
    for job in reverse first_job..first_job + word_size {
      for k in 0..lane_count {
        bits[k] = (bits[k] <<% 1) | u32(not quits(keys[k], week, job, threshold))
      }
    }

    word = bits
  }

  Turnover { weeks_to_replace: orchard.pickers.weeks_to_replace, stays }
}

// Pickers are usually at full speed within five weeks, so longer stays are only counted on request.
pub const usual_stays = 6

// How many pickers were hired at least 0, 1, 2 and so on weeks ago.
pub type Stayers = [Row<i32>; usual_stays]

// The head counts for a tree's rosters. One census serves for one batch after another.
pub type Census {
  filled: List<Jobs>,                   // which jobs have a picker, by strand and then by week
  pub readonly stayers: List<Stayers>,  // by roster
}

pub fn Census.new(tree: CrewTree) -> Census {
  var stayers = List<Stayers>()
  stayers.reserve(tree.rosters.size)
  stayers.push([nobody; usual_stays])
  Census { filled: List.filled(tree.strand_weeks(), all_jobs), stayers }
}

// Counts every roster's pickers in another batch.
pub simd fn Census.count(edit self, tree: CrewTree, turnover: Turnover) {
  for strand in tree.strands {
    follow_jobs(
      edit @filled[strand.in_strands..Int(strand.in_strands) + strand.weeks],
      turnover.stays[strand.in_words..Int(strand.in_words) + strand.weeks],
      turnover.weeks_to_replace,
    )
  }

  @stayers.truncate(1)
  for roster in tree.rosters[1..] {
    var stayers = row_by_row(@stayers[roster.older])
    @count_newest(tree, turnover, roster, usual_stays, (ago, jobs) => {
      add_jobs(edit stayers[ago], jobs)
    })

    @stayers.push(row_by_row(stayers))
  }
}

// A copy that stays in registers, where copying the whole array would go through the stack.
inline fn row_by_row(rows: Stayers) -> Stayers {
  [rows[0], rows[1], rows[2], rows[3], rows[4], rows[5]]
}

// Works out which jobs are filled in each week after the first, when they all are.
inline fn follow_jobs(edit filled: [Jobs], stays: [Jobs], weeks_to_replace: Size) {
  require filled.size == stays.size

  var now = all_jobs
  for week in 0..filled.size - 1 {
    staying = stays[week]
    for k in 0..lane_count { now[k] &= staying[k] }
    if week >= weeks_to_replace {
      (were_filled, stayed) = (filled[week - weeks_to_replace], stays[week - weeks_to_replace])
      for k in 0..lane_count { now[k] |= were_filled[k] & ~stayed[k] }
    }

    filled[week + 1] = now
  }
}

// One roster's head counts, for stays of every length up to one that nobody has reached.
pub simd fn Census.count_all(
  self,
  tree: CrewTree,
  turnover: Turnover,
  number: u32,
  week: Size,
) -> List<Row<i32>> {
  var stayers = List.filled(week + 2, nobody), at = number
  while at != 0 {
    @count_newest(
      tree,
      turnover,
      tree.rosters[at],
      week + 1,
      (ago, jobs) => add_jobs(edit stayers[ago], jobs),
    )
    at = tree.rosters[at].older
  }

  stayers
}

// Of the jobs that a roster adds to its older one, gives `add` those whose pickers were hired at
// least 0, 1, 2 and so on weeks ago, for up to `most_stays` lengths of stay.
inline fn Census.count_newest(
  self,
  tree: CrewTree,
  turnover: Turnover,
  roster: Roster,
  most_stays: Size,
  add: fn(Size, Jobs),
) {
  weeks = Int(roster.weeks_open)
  for piece in tree.pieces[roster.first_piece..Int(roster.first_piece) + roster.piece_count] {
    filled = @filled[piece.strand.in_strands..piece.strand.in_strands + weeks]
    stays = turnover.stays[piece.strand.in_words..piece.strand.in_words + weeks]
    var stayed: Jobs = [piece.jobs; lane_count]
    for ago in 0..most_stays {
      if ago >= weeks { break }
      if ago > 0 { stayed = both(stayed, stays[weeks - 1 - ago]) }
      add(ago, both(stayed, filled[weeks - 1 - ago]))
    }
  }
}

inline fn both(one: Jobs, other: Jobs) -> Jobs {
  var jobs = no_jobs
  for k in 0..lane_count { jobs[k] = one[k] & other[k] }
  jobs
}

inline fn add_jobs(edit count: Row<i32>, jobs: Jobs) {
  for k in 0..lane_count { count[k] +%= i32(jobs[k].count_ones()) }
}
