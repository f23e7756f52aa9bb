// Counts each roster's pickers by how long they've stayed, 32 jobs at a time. Who quits doesn't
// depend on the picking, and pickers who were hired together have the same pace, so the lanes need
// nothing else about the jobs.
//
// The `+%` only keeps overflow tests out of the vector loops. No count is above `max_crew`.
import ./crew_tree { CrewTree, Roster, word_size }
import ./orchard { Headcount, Orchard }
import ./rows { Row, lane_count }
import ./season { quit_threshold, quits }

// A bit for each of a word's jobs.
type Jobs = Row<u32>

const no_jobs: Jobs = [0; lane_count]
const all_jobs: Jobs = [0xffff_ffff; lane_count]
const nobody: Row<i32> = [0; lane_count]

// Whose picker would stay on after each week, in one batch's seasons.
pub type Turnover {
  weeks_to_replace: Size,
  stays: List<Jobs>,  // by word, and then by week
}

pub simd fn Turnover.new(orchard: Orchard, keys: Row<u32>, most_jobs: Headcount) -> Turnover {
  weeks = orchard.weeks()
  threshold = quit_threshold(orchard.pickers.weekly_quit_percent)
  var stays = List.filled(most_jobs.ceil_div(word_size) * weeks, no_jobs)
  for at, edit word in stays {
    (first_job, week) = (at / weeks * word_size, at % weeks)
    var bits = no_jobs
    for job in reverse first_job..first_job + word_size {
      for k in 0..lane_count {
        bits[k] = (bits[k] <<% 1) | u32(not quits(keys[k], week, job, threshold))
      }
    }

    word = bits
  }

  Turnover { weeks_to_replace: orchard.pickers.weeks_to_replace, stays }
}

// Pickers are usually at full speed within five weeks, so longer stays are only counted on request.
pub const usual_stays = 6

// How many pickers were hired at least 0, 1, 2 and so on weeks ago.
pub type Stayers = [Row<i32>; usual_stays]

// The head counts for a tree's rosters. One census serves for one batch after another.
pub type Census {
  // Which jobs have a picker: by the week that they were opened in, by word, and then by week.
  filled: List<Jobs>,
  origins: List<Int>,      // by the week opened: where its word 0 and week 0 would be in `filled`
  stayers: List<Stayers>,  // by roster, as far as they've been counted
}

pub fn Census.new(tree: CrewTree) -> Census {
  var origins = List<Int>(), size = 0
  for opened, intake in tree.intakes {
    weeks_open = tree.weeks - opened
    origins.push(size - intake.start_word * weeks_open - opened)
    size += (intake.end_word - intake.start_word) * weeks_open
  }

  var stayers = List<Stayers>()
  stayers.reserve(tree.rosters.size)
  stayers.push([nobody; usual_stays])
  Census { filled: List.filled(size, all_jobs), origins, stayers }
}

inline fn Census.origin(self, tree: CrewTree, opened: Size, word: Size) -> Int {
  @origins[opened] + word * (tree.weeks - opened)
}

// Starts on another batch.
pub inline fn Census.restart(edit self, tree: CrewTree, turnover: Turnover) {
  @stayers.truncate(1)
  for opened, intake in tree.intakes {
    for word in Int(intake.start_word)..Int(intake.end_word) {
      origin = @origin(tree, opened, word)
      follow_jobs(
        edit @filled[origin + opened..origin + tree.weeks],
        turnover.stays[word * tree.weeks + opened..(word + 1) * tree.weeks],
        turnover.weeks_to_replace,
      )
    }
  }
}

// Works out which jobs are filled in each week after the first, when they all are.
inline fn follow_jobs(edit filled: [Jobs], stays: [Jobs], weeks_to_replace: Size) {
  require filled.size == stays.size

  var now = all_jobs
  for week in 0..filled.size - 1 {
    staying = stays[week]
    for k in 0..lane_count { now[k] &= staying[k] }
    if week >= weeks_to_replace {
      (were_filled, stayed) = (filled[week - weeks_to_replace], stays[week - weeks_to_replace])
      for k in 0..lane_count { now[k] |= were_filled[k] & ~stayed[k] }
    }

    filled[week + 1] = now
  }
}

pub inline fn Census.count(edit self, tree: CrewTree, turnover: Turnover, number: u32) -> Stayers {
  while @stayers.size <= number {
    roster = tree.rosters[@stayers.size]
    var stayers = @stayers[roster.older]
    @add_newest(tree, turnover, roster, edit stayers)
    @stayers.push(stayers)
  }

  @stayers[number]
}

// Like `count`, for stays of every length up to one that nobody has reached.
pub simd fn Census.count_all(
  self,
  tree: CrewTree,
  turnover: Turnover,
  number: u32,
  week: Size,
) -> List<Row<i32>> {
  var stayers = List.filled(week + 2, nobody), at = number
  while at != 0 {
    @add_newest(tree, turnover, tree.rosters[at], edit stayers)
    at = tree.rosters[at].older
  }

  stayers
}

// Counts the jobs that a roster adds to its older one.
inline fn Census.add_newest(
  self,
  tree: CrewTree,
  turnover: Turnover,
  roster: Roster,
  edit stayers: [Row<i32>],
) {
  weeks_open = Int(roster.week) - roster.opened
  for word in roster.start_word()..roster.end_word() {
    filled_at = @origin(tree, roster.opened, word) + roster.week
    stays_at = word * tree.weeks + roster.week
    var stayed: Jobs = [jobs_in_word(roster, word); lane_count]
    for ago in 0..stayers.size {
      filled = @filled[filled_at - ago]
      for k in 0..lane_count {
        stayers[ago][k] +%= i32((filled[k] & stayed[k]).count_ones())
      }

      if ago == weeks_open { break }
      stays = turnover.stays[stays_at - ago - 1]
      for k in 0..lane_count { stayed[k] &= stays[k] }
    }
  }
}

inline fn jobs_in_word(roster: Roster, word: Size) -> u32 {
  start = (roster.start - word * word_size).clamp(0, word_size)
  end = (roster.end - word * word_size).clamp(0, word_size)
  u32((1 << end) - (1 << start))
}
