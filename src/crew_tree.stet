// Works out what several crews have in common, once, so that no batch does the same work twice.
// Crews that begin alike share those weeks, and crews with the same jobs share their head counts.
import ./orchard { Crew, Headcount }

// Jobs are numbered from the oldest, and are kept as bits, in words of this many.
pub const word_size = 32

pub type CrewTree {
  pub readonly weeks: Size,
  pub readonly branches: List<Branch>,
  // The first is empty, and the rest are in order of first use.
  pub readonly rosters: List<Roster>,
  pub readonly pieces: List<Piece>,
  pub readonly strands: List<Strand>,
}

// One crew, from the week in which it leaves the branch before it.
pub data Branch {
  crew: Size,  // its position in the list that was given
  first_week: Size,
  rosters: List<u32>,  // for that week and each one after it
}

// A week's jobs: those of an `older` roster, and some that have all been open for `weeks_open`
// weeks, counting this one.
pub data Roster { older: u32, first_piece: u32, piece_count: u8, weeks_open: u8 }

// A word of jobs, followed from a week in which they're opened to the end of the harvest. Its weeks
// are at `in_strands` among all the strands' weeks, and at `in_words` among all the words'.
pub data Strand { in_strands: u32, in_words: u16, weeks: u8 }

// Some of a strand's jobs.
pub data Piece { strand: Strand, jobs: u32 }

// What makes two rosters the same. The newest jobs go from `start` to just before `end`.
type RosterKey { older: u32, start: u16, end: u16, week: u8, opened: u8 }

pub fn CrewTree.new(weeks: Size, crews: [Crew]) -> CrewTree {
  require crews.all(crew => crew.size == weeks)

  // Each crew has one branch.
  claim result.weeks == weeks and result.branches.size == crews.size
  claim every at in 0..crews.size {
    any branch in result.branches { branch.crew == at }
  }

  // A branch plays every week that it doesn't have in common with the one before it.
  claim every position in 0..result.branches.size {
    follows_on(weeks, crews, result.branches, position)
  }

  var numbers = Map<RosterKey, u32>(), branches = List<Branch>()
  order = List.filled_by(crews.size, at => at).sorted_by(at => crews[at][..])

  for position, at in order {
    invariant branches.size == position
    invariant every done in 0..position {
      branches[done].crew == order[done] and follows_on(weeks, crews, branches, done)
    }

    crew = crews[at]
    first_week = if position == 0 { 0 } else { common_weeks(crews[order[position - 1]], crew) }
    rosters = List.filled_by(weeks - first_week, later => {
      number_roster(edit numbers, first_week + later, crew[..first_week + later + 1])
    })

    branches.push(Branch { crew: at, first_week, rosters })
  }

  var tree = CrewTree {
    weeks,
    branches,
    rosters: [Roster { older: 0, first_piece: 0, piece_count: 0, weeks_open: 0 }],
    pieces: [],
    strands: [],
  }

  var strands = Map<u16, Strand>(), latest = Map<RosterKey, (u16, u32)>()
  for key, number in numbers {
    // If a roster lacks only some of this one's newest jobs, it's quicker to add those to it.
    edit alike = latest.get_or_insert(RosterKey { ..key, end: 0 }, (key.start, key.older))
    (start, older) = replace(edit alike, (key.end, number))
    tree.add_roster(
      if start < key.end { RosterKey { ..key, start, older } } else { key },
      edit strands,
    )
  }

  tree
}

spec fn follows_on(weeks: Int, crews: [Crew], branches: [Branch], position: Int) -> Bool {
  branch = branches.get(position) else return false
  if branch.first_week + branch.rosters.size != weeks { return false }
  if position == 0 { return branch.first_week == 0 }

  crew = crews.get(branch.crew) else return false
  before = crews.get(branches[position - 1].crew) else return false
  every week in 0..branch.first_week { crew.get(week) == before.get(week) }
}

fn common_weeks(one: [Headcount], other: [Headcount]) -> Size {
  claim result <= one.size and every week in 0..result { one.get(week) == other.get(week) }

  for week, headcount in one {
    if headcount != other[week] { return week }
  }

  one.size
}

// The number of `week`'s roster for the jobs that `crew` ends with. The newest jobs end first, so
// the newest that are left were opened just after the crew was last smaller.
fn number_roster(edit numbers: Map<RosterKey, u32>, week: Size, crew: [Headcount]) -> u32 {
  end = crew.last() else return 0
  if end == 0 { return 0 }

  smaller = crew.find_last_where(headcount => headcount < end)
  (opened, start) = if smaller is some(at) { (at + 1, Int(crew[at])) } else { (0, 0) }
  roster = RosterKey {
    older: number_roster(edit numbers, week, crew[..opened]),
    start: u16(start),
    end: u16(end),
    week: u8(week),
    opened: u8(opened),
  }

  next = u32(numbers.size + 1)
  numbers.get_or_insert(roster, next)
}

fn CrewTree.add_roster(edit self, key: RosterKey, edit strands: Map<u16, Strand>) {
  first_piece = @pieces.size
  for word in Int(key.start) / word_size..Int(key.end).ceil_div(word_size) {
    in_words = u16(word * @weeks + key.opened)
    strand = strands.get_or_insert_by(in_words, () => {
      new = Strand { in_strands: u32(@strand_weeks()), in_words, weeks: u8(@weeks - key.opened) }
      @strands.push(new)
      new
    })

    start = max(key.start - word * word_size, 0)
    end = min(key.end - word * word_size, word_size)
    @pieces.push(Piece { strand, jobs: u32((1 << end) - (1 << start)) })
  }

  @rosters.push(Roster {
    older: key.older,
    first_piece: u32(first_piece),
    piece_count: u8(@pieces.size - first_piece),
    weeks_open: key.week - key.opened + 1,
  })
}

// How many weeks all the strands have together.
pub fn CrewTree.strand_weeks(self) -> Size {
  last = @strands.last() else return 0
  Int(last.in_strands) + last.weeks
}
