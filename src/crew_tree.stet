// Works out what several crews have in common, once, so that no batch does the same work twice.
// Crews that begin alike share those weeks, and crews with the same jobs share their head counts.
import ./orchard { Headcount }

// Jobs are numbered from the oldest, and are kept as bits, in words of this many.
pub const word_size = 32

pub type CrewTree {
  pub readonly weeks: Size,
  pub readonly branches: List<Branch>,
  // The first is empty, and the rest are in order of first use.
  pub readonly rosters: List<Roster>,
  pub readonly intakes: List<Intake>,  // by week
}

// One crew, from the week in which it leaves the branch before it.
pub data Branch {
  crew: Size,  // its position in the list that was given
  first_week: Size,
  rosters: List<u32>,  // for that week and each one after it
}

// A week's jobs: those of an `older` roster, and those from `start` to just before `end`, which
// have all been open since the week `opened`.
pub data Roster { older: u32, start: u16, end: u16, week: u8, opened: u8 }

// The words that hold all of the jobs that any crew opens in one week.
pub data Intake { start_word: u8, end_word: u8 }

pub fn CrewTree.new(weeks: Size, crews: [List<Headcount>]) -> CrewTree {
  require crews.all(crew => crew.size == weeks)

  var numbers = Map<Roster, u32>(), branches = List<Branch>()
  numbers[Roster { older: 0, start: 0, end: 0, week: 0, opened: 0 }] = 0
  order = List.filled_by(crews.size, at => at).sorted_by(at => crews[at][..])
  for position, at in order {
    crew = crews[at]
    first_week = if position == 0 { 0 } else { common_weeks(crews[order[position - 1]], crew) }
    rosters = List.filled_by(weeks - first_week, later => {
      number_roster(edit numbers, first_week + later, crew[..first_week + later + 1])
    })

    branches.push(Branch { crew: at, first_week, rosters })
  }

  rosters = numbers.keys()
  intakes = find_intakes(weeks, rosters[1..])
  CrewTree { weeks, branches, rosters, intakes }
}

fn common_weeks(one: [Headcount], other: [Headcount]) -> Size {
  for week, headcount in one {
    if headcount != other[week] { return week }
  }

  one.size
}

// The number of `week`'s roster for the jobs that `crew` ends with. The newest jobs end first, so
// the newest that are left were opened just after the crew was last smaller.
fn number_roster(edit numbers: Map<Roster, u32>, week: Size, crew: [Headcount]) -> u32 {
  end = crew.last() else return 0
  if end == 0 { return 0 }

  smaller = crew.find_last_where(headcount => headcount < end)
  (opened, start) = if smaller is some(at) { (at + 1, Int(crew[at])) } else { (0, 0) }
  roster = Roster {
    older: number_roster(edit numbers, week, crew[..opened]),
    start: u16(start),
    end: u16(end),
    week: u8(week),
    opened: u8(opened),
  }

  next = u32(numbers.size)
  numbers.get_or_insert(roster, next)
}

pub inline fn Roster.start_word(self) -> Size { Int(@start) / word_size }

pub inline fn Roster.end_word(self) -> Size { (Int(@end) + word_size - 1) / word_size }

fn find_intakes(weeks: Size, rosters: [Roster]) -> List<Intake> {
  var intakes = List.filled(weeks, Intake { start_word: 0, end_word: 0 })
  for roster in rosters {
    edit intake = intakes[roster.opened]
    start_word = u8(roster.start_word())
    if intake.end_word == 0 or start_word < intake.start_word { intake.start_word = start_word }
    intake.end_word = max(intake.end_word, u8(roster.end_word()))
  }

  intakes
}
