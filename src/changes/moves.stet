// The changes that a climb tries. Each can be made in steps of any size.
import ../offers { offers_of }
import ../orchard { Crew, Orchard }
import ./runs { Run, changed, one_week, run_of }

// The run gains jobs if `sign` is 1, and loses them if it's -1. Any `other` run does the opposite,
// so that the jobs go from one to the other.
pub data Move { run: Run, sign: Int, other: Run? = none }

pub fn Move.apply(self, crew: Crew, step: Int, orchard: Orchard) -> Crew {
  jobs = step * @sign
  other = @other else return changed(orchard, crew, [@run.gains(jobs)])
  changed(orchard, crew, [@run.gains(jobs), other.loses(jobs)])
}

// More or fewer jobs over each run of weeks, since a hire may only pay if they stay, and jobs that
// go from any week to any other.
pub fn all_moves(weeks: Size) -> List<Move> {
  var moves = List<Move>()
  for first in 0..weeks {
    for last in first..weeks {
      for sign in [-1, 1] {
        moves.push(Move { run: Run { first, last }, sign })
        if first < last {
          moves.push(Move { run: one_week(first), sign, other: one_week(last) })
        }
      }
    }
  }

  moves
}

// Just the moves that change a single run.
pub fn run_moves(weeks: Size) -> List<Move> { all_moves(weeks).filter(move => move.other is none) }

// More or fewer jobs in each offer, and jobs that go from any offer to any other.
pub fn resizing_moves(crew: Crew) -> List<Move> {
  runs = offers_of(crew).map(offer => run_of(offer))
  var moves = List<Move>()
  for at, run in runs {
    for sign in [-1, 1] {
      moves.push(Move { run, sign })
      for other in runs[at + 1..] { moves.push(Move { run, sign, other }) }
    }
  }

  moves
}
