// Every way to change a crew comes down to more or fewer jobs over some runs of weeks.
import ../offers { Offer }
import ../orchard { Crew, Orchard }

// The weeks from `first` to `last`, including both.
pub data Run { first: Size, last: Size }

pub fn one_week(week: Size) -> Run { Run { first: week, last: week } }

pub fn run_of(offer: Offer) -> Run { Run { first: offer.first, last: offer.last } }

pub fn Run.weeks(self) -> Int { @last - @first + 1 }

pub fn Run.covers(self, week: Int) -> Bool { @first <= week <= @last }

// So many more jobs in each week of a run, or fewer if it's negative.
pub data Change { run: Run, jobs: Int }

pub fn Run.gains(self, jobs: Int) -> Change { Change { run: self, jobs } }

pub fn Run.loses(self, jobs: Int) -> Change { Change { run: self, jobs: -jobs } }

// The changes are made together. Then any jobs that would have no bed are left out, and any that
// are promised stay. It's inline so that the sum is unrolled, which saves 1% of a short search.
pub inline fn changed(orchard: Orchard, crew: Crew, changes: [Change]) -> Crew {
  List.filled_by(crew.size, week => {
    orchard.bounded(week, crew[week] + changes.sum(it => it.jobs * Int(it.run.covers(week))))
  })
}
