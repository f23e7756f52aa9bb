// The changes that the annealing draws at random.
import random
import ../offers { offers_of }
import ../orchard { Crew, Headcount, Orchard }
import ./runs { Change, Run, changed, one_week, run_of }

type EditKind = resize_run | resize_offer | replace_offer | match_near_week | move_to_near_week

// One edit, drawn at random. It may change nothing or break the terms, but it keeps to the beds and
// the promises.
pub fn random_edit(edit rng: random.Rng, crew: Crew, orchard: Orchard) -> Crew {
  week = rng.below(crew.size)
  jobs = random_jobs(edit rng, crew, orchard.beds)
  match rng.choice(EditKind.all) else panic("there are kinds of edit") {
    :resize_run => {
      run = random_run(edit rng, crew.size)
      changed(orchard, crew, [gain_or_loss(edit rng, run, jobs)])
    }
    :resize_offer => {
      offer = rng.choice(offers_of(crew)) else return crew
      changed(orchard, crew, [gain_or_loss(edit rng, run_of(offer), jobs)])
    }
    :replace_offer => {
      offer = rng.choice(offers_of(crew)) else return crew
      dropped = run_of(offer).loses(offer.jobs)
      run = random_run(edit rng, crew.size)
      if rng.below(3) == 0 { return changed(orchard, crew, [dropped]) }

      // The new offer has about as many weeks of work as the old one.
      needed = min(max(offer.jobs * offer.weeks() / run.weeks(), 1), orchard.beds)
      changed(orchard, crew, [dropped, run.gains(needed)])
    }
    :match_near_week => {
      near = week_near(edit rng, week, 1, crew.size)
      changed(orchard, crew, [one_week(week).gains(crew[near] - crew[week])])
    }
    :move_to_near_week => {
      // Fewer jobs may do the same work there.
      moved = if rng.below(2) == 0 { crew[week] } else { min(jobs, crew[week]) }
      needed = min(rng.between(0, moved + 1), orchard.beds)
      near = week_near(edit rng, week, 2, crew.size)
      changed(orchard, crew, [one_week(week).loses(moved), one_week(near).gains(needed)])
    }
  }
}

// Up to the crew's peak, or half of it, and so on, so that small edits are common however many beds
// are spare. Now and then it goes by the beds, since a far larger crew may pay.
fn random_jobs(edit rng: random.Rng, crew: Crew, beds: Headcount) -> Headcount {
  scale = if rng.below(4) == 0 { beds } else { crew.max() else 0 }
  most = max(scale >> rng.below(5), 1)
  Headcount(rng.between(1, most))
}

// Runs of a week or two are favored.
fn random_run(edit rng: random.Rng, weeks: Size) -> Run {
  one = rng.below(weeks)
  other = if rng.below(3) == 0 { week_near(edit rng, one, 1, weeks) } else { rng.below(weeks) }
  Run { first: min(one, other), last: max(one, other) }
}

fn week_near(edit rng: random.Rng, week: Size, reach: Size, weeks: Size) -> Size {
  rng.between(max(week - reach, 0), min(week + reach, weeks - 1))
}

fn gain_or_loss(edit rng: random.Rng, run: Run, jobs: Headcount) -> Change {
  if rng.below(2) == 0 { run.gains(jobs) } else { run.loses(jobs) }
}
