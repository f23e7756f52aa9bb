// The search within the terms. They rule out most small changes to a crew, so it changes whole
// offers as well.
part of search

// Those of `crews` that are allowed, and for each stance any better one that mending and resizing
// lead to.
fn Search.starts_within_terms(edit self, crews: [Crew]) -> List<Crew> {
  proved require @limits is :terms_too
  claim every crew in result { is_allowed(@simulator.orchard, crew) }

  var allowed = crews.filter(crew => is_allowed(@simulator.orchard, crew))
  for stance in Stance.all {
    var best = @best_of(stance, allowed)
    if @try_crews(stance, @mended(stance, crews), edit best) { allowed.push(best.crew) }
  }

  allowed
}

// Tries other dates for the offers, and says if any helped. A run of jobs may make one offer too
// many, and mending that is how a new offer takes the place of an old one.
fn Search.reshape(edit self, stance: Stance, edit best: Best) -> Bool {
  proved require @admits(best.crew)
  claim @admits(best.crew)

  orchard = @simulator.orchard
  var crews = edits_of(best.crew, orchard)
  for move in run_moves(best.crew.size) {
    for step in [Int(orchard.beds), first_step(best.crew), 1] {
      crews.push(move.apply(best.crew, step, orchard))
    }
  }

  @try_crews(stance, @mended(stance, crews), edit best)
}

// The crews that are allowed, and some that the best of the others lead to, an edit at a time.
fn Search.mended(edit self, stance: Stance, crews: [Crew]) -> List<Crew> {
  claim every crew in result { @admits(crew) }

  orchard = @simulator.orchard
  var allowed = List<Crew>(), latest = copy crews
  while not latest.is_empty() {
    allowed.append(latest.filter(crew => is_allowed(orchard, crew)))
    faulty = @shortlist(stance, latest.filter(crew => not is_allowed(orchard, crew)))
    latest = faulty.flat_map(crew => mends_of(orchard, crew))
  }

  allowed
}

// New dates may only pay with other numbers of jobs, so the likeliest crews are each resized before
// they're judged. Says if any improved on `best`.
fn Search.try_crews(edit self, stance: Stance, crews: [Crew], edit best: Best) -> Bool {
  proved require @admits(best.crew) and every crew in crews { @admits(crew) }
  claim @admits(best.crew)

  before = best.score
  for crew in @shortlist(stance, crews) {
    var rival = Best { crew, score: @score(stance, crew) }
    @climb(stance, resizing_moves(crew), edit rival)
    _ = @keep_if_better(stance, rival.crew, edit best)
  }

  best.score < before
}

// Half as many miss the best plan more often, and half as many again find little more.
const shortlist_size = 8

// The best few crews. No two have the same dates, since resizing would make those alike.
fn Search.shortlist(edit self, stance: Stance, crews: [Crew]) -> List<Crew> {
  claim every crew in result { crews.has(crew) }

  // In order, crews that begin alike are billed together.
  var distinct = crews.sorted()
  distinct.dedup()
  @bill_all(distinct)

  var dates = Set<List<(Size, Size)>>(), chosen = List<Crew>()
  for crew in distinct.sorted_by(crew => @score(stance, crew)) {
    if chosen.size == shortlist_size { break }
    if dates.add(offers_of(crew).map(offer => (offer.first, offer.last))) { chosen.push(crew) }
  }

  chosen
}
