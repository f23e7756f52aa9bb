// Plays the report's plans in both the lanes and the plain run, and records every season.
part of simulator

// Each part has a ledger for each of the crews that are played together.
const replay_parts = 8
const crews_at_once = 8

// How each crew's seasons end. The grower is shown these, so each season is checked against the
// plain run, which is the code that's proved.
pub fn Simulator.ledgers(self, crews: [Crew]) -> List<Ledger> {
  require @can_play(crews)
  claim are_sound(@orchard, result, crews.size, @season_count())

  var ledgers = List<Ledger>()
  while ledgers.size < crews.size {
    ledgers.append(@replay_on_all_cores(crews[ledgers.size..].first_items(crews_at_once)))
  }

  ledgers
}

// There's a ledger for each crew, with all of the seasons in it.
pub spec fn are_sound(
  orchard: Orchard,
  ledgers: [Ledger],
  crew_count: Int,
  season_count: Int,
) -> Bool {
  ledgers.size == crew_count and every it in ledgers {
    it.keeps_the_rules(orchard) and it.costs.size == season_count
  }
}

// Shares the batches out among the parts, and merges each crew's ledgers from them.
fn Simulator.replay_on_all_cores(self, crews: [Crew]) -> List<Ledger> {
  claim are_sound(@orchard, result, crews.size, @season_count())

  trees = crews.map(crew => CrewTree(@orchard.weeks(), [crew]))
  part_size = @draws.batch_count().ceil_div(replay_parts)
  parts = parallel.filled_by(replay_parts, part => {
    @replay_part(part * part_size, (part + 1) * part_size, crews, trees)
  })

  var ledgers = List.filled(crews.size, Ledger(@orchard))
  for done, part in parts {
    invariant are_sound(@orchard, ledgers, crews.size, @draws.before(done * part_size))

    for at, edit ledger in ledgers {
      invariant every i in 0..at {
        ledgers[i].keeps_the_rules(@orchard)
          and ledgers[i].costs.size == @draws.before((done + 1) * part_size)
      }

      invariant every i in at..ledgers.size {
        ledgers[i].keeps_the_rules(@orchard)
          and ledgers[i].costs.size == @draws.before(done * part_size)
      }

      ledger.merge(@orchard, part[at])
    }
  }

  ledgers
}

// The ledgers of the batches from `start` to `end`. The last part's may run out before `end`.
fn Simulator.replay_part(
  self,
  start: Size,
  end: Size,
  crews: [Crew],
  trees: [CrewTree],
) -> List<Ledger> {
  proved require start <= end
  claim are_sound(@orchard, result, crews.size, @draws.before(end) - @draws.before(start))

  var ledgers = List.filled(crews.size, Ledger(@orchard))
  for batch in start..min(end, @draws.batch_count()) {
    invariant are_sound(@orchard, ledgers, crews.size, @draws.before(batch) - @draws.before(start))

    seasons = @draws.of_batch(@orchard, batch)
    for at, edit ledger in ledgers {
      invariant every i in 0..at {
        ledgers[i].keeps_the_rules(@orchard)
          and ledgers[i].costs.size == @draws.before(batch + 1) - @draws.before(start)
      }

      invariant every i in at..ledgers.size {
        ledgers[i].keeps_the_rules(@orchard)
          and ledgers[i].costs.size == @draws.before(batch) - @draws.before(start)
      }

      @record_batch(batch, seasons, crews[at], trees[at], edit ledger)
    }
  }

  ledgers
}

// Adds one batch's seasons to one crew's ledger, and stops if a lane differs from the plain run.
fn Simulator.record_batch(
  self,
  batch: Size,
  seasons: [Season],
  crew: [Headcount],
  tree: CrewTree,
  edit ledger: Ledger,
) {
  proved require every season in seasons { season.is_ranked(@orchard) }
  proved require ledger.keeps_the_rules(@orchard)
  claim ledger.keeps_the_rules(@orchard)
    and ledger.costs.size == old ledger.costs.size + seasons.size

  outcomes = match @batches {
    :narrow(batches) => batches[batch].outcomes(@orchard, seasons, tree)
    :wide(batches) => batches[batch].outcomes(@orchard, seasons, tree)
  }

  for lane, season in seasons {
    outcome = plain.play(@orchard, season, crew)
    if outcomes[lane] != outcome { panic("a lane and the plain run disagree") }
    ledger.add(@orchard, outcome)
  }
}
