// Lays the advice out as tables for a terminal.
import printf
import unicode
import ./advice { Advice }
import ./faults { faults_of }
import ./orchard { Money, Orchard }
import ./pay { Pay }
import ./summary { Summary }

const legend = """
  Bad year: nine seasons in ten cost no more than this in total.
  Sure hours: in nine seasons in ten, a picker's average week pays at least this many hours.

  """

pub fn render(orchard: Orchard, advice: Advice, season_count: Int) -> Text {
  bins = orchard.blocks.sum(block => block.bins).with_noun("bin", "bins")
  beds = orchard.beds.with_noun("bed", "beds")
  seasons = season_count.with_noun("season", "seasons")
  names = distinct_names(advice.summaries)
  chosen = advice.recommended else panic("the search's plans are allowed")
  best = advice.summaries[chosen]
  sections: List<Text> = [
    "{bins} to pick, with {beds}. Figures are averages over {seasons}.\n",
    plan_table(orchard, advice, names),
    legend,
    "Jobs in each plan\n" + crew_table(orchard, advice.summaries, names),
    "Recommended: {printf.replace_control_chars(names[chosen])}\n" + week_table(orchard, best),
    block_table(orchard, best),
    offer_table(orchard, advice.offers),
  ]

  sections.join("\n")
}

// A name that an earlier plan has gets a number after it.
fn distinct_names(summaries: [Summary]) -> List<Text> {
  var taken = Set<Text>(), names = List<Text>()
  for it in summaries {
    var name = it.plan.name, number = 1
    while not taken.add(unicode.name_key(name)) {
      number += 1
      name = "{unicode.trim(it.plan.name)} ({number})"
    }

    names.push(name)
  }

  names
}

fn plan_table(orchard: Orchard, advice: Advice, names: [Text]) -> Text {
  var rows: List<List<Text>> = [
    [
      "Plan", "Beds", "Bins lost", "Fruit lost", "Wages", "Hiring", "Total", "Bad year",
      "Sure hours",
    ],
  ]

  for at, it in advice.summaries {
    var row: List<Text> = [names[at], "{it.plan.beds_needed()}", "{it.lost_bins}"]
    for amount in [it.lost_fruit, it.wages, it.hiring, it.cost(), it.bad_year_cost] {
      row.push(whole(amount))
    }

    row.push(or_dash(it.sure_hours))
    if advice.recommended == at { row.push("recommended") }
    faults = faults_of(orchard, it.plan.crew)
    if not faults.is_empty() { row.push(faults.map(fault => fault.label).join(", ")) }
    rows.push(row)
  }

  lay_out(rows)
}

fn crew_table(orchard: Orchard, summaries: [Summary], names: [Text]) -> Text {
  var heading: List<Text> = ["Week of"]
  heading.extend(names)

  var rows: List<List<Text>> = [heading]
  for week in 0..orchard.weeks() {
    var row: List<Text> = [week_label(orchard, week)]
    for it in summaries { row.push("{it.plan.crew[week]}") }
    rows.push(row)
  }

  lay_out(rows)
}

fn week_table(orchard: Orchard, best: Summary) -> Text {
  var rows: List<List<Text>> = [
    ["Week of", "Jobs", "Filled", "New hires", "Bins picked", "Hours worked", "Sure hours"],
  ]

  for at, week in best.weeks {
    rows.push([
      week_label(orchard, at),
      "{best.plan.crew[at]}",
      "{week.pickers}",
      "{week.hires}",
      "{week.bins_picked}",
      or_dash(week.worked_hours),
      or_dash(week.sure_hours),
    ])
  }

  lay_out(rows)
}

fn block_table(orchard: Orchard, best: Summary) -> Text {
  var rows: List<List<Text>> = [["Block", "Bins", "Picked", "Spoiled", "On the tree"]]
  for at, block in orchard.blocks {
    fate = best.blocks[at]
    rows.push([block.name, "{block.bins}", "{fate.picked}", "{fate.spoiled}", "{fate.on_tree}"])
  }

  lay_out(rows)
}

fn offer_table(orchard: Orchard, offers: [Pay]) -> Text {
  if offers.is_empty() { return "Offers: none\n" }

  var rows: List<List<Text>> = [
    ["From", "Until", "Weeks", "Jobs", "Guaranteed pay", "Sure pay", "Average pay", "Sure hours"],
  ]

  for it in offers {
    rows.push([
      week_label(orchard, it.offer.first),
      day_label(orchard, 7 * it.offer.last + 6),
      "{it.offer.weeks()}",
      "{it.offer.jobs}",
      it.guaranteed.with_commas(),
      it.sure.with_commas(),
      it.average.with_commas(),
      "{it.sure_hours}",
    ])
  }

  "Offers, with the pay of one picker who stays throughout\n" + lay_out(rows)
}

// The first column has names, and the others have figures.
fn lay_out(rows: [List<Text>]) -> Text {
  var alignments = List.filled(rows[0].size, unicode.Align.right)
  alignments[0] = :left
  unicode.format_table(rows, alignments)
}

fn week_label(orchard: Orchard, week: Int) -> Text { day_label(orchard, 7 * week) }

fn day_label(orchard: Orchard, day: Int) -> Text { "{orchard.date(day)}" }

fn whole(amount: Money) -> Text { amount.to_int(:half_up).with_commas() }

fn or_dash<T: Shown>(figure: T?) -> Text {
  if figure is some(value) { "{value}" } else { "-" }
}
