// These tests run the real main on a simulated machine.
import json
import sim
import server/scenarios { CommandResult, run_command }
import ./orchard { Plan }
import ./samples { any_crew, any_orchard, any_orchard_with_terms, with_any_promises }

fn with_tool(scene: fn()) { scenarios.run(main, autostart: false, scene) }

test "a file that's missing or wrong is refused" with scenarios {
  with_tool(() => {
    expect run_command("x")
      == CommandResult { exit_code: 2, stderr: "crew: \"x\": no such file or folder\n" }
    expect run_command("-", input: `{"beds": 5001}`)
      == CommandResult { exit_code: 2, stderr: "crew: \"beds\": must be 0 to 5000\n" }
  })
}

test "a misspelled field is refused, with the name that was meant" with scenarios {
  source = case_file("urgency_ties.json").replace("cost_per_hire", "cost_per_hier")
  with_tool(() => {
    result = run_command("-", input: source)
    expect result.exit_code == 2 and result.stdout == "" and result.stderr.contains("cost_per_hire")
  })
}

test "a shortest contract that's longer than the harvest is refused" with scenarios {
  source = small_orchard.replace(`"terms": {`, `"terms": { "shortest_contract_weeks": 3,`)
  with_tool(() => {
    expect run_command("-", input: source.utf8_lossy()) == CommandResult {
      exit_code: 2,
      stderr: "crew: shortest_contract_weeks is more than the weeks in rain_percent_by_week\n",
    }
  })
}

test "promised jobs that can't be used are refused by their name" with scenarios {
  list = each("[2]", "[2, -1]", "[0, 5000]")
  source = small_orchard.replace(`"terms"`, "\"promised_jobs\": {list}, \"terms\"")
  with_tool(() => {
    result = run_command("-", input: source.utf8_lossy())
    expect result.exit_code == 2 and result.stdout == "" and result.stderr.contains("promised_jobs")
  })
}

// There's no luck here. A picker fills 40 bins in the first week, and the second is rained off.
const small_orchard: [u8] = embed "../test/small.json"
const small_report: [u8] = embed "../test/small.txt"

const few_seasons_warning = "crew: warning: with --seasons under 100, "
  + "the bad year, sure hours and sure pay can't be relied on.\n"

test "the whole report for an orchard that can be worked out by hand" with scenarios {
  with_tool(() => {
    scenarios.write_file("in", small_orchard)
    expect run_command("in --seasons 3")
      == CommandResult { stdout: small_report.utf8_lossy(), stderr: few_seasons_warning }
  })
}

// The owner's own cases, each an orchard and its report.
const reports = embed "../test/reports/"

fn case_file(name: Str) -> Text {
  (_, bytes) = reports.first_where(((path, _)) => path == name) else panic("there's no {name}")
  bytes.utf8_lossy()
}

fn expect_report(name: Str, options: Str = "", stderr: Str = "") {
  with_tool(() => {
    expect run_command("- {options}", input: case_file("{name}.json"))
      == CommandResult { stdout: case_file("{name}.txt"), stderr }
  })
}

fn expect_three_season_report(name: Str) { expect_report(name, "--seasons 3", few_seasons_warning) }

test "of blocks that spoil together, the dearest and then the first listed is picked"
    with scenarios {
  expect_report("urgency_ties", "--seasons 100")
}

test "weeks can start on a Thursday, and a crew that grows again gets beginners" with scenarios {
  expect_report("thursday_weeks", "--seasons 100")
}

test "repeated names are numbered, beside all three of the search's plans" with scenarios {
  expect_report("repeated_names", "--seasons 100")
}

test "a tie in cost goes to more sure hours, and then to the first plan" with scenarios {
  expect_report("tied_plans", "--seasons 100")
}

test "a file can be given by name, and with no beds nobody is hired" with scenarios {
  with_tool(() => {
    scenarios.write_file("farm/no beds.json", case_file("no_beds.json"))
    expect run_command(`"farm/no beds.json" --seed 7`)
      == CommandResult { stdout: case_file("no_beds.txt") }
  })
}

test "a seed always draws the same rain, shifts and quitting" with scenarios {
  set_time_limit(120s)
  expect_report("all_the_luck", "--seasons 600 --seed 3")
}

test "the report ends with the recommended plan's offers" with scenarios {
  expect_three_season_report("four_offers")
}

test "rain sets an offer's sure pay apart from its guaranteed and average pay" with scenarios {
  expect_report("rainy")
}

test "quitting doesn't split a contract, and an empty week counts at the guarantee" with scenarios {
  expect_three_season_report("empty_week")
}

test "the search keeps people on when a cheaper plan's jobs are too short" with scenarios {
  expect_three_season_report("shortest_contract")
}

test "the search finds the best single offer" with scenarios {
  expect_three_season_report("one_offer")
}

test "a plan is marked with each reason that it isn't allowed" with scenarios {
  expect_three_season_report("both_terms")
}

test "there are no offers if no job is worth the shortest contract" with scenarios {
  expect_three_season_report("nobody")
}

test "a cheaper plan that breaks a promise is marked, and passed over" with scenarios {
  expect_three_season_report("promise_broken")
}

test "promises that the best plan meets exactly, or of no jobs, change nothing" with scenarios {
  expect_three_season_report(each("promise_met", "promise_of_zeros"))
}

test "promises are kept even if nothing can be picked" with scenarios {
  expect_three_season_report("promise_in_rain")
}

test "a broken promise comes after a plan's other reasons" with scenarios {
  expect_three_season_report("promise_and_terms")
}

test "a promise that's too short a contract by itself is lengthened" with scenarios {
  expect_report("promise_too_short", "--seasons 100")
}

test "a job keeps a promise even while it's empty" with scenarios {
  expect_three_season_report("promise_unfilled")
}

test "nobody is kept through weeks with nothing ripe, if a larger crew later is cheaper"
    with scenarios {
  expect_report(each("idle_weeks", "idle_weeks_promised"))
}

test "a window's one full week is picked by more people, and not its ends too" with scenarios {
  expect_report("one_full_week")
}

test "a wrong year gets a warning, and the same report" with scenarios {
  stderr = "crew: warning: 2 blocks can never be ripe during the harvest, starting with \"Gala\". "
    + "Check the dates: first_day is 2026-09-07, and the last day is 2026-10-04.\n"
  expect_report("wrong_year", stderr: stderr)
}

test "so does one block that closes the day before the harvest" with scenarios {
  stderr = "crew: warning: 1 block can never be ripe during the harvest, starting with \"Fuji\". "
    + "Check the dates: first_day is 2027-09-06, and the last day is 2027-10-03.\n"
  expect_report("block_too_early", stderr: stderr)
}

test "rain that looks like fractions gets a warning, and is still read as percentages"
    with scenarios {
  stderr = "crew: warning: rain_percent_by_week looks like fractions, but is read as percentages: "
    + "20 means 20%, and 0.2 means 0.2%.\n"
  expect_report("rain_as_fraction", stderr: stderr)
}

test "99 seasons get a warning" with scenarios {
  expect_report("few_seasons", "--seasons 99", few_seasons_warning)
}

test "each slip gets its own warning, once and in order" with scenarios {
  var orchard = Orchard.parse(small_orchard), seasons = 100, words = List<Text>()
  if each(true, false) {
    orchard.first_day.year -= 1
    words.push("first_day")
  }

  if each(true, false) {
    orchard.weather.rain_percent_by_week = [0.1, 0.3]
    words.push("rain_percent_by_week")
  }

  if each(true, false) {
    seasons = 99
    words.push("--seasons")
  }

  with_tool(() => {
    result = run_command("- --seasons {seasons}", input: json.encode(orchard))
    lines = result.stderr.lines()
    expect result.exit_code == 0 and not result.stdout.contains("warning")
    expect lines.size == words.size
    for at, line in lines {
      expect line.starts_with("crew: warning: ") and line.contains(words[at])
    }
  })
}

test "a run that's refused has no warnings" with scenarios {
  source = small_orchard.replace("[0, 100]", "[0.1, 0.3]").replace(`"beds": 3`, `"beds": -1`)
  with_tool(() => {
    expect run_command("- --seasons 1", input: source)
      == CommandResult { exit_code: 2, stderr: "crew: \"beds\": must be 0 to 5000\n" }
  })
}

test "a name can't send codes to the terminal" with scenarios {
  with_tool(() => {
    scenarios.write_file("in", small_orchard.replace(`"name": "`, `"name": "\u001b[2J`))
    result = run_command("in --seasons 1")
    expect result.exit_code == 0 and not result.stdout.bytes.has(0x1b)
  })
}

test "a plan that's kept from an earlier report isn't taken for the search's" with scenarios {
  with_tool(() => {
    source = small_orchard.replace(`"pair"`, `"balanced"`).replace("[3, 0]", "[1, 0]")
    scenarios.write_file("in", source)
    output = run_command("in --seasons 1").stdout
    expect output.contains("Week of     balanced  trio  crowd  balanced (2)\n")
    expect output.contains("Recommended: balanced (2)\n")
  })
}

test "there has to be a season to play, on dates that exist" with scenarios {
  with_tool(() => {
    scenarios.write_file("in", small_orchard)
    expect run_command("in --seasons 0").exit_code == 2
    scenarios.write_file("in", small_orchard.replace("2027-09-06", "9999-12-31"))
    expect run_command("in").stderr == "crew: \"first_day\": is too near the end of the calendar\n"
  })
}

test "any orchard gets one recommendation, and the jobs that are printed fit its beds" (seed: u32)
    with scenarios {
  var orchard = any_orchard()
  orchard.plans.push(Plan { name: "given", crew: any_crew(orchard) })
  with_tool(() => {
    output = run_command("- --seasons 2 --seed {seed}", input: json.encode(orchard)).stdout
    expect output.count("  recommended\n") == 1
    week_table = output.cut_text("Recommended: ").1 else panic("nothing was recommended")
    for row in week_table.lines()[2..2 + orchard.weeks()] {
      expect row.words().get(1)?.to_int() is some(jobs) and jobs <= orchard.beds
    }
  })
}

test "whatever the plans are called, the recommended name heads just its own jobs" (seed: u32)
    with scenarios {
  var orchard = any_orchard()
  for _ in 0..Sim.below(5) {
    name: Text = sim.one_of(["balanced", "lean", "cautious", "mine", "mine ", "mine (2)"])
    orchard.plans.push(Plan { name, crew: any_crew(orchard) })
  }

  with_tool(() => {
    output = run_command("- --seasons 2 --seed {seed}", input: json.encode(orchard)).stdout
    plan_rows = table_after(output, "Sure hours\n")
    crew_rows = table_after(output, "Jobs in each plan\n")
    week_rows = table_after(output, "Recommended: ")
    names = crew_rows[0][1..]
    expect Set.of(names).size == names.size and plan_rows.map(row => row[0]) == names

    at = names.find(week_rows[0][0]) else panic("the recommended plan has no column")
    expect plan_rows[at].last() == "recommended"
    expect crew_rows[1..].map(row => row[1 + at]) == week_rows[2..].map(row => row[1])
  })
}

test "the offers keep the terms, add up to each week's jobs and pay their guarantee" (seed: u32)
    with scenarios {
  var orchard = any_orchard_with_terms()
  orchard.plans.push(Plan { name: "given", crew: any_crew(orchard) })
  with_tool(() => {
    output = run_command("- --seasons 2 --seed {seed}", input: json.encode(orchard)).stdout
    offers = printed_offers(output)
    for week in table_after(output, "Recommended: ")[2..] {
      expect offers.filter(it => it[0] <= week[0] < it[1]).sum(it => number(it[3]))
        == number(week[1])
    }

    expect output.count("  recommended\n") == 1 and offers.size <= orchard.terms.most_offers
    for it in offers {
      expect number(it[2]) >= orchard.terms.shortest_contract_weeks
      expect number(it[4]) <= min(number(it[5]), number(it[6]))
    }
  })
}

test "the recommended jobs keep any promises, and a plan is marked if it doesn't" (seed: u32)
    with scenarios {
  var orchard = with_any_promises(any_orchard_with_terms())
  given = any_crew(orchard)
  orchard.plans.push(Plan { name: "given", crew: given })
  with_tool(() => {
    output = run_command("- --seasons 2 --seed {seed}", input: json.encode(orchard)).stdout
    weeks = table_after(output, "Recommended: ")[2..]
    var falls_short = false
    for week, jobs in orchard.promised_jobs else [] {
      expect number(weeks[week][1]) >= jobs
      if given[week] < jobs { falls_short = true }
    }

    expect output.count("breaks a promise\n") == Int(falls_short)
  })
}

test "promising no jobs is the same as leaving the list out" (seed: u32) with scenarios {
  var orchard = any_orchard_with_terms()
  orchard.plans.push(Plan { name: "given", crew: any_crew(orchard) })
  zeros = Orchard { ..orchard, promised_jobs: List.filled(orchard.weeks(), 0) }
  with_tool(() => {
    result = run_command("- --seasons 2 --seed {seed}", input: json.encode(orchard))
    expect result.exit_code == 0
    expect run_command("- --seasons 2 --seed {seed}", input: json.encode(zeros)) == result
  })
}

fn printed_offers(output: Str) -> List<List<Text>> {
  if output.ends_with("\n\nOffers: none\n") { [] } else { table_after(output, "\n\nOffers, ")[2..] }
}

fn number(cell: Str) -> Int {
  cell.replace(",", "").to_int() else panic("{cell} isn't a number")
}

// The cells of each line from just after `start` to the next blank one.
fn table_after(output: Str, start: Str) -> List<List<Text>> {
  rest = output.cut_text(start).1 else panic("the report has no {start}")
  rest.cut_text("\n\n").0.lines().map(line => {
    line.split_text("  ").filter(cell => not cell.is_blank()).map(cell => Text(cell.trim()))
  })
}
