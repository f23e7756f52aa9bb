const example: [u8] = embed "../examples/orchard.json"

// Why the example is refused once `from` is replaced by `to`.
fn refusal(from: Str, to: Str) -> Text {
  _ = Orchard.parse(example.replace(from, to)) catch e { return "{e}" }
  "accepted"
}

test "the example is read exactly" {
  orchard = Orchard.parse(example)
  expect orchard.weeks() == 10 and orchard.blocks.size == 7 and orchard.plans.size == 2
  expect orchard.terms.hourly_wage.units == 1950
  expect orchard.pickers.starting_pace() == 450 and orchard.pickers.daily_gain() == 45
}

test "a mistake is refused with its place and its reason" {
  expect refusal(`"beds": 36`, `"beds": -1`) == `"beds": must be 0 to 5000`
  expect refusal(`"spell_percent"`, `"spel_percent"`)
    == `"weather": line 6: spel_percent isn't allowed here. Did you mean spell_percent?`
  expect refusal("[12,", "[101,") == `"weather.rain_percent_by_week[0]": must be 0 to 100`
  expect refusal("19.50", "19.505")
    == `"terms.hourly_wage": must have at most 2 digits after the point`
  expect refusal("0.45", "0.95") == `"pickers": starting_bins_per_hour is above full_bins_per_hour`
  expect refusal("2027-09-10", "2027-08-10") == `"blocks[0]": ripe_until is before ripe_from`
  expect refusal("[10, 20,", "[20,")
    == `each plan needs one crew size for each week in rain_percent_by_week`
}

fn with_term(name: Str, value: Str) -> Text {
  refusal(`"cost_per_hire"`, "\"{name}\": {value}, \"cost_per_hire\"")
}

test "a term that isn't a whole number from 1 to 52 is refused by its name" {
  name = each("shortest_contract_weeks", "most_offers")
  value = each("0", "53", "-1", "2.5", `"3"`, "null", "true", "[3]")
  expect with_term(name, value).starts_with("\"terms.{name}\": ")
}

test "the shortest contract may be as long as the harvest, and no longer" {
  expect with_term("shortest_contract_weeks", "10") == "accepted"
  expect with_term("shortest_contract_weeks", "11")
    == "shortest_contract_weeks is more than the weeks in rain_percent_by_week"
  expect with_term("most_offers", each("1", "52")) == "accepted"
}

fn with_promises(list: Str) -> Text { refusal(`"plans"`, "\"promised_jobs\": {list}, \"plans\"") }

test "promised jobs are read by week, and there are none if they're left out" {
  source = example.replace(`"plans"`, `"promised_jobs": [12, 9, 0, 0, 0, 0, 0, 0, 0, 8], "plans"`)
  orchard = Orchard.parse(source)
  expect [0, 1, 2, 9].map(week => orchard.promised(week)) == [12, 9, 0, 8]
  expect Orchard.parse(example).promised(each(0..10)) == 0
}

test "promised jobs that aren't a whole number for each week are refused by their name" {
  expect with_promises(
    each("[]", "[0, 0, 0, 0, 0, 0, 0, 0, 0]", "[1, 1, 1, 1, 1, 1, 1, 1, 1, 1, 1]")
  ) == "promised_jobs needs one number for each week in rain_percent_by_week"
  expect with_promises(each("null", "12", `"12"`, `{}`)).starts_with(`"promised_jobs": `)
  value = each("-1", "5001", "2.5", `"3"`, "null")
  expect with_promises("[1, {value}, 1, 1, 1, 1, 1, 1, 1, 1]").starts_with(`"promised_jobs[1]": `)
}

test "every bed may be promised, and no more" {
  expect with_promises("[0, 0, 0, 0, 0, 0, 0, 0, 0, 36]") == "accepted"
  expect with_promises("[0, 0, 0, 0, 0, 0, 0, 0, 0, 37]")
    == "promised_jobs has more jobs in a week than there are beds"
}

test "a damaged file is read or refused, without a panic" (position: u16, new_byte: u8?) {
  var source = copy example
  at = Int(position) % source.size
  if new_byte is some(byte) { source[at] = byte } else { source.truncate(at) }
  orchard = Orchard.parse(source) catch _ { return }
  expect orchard.plans.all(plan => plan.crew.size == orchard.weeks())
}
