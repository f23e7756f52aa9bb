import ./samples { block, steady, stops }

test "a cheaper plan is passed over if it needs one bed too many in any week" {
  crowded = Plan { name: "crowded", crew: [10, 11] }
  var orchard = steady(2, [block(2000, 0, 13)])
  orchard.plans.push(crowded)
  simulator = Simulator(orchard, 1, 1)
  advice = advise(
    simulator,
    [crowded, Plan { name: "few", crew: [2, 2] }, Plan { name: "full", crew: [10, 10] }],
    Map(),
  )
  expect advice.summaries[0].cost() < advice.summaries[2].cost()
  expect advice.recommended == 2
  expect advise(simulator, [crowded], Map()).recommended is none
}

test "a cheaper plan is passed over if it breaks either term" {
  var orchard = steady(2, [block(120, 0, 6), block(40, 7, 13)])
  if each(true, false) {
    orchard.terms.shortest_contract_weeks = 2
  } else {
    orchard.terms.most_offers = 1
  }

  plans = [Plan { name: "exact", crew: [3, 1] }, Plan { name: "level", crew: [3, 3] }]
  advice = advise(Simulator(orchard, 1, 1), plans, Map())
  expect advice.summaries[0].cost() < advice.summaries[1].cost()
  expect advice.recommended == 1 and advice.offers.map(it => it.offer) == offers_of([3, 3])
}

test "a cheaper plan is passed over if it's one job short of a promise" {
  orchard = Orchard { ..steady(2, [block(120, 0, 6)]), promised_jobs: [0, 2] }
  plans = [Plan { name: "short", crew: [3, 1] }, Plan { name: "kept", crew: [3, 2] }]
  advice = advise(Simulator(orchard, 1, 1), plans, Map())
  expect advice.summaries[0].cost() < advice.summaries[1].cost() and advice.recommended == 1
}

test "a tie in cost goes to more hours, and then to the first plan" {
  plans = [200, 300, 300].map(hours => Merits { is_allowed: true, cost: 5, hours })
  expect choose(plans) == 1
}

test "there's no advice if the search went by a bill that's a cent out" {
  simulator = Simulator(steady(1, [block(50, 0, 6)]), 1, 2)
  plan = Plan { name: "one", crew: [1] }
  error = each(0, 1)
  bill = Bill { lost_fruit: 2 * 10 * 10_000, wages: 2 * 40 * 1000 + error }
  expect stops(() => {
    _ = advise(simulator, [plan], Map.of_pairs([(plan.crew, bill)]))
  }) == (error == 1)
}
