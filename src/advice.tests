import ./samples { block, steady }

test "a cheaper plan is passed over if it needs one bed too many in any week" {
  crowded = Plan { name: "crowded", crew: [10, 11] }
  var orchard = steady(2, [block(2000, 0, 13)])
  orchard.plans.push(crowded)
  simulator = Simulator(orchard, 1, 1)
  advice = advise(simulator, [
    crowded,
    Plan { name: "few", crew: [2, 2] },
    Plan { name: "full", crew: [10, 10] },
  ])
  expect advice.summaries[0].cost() < advice.summaries[2].cost()
  expect advice.recommended == 2
  expect advise(simulator, [crowded]).recommended is none
}

test "a tie in cost goes to more hours, and then to the first plan" {
  plans = [200, 300, 300].map(hours => Merits { beds_needed: 1, cost: 5, hours })
  expect choose(plans, 1) == 1
}
