import ./helpers { stacked }

test "a carton rests on the squares of the layer just below it" {
  supports = of_stack(stacked([
    ["++++.....", "++++....."],
    [".+-+...++", ".+-+...++"],
    ["++.+-+...", "++.+-+..."],
  ]))
  expect supports[0].all(support => support == Support { supported: 4, area: 4, contacts: [] })
  expect supports[1] == [
    Support {
      supported: 6,
      area: 6,
      contacts: [Contact { carton: 0, squares: 2 }, Contact { carton: 1, squares: 4 }],
    },
    Support { supported: 0, area: 4, contacts: [] },
  ]
  expect supports[2].map(support => (support.supported, support.area)) == [(2, 4), (2, 6)]
  expect supports.map(layer => layer.count(support => support.is_bridging())) == [0, 1, 0]
}

test "a square with a vent hole still gives and takes support" {
  expect of_stack(stacked([["+o+", "+-+"], ["+-+", "+o+"]]))[1][0].supported == 6
}

test "exactly the minimum is enough, and two thirds isn't 67%" {
  three_quarters = Support { supported: 9, area: 12, contacts: [] }
  expect not three_quarters.is_poor(75) and three_quarters.is_poor(76)
  two_thirds = Support { supported: 8, area: 12, contacts: [] }
  expect not two_thirds.is_poor(66) and two_thirds.is_poor(67)
}
