import ./helpers { stacked }
import ./layers { CartonSize }
import ./minimums { Percent }

test "a carton rests on the squares of the layer just below it" {
  supports = of_stack(stacked([
    ["++++.....", "++++....."],
    [".+-+...++", ".+-+...++"],
    ["++.+-+...", "++.+-+..."],
  ]))
  expect supports[0].all(support => support == Support { supported: 4, area: 4, contacts: [] })
  expect supports[1] == [
    Support {
      supported: 6,
      area: 6,
      contacts: [Contact { carton_index: 0, squares: 2 }, Contact { carton_index: 1, squares: 4 }],
    },
    Support { supported: 0, area: 4, contacts: [] },
  ]
  expect supports[2].map(support => (support.supported, support.area)) == [(2, 4), (2, 6)]
  expect supports.map(layer => layer.count(support => support.is_bridging())) == [0, 1, 0]
}

test "a square with a vent hole still gives and takes support" {
  expect of_stack(stacked([["+o+", "+-+"], ["+-+", "+o+"]]))[1][0].supported == 6
}

// Judges a carton of twelve squares.
fn is_poor_at(percent: Percent, supported: Int) -> Bool {
  size = CartonSize { name: "tray", width: 4, depth: 3 }
  carton = Carton(size, Rect { left: 0, top: 0, right: 4, bottom: 3 }, [])
  is_poor(carton, supported, Minimums { for_all: percent })
}

test "exactly the minimum support is enough, and two thirds isn't 67%" {
  expect not is_poor_at(75, supported: 9) and is_poor_at(76, supported: 9)
  expect not is_poor_at(66, supported: 8) and is_poor_at(67, supported: 8)
}
