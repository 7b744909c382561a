import ./helpers { stacked }

fn air_in(drawings: List<List<Text>>) -> List<List<Int>> {
  stack = stacked(drawings)
  of_stack(stack, stack[0].pallet, air_channels.follow(stack, stack[0].pallet))
}

test "a hole gives no air if any layer blocks it, below the carton or above" {
  level = each(0..3)
  drawings: List<List<Text>> = List.filled_by(3, at => {
    ["+o+", if at == level { "+-+" } else { "+o+" }]
  })

  expect air_in(drawings) == [[1], [1], [1]]
}

test "a hole over or under a gap gives air, but a gap beside a carton doesn't" {
  expect air_in([["+o+.+-+", "+o+.+-+"], ["....+o+", "....+o+"]]) == [[2, 0], [0]]
  expect air_in([["...++", "...++"], ["+o+..", "+-+.."]]) == [[0], [1]]
}
