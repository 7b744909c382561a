import ./helpers { stacked }

fn air_in(drawings: List<List<Text>>) -> Air {
  stack = stacked(drawings)
  follow(stack, stack[0].pallet)
}

fn channels_in(drawings: List<List<Text>>) -> List<List<(Int, Int)>> {
  air_in(drawings).channels.map(channel => channel.squares.map(square => (square.x, square.y)))
}

const holed: List<Text> = ["+o+", "+-+"]
const solid: List<Text> = ["+-+", "+-+"]

test "holes that line up are a channel" { expect channels_in([holed, holed]) == [[(1, 0)]] }

test "one layer blocks a channel, wherever it is" {
  level = each(0..3)
  air = air_in(List.filled_by(3, at => if at == level { solid } else { holed }))
  expect air.channels == []
  expect air.blockers[Square { x: 1, y: 0 }] == level
}

test "air goes from a hole into a gap, but not sideways" {
  expect channels_in([["+o+.", "+-+."], ["..++", "..++"]]) == [[(1, 0)]]
  expect channels_in([["++..", "++.."], ["..++", "..++"]]) == []
}

test "open squares are one channel if they share a side, but not a corner" {
  expect channels_in([[".++.", ".++.", "...."]]).size == 1
  expect channels_in([["++..", "++..", "..++", "..++"]]).size == 2
}

test "branches that only meet further down are one channel" {
  expect channels_in([[".++.++.", ".++.++.", "......."]]).map(squares => squares.size) == [13]
}

test "a channel doesn't wrap around from the end of a row to the start of the next" {
  expect channels_in([[".++.", ".++."]]) == [[(0, 0), (0, 1)], [(3, 0), (3, 1)]]
}
