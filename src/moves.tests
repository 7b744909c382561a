import ./helpers { drawn }

fn moved(layer: Layer, move: Move) -> Layer { Orientation.after([move]).layer(layer) }

test "a turn is clockwise, and the holes go with their cartons" {
  layer = drawn(["+o+.", "+-+.", "++..", "++.."])
  expect moved(layer, :turn_90) == drawn(["++++", "++|o", "..++", "...."])
  expect moved(layer, :turn_180) == drawn(["..++", "..++", ".+-+", ".+o+"])
  expect moved(layer, :turn_270) == drawn(["....", "++..", "o|++", "++++"])
}

test "an oblong layer can be mirrored or take a half turn, but not a quarter turn" {
  layer = drawn(["+o+.", "+-+.", "...."])
  expect moved(layer, :mirror_left_right) == drawn([".+o+", ".+-+", "...."])
  expect moved(layer, :mirror_front_back) == drawn(["....", "+-+.", "+o+."])
  expect moved(layer, :turn_180) == drawn(["....", ".+-+", ".+o+"])
  expect Move.all.filter(move => not move.fits(layer.pallet)) == [:turn_90, :turn_270]
}
