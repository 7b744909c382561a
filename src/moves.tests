import ./helpers { drawn }

test "a turn is clockwise, and the holes go with their cartons" {
  layer = drawn(["+o+.", "+-+.", "++..", "++.."])
  expect Move.turn_90.layer(layer) == drawn(["++++", "++|o", "..++", "...."])
  expect Move.turn_180.layer(layer) == drawn(["..++", "..++", ".+-+", ".+o+"])
  expect Move.turn_270.layer(layer) == drawn(["....", "++..", "o|++", "++++"])
}

test "an oblong layer can be mirrored or take a half turn, but not a quarter turn" {
  layer = drawn(["+o+.", "+-+.", "...."])
  expect Move.mirror_left_right.layer(layer) == drawn([".+o+", ".+-+", "...."])
  expect Move.mirror_front_back.layer(layer) == drawn(["....", "+-+.", "+o+."])
  expect Move.turn_180.layer(layer) == drawn(["....", ".+-+", ".+o+"])
  expect Move.all.filter(move => not move.fits(layer.pallet)) == [:turn_90, :turn_270]
}
