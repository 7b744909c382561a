test "a rectangle lists its squares in reading order" {
  rect = Rect { left: 1, top: 4, right: 4, bottom: 6 }
  expect rect.squares().map(square => (square.x, square.y))
    == [(1, 4), (2, 4), (3, 4), (1, 5), (2, 5), (3, 5)]
  expect (rect.width(), rect.depth(), rect.area()) == (3, 2, 6)
  expect rect.corner().place() == "row 5, column 2"
}
