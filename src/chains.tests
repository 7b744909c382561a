fn split_letters(links: List<(Size, Size)>) -> List<Text> {
  letters: List<Text> = ["a", "b", "c", "d", "e"]
  split(letters, links.map(((from, to)) => Link { from, to })).map(group => group.join(""))
}

// The claims don't give an order, and the report relies on this one.
test "groups come in the order of their first items, and keep their items in order" {
  expect split_letters([]) == ["a", "b", "c", "d", "e"]
  expect split_letters([(4, 1), (3, 0)]) == ["ad", "be", "c"]
  expect split_letters([(3, 4), (0, 2), (4, 2)]) == ["acde", "b"]
}

test "a repeated link, a loop and an empty list are no trouble" {
  expect split_letters([(1, 1), (0, 1), (1, 0), (1, 2), (2, 0)]) == ["abc", "d", "e"]
  expect split(List<Text>(), []) == []
}
