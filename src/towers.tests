import ./helpers { stacked }

const three: List<Text> = ["++++++", "++++++"]
const two: List<Text> = ["+-++-+", "+-++-+"]
const left_tie: List<Text> = [".++...", ".++..."]
const right_tie: List<Text> = ["...++.", "...++."]

fn towers_in(drawings: List<List<Text>>) -> List<List<(Size, Size)>> {
  stack = stacked(drawings)
  towers = find(stack, support.of_stack(stack))
  towers.map(tower => tower.members.map(member => (member.level, member.carton_index)))
}

test "columns are towers, though their sides touch" {
  expect towers_in([two, two]) == [[(0, 0), (1, 0)], [(0, 1), (1, 1)]]
}

test "one interlocked layer ties columns together, from above or from below" {
  expect towers_in([three, three, three, two]) == []
  expect towers_in([two, three, three, three]) == []
}

test "a tie only joins the cartons that it rests on" {
  expect towers_in([three, left_tie]) == [[(0, 0), (0, 1), (1, 0)], [(0, 2)]]
}

test "a carton that hangs in the air is a tower of its own" {
  expect towers_in([left_tie, right_tie]) == [[(0, 0)], [(1, 0)]]
}

test "a single layer or a single column has no towers" {
  expect towers_in([three]) == []
  expect towers_in([left_tie, left_tie]) == []
}

fn untied(drawings: List<List<Text>>) -> Int? { untied_above(support.of_stack(stacked(drawings))) }

test "columns on an interlocked base are untied at the top" {
  expect untied([two, three, three, three]) == 2
  expect untied([three, three, two]) is none
  expect untied([two, three, ["++....", "++...."]]) is none
  expect untied([three]) is none
}

test "one carton on top of one column doesn't tie the columns" {
  expect untied([two, three, three, three, ["++....", "++...."]]) == 2
}
