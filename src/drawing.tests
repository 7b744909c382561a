const sizes: List<CartonSize> = [
  CartonSize { name: "tiny", width: 2, depth: 2 },
  CartonSize { name: "brick", width: 4, depth: 2 },
  CartonSize { name: "large", width: 4, depth: 3 },
  CartonSize { name: "long", width: 5, depth: 3 },
]

fn read_rows(rows: List<Text>) -> Layer {
  read(rows, Pallet { width: rows[0].size, depth: rows.size }, sizes)
}

fn cartons_in(rows: List<Text>) -> List<Text> {
  read_rows(rows).cartons.map(carton => "{carton.size.name} at {carton.outline.corner().place()}")
}

fn refusal(rows: List<Text>) -> Text {
  _ = read_rows(rows) catch e { return "{e.square.place()}: {e.message}" }
  "accepted"
}

test "cartons are recovered in both orientations" {
  expect cartons_in([
    "+--++-+.",
    "|  || |.",
    "+--+| |.",
    "..+++-+.",
    "..++....",
  ]) == ["large at row 1, column 1", "large at row 1, column 5", "tiny at row 4, column 3"]
}

test "the gap in a pinwheel isn't a carton, though it has a carton's size" {
  expect cartons_in([
    "+--+++",
    "+--+||",
    "++..||",
    "||..++",
    "||+--+",
    "+++--+",
  ]).size == 4
}

test "a vent hole can be inside a carton or on a side" {
  holes = read_rows(["+o-+", "| oo", "+--+"]).cartons[0].vents.list()
  expect holes.map(square => (square.x, square.y)) == [(1, 0), (2, 1), (3, 1)]
}

test "an outline of no declared size is refused" {
  expect refusal([".+-+", ".| |", ".+-+"])
    == "row 1, column 2: this outline is 3 x 3, which isn't a declared size"
}

test "a broken outline is refused" {
  expect refusal(["+---", "+--+"])
    == "row 1, column 1: the top side from this corner doesn't end in a +"
  expect refusal(["+--+", "|  |"])
    == "row 1, column 1: the left side from this corner doesn't end in a +"
  expect refusal(["+--+", "+- +"]) == "row 2, column 3: expected '-' in this carton, but found ' '"
  expect refusal(["+--+", "+--o"]) == "row 2, column 4: expected '+' in this carton, but found 'o'"
  expect refusal(["+--+", "|. |", "+--+"])
    == "row 2, column 2: expected ' ' in this carton, but found '.'"
}

test "a mark outside every carton is refused" {
  expect refusal(["++o", "++."]).starts_with("row 1, column 3: 'o' is outside every carton")
  expect refusal(["++ .", "++.."]).starts_with("row 1, column 3: ' ' is outside every carton")
  expect refusal(["+--+--+", "+--+--+"]).starts_with("row 1, column 5: '-' is outside every carton")
}

test "outlines can't share a corner, or cross at their holes" {
  expect refusal([".++", "+++", "++."]) == "row 2, column 1: this outline overlaps another"
  expect refusal([".++.", "+oo+", "+oo+", ".++."])
    == "row 2, column 1: this outline overlaps another"
}

test "a row has to be as wide as the pallet, with only known marks" {
  expect refusal(["++.", "++"]) == "row 2, column 3: this row is 2 wide, but the pallet is 3 wide"
  expect refusal(["++", "++."]) == "row 2, column 3: this row is 3 wide, but the pallet is 2 wide"
  expect refusal(["++.", "+┘."])
    == "row 2, column 2: a drawing can only have the marks + - | o . and spaces"
}

table Mark | text: Str {
  bare     | "."
  corner   | "+"
  across   | "-"
  down     | "|"
  inside   | " "
  vent     | "o"
}

// If the cartons draw the same picture again, then no mark was ignored or misread.
test "a drawing with any two marks changed is refused, or read in full" {
  good = "+--+++\n|o |++\n+--+..\n+-o+++\n+--+++"
  places = List.filled_by(good.size, at => at).filter(at => good[at] != '\n')
  var accepted = 0
  for first in places {
    for second in places.filter(at => at > first) {
      for a in Mark.all {
        for b in Mark.all {
          text = "{good[..first]}{a.text}{good[first + 1..second]}{b.text}{good[second + 1..]}"
          layer = read_rows(text.lines().map(row => "{row}")) catch _ { continue }
          expect draw(layer).join("\n") == text
          accepted += 1
        }
      }
    }
  }

  expect accepted >= places.size * (places.size - 1) / 2  // Each pair can be left as it was.
}
