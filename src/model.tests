// Makes up plans, works out their reports in a slow and obvious way, and compares every line.
// The model keeps a layer as rows of cells, and shares no code with the program.
import random
import ./findings
import ./plans
import ./report

// The cells of one carton have the same `carton`, which is 0 where there's none.
data Cell { carton: Int = 0, size: Text = "", is_vent: Bool = false }
data Sheet { label: Text, rows: List<List<Cell>> }
data Spot { x: Int, y: Int }
data Piece { level: Int, size: Text, spots: List<Spot> }

const sizes: List<(Text, Int, Int)> = [("S", 2, 2), ("M", 3, 2), ("L", 3, 4)]

fn all_spots(width: Int, depth: Int) -> List<Spot> {
  List.filled_by(width * depth, n => Spot { x: n % width, y: n / width })
}

fn Sheet.spots(self) -> List<Spot> { all_spots(@rows[0].size, @rows.size) }
fn Sheet.at(self, spot: Spot) -> Cell { @rows[spot.y][spot.x] }

fn Sheet.carton(self, x: Int, y: Int) -> Int {
  if 0 <= y < @rows.size and 0 <= x < @rows[0].size { @rows[y][x].carton } else { 0 }
}

// A line is drawn wherever a carton's cell has a neighbor that isn't the same carton's.
fn Sheet.mark(self, x: Int, y: Int) -> Str {
  own = @carton(x, y)
  is_side = @carton(x - 1, y) != own or @carton(x + 1, y) != own
  is_end = @carton(x, y - 1) != own or @carton(x, y + 1) != own
  if own == 0 { return "." }
  if @rows[y][x].is_vent { return "o" }
  if is_side and is_end { "+" } else if is_side { "|" } else if is_end { "-" } else { " " }
}

fn Sheet.picture(self) -> List<Text> {
  List.filled_by(@rows.size, y => List.filled_by(@rows[0].size, x => @mark(x, y)).join(""))
}

fn random_sheet(edit rng: random.Rng, label: Str, width: Int, depth: Int) -> Sheet {
  var sheet = Sheet { label, rows: List.filled(depth, List.filled(width, Cell {})) }
  for carton in 1..=1 + rng.below(40) {
    (size, a, b) = sizes[rng.below(sizes.size)]
    (w, d) = if rng.below(2) == 0 { (a, b) } else { (b, a) }
    left = rng.below(width - w + 1)
    top = rng.below(depth - d + 1)
    spots = all_spots(w, d).map(spot => Spot { x: left + spot.x, y: top + spot.y })
    if spots.any(spot => sheet.at(spot).carton != 0) { continue }
    for spot in spots { sheet.rows[spot.y][spot.x] = Cell { carton, size } }
    for spot in spots {
      if sheet.mark(spot.x, spot.y) != "+" {
        sheet.rows[spot.y][spot.x].is_vent = rng.below(2) == 0
      }
    }
  }

  sheet
}

fn clockwise(rows: List<List<Cell>>) -> List<List<Cell>> {
  List.filled_by(rows[0].size, x => rows.reversed().map(row => row[x]))
}

fn Sheet.moved_at_random(self, edit rng: random.Rng) -> Sheet {
  (words, rows) = match rng.below(if @rows.size == @rows[0].size { 5 } else { 3 }) {
    0 => ("mirrored left-right", @rows.map(row => row.reversed()))
    1 => ("mirrored front-back", @rows.reversed())
    2 => ("turned 180", clockwise(clockwise(@rows)))
    3 => ("turned 90", clockwise(@rows))
    else => ("turned 270", clockwise(clockwise(clockwise(@rows))))
  }

  Sheet { label: "{@label} {words}", rows }
}

// A `minimum` line. `size` is empty if it's for all sizes.
data MinimumLine { size: Text, percent: Int }

fn MinimumLine.text(self, kind: Str) -> Text {
  "minimum {kind} {@percent}%{if @size.is_empty() { "" } else { " for {@size}" }}\n"
}

fn random_lines(edit rng: random.Rng, percents: [Int]) -> List<MinimumLine> {
  var lines = List<MinimumLine>()
  for size in ["", "S", "M", "L"] {
    percent = percents[rng.below(percents.size)]
    if rng.below(2) == 0 { lines.push(MinimumLine { size, percent }) }
  }

  rng.shuffle(edit lines)
  lines
}

// Half of the plans have none. Many of the percentages are at or just over a share that can occur.
fn random_air_lines(edit rng: random.Rng) -> List<MinimumLine> {
  if rng.below(2) == 0 { return [] }
  random_lines(edit rng, [0, 0, 1, 8, 9, 16, 17, 25, 26, 33, 34, 50, 100])
}

// Half of the plans have just one, for all sizes.
fn random_support_lines(edit rng: random.Rng) -> List<MinimumLine> {
  percents = [0, 1, 25, 50, 66, 67, 75, 100]
  lines = random_lines(edit rng, percents)
  if not lines.is_empty() and rng.below(2) == 0 { return lines }
  [MinimumLine { size: "", percent: percents[rng.below(percents.size)] }]
}

data World {
  text: Text,
  support_lines: List<MinimumLine>,
  air_lines: List<MinimumLine>,
  stack: List<Sheet>,
}

fn random_world(seed: u64) -> World {
  var rng = random.new(seed)
  width = 4 + rng.below(5)
  depth = 4 + rng.below(3)
  var text = "pallet {width} x {depth}\n"
  for (name, a, b) in sizes { text.add("carton {name} {a} x {b}\n") }
  sheets = [random_sheet(edit rng, "A", width, depth), random_sheet(edit rng, "B", width, depth)]
  for sheet in sheets {
    text.add("layer {sheet.label}\n{sheet.picture().join("\n")}\n\n")
  }

  text.add("stack\n")
  var stack = List<Sheet>()
  for _ in 0..=rng.below(2) {
    var group = List<Sheet>()
    for _ in 0..=rng.below(2) {
      var sheet = sheets[rng.below(2)]
      for _ in 0..rng.below(3) { sheet = sheet.moved_at_random(edit rng) }
      group.push(sheet)
    }

    count = 1 + rng.below(2)
    if count > 1 { text.add("repeat {count}: ") }
    text.add(group.map(sheet => sheet.label).join(", ") + "\n")
    for _ in 0..count { stack.extend(group) }
  }

  support_lines = random_support_lines(edit rng)
  air_lines = random_air_lines(edit rng)
  written =
    support_lines.map(line => line.text("support")) + air_lines.map(line => line.text("air"))
  for line in written {
    text = if rng.below(2) == 0 { line + text } else { text.replace("stack\n", line + "stack\n") }
  }

  World { text, support_lines, air_lines, stack }
}

fn World.pieces(self) -> List<Piece> {
  var pieces = List<Piece>()
  for level, sheet in @stack {
    for carton, spots in sheet.spots().group_by(spot => sheet.at(spot).carton) {
      if carton != 0 {
        pieces.push(Piece { level, size: sheet.at(spots[0]).size, spots })
      }
    }
  }

  pieces
}

fn Piece.name(self) -> Text { "{@size} at row {@spots[0].y + 1}, column {@spots[0].x + 1}" }

fn Piece.squares_on(self, other: Piece) -> Int {
  if other.level == @level - 1 { @spots.count(spot => other.spots.has(spot)) } else { 0 }
}

fn Piece.supported(self, pieces: [Piece]) -> Int {
  if @level == 0 { @spots.size } else { pieces.sum(other => @squares_on(other)) }
}

fn Piece.percent(self, pieces: [Piece]) -> Int { 100 * @supported(pieces) / @spots.size }

fn Piece.bridges(self, pieces: [Piece]) -> Bool {
  pieces.count(other => @squares_on(other) > 0) > 1
}

fn Piece.share(self, pieces: [Piece]) -> Text {
  "{@supported(pieces)} of {@spots.size} squares ({@percent(pieces)}%)"
}

fn Piece.needed(self, lines: [MinimumLine]) -> Int {
  var percent = 0, needed = 0
  for size in ["", @size] {
    for line in lines {
      if line.size == size { percent = line.percent }
    }
  }

  while 100 * needed < percent * @spots.size { needed += 1 }
  needed
}

// Spreads the lowest number along every link, until nothing changes.
fn clusters<T: Copy>(items: [T], is_linked: fn(T, T) -> Bool) -> List<List<T>> {
  positions = List.filled_by(items.size, at => at)
  var labels = copy positions, has_changed = true
  while has_changed {
    has_changed = false
    for a in positions {
      for b in positions {
        if labels[b] < labels[a]
            and (is_linked(items[a], items[b]) or is_linked(items[b], items[a])) {
          labels[a] = labels[b]
          has_changed = true
        }
      }
    }
  }

  positions.group_by(at => labels[at]).values().map(group => group.map(at => items[at]))
}

fn counted(count: Int, noun: Str) -> Text { "{count} {noun}{if count == 1 { "" } else { "s" }}" }

fn run_of(noun: Str, numbers: [Int]) -> Text {
  low = numbers.sorted()[0] + 1
  high = numbers.sorted()[numbers.size - 1] + 1
  if low == high { "{noun} {low}" } else { "{noun}s {low}-{high}" }
}

fn extent(spots: [Spot]) -> Text {
  "{run_of("row", spots.map(spot => spot.y))}, {run_of("column", spots.map(spot => spot.x))}"
}

data Expected { lines: List<Text> = [], faults: List<Text> = [] }

fn Expected.add_counts(edit self, world: World, pieces: [Piece]) {
  @lines.push("Cartons: {pieces.size} in {counted(world.stack.size, "layer")}")
  for (name, a, b) in sizes {
    @lines.push("{name} {a} x {b} {pieces.count(p => p.size == name)}")
  }

  @lines.push("Layers, from the bottom up:")
  air_heading = if world.air_lines.is_empty() { "" } else { "Least air" }
  @lines.push("Layer Pattern Cartons Least support Bridging {air_heading}")
  for level, sheet in world.stack {
    own = pieces.filter(piece => piece.level == level)
    least = own.map(piece => piece.percent(pieces)).sorted()[0]
    bridging = own.count(piece => piece.bridges(pieces))
    least_air = own.map(piece => world.air_percent(piece)).sorted()[0]
    air_cell = if world.air_lines.is_empty() { "" } else { "{least_air}%" }
    @lines.push("{level + 1} {sheet.label} {own.size} {least}% {bridging} {air_cell}")
  }
}

fn Expected.add_support(edit self, lines: [MinimumLine], pieces: [Piece]) {
  poor = pieces.filter(p => p.supported(pieces) < p.needed(lines) or p.supported(pieces) == 0)
  names_a_size = lines.any(line => not line.size.is_empty())
  minimum = lines[0].percent
  if poor.is_empty() {
    enough = if names_a_size { "enough" } else { "at least {minimum}%" }
    return @lines.push("Support: every carton has {enough}")
  }

  @faults.push("poor support")
  too_little = if names_a_size or minimum == 0 { "too little" } else { "less than {minimum}%" }
  @lines.push("Support: {counted(poor.size, "carton")} with {too_little}")
  for piece in poor {
    needed = max(piece.needed(lines), 1)
    @lines.push("layer {piece.level + 1}, {piece.name()}: {piece.share(pieces)}, needs {needed}")
  }
}

fn Expected.add_towers(edit self, height: Int, pieces: [Piece]) {
  towers = clusters(pieces, (a, b) => a.squares_on(b) > 0)
  if height > 1 and towers.size > 1 {
    @faults.push("separate towers")
    @lines.push("Towers: {towers.size} that nothing ties together")
    for tower in towers {
      levels = run_of("layer", tower.map(piece => piece.level))
      @lines.push(
        "{extent(tower.flat_map(p => p.spots))}: {counted(tower.size, "carton")} in {levels}"
      )
    }

    return
  }

  @lines.push("Towers: none")
  var tied = height
  while tied > 1 and not pieces.any(p => p.level == tied - 1 and p.bridges(pieces)) { tied -= 1 }
  loose = pieces.filter(piece => piece.level >= tied)
  if loose.any(piece => loose.count(other => other.level == piece.level) > 1) {
    @lines.push("note: no carton above layer {tied} bridges, so the top isn't tied")
  }
}

// How many layers the air gets through.
fn World.rise(self, spot: Spot) -> Int {
  var level = 0
  while level < @stack.size and [".", "o"].has(@stack[level].mark(spot.x, spot.y)) { level += 1 }
  level
}

fn World.holes(self, piece: Piece) -> List<Spot> {
  piece.spots.filter(spot => @stack[piece.level].at(spot).is_vent)
}

fn World.air(self, piece: Piece) -> Int { @holes(piece).count(spot => @rise(spot) == @stack.size) }

fn World.air_percent(self, piece: Piece) -> Int { 100 * @air(piece) / piece.spots.size }

fn World.air_share(self, piece: Piece) -> Text {
  "{@air(piece)} of {piece.spots.size} squares ({@air_percent(piece)}%)"
}

fn Expected.add_air(edit self, world: World, pieces: [Piece]) {
  height = world.stack.size
  spots = world.stack[0].spots()
  open = spots.filter(spot => world.rise(spot) == height)
  channels = clusters(open, (a, b) => (a.x - b.x).abs() + (a.y - b.y).abs() == 1)
  if open.is_empty() { @faults.push("no open air channel") }
  count = if open.is_empty() { "none" } else { "{channels.size}" }
  @lines.push("Air channels: {count} open from bottom to top")
  for channel in channels {
    has_vent = world.stack.any(sheet => channel.any(spot => sheet.at(spot).is_vent))
    route = if has_vent { "through vent holes" } else { "over bare pallet" }
    @lines.push("{extent(channel)}: {counted(channel.size, "square")} {route}")
  }

  for level in 1..height {
    lost = spots.count(spot => world.rise(spot) == level)
    if lost > 0 {
      @lines.push("layer {level + 1} blocks {counted(lost, "square")} open below it")
    }
  }

  airless = pieces.count(piece => world.air(piece) == 0)
  if world.air_lines.is_empty() and airless > 0 {
    @lines.push("note: no air reaches {counted(airless, "carton")}")
  }

  @lines.push("Air from above (o open, x blocked higher up, # blocked by the bottom layer):")
  for _, row in spots.group_by(spot => spot.y) {
    marks = row.map(s => if open.has(s) { "o" } else if world.rise(s) > 0 { "x" } else { "#" })
    @lines.push(marks.join(""))
  }
}

fn World.air_needed(self, piece: Piece) -> Int { piece.needed(@air_lines) }

// A layer with both of its neighbors in the list is left out, as it's inside a range.
fn layer_list(levels: [Int]) -> Text {
  var text = if levels.size == 1 { "layer " } else { "layers " }
  for level in levels {
    if not levels.has(level - 1) {
      text.add("{if level == levels[0] { "" } else { ", " }}{level + 1}")
    } else if not levels.has(level + 1) {
      text.add("-{level + 1}")
    }
  }

  text
}

fn Expected.add_carton_air(edit self, world: World, pieces: [Piece]) {
  short = pieces.filter(piece => world.air(piece) < world.air_needed(piece))
  if short.is_empty() { return @lines.push("Carton air: every carton has enough") }

  @faults.push("too little air")
  @lines.push("Carton air: {counted(short.size, "carton")} with too little")
  for piece in short.sorted_by(p => (p.level, p.spots[0].y, p.spots[0].x)) {
    holes = world.holes(piece)
    levels = short.filter(p => p.spots == piece.spots and world.holes(p) == holes).map(p => p.level)
    if levels.any(level => level < piece.level) { continue }

    needed = world.air_needed(piece)
    @lines.push("{piece.name()} in {layer_list(levels)}: {world.air_share(piece)}, needs {needed}")
    if holes.size < needed {
      @lines.push("too few holes: {counted(holes.size, "square")}")
    }

    for level in 0..world.stack.size {
      blocked = holes.count(spot => world.rise(spot) == level)
      if blocked > 0 {
        @lines.push("layer {level + 1} blocks {counted(blocked, "square")}")
      }
    }
  }
}

fn Expected.add_detail(edit self, world: World, pieces: [Piece]) {
  for level, sheet in world.stack {
    @lines.push("Layer {level + 1}, {sheet.label}:")
    @lines.extend(sheet.picture())
    for piece in pieces.filter(p => p.level == level) {
      @lines.push(
        "{piece.name()} rests on {if level == 0 { "the pallet" } else { piece.share(pieces) }}"
      )
      for other in pieces.filter(p => piece.squares_on(p) > 0) {
        @lines.push("{piece.squares_on(other)} on {other.name()}")
      }

      if not world.air_lines.is_empty() { @lines.push("air: {world.air_share(piece)}") }
    }
  }
}

fn expected_for(world: World) -> Expected {
  pieces = world.pieces()
  var expected = Expected {}
  expected.add_counts(world, pieces)
  expected.add_support(world.support_lines, pieces)
  expected.add_towers(world.stack.size, pieces)
  expected.add_air(world, pieces)
  if not world.air_lines.is_empty() { expected.add_carton_air(world, pieces) }
  expected.add_detail(world, pieces)
  faults = expected.faults.join(", ")
  expected.lines.push(if faults.is_empty() { "Result: PASS" } else { "Result: FAIL ({faults})" })
  expected
}

// The report's own tests cover its spacing.
fn squeezed(text: Str) -> List<Text> {
  text.lines().filter(line => not line.is_blank()).map(line => line.words().list().join(" "))
}

// Returns the stack's faults.
fn compare_with_model(seed: u64) -> Text {
  world = random_world(seed)
  expected = expected_for(world)
  found = findings.examine(plans.parse(world.text))
  expect squeezed(report.write(found, with_detail: true)) == squeezed(expected.lines.join("\n"))
  expect found.passes() == expected.faults.is_empty()
  expected.faults.join(", ")
}

test "the report matches the model's" (seed: u64) { _ = compare_with_model(seed) }

test "the report matches the model's for every combination of the four faults" {
  outcomes = Set.of(List.filled_by(2000, seed => compare_with_model(u64(seed))))
  expect outcomes.size == 16
}
