// Words the report.
import unicode
import ./air_channels { Air, Channel }
import ./carton_air { Shortfall }
import ./drawing
import ./findings { Findings }
import ./grid { Rect }
import ./layers { Carton, CartonSize }
import ./members { Member }
import ./minimums { Minimums }
import ./plans { Plan }
import ./support { Support }
import ./towers { Tower }

fn indented(line: Str) -> Text { "  {line}\n" }

fn section(heading: Str, lines: [Text]) -> Text {
  "{heading}\n" + lines.map(line => indented(line)).join("")
}

fn table_section(heading: Str, rows: [List<Text>], alignments: [unicode.Align]) -> Text {
  "{heading}\n" + unicode.format_table(rows, alignments).lines().map(indented).join("")
}

// Unlike `with_noun`, this has no thousands separators, so that it matches the other numbers.
fn counted(count: Int, noun: Str) -> Text {
  if count == 1 { "1 {noun}" } else { "{count} {noun}s" }
}

// Rows, columns or layers that follow each other, counting from 1.
data Run { first: Int, last: Int }

// Words runs, as in "row 2", "rows 2-5" or "layers 1-3, 5, 7".
fn numbered(noun: Str, runs: [Run]) -> Text {
  is_single = runs.size == 1 and runs[0].first == runs[0].last
  var text = if is_single { "{noun} " } else { "{noun}s " }
  for at, run in runs {
    if at > 0 { text.add(", ") }
    text.add_int(run.first)
    if run.last != run.first { text.add("-{run.last}") }
  }

  text
}

fn place_of(rect: Rect) -> Text {
  rows = numbered("row", [Run { first: rect.top + 1, last: rect.bottom }])
  columns = numbered("column", [Run { first: rect.left + 1, last: rect.right }])
  "{rows}, {columns}"
}

fn carton_name(carton: Carton) -> Text { "{carton.size.name} at {carton.outline.corner().place()}" }

// Rounds down, so that a carton that's under the minimum never seems to meet it.
fn percent(squares: Int, area: Int) -> Int { squares * 100 / area }

fn share(squares: Int, area: Int) -> Text {
  "{squares} of {area} squares ({percent(squares, area)}%)"
}

fn squares_supported(support: Support) -> Text { share(support.supported, support.area) }

fn count_of_size(plan: Plan, size: CartonSize) -> Int {
  plan.stack.sum(stacked => stacked.layer.cartons.count(carton => carton.size == size))
}

fn cartons_section(plan: Plan) -> Text {
  total = plan.stack.sum(stacked => stacked.layer.cartons.size)
  rows: List<List<Text>> = plan.sizes.map(size => {
    [size.name, "{size.width} x {size.depth}", "{count_of_size(plan, size)}"]
  })

  heading = "Cartons: {total} in {counted(plan.stack.size, "layer")}"
  table_section(heading, rows, [:left, :left, :right])
}

// A plan with any `minimum air` line, even of 0%, is shown each carton's air: in a column of the
// layers, in a section of its own and in the detail. Any other plan only gets `airless_note`.
fn shows_carton_air(plan: Plan) -> Bool { not plan.minimum_air.is_empty() }

fn least_support(supports: [Support]) -> Int {
  least = supports.min_by(support => percent(support.supported, support.area))
    else panic("a plan has no empty layer")
  percent(least.supported, least.area)
}

fn least_air(found: Findings, level: Size) -> Int {
  cartons = found.plan.stack[level].layer.cartons
  shares = List.filled_by(cartons.size, index => {
    percent(found.carton_air[level][index], cartons[index].outline.area())
  })

  shares.min() else panic("a plan has no empty layer")
}

table LayerColumn | heading: Str    | alignment: unicode.Align {
  number          | "Layer"         | :right
  pattern         | "Pattern"       | :left
  cartons         | "Cartons"       | :right
  least_support   | "Least support" | :right
  bridging        | "Bridging"      | :right
  least_air       | "Least air"     | :right
}

fn LayerColumn.cell(self, found: Findings, level: Size) -> Text {
  supports = found.supports[level]
  match self {
    :number => "{level + 1}"
    :pattern => found.plan.stack[level].label
    :cartons => "{supports.size}"
    :least_support => "{least_support(supports)}%"
    :bridging => "{supports.count(support => support.is_bridging())}"
    :least_air => "{least_air(found, level)}%"
  }
}

fn layers_section(found: Findings) -> Text {
  columns =
    LayerColumn.all.filter(column => column is not :least_air or shows_carton_air(found.plan))
  var rows: List<List<Text>> = [columns.map(column => "{column.heading}")]
  for level in 0..found.plan.stack.size {
    rows.push(columns.map(column => column.cell(found, level)))
  }

  table_section("Layers, from the bottom up:", rows, columns.map(column => column.alignment))
}

fn poor_support_line(member: Member, found: Findings) -> Text {
  carton = carton_of(member, found.plan)
  supported = squares_supported(found.supports[member.level][member.carton_index])
  needed = support.needed(carton, found.plan.minimum_support)
  "layer {member.level + 1}, {carton_name(carton)}: {supported}, needs {needed}"
}

fn support_heading(poor: Int, minimums: Minimums) -> Text {
  shared_minimum = if minimums.by_size.is_empty() { minimums.for_all } else { none }
  if poor == 0 {
    minimum = shared_minimum else return "every carton has enough"
    return "every carton has at least {minimum}%"
  }

  // A carton that hangs in the air is listed even at 0%, though it doesn't have less than that.
  if shared_minimum is some(minimum) and minimum > 0 {
    "{counted(poor, "carton")} with less than {minimum}%"
  } else {
    "{counted(poor, "carton")} with too little"
  }
}

fn support_section(found: Findings) -> Text {
  lines = found.poorly_supported.map(member => poor_support_line(member, found))
  section("Support: {support_heading(lines.size, found.plan.minimum_support)}", lines)
}

fn carton_of(member: Member, plan: Plan) -> read Carton {
  plan.stack[member.level].layer.cartons[member.carton_index]
}

fn tower_line(tower: Tower, plan: Plan) -> Text {
  lowest = tower.members[0]
  highest = tower.members[tower.members.size - 1]
  extent = Rect.around(tower.members.map(member => carton_of(member, plan).outline))
  span = numbered("layer", [Run { first: lowest.level + 1, last: highest.level + 1 }])
  "{place_of(extent)}: {counted(tower.members.size, "carton")} in {span}"
}

fn towers_section(found: Findings) -> Text {
  if not found.towers.is_empty() {
    lines = found.towers.map(tower => tower_line(tower, found.plan))
    return section("Towers: {lines.size} that nothing ties together", lines)
  }

  number = towers.untied_above(found.supports) else return section("Towers: none", [])
  section("Towers: none", ["note: no carton above layer {number} bridges, so the top isn't tied"])
}

fn channel_line(channel: Channel, plan: Plan) -> Text {
  extent = Rect.around(channel.squares.map(Rect.of_square))
  has_vent = channel.squares.any(square => {
    plan.stack.any(stacked => stacked.layer.carton_at(square) is not none)
  })

  route = if has_vent { "through vent holes" } else { "over bare pallet" }
  "{place_of(extent)}: {counted(channel.squares.size, "square")} {route}"
}

// The bottom layer is left out, since no channel starts under the solid part of a carton.
fn blocking_lines(air: Air) -> List<Text> {
  var counts = Map<Size, Int>()
  for _, level in air.blockers {
    if level > 0 { counts.increment(level) }
  }

  counts.keys()
    .sorted()
    .map(level => "layer {level + 1} blocks {counted(counts[level], "square")} open below it")
}

table air_mark(blocker: Size?) -> Char {
  none    => 'o'
  some(0) => '#'
  some(_) => 'x'
}

fn airless_note(found: Findings) -> Text? {
  if shows_carton_air(found.plan) { return none }
  airless = found.carton_air.sum(layer => layer.count(squares => squares == 0))
  if airless > 0 { "note: no air reaches {counted(airless, "carton")}" } else { none }
}

fn air_section(found: Findings) -> Text {
  air = found.air
  count = if air.channels.is_empty() { "none" } else { "{air.channels.size}" }
  var lines = air.channels.map(channel => channel_line(channel, found.plan)) + blocking_lines(air)
  if airless_note(found) is some(note) { lines.push(note) }
  section("Air channels: {count} open from bottom to top", lines)
}

fn air_map_section(found: Findings) -> Text {
  rows = found.plan.pallet.draw(square => air_mark(found.air.blockers.get(square)))
  section("Air from above (o open, x blocked higher up, # blocked by the bottom layer):", rows)
}

// The members have to be from the bottom up, and each in a layer of its own.
fn layer_runs(members: [Member]) -> List<Run> {
  var runs = List<Run>()
  for member in members {
    number = member.level + 1
    if edit runs.last() is some(run) and run.last == number - 1 {
      run.last = number
    } else {
      runs.push(Run { first: number, last: number })
    }
  }

  runs
}

fn shortfall_lines(shortfall: Shortfall, found: Findings) -> List<Text> {
  lowest = shortfall.members[0]
  carton = carton_of(lowest, found.plan)
  air = share(found.carton_air[lowest.level][lowest.carton_index], carton.outline.area())
  needed = found.plan.minimum_air.needed(carton)
  place = "{carton_name(carton)} in {numbered("layer", layer_runs(shortfall.members))}"
  var lines: List<Text> = ["{place}: {air}, needs {needed}"]
  holes = carton.vents.list().size
  if holes < needed { lines.push("  too few holes: {counted(holes, "square")}") }
  for blockage in shortfall.blockages {
    lines.push("  layer {blockage.level + 1} blocks {counted(blockage.squares, "square")}")
  }

  lines
}

fn carton_air_section(found: Findings) -> Text {
  if found.shortfalls.is_empty() { return section("Carton air: every carton has enough", []) }
  count = found.shortfalls.sum(shortfall => shortfall.members.size)
  lines = found.shortfalls.flat_map(shortfall => shortfall_lines(shortfall, found))
  section("Carton air: {counted(count, "carton")} with too little", lines)
}

fn result_section(found: Findings) -> Text {
  if found.passes() { return section("Result: PASS", []) }
  var faults = List<Text>()
  if found.has_poor_support() { faults.push("poor support") }
  if not found.towers.is_empty() { faults.push("separate towers") }
  if found.air.channels.is_empty() { faults.push("no open air channel") }
  if not found.shortfalls.is_empty() { faults.push("too little air") }
  section("Result: FAIL ({faults.join(", ")})", [])
}

// Draws a layer as it's stacked, and says what each of its cartons rests on and how much air it
// gets.
fn detail_section(found: Findings, level: Size) -> Text {
  stacked = found.plan.stack[level]
  var lines = drawing.draw(stacked.layer)
  for index, support in found.supports[level] {
    carton = stacked.layer.cartons[index]
    base = if level == 0 { "the pallet" } else { squares_supported(support) }
    lines.push("{carton_name(carton)} rests on {base}")
    for contact in support.contacts {
      below = found.plan.stack[level - 1].layer.cartons[contact.carton_index]
      lines.push("  {contact.squares} on {carton_name(below)}")
    }

    if shows_carton_air(found.plan) {
      lines.push("  air: {share(found.carton_air[level][index], carton.outline.area())}")
    }
  }

  section("Layer {level + 1}, {stacked.label}:", lines)
}

pub fn write(found: Findings, with_detail: Bool) -> Text {
  claim result.ends_with("Result: PASS\n") == found.passes()

  var sections: List<Text> = [
    cartons_section(found.plan),
    layers_section(found),
    support_section(found),
    towers_section(found),
    air_section(found),
    air_map_section(found),
  ]

  if shows_carton_air(found.plan) { sections.push(carton_air_section(found)) }
  if with_detail {
    for level in 0..found.plan.stack.size { sections.push(detail_section(found, level)) }
  }

  sections.push(result_section(found))
  sections.join("\n")
}
