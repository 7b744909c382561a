// Words the report.
import unicode
import ./findings { Findings }
import ./grid { Rect, numbered }
import ./layers { Carton, CartonSize }
import ./plans { Plan }
import ./support { Support }
import ./towers { Member, Tower }

fn section(heading: Str, lines: [Text]) -> Text {
  "{heading}\n" + lines.map(line => "  {line}\n").join("")
}

fn aligned(rows: [List<Text>], alignments: [unicode.Align]) -> List<Text> {
  unicode.format_table(rows, alignments).lines().map(line => "{line}")
}

fn cartons(count: Int) -> Text { count.with_noun("carton", "cartons") }

fn carton_name(carton: Carton) -> Text { "{carton.size.name} at {carton.outline.corner().place()}" }

// Rounds down, so that a carton that's under the minimum never seems to meet it.
fn percent(support: Support) -> Int { support.supported * 100 / support.area }

fn squares_supported(support: Support) -> Text {
  "{support.supported} of {support.area} squares ({percent(support)}%)"
}

fn count_of_size(plan: Plan, size: CartonSize) -> Int {
  plan.stack.sum(level => level.layer.cartons.count(carton => carton.size == size))
}

fn cartons_section(plan: Plan) -> Text {
  total = plan.stack.sum(level => level.layer.cartons.size)
  rows: List<List<Text>> = plan.sizes.map(size => {
    [size.name, "{size.width} x {size.depth}", "{count_of_size(plan, size)}"]
  })

  heading = "Cartons: {total} in {plan.stack.size.with_noun("layer", "layers")}"
  section(heading, aligned(rows, [:left, :left, :right]))
}

fn layers_section(found: Findings) -> Text {
  var rows: List<List<Text>> = [["Layer", "Pattern", "Cartons", "Least support", "Bridging"]]
  for index, level in found.plan.stack {
    supports = found.supports[index]
    least = supports.map(percent).min() else panic("a plan has no empty layer")
    bridging = supports.count(support => support.is_bridging())
    rows.push(["{index + 1}", level.label, "{supports.size}", "{least}%", "{bridging}"])
  }

  section("Layers, from the bottom up:", aligned(rows, [:right, :left, :right, :right, :right]))
}

fn support_section(found: Findings) -> Text {
  minimum = found.plan.minimum_support
  var lines = List<Text>()
  for index, level in found.plan.stack {
    for position, support in found.supports[index] {
      if not support.is_poor(minimum) { continue }
      name = carton_name(level.layer.cartons[position])
      needed = support.needed(minimum)
      lines.push("layer {index + 1}, {name}: {squares_supported(support)}, needs {needed}")
    }
  }

  if lines.is_empty() {
    return section("Support: every carton has at least {minimum}%", [])
  }

  section("Support: {cartons(lines.size)} with less than {minimum}%", lines)
}

fn outline_of(member: Member, plan: Plan) -> Rect {
  plan.stack[member.level].layer.cartons[member.carton].outline
}

fn tower_line(tower: Tower, plan: Plan) -> Text {
  lowest = tower.members[0]
  highest = tower.members[tower.members.size - 1]
  var extent = outline_of(lowest, plan)
  for member in tower.members { extent = extent.span(outline_of(member, plan)) }
  levels = numbered("layer", lowest.level + 1, highest.level + 1)
  "{extent.place()}: {cartons(tower.members.size)} in {levels}"
}

fn towers_section(found: Findings) -> Text {
  if not found.towers.is_empty() {
    lines = found.towers.map(tower => tower_line(tower, found.plan))
    return section("Towers: {lines.size} that nothing ties together", lines)
  }

  level = towers.untied_above(found.supports) else return section("Towers: none", [])
  section("Towers: none", ["note: no carton above layer {level} bridges, so the top isn't tied"])
}

fn result_section(found: Findings) -> Text {
  if found.passes() { return section("Result: PASS", []) }
  var faults = List<Text>()
  if found.has_poor_support() { faults.push("poor support") }
  if not found.towers.is_empty() { faults.push("separate towers") }
  section("Result: FAIL ({faults.join(", ")})", [])
}

pub fn write(found: Findings) -> Text {
  sections = [
    cartons_section(found.plan),
    layers_section(found),
    support_section(found),
    towers_section(found),
    result_section(found),
  ]

  sections.join("\n")
}
