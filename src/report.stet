// Words the report.
import unicode
import ./layers { CartonSize }
import ./plans { Plan }

fn indented(text: Str) -> Text { text.lines().map(line => "  {line}\n").join("") }

fn count_of_size(plan: Plan, size: CartonSize) -> Int {
  plan.stack.sum(level => level.layer.cartons.count(carton => carton.size == size))
}

fn cartons_section(plan: Plan) -> Text {
  total = plan.stack.sum(level => level.layer.cartons.size)
  rows: List<List<Text>> = plan.sizes.map(size => {
    [size.name, "{size.width} x {size.depth}", "{count_of_size(plan, size)}"]
  })

  "Cartons: {total} in {plan.stack.size.with_noun("layer", "layers")}\n"
    + indented(unicode.format_table(rows, [:left, :left, :right]))
}

fn layers_section(plan: Plan) -> Text {
  var rows: List<List<Text>> = [["Layer", "Pattern", "Cartons"]]
  for index, level in plan.stack {
    rows.push(["{index + 1}", level.label, "{level.layer.cartons.size}"])
  }

  "Layers, from the bottom up:\n" + indented(unicode.format_table(rows, [:right, :left, :right]))
}

pub fn write(plan: Plan) -> Text { [cartons_section(plan), layers_section(plan)].join("\n") }
