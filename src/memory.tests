// Checks plans with many fine drawings, within a limit on memory.
import tasks
import ./findings
import ./plans
import ./report

// Draws cartons side by side, each with a square hole that's one square in from its corner.
fn carton_row(count: Int, width: Int, depth: Int, hole: Int) -> Text {
  end = "+{"-".repeat(width - 2)}+".repeat(count) + "\n"
  holed = "|{"o".repeat(hole).pad_end(width - 2)}|".repeat(count) + "\n"
  solid = "|{" ".repeat(width - 2)}|".repeat(count) + "\n"
  end + holed.repeat(hole) + solid.repeat(depth - 2 - hole) + end
}

// Twelve drawings, each stacked in four ways.
fn plan_of_48_layers(declarations: Str, picture: fn(Int) -> Text) -> Text {
  var text = "minimum support 75%\n{declarations}\n", list = ""
  for name in 1..=12 {
    text.add("layer {name}\n{picture(name)}\n")
    list.add("{name}, {name} turned 180, {name} mirrored left-right, {name} mirrored front-back\n")
  }

  "{text}stack\n{list}"
}

fn report_within(memory: Int, plan: Str) -> Text {
  tasks.isolated(limits: tasks.Limits { cpu: :total(60s), memory }, () => {
    report.write(findings.examine(plans.parse(plan)), with_detail: false)
  })
}

// The packhouse's plan is five times as wide and as deep, and has to take less than 1 GB.
test "48 layers on a 240 x 200 grid take less than 40 MB" {
  picture = carton_row(4, 60, 80, 6) + carton_row(3, 80, 60, 6).repeat(2)
  plan = plan_of_48_layers("pallet 240 x 200\ncarton C 80 x 60", _ => picture)
  expect report_within(40_000_000, plan).starts_with("Cartons: 480 in 48 layers\n")
}

// That's about what 1 GB leaves for each square of the packhouse's plan. Here the holes shrink from
// one drawing to the next, so that cartons with too little air can't all be grouped together.
test "on a fine grid, a stacked square takes less than 16 bytes, however many are holes" {
  (width, depth) = each((120, 120), (60, 40), (20, 24), (120, 6), (6, 120))
  room = min(width, depth) - 2
  largest_hole = each(0, room / 2, room)
  declarations = "pallet 120 x 120\ncarton C {width} x {depth}\n{each("", "minimum air 100%")}"
  plan = plan_of_48_layers(declarations, name => {
    carton_row(120 / width, width, depth, max(largest_hole + 1 - name, 0)).repeat(120 / depth)
  })

  expect report_within(16 * 48 * 120 * 120, plan).contains(" in 48 layers\n")
}
