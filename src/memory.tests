// Checks plans with many fine drawings, within a limit on memory.
import tasks
import ./findings
import ./plans
import ./report

// Draws cartons side by side, each with a square hole that's one square in from its corner.
fn carton_row(count: Int, width: Int, depth: Int, hole: Int) -> Text {
  end = "+{"-".repeat(width - 2)}+".repeat(count) + "\n"
  holed = "|{"o".repeat(hole).pad_end(width - 2)}|".repeat(count) + "\n"
  solid = "|{" ".repeat(width - 2)}|".repeat(count) + "\n"
  end + holed.repeat(hole) + solid.repeat(depth - 2 - hole) + end
}

// Twelve drawings, each stacked in four ways.
fn plan_of_48_layers(declarations: Str, picture: Str) -> Text {
  var text = "minimum support 75%\n{declarations}\n", list = ""
  for name in 1..=12 {
    text.add("layer {name}\n{picture}\n")
    list.add("{name}, {name} turned 180, {name} mirrored left-right, {name} mirrored front-back\n")
  }

  "{text}stack\n{list}"
}

fn report_within(memory: Int, plan: Str) -> Text {
  tasks.isolated(limits: tasks.Limits { cpu: :total(60s), memory }, () => {
    report.write(findings.examine(plans.parse(plan)), with_detail: false)
  })
}

// The packhouse's plan is five times as wide and as deep, and has to take less than 1 GB.
test "48 layers on a 240 x 200 grid take less than 40 MB" {
  picture = carton_row(4, 60, 80, 6) + carton_row(3, 80, 60, 6).repeat(2)
  plan = plan_of_48_layers("pallet 240 x 200\ncarton C 80 x 60", picture)
  expect report_within(40_000_000, plan).starts_with("Cartons: 480 in 48 layers\n")
}
