// The tests in this folder read whole plans, most of which are this one after an edit.
import ../layers { StackedLayer }
import ../plans

pub const plan = """
  pallet 4 x 2
  minimum support 75%
  carton small 2 x 2
  carton long 4 x 2
  layer A
    ++..
    ++..

  stack
    A
  """

pub fn refusal_of(text: Str) -> Text {
  _ = plans.parse(text) catch e { return e.describe() }
  "accepted"
}

// Says why the plan above is refused after one edit.
pub fn refusal(part: Str, replacement: Str) -> Text { refusal_of(plan.replace(part, replacement)) }

pub fn stack_of(list: Str) -> List<StackedLayer> {
  plans.parse(plan.replace("stack\n  A", "stack\n{list}")).stack
}

// A plan with one carton, which is nearly all holes and nearly fills a square pallet.
pub fn plan_of_side(side: Int, list: Str) -> Text {
  end = "+{"-".repeat(side - 3)}+.\n"
  middle = "|{"o".repeat(side - 3)}|.\n"
  "pallet {side} x {side}\nminimum support 1%\ncarton c {side - 1} x {side - 1}\nlayer A\n"
    + "{end}{middle.repeat(side - 3)}{end}{".".repeat(side)}\n\nstack\n{list}"
}
