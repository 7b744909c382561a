// The tests in this folder read whole plans, most of which are this one after an edit.
import ../plans

pub const plan = """
  pallet 4 x 2
  minimum support 75%
  carton small 2 x 2
  carton long 4 x 2
  layer A
    ++..
    ++..

  stack
    A
  """

pub fn refusal_of(text: Str) -> Text {
  _ = plans.parse(text) catch e { return e.describe() }
  "accepted"
}

// Says why the plan above is refused after one edit.
pub fn refusal(part: Str, replacement: Str) -> Text { refusal_of(plan.replace(part, replacement)) }
