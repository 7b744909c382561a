import ../plans
import ./helpers { plan, plan_of_side, refusal, refusal_of, stack_of }
import ./lines { PlanError }

test "a stack of more than a million cartons is refused before it's stacked" {
  list = each(
    "repeat 1000001: A",
    "repeat 500001: A, A",
    "repeat 40000000: A",
    "repeat 4294967297: A",
    "repeat 9223372036854775807: A, A",
  )
  expect refusal("  A", list)
    == "line 10: the stack has more than 1000000 cartons, which is too many to check"
}

test "the limit on cartons is for the whole list, and exactly a million cartons are allowed" {
  expect stack_of("A\nrepeat 999999: A").size == 1_000_000
  expect refusal("  A", "A\nrepeat 1000000: A").starts_with("line 11: the stack has more than")
}

test "the limit on cartons counts each carton of a layer" {
  pairs = plan.replace("++..", "++++").replace("  A", "repeat 500001: A")
  expect plans.parse(pairs) fails PlanError { line: some(10), .. }
}

test "a mistyped repeat on a fine grid is refused" {
  expect refusal_of(plan_of_side(100, "repeat 1000000: A"))
    == "line 107: the stack's layers have more than 200000000 squares, which is too many to check"
}

test "exactly 200 million squares are allowed, counted over the whole list" {
  expect plans.parse(plan_of_side(100, "A, A\nrepeat 9999: A, A")).stack.size == 20_000
  expect refusal_of(plan_of_side(100, "A, A, A\nrepeat 9999: A, A"))
    .starts_with("line 108: the stack's layers have more than")
}
