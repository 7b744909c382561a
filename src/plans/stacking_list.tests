import random
import tasks
import ../plans
import ./helpers { plan, plan_of_side, refusal, refusal_of, stack_of }

test "layers repeat in the order that they're listed" {
  stack = stack_of("A mirrored front-back\nrepeat 2: A,A  turned 180\nA, A")
  expect stack.map(stacked => stacked.label)
    == ["A mirrored front-back", "A", "A turned 180", "A", "A turned 180", "A", "A"]
  expect stack.map(stacked => stacked.layer.cartons[0].outline.left) == [0, 0, 2, 0, 2, 0, 0]
}

// The last of these only names a layer that's called `repeat`.
table ListLine | text: Str             | is_repeat: Bool | layers: Int {
  plain        | "A, A"                | false           | 2
  thrice       | "repeat 3: A"         | true            | 3
  once         | "repeat  1 :A # note" | true            | 1
  lookalike    | "repeat # note: A"    | false           | 1
}

test "a list is refused exactly where the indent changes after a repeat" {
  indents = ["", " ", "  ", "\t"]
  gap = each("", "\n      # a comment\n \t\n")
  listed = List.filled_by(3, _ => (indents[each(0..4)], each(ListLine.all)))
  var text = plan.replace("stack\n  A", "layer repeat\n..++\n..++\n\nstack\n")
  for at, (indent, line) in listed {
    text.add("{indent}{line.text}\n")
    if at > 0 and listed[at - 1].1.is_repeat and indent != listed[at - 1].0 {
      expect refusal_of(text + "A\n")
        .starts_with("line {text.lines().size}: a repeat covers only its own line")
      return
    }

    text.add(gap)
  }

  expect plans.parse(text).stack.size == listed.sum(((_, line)) => line.layers)
}

test "moves are made in the order that they're written" {
  square_plan =
    "pallet 3 x 3\nminimum support 1%\ncarton c 2 x 2\nlayer A\n++.\n++.\n...\n\nstack\n"
  list = "A turned 90 mirrored left-right, A mirrored left-right turned 90"
  expect plans.parse(square_plan + list).stack
      .map(stacked => stacked.layer.cartons[0].outline.corner().place())
    == ["row 1, column 1", "row 2, column 2"]
}

test "a repeat has just that word and one count" {
  expect refusal("  A", each("layers 2: A", "repeat 2 3: A"))
    == "line 10: expected a count of 1 or more, as in `repeat 3: A, B`"
}

test "a mistake in the stacking list is refused" {
  expect refusal("  A", each("repeat 0: A", "repeat -1: A", "repeat: A", "3: A", "repeat x: A"))
    == "line 10: expected a count of 1 or more, as in `repeat 3: A, B`"
  expect refusal("  A", each("A,", "repeat 2:")) == "line 10: expected a layer's name"
  expect refusal("  A", "A turned 90") == "line 10: a quarter turn needs a square pallet"
  expect refusal("  A", "A turned 45").starts_with("line 10: `turned 45` isn't one of: turned 90, ")
  expect refusal("  A", "A mirrored").starts_with("line 10: `mirrored` isn't one of")
}

// Reads the list in a small part of the memory that a copy of each layer would take.
fn height_of(list: Str) -> Int {
  tasks.isolated(limits: tasks.Limits { cpu: :total(2s), memory: 8 << 20 }, () => {
    plans.parse(plan_of_side(40, list)).stack.size
  })
}

test "a list that's written out in full doesn't use up the memory" {
  expect height_of("A\nA turned 180\n".repeat(200)) == 400
}

test "no list uses up the memory, however its moves are spelled and its lines are split" (
  seed: u64,
) {
  var rng = random.new(seed), list = "A"
  for _ in 1..300 {
    list.add(if rng.below(2) == 0 { ", A" } else { "\nA" })
    for _ in 0..rng.below(8) { list.add(" {Move.all[rng.below(Move.all.size)].words}") }
  }

  expect height_of(list) == 300
}
