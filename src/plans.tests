import random
import tasks
import ./plans/helpers { plan, refusal, refusal_of }

test "a plan gives its pallet, its minimum, its sizes and its stack" {
  parsed = parse(plan + "\n\nA")
  expect parsed.pallet == Pallet { width: 4, depth: 2 }
  expect parsed.minimum_support == Minimums { for_all: 75 }
  expect parsed.sizes.map(size => size.name) == ["small", "long"]
  expect parsed.stack.map(level => (level.label, level.layer.cartons.size)) == [("A", 1), ("A", 1)]
}

test "the list starts at the first line that's just `stack`" {
  expect refusal("stack", "stack A").starts_with("line 9: expected pallet, minimum, carton")
  expect refusal("  A", "A\nstack\nA") == "line 11: no layer called stack is drawn"
}

test "a missing or unknown part is named" {
  expect refusal("support 75%", "air 75%") == "the plan needs a line like `minimum support 75%`"
  expect refusal("pallet 4 x 2", "") == "the plan needs a line like `pallet 12 x 10`"
  expect refusal("minimum support 75%", "") == "the plan needs a line like `minimum support 75%`"
  expect refusal("stack\n  A", "") == "the plan needs a `stack` line and a list"
  expect refusal("stack\n  A", "stack") == "line 9: the stacking list is empty"
  expect refusal("stack\n  A", "stack\nB") == "line 10: no layer called B is drawn"
  expect refusal("carton long", "box long").starts_with("line 4: expected pallet, minimum, carton")
  expect refusal("long", each("a,b", "a:b", "a\u{1b}b"))
    == "line 4: a name can't have a comma, a colon or a control character"
}

fn stack_of(list: Str) -> List<Level> { parse(plan.replace("stack\n  A", "stack\n{list}")).stack }

test "layers repeat in the order that they're listed" {
  stack = stack_of("A mirrored front-back\nrepeat 2: A,A  turned 180\nA, A")
  expect stack.map(level => level.label)
    == ["A mirrored front-back", "A", "A turned 180", "A", "A turned 180", "A", "A"]
  expect stack.map(level => level.layer.cartons[0].outline.left) == [0, 0, 2, 0, 2, 0, 0]
}

// The last of these only names a layer that's called `repeat`.
table ListLine | text: Str             | is_repeat: Bool | layers: Int {
  plain        | "A, A"                | false           | 2
  thrice       | "repeat 3: A"         | true            | 3
  once         | "repeat  1 :A # note" | true            | 1
  lookalike    | "repeat # note: A"    | false           | 1
}

test "a list is refused exactly where the indent changes after a repeat" {
  indents = ["", " ", "  ", "\t"]
  gap = each("", "\n      # a comment\n \t\n")
  listed = List.filled_by(3, _ => (indents[each(0..4)], each(ListLine.all)))
  var text = plan.replace("stack\n  A", "layer repeat\n..++\n..++\n\nstack\n")
  for at, (indent, line) in listed {
    text.add("{indent}{line.text}\n")
    if at > 0 and listed[at - 1].1.is_repeat and indent != listed[at - 1].0 {
      expect refusal_of(text + "A\n")
        .starts_with("line {text.lines().size}: a repeat covers only its own line")
      return
    }

    text.add(gap)
  }

  expect parse(text).stack.size == listed.sum(((_, line)) => line.layers)
}

test "moves are made in the order that they're written" {
  square_plan =
    "pallet 3 x 3\nminimum support 1%\ncarton c 2 x 2\nlayer A\n++.\n++.\n...\n\nstack\n"
  list = "A turned 90 mirrored left-right, A mirrored left-right turned 90"
  expect parse(square_plan + list).stack
      .map(level => level.layer.cartons[0].outline.corner().place())
    == ["row 1, column 1", "row 2, column 2"]
}

test "a repeat has just that word and one count" {
  expect refusal("  A", each("layers 2: A", "repeat 2 3: A"))
    == "line 10: expected a count of 1 or more, as in `repeat 3: A, B`"
}

test "a mistake in the stacking list is refused" {
  expect refusal("  A", each("repeat 0: A", "repeat -1: A", "repeat: A", "3: A", "repeat x: A"))
    == "line 10: expected a count of 1 or more, as in `repeat 3: A, B`"
  expect refusal("  A", each("A,", "repeat 2:")) == "line 10: expected a layer's name"
  expect refusal("  A", "A turned 90") == "line 10: a quarter turn needs a square pallet"
  expect refusal("  A", "A turned 45").starts_with("line 10: `turned 45` isn't one of: turned 90, ")
  expect refusal("  A", "A mirrored").starts_with("line 10: `mirrored` isn't one of")
}

test "a stack of more than a million cartons is refused before it's stacked" {
  list = each(
    "repeat 1000001: A",
    "repeat 500001: A, A",
    "repeat 40000000: A",
    "repeat 4294967297: A",
    "repeat 9223372036854775807: A, A",
  )
  expect refusal("  A", list)
    == "line 10: the stack has more than 1000000 cartons, which is too many to check"
}

test "the limit is on the whole list, and exactly a million cartons are allowed" {
  expect stack_of("A\nrepeat 999999: A").size == 1_000_000
  expect refusal("  A", "A\nrepeat 1000000: A").starts_with("line 11: the stack has more than")
}

test "the limit counts cartons, and not layers" {
  pairs = plan.replace("++..", "++++").replace("  A", "repeat 500001: A")
  expect parse(pairs) fails PlanError { line: some(10), .. }
}

// A plan with one carton, which is nearly all holes and nearly fills a square pallet.
fn plan_of_side(side: Int, list: Str) -> Text {
  end = "+{"-".repeat(side - 3)}+.\n"
  middle = "|{"o".repeat(side - 3)}|.\n"
  "pallet {side} x {side}\nminimum support 1%\ncarton c {side - 1} x {side - 1}\nlayer A\n"
    + "{end}{middle.repeat(side - 3)}{end}{".".repeat(side)}\n\nstack\n{list}"
}

test "a mistyped repeat on a fine grid is refused" {
  expect refusal_of(plan_of_side(100, "repeat 1000000: A"))
    == "line 107: the stack's layers have more than 200000000 squares, which is too many to check"
}

test "exactly 200 million squares are allowed, counted over the whole list" {
  expect parse(plan_of_side(100, "A, A\nrepeat 9999: A, A")).stack.size == 20_000
  expect refusal_of(plan_of_side(100, "A, A, A\nrepeat 9999: A, A"))
    .starts_with("line 108: the stack's layers have more than")
}

// Reads the list in a small part of the memory that a copy of each layer would take.
fn height_of(list: Str) -> Int {
  tasks.isolated(limits: tasks.Limits { cpu: :total(2s), memory: 8 << 20 }, () => {
    parse(plan_of_side(40, list)).stack.size
  })
}

test "a list that's written out in full doesn't use up the memory" {
  expect height_of("A\nA turned 180\n".repeat(200)) == 400
}

test "no list uses up the memory, however its moves are spelled and its lines are split" (
  seed: u64,
) {
  var rng = random.new(seed), list = "A"
  for _ in 1..300 {
    list.add(if rng.below(2) == 0 { ", A" } else { "\nA" })
    for _ in 0..rng.below(8) { list.add(" {Move.all[rng.below(Move.all.size)].words}") }
  }

  expect height_of(list) == 300
}
