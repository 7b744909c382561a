import ../plans
import ./helpers { plan, refusal, refusal_of }

test "the numbers in a declaration are checked" {
  bad_pallet = each("pallet 0 x 2", "pallet 4 x -2", "pallet 4", "pallet 9223372036854775808 x 2")
  expect refusal("pallet 4 x 2", bad_pallet).starts_with("line 1: expected `pallet WIDTH x DEPTH`")
  expect refusal("75%", each("-1%", "101%", "75", "7.5%"))
    .starts_with("line 2: expected a whole percentage from 0 to 100")
  expect refusal("2 x 2", "2 x 1")
    == "line 3: each side of a carton needs at least 2 squares, for its corners"
  expect refusal("2 x 2", "2 x two").starts_with("line 3: expected `carton NAME WIDTH x DEPTH`")
  expect refusal("pallet 4", "pallet 9223372036854775807").starts_with("line 6, column 7: this row")
}

test "no word of a declaration is guessed at or ignored" {
  expect refusal("pallet 4 x 2", each("pallet 4 by 2", "pallet 4 x 2 x 1"))
    .starts_with("line 1: expected `pallet WIDTH x DEPTH`")
  expect refusal("support 75%", each("weight 75%", "support 75% 80%"))
    .starts_with("line 2: expected a whole percentage")
  expect refusal("2 x 2", each("two x 2", "2 by 2", "2 x 2 x 3"))
    .starts_with("line 3: expected `carton NAME WIDTH x DEPTH`")
  expect refusal("layer A", each("layer", "layer A turned 180")) == "line 5: expected `layer NAME`"
  expect refusal("layer A", "layer A,B").starts_with("line 5: a name can't have a comma")
}

test "nothing may be declared twice" {
  expect refusal("stack", "pallet 4 x 2\nstack") == "line 9: the pallet is declared twice"
  expect refusal("stack", "minimum support 1%\nstack")
    == "line 9: the minimum support is declared twice"
  expect refusal("stack", "layer A\n\nstack") == "line 9: layer A is drawn twice"
  expect refusal("long", "small") == "line 4: carton small is declared twice"
  expect refusal("small 2 x 2", "small 2 x 4")
    == "line 4: a drawing couldn't tell long from small, which is the same size"
}

// Returns the plan with these as its only minimums of that kind, and the number of the first one's
// line. They're tried ahead of the sizes, and after the drawing.
fn with_minimums(kind: MinimumKind, amounts: List<Text>) -> (Text, Int) {
  without = if kind is :support { plan.replace("minimum support 75%", "") } else { plan[..] }
  lines = amounts.map(amount => "minimum {kind.name} {amount}\n").join("")
  (next, line_number) = each(("carton small", 3), ("stack", 9))
  (without.replace(next, lines + next), line_number)
}

fn minimums_of(kind: MinimumKind, amounts: List<Text>) -> Minimums {
  parsed = plans.parse(with_minimums(kind, amounts).0)
  if kind is :support { parsed.minimum_support } else { parsed.minimum_air }
}

test "a minimum is for all sizes or for one, which can be declared later" {
  kind = each(MinimumKind.all)
  expect minimums_of(kind, ["0%"]) == Minimums { for_all: 0 }
  expect minimums_of(kind, ["0% for long"]) == Minimums { by_size: Map.of_pairs([("long", 0)]) }
  expect minimums_of(kind, ["100% for long", "5%", "1% for small"])
    == Minimums { for_all: 5, by_size: Map.of_pairs([("long", 100), ("small", 1)]) }
}

test "a plan has no minimum air until a line gives one, even of 0%" {
  expect minimums_of(:air, []).is_empty()
  expect not minimums_of(:air, [each("0%", "0% for long")]).is_empty()
}

fn expect_malformed(amount: Str) {
  (kind, example) = each((MinimumKind.support, "support 75%"), (MinimumKind.air, "air 5%"))
  (text, line) = with_minimums(kind, [amount])
  expect refusal_of(text)
    == "line {line}: expected a whole percentage from 0 to 100, as in `minimum {example}` or "
      + "`minimum {example} for A`"
}

test "a minimum with a malformed percentage is refused" {
  percentage = each("", "5", "%", "5 %", "-1%", "101%", "7.5%", "9223372036854775808%")
  expect_malformed(percentage + each("", " for long"))
}

test "a minimum with anything but `for NAME` after its percentage is refused" {
  expect_malformed("5% {each("for", "long", "of long", "for long small")}")
}

test "a minimum of an unknown kind is refused" {
  expect refusal("stack", "minimum Air 5%\nstack")
    .starts_with("line 9: expected a whole percentage of support or air")
}

test "the first minimum that names an undeclared size is refused" {
  name = each("E15D", "Long", "A", "small,long")
  (kind, other) = each((MinimumKind.support, "air"), (MinimumKind.air, "support"))
  later_line = each("", "\nminimum {other} 5% for {name}")
  (text, line) = with_minimums(kind, ["5% for {name}{later_line}"])
  expect refusal_of(text) == "line {line}: no carton called {name} is declared"
}

test "a second minimum for all sizes or for one is refused, even if it's the same" {
  (kind, size) = (each(MinimumKind.all), each("", " for long"))
  (text, line) = with_minimums(kind, ["0%", "0% for long", each("0%", "6%") + size])
  expect refusal_of(text) == "line {line + 2}: the minimum {kind.name}{size} is declared twice"
}

test "support lines and air lines don't affect each other" {
  parsed =
    plans.parse("minimum air 1% for long\nminimum support 2% for long\nminimum air 3%\n{plan}")
  expect parsed.minimum_support == Minimums { for_all: 75, by_size: Map.of_pairs([("long", 2)]) }
  expect parsed.minimum_air == Minimums { for_all: 3, by_size: Map.of_pairs([("long", 1)]) }
}
