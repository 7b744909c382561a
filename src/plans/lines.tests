import ../plans { Plan }
import ./helpers { plan, refusal, refusal_of }

test "comments, Windows line endings and a byte order mark change nothing" {
  expect plans.parse("\u{feff}" + plan.replace("\n", "\r\n")) == plans.parse(plan)
  expect plans.parse(plan.replace("++..\n", "++..  # a row\n# a comment\n")) == plans.parse(plan)
}

fn read_or_none(lines: [Text]) -> Plan? {
  plans.parse(lines.join("\n")) catch _ { none }
}

test "wherever a # is, it drops text only at the start of a line or after white space" {
  var lines = (plan + "\nrepeat 2: A, A turned 180").lines().map(line => "{line}")
  at = each(0..lines.size)
  column = each(0..=lines[at].size)
  before = lines[at][..column] + each("", " ", "\t", "\u{a0}", "\u{3000}", "à", "\u{200b}")
  after = lines[at][column..] + each("", "#1", " # more")
  lines[at] = "{before}#{after}"
  if before.is_empty() or [" ", "\t", "\u{a0}", "\u{3000}"].any(space => before.ends_with(space)) {
    commented = read_or_none(lines)
    if before.is_blank() { _ = lines.remove(at) } else { lines[at] = before }
    expect commented == read_or_none(lines)
  } else {
    expect refusal_of(lines.join("\n"))
      == "line {at + 1}: `#` starts a comment, and a comment needs a space before it"
  }
}

test "a comment that ends in a lone CR doesn't swallow the next layer" {
  expect refusal("  A", "A  # the base\rA turned 180").starts_with("line 10: a line has to end")
}

// These are all of the other characters at which Unicode starts a new line.
test "wherever two lines are split in another way, the plan is refused there" {
  line_break = each("\r", "\u{b}", "\u{c}", "\u{85}", "\u{2028}", "\u{2029}")
  comment = each("", "  # a comment")
  lines = (plan + "\nA\n# a comment\nA").lines()
  at = each(1..lines.size)
  if lines[at - 1].is_empty() or lines[at].is_empty() { return }

  text = lines[..at].join("\n") + comment + line_break + lines[at..].join("\n")
  expect refusal_of(text) == "line {at}: a line has to end with LF or CR LF"
}
