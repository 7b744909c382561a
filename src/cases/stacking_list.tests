// Plans that try the stacking list's repeats and moves.
import server/scenarios
import ./helpers { declarations, expect_refusal, layer_called }

test "a layer that's lined up under a repeat is refused, and isn't stacked once" with scenarios {
  (rest, line) =
    each(("            A turned 180\n", 19), ("  # and then, each time\n\n\tA turned 180\n", 21))
  expect_refusal(
    "{declarations}{layer_called("A")}\nstack\n  repeat 4: A\n{rest}",
    "line {line}: a repeat covers only its own line, so the next line needs just the same indent. "
      + "To repeat several layers, put commas between them",
  )
}
