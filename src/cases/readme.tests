// Checks that the example in README.md runs as it's shown.
import server/scenarios { run_command }
import ./helpers { interlocked, with_tool }

const readme: [u8] = embed "../../README.md"

fn is_shown(text: Str) -> Bool {
  lines: List<Text> = text.lines().map(line => if line.is_empty() { "\n" } else { "    {line}\n" })
  readme.contains("\n\n{lines.join("")}\n")
}

test "the README shows the interlocked plan, and its whole report" with scenarios {
  with_tool(() => {
    expect is_shown(interlocked) and is_shown(run_command("", input: interlocked).stdout)
  })
}

test "a minimum air turns the README's note on airless cartons into a fault" with scenarios {
  with_tool(() => {
    failed = run_command("", input: interlocked.replace("75%\n", "75%\nminimum air 5%\n"))
    expect failed.stdout.contains("\nCarton air: 24 cartons with too little\n")
    expect failed.exit_code == 1 and failed.stdout.ends_with("\nResult: FAIL (too little air)\n")
  })
}
