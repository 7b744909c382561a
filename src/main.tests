// Tests the command itself: its options, its input and its exit codes. Whole reports and refusals
// are in cases/.
import tasks
import server/scenarios { CommandResult, run_command, start_command, write_file }
import ./cases/helpers { columns, interlocked, with_tool }

test "a plan is read from a file or from standard input" with scenarios {
  with_tool(() => {
    from_file = run_command("columns.plan")
    expect from_file.stdout.starts_with("Cartons: 30 in 3 layers\n  A15C  4 x 3  30\n")
    expect run_command("", input: columns) == from_file
  })
}

test "only --detail lists what rests on what" with scenarios {
  with_tool(() => {
    expect not run_command("columns.plan").stdout.contains("rests on")
    expect run_command("--detail columns.plan").stdout.count("rests on") == 30
  })
}

test "the exit code agrees with the report's last line, with or without --detail" with scenarios {
  with_tool(() => {
    options = each("", "--detail")
    sound = run_command(options, input: interlocked)
    expect sound.exit_code == 0 and sound.stdout.ends_with("\nResult: PASS\n")
    expect sound.stdout.contains("rests on") == (options == "--detail")

    loose = run_command(options, input: columns)
    expect loose.exit_code == 1 and loose.stdout.ends_with("\nResult: FAIL (separate towers)\n")
  })
}

test "an unknown option exits with 2, and prints no report" with scenarios {
  with_tool(() => {
    refused = run_command("--details columns.plan")
    expect refused.exit_code == 2 and refused.stdout == ""
  })
}

test "a reader that goes away ends the tool with 141" with scenarios {
  with_tool(() => {
    process = start_command("columns.plan")
    process.close_output()
    expect process.wait_for_exit(1m) == 141
  })
}

test "a file that's missing or isn't UTF-8 exits with 2, and prints no report" with scenarios {
  with_tool(() => {
    expect run_command("x")
      == CommandResult { exit_code: 2, stderr: "palletcheck: \"x\": no such file or folder\n" }

    write_file("latin1", [u8(0xeb)])
    expect run_command("latin1")
      == CommandResult { exit_code: 2, stderr: "palletcheck: the plan isn't UTF-8 text\n" }
  })
}

// Changes one byte of a valid plan, or cuts it off there.
test "a damaged plan is checked or refused, with no panic or hang" (position: u16, new_byte: u8?) {
  minimums = each("", "minimum air 5%\nminimum air 20% for A15C\n", "minimum support 9% for A15C\n")
  var input = concat([minimums, columns])
  index = Int(position) % input.size
  if new_byte is some(byte) { input[index] = byte } else { input.truncate(index) }
  _ = tasks.isolated(limits: tasks.Limits { cpu: :total(1s), memory: 1 << 28 }, () => {
    plan = plans.parse(input.utf8_lossy()) catch _ { return 0 }
    report.write(findings.examine(plan), with_detail: true).size
  })
}
