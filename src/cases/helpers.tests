// The tests in this folder are whole plans, most of them the packhouse's own, with all that the
// command prints for them. These helpers run the real main on a simulated machine.
import server/scenarios { CommandResult, run_command, write_file }
import ../main

const columns_file: [u8] = embed "../../examples/columns.plan"
const interlocked_file: [u8] = embed "../../examples/interlocked.plan"

pub const columns: Text = columns_file.utf8_lossy()
pub const interlocked: Text = interlocked_file.utf8_lossy()

pub fn with_tool(scene: fn()) {
  scenarios.run(main.main, autostart: false, () => {
    write_file("columns.plan", columns)
    scene()
  })
}

pub fn expect_report(plan: Str, options: Str, exit_code: u8, report: Str) {
  with_tool(() => {
    expect run_command(options, input: plan) == CommandResult { exit_code, stdout: report }
  })
}

pub fn expect_refusal(plan: Str, message: Str) {
  with_tool(() => {
    expect run_command("", input: plan)
      == CommandResult { exit_code: 2, stderr: "palletcheck: {message}\n" }
  })
}

// The declarations for `layer_called`. They take four lines, of which the last is blank.
pub const declarations = "pallet 12 x 10\nminimum support 75%\ncarton A15C 4 x 3\n\n"

// The examples' layer of ten cartons. It takes eleven lines, with no blank one after them.
pub fn layer_called(name: Str) -> Text {
  (_, some(rest)) = interlocked.cut_text("layer A\n") else panic("the example draws a layer A")
  "layer {name}\n{rest.cut_text("\n\n").0}\n"
}

// Two trays on an oblong pallet. The drawing is on lines 6 to 9, and the list starts on line 12.
pub fn two_trays(list: Str, last_rows: Str = "  +--+.\n  +oo+.") -> Text {
  "pallet 5 x 4\nminimum support 75%\ncarton tray 4 x 2\n\n"
    + "layer A\n  +oo+.\n  +--+.\n{last_rows}\n\nstack\n  {list}\n"
}
