// These tests run the real main on a simulated machine.
import tasks
import server/scenarios { CommandResult, run_command, start_command, write_file }
import ./plain

const demo_layout: Str = embed "../demo/cell.layout"
const demo_sequence: Str = embed "../demo/picks.sequence"

fn with_tool(scene: fn()) {
  scenarios.run(main, autostart: false, files: [("empty", "")], () => {
    write_file("layout", demo_layout)
    write_file("picks", demo_sequence)
    scene()
  })
}

test "the demo has one refusal, so it exits with 1" with scenarios {
  expected = """
    Masses are in g and moments in g*mm. The wrist's limit is 600000.
    #  step           mass        x      y       z  moment  result
    0  change twin    1010        0  15000   32000   35342  ok
    1  pick left      2510  -180000  15000  242000  301976  ok
    2  pick right     2510  -180000  15000  242000  301976  refused: the moment would be 744251, which is over 600000
    3  pick right     4010        0  15000  452000  452249  ok
    4  release left   2510   180000  15000  242000  301976  ok
    5  release-all    1010        0  15000   32000   35342  ok
    6  change single   750        0      0   21000   21000  ok
    7  pick middle    3750        0      0  501000  501000  ok

    """

  with_tool(() => {
    expect run_command("layout picks") == CommandResult { exit_code: 1, stdout: expected }
  })
}

test "an empty sequence reports just the first tool, and exits with 0" with scenarios {
  with_tool(() => {
    result = run_command("layout empty")
    expect result.exit_code == 0
    expect result.stdout.lines()[2..] == ["0  change twin  1010  0  15000  32000   35342  ok"]
  })
}

test "a drawn cell's report and exit code agree with the plain version" (cell: plain.Cell)
    with scenarios {
  with_tool(() => {
    write_file("layout", cell.layout_file())
    write_file("picks", cell.sequence_file())
    result = run_command("layout picks")
    expected = cell.expected_lines()
    expect plain.without_padding(result.stdout) == expected
    expect result.exit_code == if plain.has_refusal(expected) { 1 } else { 0 }
    expect result.stderr == ""
  })
}

fn bad_input(message: Str) -> CommandResult {
  CommandResult { exit_code: 2, stderr: "load-ledger: {message}\n" }
}

test "bad input exits with 2, and reports no steps" with scenarios {
  with_tool(() => {
    write_file("typo", "release-all\nchange twim\n")
    expect run_command("layout typo") == bad_input("typo:2: the layout has no tool with that name")
    expect run_command("empty picks")
      == bad_input("empty:1: a layout begins with `limit GRAM_MILLIMETRES`")
    write_file("latin-1", concat(["release ", [u8(0xd6)], "l"]))
    expect run_command("layout latin-1") == bad_input("latin-1: it isn't UTF-8 text")
    expect run_command("layout x") == bad_input("x: no such file or folder")
    expect run_command("layout").exit_code == 2
    expect run_command("--help").stdout.contains("usage")
  })
}

test "a reader that goes away ends the command with 3" with scenarios {
  with_tool(() => {
    process = start_command("layout picks")
    process.close_output()
    expect process.wait_for_exit(1m) == 3
  })
}

// Changes one byte of the text, or cuts it short there.
fn damaged(text: Str, position: u16, new_byte: u8?) -> Text {
  var bytes = copy text.bytes
  index = Int(position) % bytes.size
  if new_byte is some(byte) { bytes[index] = byte } else { bytes.truncate(index) }
  bytes.utf8_lossy()
}

test "damaged input doesn't crash or hang" (is_layout: Bool, position: u16, new_byte: u8?) {
  layout_text: Text = if is_layout { damaged(demo_layout, position, new_byte) } else { demo_layout }
  sequence: Text = if is_layout {
    demo_sequence
  } else {
    damaged(demo_sequence, position, new_byte)
  }

  _ = tasks.isolated(limits: tasks.Limits { cpu: :total(1s), memory: 1 << 28 }, () => {
    layout = input.parse_layout(layout_text) catch _ { return 0 }
    steps = input.parse_sequence(sequence, layout) catch _ { return 0 }
    report.run(layout, steps).text.size
  })
}
