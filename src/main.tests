// Tests of the command as a whole. Those of each of its rules are in src/tests/.
import tasks
import server/scenarios { start_command }
import ./plain
import ./tests/command { bad_input, demo_layout, demo_sequence, run_on, some_refused, with_files }

with scenarios

// Changes one byte of the text, or cuts it short there.
fn damaged(text: Str, position: u16, new_byte: u8?) -> Text {
  var bytes = copy text.bytes
  index = Int(position) % bytes.size
  if new_byte is some(byte) { bytes[index] = byte } else { bytes.truncate(index) }
  bytes.utf8_lossy()
}

test "the demo has one refusal, so it exits with 1" {
  expect run_on(demo_layout, demo_sequence) == some_refused("""
    Masses are in g and moments in g*mm. The wrist's limit is 600000.
    #  step           mass        x      y       z  moment  result
    0  change twin    1010        0  15000   32000   35342  ok
    1  pick left      2510  -180000  15000  242000  301976  ok
    2  pick right     2510  -180000  15000  242000  301976  refused: the moment would be 744251, which is over 600000
    3  pick right     4010        0  15000  452000  452249  ok
    4  release left   2510   180000  15000  242000  301976  ok
    5  release-all    1010        0  15000   32000   35342  ok
    6  change single   750        0      0   21000   21000  ok
    7  pick middle    3750        0      0  501000  501000  ok

    """)
}

test "a drawn cell's report and exit code agree with the plain version" (cell: plain.Cell) {
  result = run_on(cell.layout_file(), cell.sequence_file())
  expected = cell.expected_lines()
  expect plain.without_padding(result.stdout) == expected
  if cell.steps.is_empty() {
    expect result == bad_input("picks:1: {input.Problem.no_step.message}")
  } else {
    expect result.exit_code == if plain.has_refusal(expected) { 1 } else { 0 }
    expect result.stderr == ""
  }
}

test "a reader that goes away ends the command with 3" {
  with_files(demo_layout, demo_sequence, () => {
    process = start_command("layout picks")
    process.close_output()
    expect process.wait_for_exit(1m) == 3
  })
}

test "damaged input doesn't crash or hang" (is_layout: Bool, position: u16, new_byte: u8?) {
  layout_text: Text = if is_layout { damaged(demo_layout, position, new_byte) } else { demo_layout }
  sequence: Text = if is_layout {
    demo_sequence
  } else {
    damaged(demo_sequence, position, new_byte)
  }

  _ = tasks.isolated(limits: tasks.Limits { cpu: :total(1s), memory: 1 << 28 }, () => {
    layout = input.parse_layout(layout_text) catch _ { return 0 }
    parsed = input.parse_sequence(sequence, layout) catch _ { return 0 }
    report.run(layout, parsed).text.size
  })
}
