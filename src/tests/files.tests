// What makes a file bad, and which line is blamed.
import server/scenarios { run_command, write_file }
import ../input { Problem }
import ./command { bad_input, demo_layout, demo_sequence, run_on, with_files }

with scenarios

test "bad input exits with 2, and reports no steps" {
  with_files(demo_layout, demo_sequence, () => {
    write_file("empty", "")
    write_file("typo", "release-all\nchange twim\n")
    expect run_command("layout typo") == bad_input("typo:2: the layout has no tool with that name")
    expect run_command("empty picks")
      == bad_input("empty:1: a layout begins with `limit GRAM_MILLIMETRES`")
    write_file("latin-1", concat(["release ", [u8(0xd6)], "l"]))
    expect run_command("layout latin-1") == bad_input("latin-1: it isn't UTF-8 text")
    expect run_command("layout x") == bad_input("x: no such file or folder")
    expect run_command("layout").exit_code == 2
    expect run_command("--help").stdout.contains("usage")
  })
}

test "two names on one `pocket` line make a bad line" {
  layout = "limit 600000\ntool twin\ncomponent plate 600 at 0 0 10\npocket left right\n"
  expect run_on(layout, "pick left 1500 at -120 0 140\n")
    == bad_input("layout:4: {Problem.bad_layout_line.message}")
}

test "a rating after the first tool makes a bad line" {
  layout = """
    limit 600000
    inertia 150000000
    tool single
    payload 5000
    component plate 600 at 0 0 10
    pocket p

    """

  sequence = "pick p 100 at 0 0 10\n"
  expect run_on(layout, sequence) == bad_input("layout:4: {Problem.late_rating.message}")
}

test "a limit that's over 100%, or has no %, makes a bad line" {
  message = Problem.bad_percentage.message
  expect run_on(demo_layout, "limit 100%\nlimit 101%\n") == bad_input("picks:2: {message}")
  expect run_on(demo_layout, "pick left 1500 at -120 0 140\n\nlimit 60\n")
    == bad_input("picks:3: {message}")
}

test "a sequence with no steps is a bad file, at the line after the last" {
  layout = "limit 600000\ntool single\ncomponent plate 600 at 0 0 10\npocket p\n"
  message = "expected a step (a lone `release-all` checks just the first tool)"
  expect run_on(layout, "") == bad_input("picks:1: {message}")
  expect run_on(layout, "# made on the 7th\n\n  # pick p 3000 at 0 0 160\n")
    == bad_input("picks:4: {message}")
}

test "a bad layout is reported before a sequence with no steps" {
  expect run_on("limit 600000\n", "") == bad_input("layout:2: {Problem.no_tool.message}")
}

test "a lone `release-all` checks just the first tool" {
  result = run_on(demo_layout, "release-all\n")
  expect result.exit_code == 0
  expect result.stdout.lines()[2..] == [
    "0  change twin  1010  0  15000  32000   35342  ok",
    "1  release-all  1010  0  15000  32000   35342  ok",
  ]

  expect run_on("limit 5\ntool t\ncomponent c 2 at 3 0 0\n", "release-all\n").exit_code == 1
}
