// How the two files may be written, what makes one bad, and which line is blamed.
import server/scenarios { run_command, write_file }
import ../input { Problem }
import ./command { all_allowed, bad_input, demo_layout, demo_sequence, run_on, with_files }

with scenarios

test "a byte order mark, CR LF, tabs, signs and leading zeros change nothing" {
  layout = "\u{feff}limit +01000\r\ntool t\r\n\tcomponent\tplate 010 at +30 -0 0\r\n\tpocket p"
  sequence = "\u{feff}pick p 10 at 0 -040 0\r\n\r\nlimit +050%\r\nrelease p"
  expect run_on(layout, sequence) == all_allowed("""
    Masses are in g and moments in g*mm. The wrist's limit is 1000.
    #  step       mass    x     y  z  moment  result
    0  change t     10  300     0  0     300  ok
    1  pick p       20  300  -400  0     500  ok
    2  limit 50%    20  300  -400  0     500  ok
    3  release p    10  300     0  0     300  ok

    """)
}

test "bad input exits with 2, and reports no steps" {
  with_files(demo_layout, demo_sequence, () => {
    write_file("empty", "")
    write_file("typo", "release-all\nchange twim\n")
    expect run_command("layout typo") == bad_input("typo:2: the layout has no tool with that name")
    expect run_command("empty picks")
      == bad_input("empty:1: a layout begins with `limit GRAM_MILLIMETRES`")
    write_file("latin-1", concat(["release ", [u8(0xd6)], "l"]))
    expect run_command("layout latin-1") == bad_input("latin-1: it isn't UTF-8 text")
    expect run_command("layout x") == bad_input("x: no such file or folder")
    expect run_command("layout").exit_code == 2
    expect run_command("--help").stdout.contains("usage")
  })
}

test "only the first bad line is reported, and not a refusal before it" {
  layout = "limit 1000\ntool t\npocket p\n"
  sequence = "pick p 2000 at 0 0 1\npick p 12.5 at 0 0 1\nchange u\n"
  expect run_on(layout, sequence) == bad_input("picks:2: {Problem.bad_mass.message}")
}

test "a repeated component is reported at its own line, before a later bad line" {
  layout = """
    limit 1000
    tool a
    component cup 8 at 0 0 100
    tool b
    component cup 8 at 0 0 100
    pocket cup
    component cup 8 at 0 0 100
    pocket p q

    """

  sequence = "release-all\n"
  expect run_on(layout, sequence) == bad_input("layout:7: {Problem.repeated_component.message}")
}

test "two names on one `pocket` line make a bad line" {
  layout = "limit 600000\ntool twin\ncomponent plate 600 at 0 0 10\npocket left right\n"
  expect run_on(layout, "pick left 1500 at -120 0 140\n")
    == bad_input("layout:4: {Problem.bad_layout_line.message}")
}

test "a rating after the first tool makes a bad line" {
  layout = """
    limit 600000
    inertia 150000000
    tool single
    payload 5000
    component plate 600 at 0 0 10
    pocket p

    """

  sequence = "pick p 100 at 0 0 10\n"
  expect run_on(layout, sequence) == bad_input("layout:4: {Problem.late_rating.message}")
}

test "a limit that's over 100%, or has no %, makes a bad line" {
  message = Problem.bad_percentage.message
  expect run_on(demo_layout, "limit 100%\nlimit 101%\n") == bad_input("picks:2: {message}")
  expect run_on(demo_layout, "pick left 1500 at -120 0 140\n\nlimit 60\n")
    == bad_input("picks:3: {message}")
}

test "a layout with no tool is reported at the line after its last, before a bad step" {
  layout = "limit 600000\npayload 5000\n\n# no tool yet\n"
  sequence = "drop p\n"
  expect run_on(layout, sequence) == bad_input("layout:5: {Problem.no_tool.message}")
}

test "a sequence with no steps is a bad file, at the line after the last" {
  layout = "limit 600000\ntool single\ncomponent plate 600 at 0 0 10\npocket p\n"
  message = "expected a step (a lone `release-all` checks just the first tool)"
  expect run_on(layout, "") == bad_input("picks:1: {message}")
  expect run_on(layout, "# made on the 7th\n\n  # pick p 3000 at 0 0 160\n")
    == bad_input("picks:4: {message}")
}

test "a bad layout is reported before a sequence with no steps" {
  expect run_on("limit 600000\n", "") == bad_input("layout:2: {Problem.no_tool.message}")
}

test "a lone `release-all` checks just the first tool" {
  result = run_on(demo_layout, "release-all\n")
  expect result.exit_code == 0
  expect result.stdout.lines()[2..] == [
    "0  change twin  1010  0  15000  32000   35342  ok",
    "1  release-all  1010  0  15000  32000   35342  ok",
  ]

  expect run_on("limit 5\ntool t\ncomponent c 2 at 3 0 0\n", "release-all\n").exit_code == 1
}
