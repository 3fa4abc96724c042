// These tests run the real main on a simulated machine.
import tasks
import server/scenarios { run_command, start_command, write_file }
import ./plain
import ./tests/command {
  all_allowed, bad_input, demo_layout, demo_sequence, run_on, some_refused, with_files,
}

with scenarios

test "the demo has one refusal, so it exits with 1" {
  expect run_on(demo_layout, demo_sequence) == some_refused("""
    Masses are in g and moments in g*mm. The wrist's limit is 600000.
    #  step           mass        x      y       z  moment  result
    0  change twin    1010        0  15000   32000   35342  ok
    1  pick left      2510  -180000  15000  242000  301976  ok
    2  pick right     2510  -180000  15000  242000  301976  refused: the moment would be 744251, which is over 600000
    3  pick right     4010        0  15000  452000  452249  ok
    4  release left   2510   180000  15000  242000  301976  ok
    5  release-all    1010        0  15000   32000   35342  ok
    6  change single   750        0      0   21000   21000  ok
    7  pick middle    3750        0      0  501000  501000  ok

    """)
}

test "a sequence with no steps is a bad file, at the line after the last" {
  layout = "limit 600000\ntool single\ncomponent plate 600 at 0 0 10\npocket p\n"
  message = "expected a step (a lone `release-all` checks just the first tool)"
  expect run_on(layout, "") == bad_input("picks:1: {message}")
  expect run_on(layout, "# made on the 7th\n\n  # pick p 3000 at 0 0 160\n")
    == bad_input("picks:4: {message}")
}

test "a bad layout is reported before a sequence with no steps" {
  expect run_on("limit 600000\n", "") == bad_input("layout:2: {input.Problem.no_tool.message}")
}

test "a lone `release-all` checks just the first tool" {
  result = run_on(demo_layout, "release-all\n")
  expect result.exit_code == 0
  expect result.stdout.lines()[2..] == [
    "0  change twin  1010  0  15000  32000   35342  ok",
    "1  release-all  1010  0  15000  32000   35342  ok",
  ]

  expect run_on("limit 5\ntool t\ncomponent c 2 at 3 0 0\n", "release-all\n").exit_code == 1
}

test "a drawn cell's report and exit code agree with the plain version" (cell: plain.Cell) {
  result = run_on(cell.layout_file(), cell.sequence_file())
  expected = cell.expected_lines()
  expect plain.without_padding(result.stdout) == expected
  if cell.steps.is_empty() {
    expect result == bad_input("picks:1: {input.Problem.no_step.message}")
  } else {
    expect result.exit_code == if plain.has_refusal(expected) { 1 } else { 0 }
    expect result.stderr == ""
  }
}

test "bad input exits with 2, and reports no steps" {
  with_files(demo_layout, demo_sequence, () => {
    write_file("empty", "")
    write_file("typo", "release-all\nchange twim\n")
    expect run_command("layout typo") == bad_input("typo:2: the layout has no tool with that name")
    expect run_command("empty picks")
      == bad_input("empty:1: a layout begins with `limit GRAM_MILLIMETRES`")
    write_file("latin-1", concat(["release ", [u8(0xd6)], "l"]))
    expect run_command("layout latin-1") == bad_input("latin-1: it isn't UTF-8 text")
    expect run_command("layout x") == bad_input("x: no such file or folder")
    expect run_command("layout").exit_code == 2
    expect run_command("--help").stdout.contains("usage")
  })
}

const grip_layout: Str = "limit 600000\ntool grip#1\ncomponent plate 600 at 0 0 10\npocket p\n"
const twin_tool: Str = "tool twin\ncomponent plate 600 at 0 0 10\npocket left\npocket right\n"

test "a change to grip#2 doesn't fit grip#1" {
  expect run_on(grip_layout, "change grip#2\npick p 3000 at 0 0 190\n")
    == bad_input("picks:1: the layout has no tool with that name")
}

test "each numbered tool is judged with its own masses" {
  layout = grip_layout + "tool grip#2\ncomponent plate 900 at 0 0 40\npocket p\n"
  sequence = "pick p 3000 at 0 0 190\nrelease p\nchange grip#2\npick p 3000 at 0 0 190\n"
  expect run_on(layout, sequence) == some_refused("""
    Masses are in g and moments in g*mm. The wrist's limit is 600000.
    #  step           mass  x  y       z  moment  result
    0  change grip#1   600  0  0    6000    6000  ok
    1  pick p         3600  0  0  576000  576000  ok
    2  release p       600  0  0    6000    6000  ok
    3  change grip#2   900  0  0   36000   36000  ok
    4  pick p          900  0  0   36000   36000  refused: the moment would be 606000, which is over 600000

    """)
}

test "p, p# and p#1 are three names, and a comment may follow each" {
  layout = """
    #cell 4
    limit 600000 #g*mm
    tool grip
    component cup#1 80 at -120 0 100
    component cup#2 80 at 120 0 100\t# as cup#1
    pocket p
    pocket p#
    pocket p#1 # the outer one

    """

  sequence = """
    pick p 100 at 0 0 100
    pick p# 200 at 0 0 100
    pick p#1 400 at 0 0 100 #last
    release p#

    """

  expect run_on(layout, sequence) == all_allowed("""
    Masses are in g and moments in g*mm. The wrist's limit is 600000.
    #  step         mass  x  y      z  moment  result
    0  change grip   160  0  0  16000   16000  ok
    1  pick p        260  0  0  26000   26000  ok
    2  pick p#       460  0  0  46000   46000  ok
    3  pick p#1      860  0  0  86000   86000  ok
    4  release p#    660  0  0  66000   66000  ok

    """)
}

test "`change twin #2` fits twin, but `release left#2` leaves left alone" {
  sequence = "change twin #2\npick left 1500 at 0 0 140\nrelease left#2\n"
  expect run_on("limit 600000\n" + twin_tool, sequence) == some_refused("""
    Masses are in g and moments in g*mm. The wrist's limit is 600000.
    #  step            mass  x  y       z  moment  result
    0  change twin      600  0  0    6000    6000  ok
    1  change twin      600  0  0    6000    6000  ok
    2  pick left       2100  0  0  216000  216000  ok
    3  release left#2  2100  0  0  216000  216000  refused: this tool has no such pocket

    """)
}

test "a number or a keyword with # joined to it makes a bad line" {
  expect run_on("limit 600000#note\n" + twin_tool, "")
    == bad_input("layout:1: {input.Problem.bad_limit.message}")
  expect run_on("limit 600000\n" + twin_tool, "pick left 1500 at 0 0 140\nrelease-all#done\n")
    == bad_input("picks:2: {input.Problem.bad_step.message}")
}

test "a comment after a numbered name can't hide a step" {
  expect run_on(grip_layout, "change grip#1 # first\rpick p 9000 at 500 0 0\n")
    == bad_input("picks:1: {input.Problem.break_in_comment.message}")
}

test "a heavy part close to the flange is judged by the payload" {
  layout = """
    limit 600000
    payload 5000
    tool single
    component plate 600 at 0 0 10
    pocket p

    """

  sequence = """
    pick p 50000 at 0 0 10
    pick p 4401 at 0 0 100
    pick p 4400 at 0 0 100
    release p
    pick p 4400 at 0 0 120

    """

  expect run_on(layout, sequence) == some_refused("""
    Masses are in g and moments in g*mm. The wrist's limit is 600000. Its payload is 5000.
    #  step           mass  x  y       z  moment  result
    0  change single   600  0  0    6000    6000  ok
    1  pick p          600  0  0    6000    6000  refused: the mass would be 50600, which is over 5000
    2  pick p          600  0  0    6000    6000  refused: the mass would be 5001, which is over 5000
    3  pick p         5000  0  0  446000  446000  ok
    4  release p       600  0  0    6000    6000  ok
    5  pick p         5000  0  0  534000  534000  ok
    Peak mass: 5000 at step 3, 100% of 5000.
    Peak moment: 534000 at step 5, 89% of 600000.

    """)
}

test "parts that balance are judged by their inertia" {
  layout = """
    limit 600000
    inertia 150000000
    tool wide
    component beam 900 at 0 0 10 own 18750000 # from CAD
    pocket left
    pocket right

    """

  sequence = """
    pick left 1500 at -250 0 100
    pick right 1500 at 250 0 100
    pick right 1500 at 90 120 100 own 3750001
    pick right 1500 at 90 120 100 own 3750000
    release left
    release right

    """

  expect run_on(layout, sequence) == some_refused("""
    Masses are in g and moments in g*mm. The wrist's limit is 600000. Its inertia limit is 150000000 g*mm^2.
    #  step           mass        x       y       z  moment    inertia  result
    0  change wide     900        0       0    9000    9000   18750000  ok
    1  pick left      2400  -375000       0  159000  407316  112500000  ok
    2  pick right     2400  -375000       0  159000  407316  112500000  refused: the inertia would be 206250000, which is over 150000000
    3  pick right     2400  -375000       0  159000  407316  112500000  refused: the inertia would be 150000001, which is over 150000000
    4  pick right     3900  -240000  180000  309000  430676  150000000  ok
    5  release left   2400   135000  180000  159000  275511   56250000  ok
    6  release right   900        0       0    9000    9000   18750000  ok
    Peak moment: 430676 at step 4, 72% of 600000.
    Peak inertia: 150000000 at step 4, 100% of 150000000.
    No own was given for 0 of 1 components and 2 of 4 picks, so the inertia may be understated.

    """)
}

test "a refusal names every rating passed, unless a pocket or a held part is the reason" {
  layout = """
    limit 600000
    inertia 150000000
    payload 5000
    tool twin
    component plate 600 at 0 0 10
    pocket left
    pocket right
    tool heavy
    component plate 6000 at 0 0 10

    """

  sequence = """
    pick left 1500 at -200 0 0
    pick right 9000 at 300 0 0
    pick right 3100 at 200 0 0
    pick left 9000 at 300 0 0
    pick middle 9000 at 300 0 0
    change heavy
    release-all
    change heavy

    """

  expect run_on(layout, sequence) == some_refused("""
    Masses are in g and moments in g*mm. The wrist's limit is 600000. Its payload is 5000. Its inertia limit is 150000000 g*mm^2.
    #  step          mass        x  y     z  moment   inertia  result
    0  change twin    600        0  0  6000    6000         0  ok
    1  pick left     2100  -300000  0  6000  300060  60000000  ok
    2  pick right    2100  -300000  0  6000  300060  60000000  refused: the mass would be 11100, which is over 5000; the moment would be 2400008, which is over 600000; the inertia would be 870000000, which is over 150000000
    3  pick right    2100  -300000  0  6000  300060  60000000  refused: the mass would be 5200, which is over 5000; the inertia would be 184000000, which is over 150000000
    4  pick left     2100  -300000  0  6000  300060  60000000  refused: that pocket already holds a part
    5  pick middle   2100  -300000  0  6000  300060  60000000  refused: this tool has no such pocket
    6  change heavy  2100  -300000  0  6000  300060  60000000  refused: the tool still holds parts
    7  release-all    600        0  0  6000    6000         0  ok
    8  change heavy   600        0  0  6000    6000         0  refused: the mass would be 6000, which is over 5000
    Peak mass: 2100 at step 1, 42% of 5000.
    Peak moment: 300060 at step 1, 51% of 600000.
    Peak inertia: 60000000 at step 1, 40% of 150000000.
    No own was given for 2 of 2 components and 5 of 5 picks, so the inertia may be understated.

    """)
}

test "an empty tool has to meet every rating, and zero is one" {
  layout = """
    limit 600000
    payload 1000
    inertia 0
    tool heavy
    component plate 1001 at 0 0 10
    pocket p
    tool wide
    component a 100 at -50 0 0
    component b 100 at 50 0 0
    tool slim
    component rod 333 at 0 0 30
    pocket p

    """

  sequence = """
    pick p 1 at 0 0 1
    change wide
    change slim
    pick p 1 at 0 0 500 own 1
    pick p 1 at 0 0 500 own 0

    """

  expect run_on(layout, sequence) == some_refused("""
    Masses are in g and moments in g*mm. The wrist's limit is 600000. Its payload is 1000. Its inertia limit is 0 g*mm^2.
    #  step          mass  x  y      z  moment  inertia  result
    0  change heavy     0  0  0      0       0        0  refused: the mass would be 1001, which is over 1000
    1  pick p           0  0  0      0       0        0  refused: this tool has no such pocket
    2  change wide      0  0  0      0       0        0  refused: the inertia would be 500000, which is over 0
    3  change slim    333  0  0   9990    9990        0  ok
    4  pick p         333  0  0   9990    9990        0  refused: the inertia would be 1, which is over 0
    5  pick p         334  0  0  10490   10490        0  ok
    Peak mass: 334 at step 5, 34% of 1000.
    Peak moment: 10490 at step 5, 2% of 600000.
    Peak inertia: 0 at step 0, 0% of 0.
    No own was given for 4 of 4 components and 1 of 3 picks, so the inertia may be understated.

    """)
}

test "a release is still refused if the rest need it for balance" {
  layout = """
    limit 300000
    payload 7000
    inertia 300000000
    tool trio
    component plate 500 at 0 0 0 own 2000000
    pocket a
    pocket b
    pocket c

    """

  sequence = """
    pick a 1500 at -200 0 0
    pick b 2000 at 200 0 0
    pick c 1000 at 200 0 0
    release a
    release-all

    """

  expect run_on(layout, sequence) == some_refused("""
    Masses are in g and moments in g*mm. The wrist's limit is 300000. Its payload is 7000. Its inertia limit is 300000000 g*mm^2.
    #  step         mass        x  y  z  moment    inertia  result
    0  change trio   500        0  0  0       0    2000000  ok
    1  pick a       2000  -300000  0  0  300000   62000000  ok
    2  pick b       4000   100000  0  0  100000  142000000  ok
    3  pick c       5000   300000  0  0  300000  182000000  ok
    4  release a    5000   300000  0  0  300000  182000000  refused: the moment would be 600000, which is over 300000
    5  release-all   500        0  0  0       0    2000000  ok
    Peak mass: 5000 at step 3, 72% of 7000.
    Peak moment: 300000 at step 1, 100% of 300000.
    Peak inertia: 182000000 at step 3, 61% of 300000000.
    No own was given for 0 of 1 components and 3 of 3 picks, so the inertia may be understated.

    """)
}

test "the largest ratings and inertias are judged exactly" {
  layout = """
    limit 9223372036854775807
    payload 9223372036854775807
    inertia 9223372036854775807
    tool bare
    pocket p
    tool vast
    component a 4294967295 at 2147483647 2147483647 0 own 9223372036854775807
    component b 4294967295 at -2147483647 -2147483647 0 own 9223372036854775807

    """

  sequence = """
    change vast
    pick p 1 at -2147483648 -2147483648 0
    pick p 0 at 0 0 0 own 9223372036854775807
    release p

    """

  expect run_on(layout, sequence) == some_refused("""
    Masses are in g and moments in g*mm. The wrist's limit is 9223372036854775807. Its payload is 9223372036854775807. Its inertia limit is 9223372036854775807 g*mm^2.
    #  step         mass  x  y  z  moment              inertia  result
    0  change bare     0  0  0  0       0                    0  ok
    1  change vast     0  0  0  0       0                    0  refused: the inertia would be 79228162440477361333065482234, which is over 9223372036854775807
    2  pick p          0  0  0  0       0                    0  refused: the inertia would be 9223372036854775808, which is over 9223372036854775807
    3  pick p          0  0  0  0       0  9223372036854775807  ok
    4  release p       0  0  0  0       0                    0  ok
    Peak mass: 0 at step 0, 0% of 9223372036854775807.
    Peak moment: 0 at step 0, 0% of 9223372036854775807.
    Peak inertia: 9223372036854775807 at step 3, 100% of 9223372036854775807.
    No own was given for 0 of 2 components and 1 of 2 picks, so the inertia may be understated.

    """)
}

test "`own` changes nothing in the report of a wrist with neither rating" {
  layout = """
    limit 600000
    tool single
    component plate 600 at 0 0 10 own 4000000
    pocket p

    """

  sequence = "pick p 50000 at 0 0 10 own 9223372036854775807\n"
  expect run_on(layout, sequence) == all_allowed("""
    Masses are in g and moments in g*mm. The wrist's limit is 600000.
    #  step            mass  x  y       z  moment  result
    0  change single    600  0  0    6000    6000  ok
    1  pick p         50600  0  0  506000  506000  ok

    """)
}

test "a rating after the first tool makes a bad line" {
  layout = """
    limit 600000
    inertia 150000000
    tool single
    payload 5000
    component plate 600 at 0 0 10
    pocket p

    """

  sequence = "pick p 100 at 0 0 10\n"
  expect run_on(layout, sequence) == bad_input("layout:4: {input.Problem.late_rating.message}")
}

const cupped_tool: Str = """
  tool twin
    component plate 600 at 0 0 10
    component camera 250 at 0 60 40
    component left-cup 80 at -120 0 100
    component right-cup 80 at 120 0 100
    pocket left
    pocket right

  """

test "a fast transfer is taken at 60%, and the slow moves at 100%" {
  layout = "limit 600000\n" + cupped_tool
  sequence = """
    pick left 1500 at -120 0 140
    limit 60%  # fast transfer
    release left
    limit 100%
    pick left 1500 at -120 0 140
    pick right 1500 at 120 0 140

    """

  expect run_on(layout, sequence) == all_allowed("""
    Masses are in g and moments in g*mm. The wrist's limit is 600000.
    #  step          mass        x      y       z  moment  result
    0  change twin   1010        0  15000   32000   35342  ok
    1  pick left     2510  -180000  15000  242000  301976  ok
    2  limit 60%     2510  -180000  15000  242000  301976  ok
    3  release left  1010        0  15000   32000   35342  ok
    4  limit 100%    1010        0  15000   32000   35342  ok
    5  pick left     2510  -180000  15000  242000  301976  ok
    6  pick right    4010        0  15000  452000  452249  ok

    """)
}

test "a refusal names the limit in force, and a refused limit leaves it as it was" {
  layout = "limit 600000\n" + cupped_tool
  sequence = """
    limit 60%
    pick left 1500 at -120 0 140
    pick right 1500 at 120 0 140
    limit 80%
    pick right 1500 at 120 0 140
    limit 60%
    release left
    pick left 1700 at -120 0 140

    """

  expect run_on(layout, sequence) == some_refused("""
    Masses are in g and moments in g*mm. The wrist's limit is 600000.
    #  step          mass        x      y       z  moment  result
    0  change twin   1010        0  15000   32000   35342  ok
    1  limit 60%     1010        0  15000   32000   35342  ok
    2  pick left     2510  -180000  15000  242000  301976  ok
    3  pick right    2510  -180000  15000  242000  301976  refused: the moment would be 452249, which is over 360000
    4  limit 80%     2510  -180000  15000  242000  301976  ok
    5  pick right    4010        0  15000  452000  452249  ok
    6  limit 60%     4010        0  15000  452000  452249  refused: the moment would be 452249, which is over 360000
    7  release left  2510   180000  15000  242000  301976  ok
    8  pick left     2510   180000  15000  242000  301976  refused: the moment would be 480834, which is over 480000

    """)
}

test "a share is rounded down, doesn't compound, and judges releases too" {
  layout = "limit 1999\ntool t\npocket a\npocket b\n"
  sequence = """
    limit 50%
    pick a 1000 at 1 0 0
    pick a 999 at 1 0 0
    limit 050%
    limit 49%
    limit 100%
    pick b 1998 at -1 0 0
    limit 50%
    release a
    release b
    release a
    limit 0%
    pick a 5 at 0 0 0
    pick b 1 at 0 0 1

    """

  expect run_on(layout, sequence) == some_refused("""
    Masses are in g and moments in g*mm. The wrist's limit is 1999.
     #  step        mass     x  y  z  moment  result
     0  change t       0     0  0  0       0  ok
     1  limit 50%      0     0  0  0       0  ok
     2  pick a         0     0  0  0       0  refused: the moment would be 1000, which is over 999
     3  pick a       999   999  0  0     999  ok
     4  limit 50%    999   999  0  0     999  ok
     5  limit 49%    999   999  0  0     999  refused: the moment would be 999, which is over 979
     6  limit 100%   999   999  0  0     999  ok
     7  pick b      2997  -999  0  0     999  ok
     8  limit 50%   2997  -999  0  0     999  ok
     9  release a   2997  -999  0  0     999  refused: the moment would be 1998, which is over 999
    10  release b    999   999  0  0     999  ok
    11  release a      0     0  0  0       0  ok
    12  limit 0%       0     0  0  0       0  ok
    13  pick a         5     0  0  0       0  ok
    14  pick b         5     0  0  0       0  refused: the moment would be 1, which is over 0

    """)
}

test "a lowered limit judges tool changes, and outlasts them" {
  layout = """
    limit 100000
    tool light
    component plate 500 at 0 0 20
    pocket p
    tool long
    component lance 400 at 0 0 150
    pocket p

    """

  sequence = """
    limit 50%
    change long
    change light
    pick p 500 at 0 0 100
    limit 60%
    change long
    limit 59%

    """

  expect run_on(layout, sequence) == some_refused("""
    Masses are in g and moments in g*mm. The wrist's limit is 100000.
    #  step          mass  x  y      z  moment  result
    0  change light   500  0  0  10000   10000  ok
    1  limit 50%      500  0  0  10000   10000  ok
    2  change long    500  0  0  10000   10000  refused: the moment would be 60000, which is over 50000
    3  change light   500  0  0  10000   10000  ok
    4  pick p         500  0  0  10000   10000  refused: the moment would be 60000, which is over 50000
    5  limit 60%      500  0  0  10000   10000  ok
    6  change long    400  0  0  60000   60000  ok
    7  limit 59%      400  0  0  60000   60000  refused: the moment would be 60000, which is over 59000

    """)
}

test "a share leaves the other ratings, the title and the peaks alone" {
  layout = "limit 600000\npayload 5000\ninertia 150000000\n" + cupped_tool
  sequence = """
    limit 60%
    pick left 3000 at -20 0 100
    pick right 1500 at 120 0 140
    limit 100%
    pick right 900 at 120 0 140

    """

  expect run_on(layout, sequence) == some_refused("""
    Masses are in g and moments in g*mm. The wrist's limit is 600000. Its payload is 5000. Its inertia limit is 150000000 g*mm^2.
    #  step         mass       x      y       z  moment   inertia  result
    0  change twin  1010       0  15000   32000   35342   3204000  ok
    1  limit 60%    1010       0  15000   32000   35342   3204000  ok
    2  pick left    4010  -60000  15000  332000  337712   4404000  ok
    3  pick right   4010  -60000  15000  332000  337712   4404000  refused: the mass would be 5510, which is over 5000; the moment would be 555328, which is over 360000
    4  limit 100%   4010  -60000  15000  332000  337712   4404000  ok
    5  pick right   4910   48000  15000  458000  460753  17364000  ok
    Peak mass: 4910 at step 5, 99% of 5000.
    Peak moment: 460753 at step 5, 77% of 600000.
    Tightest moment: 337712 at step 2, 94% of 360000.
    Peak inertia: 17364000 at step 5, 12% of 150000000.
    No own was given for 4 of 4 components and 3 of 3 picks, so the inertia may be understated.

    """)
}

test "a share of the largest limit is exact" {
  layout = "limit 9223372036854775807\ntool t\npocket p\n"
  sequence = """
    limit 99%
    pick p 4294967295 at 2147483647 0 0
    limit 100%
    pick p 4294967295 at 2147483647 0 0

    """

  expect run_on(layout, sequence) == some_refused("""
    Masses are in g and moments in g*mm. The wrist's limit is 9223372036854775807.
    #  step              mass                    x  y  z               moment  result
    0  change t             0                    0  0  0                    0  ok
    1  limit 99%            0                    0  0  0                    0  ok
    2  pick p               0                    0  0  0                    0  refused: the moment would be 9223372030412324865, which is over 9131138316486228048
    3  limit 100%           0                    0  0  0                    0  ok
    4  pick p      4294967295  9223372030412324865  0  0  9223372030412324865  ok

    """)
}

test "a limit that's over 100%, or has no %, makes a bad line" {
  layout = "limit 600000\n" + cupped_tool
  message = input.Problem.bad_percentage.message
  expect run_on(layout, "limit 100%\nlimit 101%\n") == bad_input("picks:2: {message}")
  expect run_on(layout, "pick left 1500 at -120 0 140\n\nlimit 60\n")
    == bad_input("picks:3: {message}")
}

test "a plate with no `own` counts as a point, and the report says so" {
  layout = """
    limit 600000
    inertia 150000000
    tool t
    pocket p

    """

  sequence = "pick p 10000 at 0 0 50\n"
  expect run_on(layout, sequence) == all_allowed("""
    Masses are in g and moments in g*mm. The wrist's limit is 600000. Its inertia limit is 150000000 g*mm^2.
    #  step       mass  x  y       z  moment  inertia  result
    0  change t      0  0  0       0       0        0  ok
    1  pick p    10000  0  0  500000  500000        0  ok
    Peak moment: 500000 at step 1, 84% of 600000.
    Peak inertia: 0 at step 0, 0% of 150000000.
    No own was given for 0 of 0 components and 1 of 1 picks, so the inertia may be understated.

    """)
}

test "the tightest line shows that a fast move had no margin left" {
  layout = """
    limit 1000
    payload 100
    tool t
    pocket p

    """

  sequence = "limit 50%\npick p 5 at 100 0 0\n"
  expect run_on(layout, sequence) == all_allowed("""
    Masses are in g and moments in g*mm. The wrist's limit is 1000. Its payload is 100.
    #  step       mass    x  y  z  moment  result
    0  change t      0    0  0  0       0  ok
    1  limit 50%     0    0  0  0       0  ok
    2  pick p        5  500  0  0     500  ok
    Peak mass: 5 at step 2, 5% of 100.
    Peak moment: 500 at step 2, 50% of 1000.
    Tightest moment: 500 at step 2, 100% of 500.

    """)
}

test "the tightest line follows the moment's peak, and the warning comes last" {
  layout = """
    limit 600000
    payload 5000
    inertia 150000000
    tool single
    component plate 600 at 0 0 10 own 4000000
    component cup 150 at 0 0 100 own 0
    pocket p
    tool spare
    component plate 600 at 0 0 10 # own 4000000

    """

  sequence = """
    pick p 3000 at 0 0 160 own 20000000
    release p
    limit 60%
    pick p 3000 at 0 0 160
    pick p 2000 at 0 0 160
    release p
    pick p 500 at 0 0 100 own 0

    """

  expect run_on(layout, sequence) == some_refused("""
    Masses are in g and moments in g*mm. The wrist's limit is 600000. Its payload is 5000. Its inertia limit is 150000000 g*mm^2.
    #  step           mass  x  y       z  moment   inertia  result
    0  change single   750  0  0   21000   21000   4000000  ok
    1  pick p         3750  0  0  501000  501000  24000000  ok
    2  release p       750  0  0   21000   21000   4000000  ok
    3  limit 60%       750  0  0   21000   21000   4000000  ok
    4  pick p          750  0  0   21000   21000   4000000  refused: the moment would be 501000, which is over 360000
    5  pick p         2750  0  0  341000  341000   4000000  ok
    6  release p       750  0  0   21000   21000   4000000  ok
    7  pick p         1250  0  0   71000   71000   4000000  ok
    Peak mass: 3750 at step 1, 75% of 5000.
    Peak moment: 501000 at step 1, 84% of 600000.
    Tightest moment: 341000 at step 5, 95% of 360000.
    Peak inertia: 24000000 at step 1, 16% of 150000000.
    No own was given for 1 of 3 components and 2 of 4 picks, so the inertia may be understated.

    """)
}

test "the largest shares are compared exactly, and a share of a limit of 0 is 0" {
  layout = """
    limit 9000000000000000000
    payload 4294967295
    tool t
    pocket p

    """

  sequence = """
    limit 0%
    limit 50%
    pick p 2000000000 at 2000000000 0 0
    release p
    limit 25%
    pick p 1000000001 at 2000000000 0 0
    release p
    limit 100%
    pick p 4000000004 at 2000000000 0 0

    """

  expect run_on(layout, sequence) == all_allowed("""
    Masses are in g and moments in g*mm. The wrist's limit is 9000000000000000000. Its payload is 4294967295.
    #  step              mass                    x  y  z               moment  result
    0  change t             0                    0  0  0                    0  ok
    1  limit 0%             0                    0  0  0                    0  ok
    2  limit 50%            0                    0  0  0                    0  ok
    3  pick p      2000000000  4000000000000000000  0  0  4000000000000000000  ok
    4  release p            0                    0  0  0                    0  ok
    5  limit 25%            0                    0  0  0                    0  ok
    6  pick p      1000000001  2000000002000000000  0  0  2000000002000000000  ok
    7  release p            0                    0  0  0                    0  ok
    8  limit 100%           0                    0  0  0                    0  ok
    9  pick p      4000000004  8000000008000000000  0  0  8000000008000000000  ok
    Peak mass: 4000000004 at step 9, 94% of 4294967295.
    Peak moment: 8000000008000000000 at step 9, 89% of 9000000000000000000.
    Tightest moment: 2000000002000000000 at step 6, 89% of 2250000000000000000.

    """)
}

test "a lower limit that's refused gives no tightest line" {
  layout = """
    limit 1000
    inertia 200000
    tool t
    component c 8 at 100 0 0 own 0
    pocket p

    """

  sequence = """
    pick p 8 at -100 0 0 own 50
    limit 50%
    limit 100%
    release-all

    """

  expect run_on(layout, sequence) == some_refused("""
    Masses are in g and moments in g*mm. The wrist's limit is 1000. Its inertia limit is 200000 g*mm^2.
    #  step         mass    x  y  z  moment  inertia  result
    0  change t        8  800  0  0     800    80000  ok
    1  pick p         16    0  0  0       0   160050  ok
    2  limit 50%      16    0  0  0       0   160050  refused: the moment would be 800, which is over 500, with the tool empty
    3  limit 100%     16    0  0  0       0   160050  ok
    4  release-all     8  800  0  0     800    80000  ok
    Peak moment: 800 at step 0, 80% of 1000.
    Peak inertia: 160050 at step 1, 81% of 200000.

    """)
}

test "two names on one `pocket` line make a bad line" {
  layout = "limit 600000\ntool twin\ncomponent plate 600 at 0 0 10\npocket left right\n"
  expect run_on(layout, "pick left 1500 at -120 0 140\n")
    == bad_input("layout:4: {input.Problem.bad_layout_line.message}")
}

test "a reader that goes away ends the command with 3" {
  with_files(demo_layout, demo_sequence, () => {
    process = start_command("layout picks")
    process.close_output()
    expect process.wait_for_exit(1m) == 3
  })
}

// Changes one byte of the text, or cuts it short there.
fn damaged(text: Str, position: u16, new_byte: u8?) -> Text {
  var bytes = copy text.bytes
  index = Int(position) % bytes.size
  if new_byte is some(byte) { bytes[index] = byte } else { bytes.truncate(index) }
  bytes.utf8_lossy()
}

test "damaged input doesn't crash or hang" (is_layout: Bool, position: u16, new_byte: u8?) {
  layout_text: Text = if is_layout { damaged(demo_layout, position, new_byte) } else { demo_layout }
  sequence: Text = if is_layout {
    demo_sequence
  } else {
    damaged(demo_sequence, position, new_byte)
  }

  _ = tasks.isolated(limits: tasks.Limits { cpu: :total(1s), memory: 1 << 28 }, () => {
    layout = input.parse_layout(layout_text) catch _ { return 0 }
    steps = input.parse_sequence(sequence, layout) catch _ { return 0 }
    report.run(layout, steps).text.size
  })
}
