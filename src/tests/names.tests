// Names are read in full, and `#` starts a comment only where it begins a word.
import server/scenarios
import ../input { Problem }
import ./command { all_allowed, bad_input, run_on, some_refused }

with scenarios

const grip_layout: Str = "limit 600000\ntool grip#1\ncomponent plate 600 at 0 0 10\npocket p\n"
const twin_tool: Str = "tool twin\ncomponent plate 600 at 0 0 10\npocket left\npocket right\n"

test "p and P are two pockets, and releasing p never removes the component p" {
  layout = """
    limit 1000
    tool t
    component camera 100 at 50 0 0
    component p 250 at -20 0 0
    pocket p
    pocket P

    """

  sequence = """
    release p
    pick P 10 at 60 80 0
    release p
    pick p 1 at 0 0 1
    release P
    release-all

    """

  expect run_on(layout, sequence) == some_refused("""
    Masses are in g and moments in g*mm. The wrist's limit is 1000.
    #  step         mass    x    y  z  moment  result
    0  change t      350    0    0  0       0  ok
    1  release p     350    0    0  0       0  refused: that pocket is empty
    2  pick P        360  600  800  0    1000  ok
    3  release p     360  600  800  0    1000  refused: that pocket is empty
    4  pick p        360  600  800  0    1000  refused: the moment would be 1001, which is over 1000
    5  release P     350    0    0  0       0  ok
    6  release-all   350    0    0  0       0  ok

    """)
}

test "a change to grip#2 doesn't fit grip#1" {
  expect run_on(grip_layout, "change grip#2\npick p 3000 at 0 0 190\n")
    == bad_input("picks:1: the layout has no tool with that name")
}

test "each numbered tool is judged with its own masses" {
  layout = grip_layout + "tool grip#2\ncomponent plate 900 at 0 0 40\npocket p\n"
  sequence = "pick p 3000 at 0 0 190\nrelease p\nchange grip#2\npick p 3000 at 0 0 190\n"
  expect run_on(layout, sequence) == some_refused("""
    Masses are in g and moments in g*mm. The wrist's limit is 600000.
    #  step           mass  x  y       z  moment  result
    0  change grip#1   600  0  0    6000    6000  ok
    1  pick p         3600  0  0  576000  576000  ok
    2  release p       600  0  0    6000    6000  ok
    3  change grip#2   900  0  0   36000   36000  ok
    4  pick p          900  0  0   36000   36000  refused: the moment would be 606000, which is over 600000

    """)
}

test "p, p# and p#1 are three names, and a comment may follow each" {
  layout = """
    #cell 4
    limit 600000 #g*mm
    tool grip
    component cup#1 80 at -120 0 100
    component cup#2 80 at 120 0 100\t# as cup#1
    pocket p
    pocket p#
    pocket p#1 # the outer one

    """

  sequence = """
    pick p 100 at 0 0 100
    pick p# 200 at 0 0 100
    pick p#1 400 at 0 0 100 #last
    release p#

    """

  expect run_on(layout, sequence) == all_allowed("""
    Masses are in g and moments in g*mm. The wrist's limit is 600000.
    #  step         mass  x  y      z  moment  result
    0  change grip   160  0  0  16000   16000  ok
    1  pick p        260  0  0  26000   26000  ok
    2  pick p#       460  0  0  46000   46000  ok
    3  pick p#1      860  0  0  86000   86000  ok
    4  release p#    660  0  0  66000   66000  ok

    """)
}

test "`change twin #2` fits twin, but `release left#2` leaves left alone" {
  sequence = "change twin #2\npick left 1500 at 0 0 140\nrelease left#2\n"
  expect run_on("limit 600000\n" + twin_tool, sequence) == some_refused("""
    Masses are in g and moments in g*mm. The wrist's limit is 600000.
    #  step            mass  x  y       z  moment  result
    0  change twin      600  0  0    6000    6000  ok
    1  change twin      600  0  0    6000    6000  ok
    2  pick left       2100  0  0  216000  216000  ok
    3  release left#2  2100  0  0  216000  216000  refused: this tool has no such pocket

    """)
}

test "a number or a keyword with # joined to it makes a bad line" {
  expect run_on("limit 600000#note\n" + twin_tool, "")
    == bad_input("layout:1: {Problem.bad_limit.message}")
  expect run_on("limit 600000\n" + twin_tool, "pick left 1500 at 0 0 140\nrelease-all#done\n")
    == bad_input("picks:2: {Problem.bad_step.message}")
}

test "a comment after a numbered name can't hide a step" {
  expect run_on(grip_layout, "change grip#1 # first\rpick p 9000 at 500 0 0\n")
    == bad_input("picks:1: {Problem.break_in_comment.message}")
}
