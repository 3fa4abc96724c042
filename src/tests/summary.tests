// The lines after the table: the peaks, the tightest moment and the warning about `own`.
import server/scenarios
import ./command { all_allowed, run_on, some_refused }

with scenarios

test "the tightest line shows that a fast move had no margin left" {
  layout = """
    limit 1000
    payload 100
    tool t
    pocket p

    """

  sequence = "limit 50%\npick p 5 at 100 0 0\n"
  expect run_on(layout, sequence) == all_allowed("""
    Masses are in g and moments in g*mm. The wrist's limit is 1000. Its payload is 100.
    #  step       mass    x  y  z  moment  result
    0  change t      0    0  0  0       0  ok
    1  limit 50%     0    0  0  0       0  ok
    2  pick p        5  500  0  0     500  ok
    Peak mass: 5 at step 2, 5% of 100.
    Peak moment: 500 at step 2, 50% of 1000.
    Tightest moment: 500 at step 2, 100% of 500.

    """)
}

test "the peak and the tightest line may both be a row from before the limit was lowered" {
  layout = "limit 10\npayload 3\ntool t\npocket p\n"
  sequence = """
    pick p 1 at 7 1 0
    release p
    pick p 1 at 8 0 0
    release p
    limit 50%
    pick p 2 at 2 0 0

    """

  expect run_on(layout, sequence) == all_allowed("""
    Masses are in g and moments in g*mm. The wrist's limit is 10. Its payload is 3.
    #  step       mass  x  y  z  moment  result
    0  change t      0  0  0  0       0  ok
    1  pick p        1  7  1  0       8  ok
    2  release p     0  0  0  0       0  ok
    3  pick p        1  8  0  0       8  ok
    4  release p     0  0  0  0       0  ok
    5  limit 50%     0  0  0  0       0  ok
    6  pick p        2  4  0  0       4  ok
    Peak mass: 2 at step 6, 67% of 3.
    Peak moment: 8 at step 1, 80% of 10.
    Tightest moment: 8 at step 1, 80% of 10.

    """)
}

test "the largest shares are compared exactly, and a share of a limit of 0 is 0" {
  layout = """
    limit 9000000000000000000
    payload 4294967295
    tool t
    pocket p

    """

  sequence = """
    limit 0%
    limit 50%
    pick p 2000000000 at 2000000000 0 0
    release p
    limit 25%
    pick p 1000000001 at 2000000000 0 0
    release p
    limit 100%
    pick p 4000000004 at 2000000000 0 0

    """

  expect run_on(layout, sequence) == all_allowed("""
    Masses are in g and moments in g*mm. The wrist's limit is 9000000000000000000. Its payload is 4294967295.
    #  step              mass                    x  y  z               moment  result
    0  change t             0                    0  0  0                    0  ok
    1  limit 0%             0                    0  0  0                    0  ok
    2  limit 50%            0                    0  0  0                    0  ok
    3  pick p      2000000000  4000000000000000000  0  0  4000000000000000000  ok
    4  release p            0                    0  0  0                    0  ok
    5  limit 25%            0                    0  0  0                    0  ok
    6  pick p      1000000001  2000000002000000000  0  0  2000000002000000000  ok
    7  release p            0                    0  0  0                    0  ok
    8  limit 100%           0                    0  0  0                    0  ok
    9  pick p      4000000004  8000000008000000000  0  0  8000000008000000000  ok
    Peak mass: 4000000004 at step 9, 94% of 4294967295.
    Peak moment: 8000000008000000000 at step 9, 89% of 9000000000000000000.
    Tightest moment: 2000000002000000000 at step 6, 89% of 2250000000000000000.

    """)
}

test "a lower limit that's refused gives no tightest line" {
  layout = """
    limit 1000
    inertia 200000
    tool t
    component c 8 at 100 0 0 own 0
    pocket p

    """

  sequence = """
    pick p 8 at -100 0 0 own 50
    limit 50%
    limit 100%
    release-all

    """

  expect run_on(layout, sequence) == some_refused("""
    Masses are in g and moments in g*mm. The wrist's limit is 1000. Its inertia limit is 200000 g*mm^2.
    #  step         mass    x  y  z  moment  inertia  result
    0  change t        8  800  0  0     800    80000  ok
    1  pick p         16    0  0  0       0   160050  ok
    2  limit 50%      16    0  0  0       0   160050  refused: the moment would be 800, which is over 500, with the tool empty
    3  limit 100%     16    0  0  0       0   160050  ok
    4  release-all     8  800  0  0     800    80000  ok
    Peak moment: 800 at step 0, 80% of 1000.
    Peak inertia: 160050 at step 1, 81% of 200000.

    """)
}

test "a plate with no `own` counts as a point, and the report says so" {
  layout = """
    limit 600000
    inertia 150000000
    tool t
    pocket p

    """

  sequence = "pick p 10000 at 0 0 50\n"
  expect run_on(layout, sequence) == all_allowed("""
    Masses are in g and moments in g*mm. The wrist's limit is 600000. Its inertia limit is 150000000 g*mm^2.
    #  step       mass  x  y       z  moment  inertia  result
    0  change t      0  0  0       0       0        0  ok
    1  pick p    10000  0  0  500000  500000        0  ok
    Peak moment: 500000 at step 1, 84% of 600000.
    Peak inertia: 0 at step 0, 0% of 150000000.
    No own was given for 0 of 0 components and 1 of 1 picks, so the inertia may be understated.

    """)
}

test "a tool that no step fits isn't judged, but the warning counts its components" {
  layout = """
    limit 1000
    inertia 5000
    tool t
    component cup 10 at 10 20 0
    tool heavy
    component plate 2000 at 0 0 10 own 0

    """

  sequence = "release-all\n"
  expect run_on(layout, sequence) == all_allowed("""
    Masses are in g and moments in g*mm. The wrist's limit is 1000. Its inertia limit is 5000 g*mm^2.
    #  step         mass    x    y  z  moment  inertia  result
    0  change t       10  100  200  0     224     5000  ok
    1  release-all    10  100  200  0     224     5000  ok
    Peak moment: 224 at step 0, 23% of 1000.
    Peak inertia: 5000 at step 0, 100% of 5000.
    No own was given for 1 of 2 components and 0 of 0 picks, so the inertia may be understated.

    """)
}

test "the tightest line follows the moment's peak, and the warning comes last" {
  layout = """
    limit 600000
    payload 5000
    inertia 150000000
    tool single
    component plate 600 at 0 0 10 own 4000000
    component cup 150 at 0 0 100 own 0
    pocket p
    tool spare
    component plate 600 at 0 0 10 # own 4000000

    """

  sequence = """
    pick p 3000 at 0 0 160 own 20000000
    release p
    limit 60%
    pick p 3000 at 0 0 160
    pick p 2000 at 0 0 160
    release p
    pick p 500 at 0 0 100 own 0

    """

  expect run_on(layout, sequence) == some_refused("""
    Masses are in g and moments in g*mm. The wrist's limit is 600000. Its payload is 5000. Its inertia limit is 150000000 g*mm^2.
    #  step           mass  x  y       z  moment   inertia  result
    0  change single   750  0  0   21000   21000   4000000  ok
    1  pick p         3750  0  0  501000  501000  24000000  ok
    2  release p       750  0  0   21000   21000   4000000  ok
    3  limit 60%       750  0  0   21000   21000   4000000  ok
    4  pick p          750  0  0   21000   21000   4000000  refused: the moment would be 501000, which is over 360000
    5  pick p         2750  0  0  341000  341000   4000000  ok
    6  release p       750  0  0   21000   21000   4000000  ok
    7  pick p         1250  0  0   71000   71000   4000000  ok
    Peak mass: 3750 at step 1, 75% of 5000.
    Peak moment: 501000 at step 1, 84% of 600000.
    Tightest moment: 341000 at step 5, 95% of 360000.
    Peak inertia: 24000000 at step 1, 16% of 150000000.
    No own was given for 1 of 3 components and 2 of 4 picks, so the inertia may be understated.

    """)
}
