// How a load is judged by the moment's limit, the payload and the inertia limit.
import server/scenarios
import ./command { all_allowed, run_on, some_refused }

with scenarios

test "a release is still refused if the rest need it for balance" {
  layout = """
    limit 300000
    payload 7000
    inertia 300000000
    tool trio
    component plate 500 at 0 0 0 own 2000000
    pocket a
    pocket b
    pocket c

    """

  sequence = """
    pick a 1500 at -200 0 0
    pick b 2000 at 200 0 0
    pick c 1000 at 200 0 0
    release a
    release-all

    """

  expect run_on(layout, sequence) == some_refused("""
    Masses are in g and moments in g*mm. The wrist's limit is 300000. Its payload is 7000. Its inertia limit is 300000000 g*mm^2.
    #  step         mass        x  y  z  moment    inertia  result
    0  change trio   500        0  0  0       0    2000000  ok
    1  pick a       2000  -300000  0  0  300000   62000000  ok
    2  pick b       4000   100000  0  0  100000  142000000  ok
    3  pick c       5000   300000  0  0  300000  182000000  ok
    4  release a    5000   300000  0  0  300000  182000000  refused: the moment would be 600000, which is over 300000
    5  release-all   500        0  0  0       0    2000000  ok
    Peak mass: 5000 at step 3, 72% of 7000.
    Peak moment: 300000 at step 1, 100% of 300000.
    Peak inertia: 182000000 at step 3, 61% of 300000000.
    No own was given for 0 of 1 components and 3 of 3 picks, so the inertia may be understated.

    """)
}

test "a heavy part close to the flange is judged by the payload" {
  layout = """
    limit 600000
    payload 5000
    tool single
    component plate 600 at 0 0 10
    pocket p

    """

  sequence = """
    pick p 50000 at 0 0 10
    pick p 4401 at 0 0 100
    pick p 4400 at 0 0 100
    release p
    pick p 4400 at 0 0 120

    """

  expect run_on(layout, sequence) == some_refused("""
    Masses are in g and moments in g*mm. The wrist's limit is 600000. Its payload is 5000.
    #  step           mass  x  y       z  moment  result
    0  change single   600  0  0    6000    6000  ok
    1  pick p          600  0  0    6000    6000  refused: the mass would be 50600, which is over 5000
    2  pick p          600  0  0    6000    6000  refused: the mass would be 5001, which is over 5000
    3  pick p         5000  0  0  446000  446000  ok
    4  release p       600  0  0    6000    6000  ok
    5  pick p         5000  0  0  534000  534000  ok
    Peak mass: 5000 at step 3, 100% of 5000.
    Peak moment: 534000 at step 5, 89% of 600000.

    """)
}

test "parts that balance are judged by their inertia" {
  layout = """
    limit 600000
    inertia 150000000
    tool wide
    component beam 900 at 0 0 10 own 18750000 # from CAD
    pocket left
    pocket right

    """

  sequence = """
    pick left 1500 at -250 0 100
    pick right 1500 at 250 0 100
    pick right 1500 at 90 120 100 own 3750001
    pick right 1500 at 90 120 100 own 3750000
    release left
    release right

    """

  expect run_on(layout, sequence) == some_refused("""
    Masses are in g and moments in g*mm. The wrist's limit is 600000. Its inertia limit is 150000000 g*mm^2.
    #  step           mass        x       y       z  moment    inertia  result
    0  change wide     900        0       0    9000    9000   18750000  ok
    1  pick left      2400  -375000       0  159000  407316  112500000  ok
    2  pick right     2400  -375000       0  159000  407316  112500000  refused: the inertia would be 206250000, which is over 150000000
    3  pick right     2400  -375000       0  159000  407316  112500000  refused: the inertia would be 150000001, which is over 150000000
    4  pick right     3900  -240000  180000  309000  430676  150000000  ok
    5  release left   2400   135000  180000  159000  275511   56250000  ok
    6  release right   900        0       0    9000    9000   18750000  ok
    Peak moment: 430676 at step 4, 72% of 600000.
    Peak inertia: 150000000 at step 4, 100% of 150000000.
    No own was given for 0 of 1 components and 2 of 4 picks, so the inertia may be understated.

    """)
}

test "`own` changes nothing in the report of a wrist with neither rating" {
  layout = """
    limit 600000
    tool single
    component plate 600 at 0 0 10 own 4000000
    pocket p

    """

  sequence = "pick p 50000 at 0 0 10 own 9223372036854775807\n"
  expect run_on(layout, sequence) == all_allowed("""
    Masses are in g and moments in g*mm. The wrist's limit is 600000.
    #  step            mass  x  y       z  moment  result
    0  change single    600  0  0    6000    6000  ok
    1  pick p         50600  0  0  506000  506000  ok

    """)
}

test "an empty tool has to meet every rating, and zero is one" {
  layout = """
    limit 600000
    payload 1000
    inertia 0
    tool heavy
    component plate 1001 at 0 0 10
    pocket p
    tool wide
    component a 100 at -50 0 0
    component b 100 at 50 0 0
    tool slim
    component rod 333 at 0 0 30
    pocket p

    """

  sequence = """
    pick p 1 at 0 0 1
    change wide
    change slim
    pick p 1 at 0 0 500 own 1
    pick p 1 at 0 0 500 own 0

    """

  expect run_on(layout, sequence) == some_refused("""
    Masses are in g and moments in g*mm. The wrist's limit is 600000. Its payload is 1000. Its inertia limit is 0 g*mm^2.
    #  step          mass  x  y      z  moment  inertia  result
    0  change heavy     0  0  0      0       0        0  refused: the mass would be 1001, which is over 1000
    1  pick p           0  0  0      0       0        0  refused: this tool has no such pocket
    2  change wide      0  0  0      0       0        0  refused: the inertia would be 500000, which is over 0
    3  change slim    333  0  0   9990    9990        0  ok
    4  pick p         333  0  0   9990    9990        0  refused: the inertia would be 1, which is over 0
    5  pick p         334  0  0  10490   10490        0  ok
    Peak mass: 334 at step 5, 34% of 1000.
    Peak moment: 10490 at step 5, 2% of 600000.
    Peak inertia: 0 at step 0, 0% of 0.
    No own was given for 4 of 4 components and 1 of 3 picks, so the inertia may be understated.

    """)
}

test "a refusal names every rating passed, unless a pocket or a held part is the reason" {
  layout = """
    limit 600000
    inertia 150000000
    payload 5000
    tool twin
    component plate 600 at 0 0 10
    pocket left
    pocket right
    tool heavy
    component plate 6000 at 0 0 10

    """

  sequence = """
    pick left 1500 at -200 0 0
    pick right 9000 at 300 0 0
    pick right 3100 at 200 0 0
    pick left 9000 at 300 0 0
    pick middle 9000 at 300 0 0
    change heavy
    release-all
    change heavy

    """

  expect run_on(layout, sequence) == some_refused("""
    Masses are in g and moments in g*mm. The wrist's limit is 600000. Its payload is 5000. Its inertia limit is 150000000 g*mm^2.
    #  step          mass        x  y     z  moment   inertia  result
    0  change twin    600        0  0  6000    6000         0  ok
    1  pick left     2100  -300000  0  6000  300060  60000000  ok
    2  pick right    2100  -300000  0  6000  300060  60000000  refused: the mass would be 11100, which is over 5000; the moment would be 2400008, which is over 600000; the inertia would be 870000000, which is over 150000000
    3  pick right    2100  -300000  0  6000  300060  60000000  refused: the mass would be 5200, which is over 5000; the inertia would be 184000000, which is over 150000000
    4  pick left     2100  -300000  0  6000  300060  60000000  refused: that pocket already holds a part
    5  pick middle   2100  -300000  0  6000  300060  60000000  refused: this tool has no such pocket
    6  change heavy  2100  -300000  0  6000  300060  60000000  refused: the tool still holds parts
    7  release-all    600        0  0  6000    6000         0  ok
    8  change heavy   600        0  0  6000    6000         0  refused: the mass would be 6000, which is over 5000
    Peak mass: 2100 at step 1, 42% of 5000.
    Peak moment: 300060 at step 1, 51% of 600000.
    Peak inertia: 60000000 at step 1, 40% of 150000000.
    No own was given for 2 of 2 components and 5 of 5 picks, so the inertia may be understated.

    """)
}

test "the largest ratings and inertias are judged exactly" {
  layout = """
    limit 9223372036854775807
    payload 9223372036854775807
    inertia 9223372036854775807
    tool bare
    pocket p
    tool vast
    component a 4294967295 at 2147483647 2147483647 0 own 9223372036854775807
    component b 4294967295 at -2147483647 -2147483647 0 own 9223372036854775807

    """

  sequence = """
    change vast
    pick p 1 at -2147483648 -2147483648 0
    pick p 0 at 0 0 0 own 9223372036854775807
    release p

    """

  expect run_on(layout, sequence) == some_refused("""
    Masses are in g and moments in g*mm. The wrist's limit is 9223372036854775807. Its payload is 9223372036854775807. Its inertia limit is 9223372036854775807 g*mm^2.
    #  step         mass  x  y  z  moment              inertia  result
    0  change bare     0  0  0  0       0                    0  ok
    1  change vast     0  0  0  0       0                    0  refused: the inertia would be 79228162440477361333065482234, which is over 9223372036854775807
    2  pick p          0  0  0  0       0                    0  refused: the inertia would be 9223372036854775808, which is over 9223372036854775807
    3  pick p          0  0  0  0       0  9223372036854775807  ok
    4  release p       0  0  0  0       0                    0  ok
    Peak mass: 0 at step 0, 0% of 9223372036854775807.
    Peak moment: 0 at step 0, 0% of 9223372036854775807.
    Peak inertia: 9223372036854775807 at step 3, 100% of 9223372036854775807.
    No own was given for 0 of 2 components and 1 of 2 picks, so the inertia may be understated.

    """)
}
