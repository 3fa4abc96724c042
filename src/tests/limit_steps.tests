// The step `limit N%`, and the limit that it leaves in force.
import server/scenarios
import ./command { all_allowed, run_on, some_refused }

with scenarios

const cupped_tool: Str = """
  tool twin
    component plate 600 at 0 0 10
    component camera 250 at 0 60 40
    component left-cup 80 at -120 0 100
    component right-cup 80 at 120 0 100
    pocket left
    pocket right

  """

test "a fast transfer is taken at 60%, and the slow moves at 100%" {
  layout = "limit 600000\n" + cupped_tool
  sequence = """
    pick left 1500 at -120 0 140
    limit 60%  # fast transfer
    release left
    limit 100%
    pick left 1500 at -120 0 140
    pick right 1500 at 120 0 140

    """

  expect run_on(layout, sequence) == all_allowed("""
    Masses are in g and moments in g*mm. The wrist's limit is 600000.
    #  step          mass        x      y       z  moment  result
    0  change twin   1010        0  15000   32000   35342  ok
    1  pick left     2510  -180000  15000  242000  301976  ok
    2  limit 60%     2510  -180000  15000  242000  301976  ok
    3  release left  1010        0  15000   32000   35342  ok
    4  limit 100%    1010        0  15000   32000   35342  ok
    5  pick left     2510  -180000  15000  242000  301976  ok
    6  pick right    4010        0  15000  452000  452249  ok

    """)
}

test "a refusal names the limit in force, and a refused limit leaves it as it was" {
  layout = "limit 600000\n" + cupped_tool
  sequence = """
    limit 60%
    pick left 1500 at -120 0 140
    pick right 1500 at 120 0 140
    limit 80%
    pick right 1500 at 120 0 140
    limit 60%
    release left
    pick left 1700 at -120 0 140

    """

  expect run_on(layout, sequence) == some_refused("""
    Masses are in g and moments in g*mm. The wrist's limit is 600000.
    #  step          mass        x      y       z  moment  result
    0  change twin   1010        0  15000   32000   35342  ok
    1  limit 60%     1010        0  15000   32000   35342  ok
    2  pick left     2510  -180000  15000  242000  301976  ok
    3  pick right    2510  -180000  15000  242000  301976  refused: the moment would be 452249, which is over 360000
    4  limit 80%     2510  -180000  15000  242000  301976  ok
    5  pick right    4010        0  15000  452000  452249  ok
    6  limit 60%     4010        0  15000  452000  452249  refused: the moment would be 452249, which is over 360000
    7  release left  2510   180000  15000  242000  301976  ok
    8  pick left     2510   180000  15000  242000  301976  refused: the moment would be 480834, which is over 480000

    """)
}

test "a share is rounded down, doesn't compound, and judges releases too" {
  layout = "limit 1999\ntool t\npocket a\npocket b\n"
  sequence = """
    limit 50%
    pick a 1000 at 1 0 0
    pick a 999 at 1 0 0
    limit 050%
    limit 49%
    limit 100%
    pick b 1998 at -1 0 0
    limit 50%
    release a
    release b
    release a
    limit 0%
    pick a 5 at 0 0 0
    pick b 1 at 0 0 1

    """

  expect run_on(layout, sequence) == some_refused("""
    Masses are in g and moments in g*mm. The wrist's limit is 1999.
     #  step        mass     x  y  z  moment  result
     0  change t       0     0  0  0       0  ok
     1  limit 50%      0     0  0  0       0  ok
     2  pick a         0     0  0  0       0  refused: the moment would be 1000, which is over 999
     3  pick a       999   999  0  0     999  ok
     4  limit 50%    999   999  0  0     999  ok
     5  limit 49%    999   999  0  0     999  refused: the moment would be 999, which is over 979
     6  limit 100%   999   999  0  0     999  ok
     7  pick b      2997  -999  0  0     999  ok
     8  limit 50%   2997  -999  0  0     999  ok
     9  release a   2997  -999  0  0     999  refused: the moment would be 1998, which is over 999
    10  release b    999   999  0  0     999  ok
    11  release a      0     0  0  0       0  ok
    12  limit 0%       0     0  0  0       0  ok
    13  pick a         5     0  0  0       0  ok
    14  pick b         5     0  0  0       0  refused: the moment would be 1, which is over 0

    """)
}

test "a lowered limit judges tool changes, and outlasts them" {
  layout = """
    limit 100000
    tool light
    component plate 500 at 0 0 20
    pocket p
    tool long
    component lance 400 at 0 0 150
    pocket p

    """

  sequence = """
    limit 50%
    change long
    change light
    pick p 500 at 0 0 100
    limit 60%
    change long
    limit 59%

    """

  expect run_on(layout, sequence) == some_refused("""
    Masses are in g and moments in g*mm. The wrist's limit is 100000.
    #  step          mass  x  y      z  moment  result
    0  change light   500  0  0  10000   10000  ok
    1  limit 50%      500  0  0  10000   10000  ok
    2  change long    500  0  0  10000   10000  refused: the moment would be 60000, which is over 50000
    3  change light   500  0  0  10000   10000  ok
    4  pick p         500  0  0  10000   10000  refused: the moment would be 60000, which is over 50000
    5  limit 60%      500  0  0  10000   10000  ok
    6  change long    400  0  0  60000   60000  ok
    7  limit 59%      400  0  0  60000   60000  refused: the moment would be 60000, which is over 59000

    """)
}

test "a share leaves the other ratings, the title and the peaks alone" {
  layout = "limit 600000\npayload 5000\ninertia 150000000\n" + cupped_tool
  sequence = """
    limit 60%
    pick left 3000 at -20 0 100
    pick right 1500 at 120 0 140
    limit 100%
    pick right 900 at 120 0 140

    """

  expect run_on(layout, sequence) == some_refused("""
    Masses are in g and moments in g*mm. The wrist's limit is 600000. Its payload is 5000. Its inertia limit is 150000000 g*mm^2.
    #  step         mass       x      y       z  moment   inertia  result
    0  change twin  1010       0  15000   32000   35342   3204000  ok
    1  limit 60%    1010       0  15000   32000   35342   3204000  ok
    2  pick left    4010  -60000  15000  332000  337712   4404000  ok
    3  pick right   4010  -60000  15000  332000  337712   4404000  refused: the mass would be 5510, which is over 5000; the moment would be 555328, which is over 360000
    4  limit 100%   4010  -60000  15000  332000  337712   4404000  ok
    5  pick right   4910   48000  15000  458000  460753  17364000  ok
    Peak mass: 4910 at step 5, 99% of 5000.
    Peak moment: 460753 at step 5, 77% of 600000.
    Tightest moment: 337712 at step 2, 94% of 360000.
    Peak inertia: 17364000 at step 5, 12% of 150000000.
    No own was given for 4 of 4 components and 3 of 3 picks, so the inertia may be understated.

    """)
}

test "a share of the largest limit is exact" {
  layout = "limit 9223372036854775807\ntool t\npocket p\n"
  sequence = """
    limit 99%
    pick p 4294967295 at 2147483647 0 0
    limit 100%
    pick p 4294967295 at 2147483647 0 0

    """

  expect run_on(layout, sequence) == some_refused("""
    Masses are in g and moments in g*mm. The wrist's limit is 9223372036854775807.
    #  step              mass                    x  y  z               moment  result
    0  change t             0                    0  0  0                    0  ok
    1  limit 99%            0                    0  0  0                    0  ok
    2  pick p               0                    0  0  0                    0  refused: the moment would be 9223372030412324865, which is over 9131138316486228048
    3  limit 100%           0                    0  0  0                    0  ok
    4  pick p      4294967295  9223372030412324865  0  0  9223372030412324865  ok

    """)
}
