// What the command prints for plants that are called on by their priorities.
import server/scenarios
import ../main { refused, run, solved }
import ./towns { ring, ring_on_demand, with_settings }

with scenarios

test "the first plant follows demand, and the second isn't needed" {
  pool = "\nbuilding pool supply=s2 return=r2 return_temperature=30 heat=0 min_drop=300"
  expect run(ring_on_demand(1200, 300, hospital_drop: 70, school_drop: 120) + pool) == solved("""
    Solved: 1548.77 kW produced, 1500.00 kW delivered, 48.77 kW lost from pipes.
    Plant west follows demand, at a lift of 233.11 kPa.
    Plant east isn't needed.
    Building school is worst placed, with 0.00 kPa to spare.

    Plant  Sent kg/s  Received kg/s  Lift kPa  Supply °C  Return °C  Heat kW
    west      7.9716         7.9716    233.11      90.00      43.63  1548.77
    east      0.0000         0.0000    120.00      80.00      41.70     0.00

    Building  Flow kg/s  Drop kPa  Supply °C  Return °C  Heat kW
    hospital     6.4940    113.65      89.10      45.00  1200.00
    school       1.4777    120.00      88.45      40.00   300.00
    pool         0.0000    113.65      89.10      30.00     0.00

    Pipe  From  To  Flow kg/s  Drop kPa  In °C  Out °C  Loss kW
    s12   s1    s2     5.4649     59.73  90.00   89.57     9.81
    s23   s2    s3    -1.0290      3.18  88.45   86.61     7.95
    s31   s3    s1    -2.5067     56.55  90.00   88.45    16.24
    r12   r1    r2    -5.4649     59.73  45.00   44.81     4.43
    r23   r2    r3     1.0290      3.18  45.00   44.15     3.66
    r31   r3    r1     2.5067     56.55  41.70   41.07     6.68

    Junction  Pressure kPa  Temperature °C
    s1              433.11           90.00
    s2              373.38           89.10
    s3              376.55           88.45
    r1              200.00           43.63
    r2              259.73           45.00
    r3              256.55           41.70

    """)
}

test "the second plant follows demand once the first is at its setting" {
  bypass = "\npipe bypass from=r3 to=s3 resistance=2000 heat_loss=0"
  expect run(ring_on_demand(2600, 600, hospital_drop: 70, school_drop: 70) + bypass) == solved("""
    Solved: 3248.88 kW produced, 3200.00 kW delivered, 48.88 kW lost from pipes.
    Plant east follows demand, at a lift of 269.75 kPa.
    Building hospital is worst placed, with 0.00 kPa to spare.

    Plant  Sent kg/s  Received kg/s  Lift kPa  Supply °C  Return °C  Heat kW
    west     11.7729        11.7729    400.00      90.00      44.67  2236.23
    east      6.8229         6.8229    269.75      80.00      44.58  1012.65

    Building  Flow kg/s  Drop kPa  Supply °C  Return °C  Heat kW
    hospital    14.8529     70.00      86.78      45.00  2600.00
    school       3.3757    269.75      82.42      40.00   600.00

    Pipe    From  To  Flow kg/s  Drop kPa  In °C  Out °C  Loss kW
    s12     s1    s2     9.0830    165.00  90.00   89.74     9.82
    s23     s2    s3    -5.7699     99.88  82.42   82.11     7.43
    s31     s3    s1    -2.6900     65.12  90.00   88.56    16.26
    r12     r1    r2    -9.0830    165.00  45.00   44.88     4.43
    r23     r2    r3     5.7699     99.88  45.00   44.85     3.69
    r31     r3    r1     2.6900     65.12  44.58   43.93     7.25
    bypass  r3    s3    -0.3673    269.75  82.42   82.42     0.00

    Junction  Pressure kPa  Temperature °C
    s1              600.00           90.00
    s2              435.00           86.78
    s3              534.88           82.42
    r1              200.00           44.67
    r2              365.00           45.00
    r3              265.12           44.58

    """)
}

test "plants are called on by their numbers, and listed in the file's order" {
  input = with_settings(ring(lift: 380, hospital: 1200, school: 300), [
    ("west", "priority=5"),
    ("east", "priority=2 max_heat=600"),
    ("hospital", "min_drop=70"),
    ("school", "min_drop=70"),
  ])
  more = """

    building annex supply=s2 return=r2 return_temperature=50 heat=100 min_drop=70
    plant spare supply=s2 return=r2 temperature=95 lift=400 priority=10
    """
  expect run(input + more) == solved("""
    Solved: 1648.25 kW produced, 1600.00 kW delivered, 48.25 kW lost from pipes.
    Plant west follows demand, at a lift of 150.27 kPa.
    Plant east is at its max_heat.
    Plant spare isn't needed.
    Building hospital is worst placed, with 0.00 kPa to spare.

    Plant  Sent kg/s  Received kg/s  Lift kPa  Supply °C  Return °C  Heat kW
    west      5.5046         5.5046    150.27      90.00      44.55  1048.25
    east      3.9064         3.9064    131.36      80.00      43.34   600.00
    spare     0.0000         0.0000     70.00      95.00      45.43     0.00

    Building  Flow kg/s  Drop kPa  Supply °C  Return °C  Heat kW
    hospital     7.0117     70.00      85.85      45.00  1200.00
    school       1.7335    131.36      81.30      40.00   300.00
    annex        0.6658     70.00      85.85      50.00   100.00

    Pipe  From  To  Flow kg/s  Drop kPa  In °C  Out °C  Loss kW
    s12   s1    s2     4.4796     40.13  90.00   89.48     9.81
    s23   s2    s3    -3.1979     30.68  81.30   80.76     7.30
    s31   s3    s1    -1.0250      9.45  90.00   86.27    16.02
    r12   r1    r2    -4.4796     40.13  45.43   45.20     4.48
    r23   r2    r3     3.1979     30.68  45.43   45.16     3.73
    r31   r3    r1     1.0250      9.45  43.34   41.73     6.91

    Junction  Pressure kPa  Temperature °C
    s1              350.27           90.00
    s2              310.13           85.85
    s3              340.81           81.30
    r1              200.00           44.55
    r2              240.13           45.43
    r3              209.45           43.34

    """)
}

test "a boiler behind a heat pump follows demand by warming the water" {
  input = """
    water heat_capacity=4.19
    ground temperature=8
    junctions s0 s1 s2 r0 r1 r2
    plant heatpump supply=s1 return=r1 temperature=70 supply_pressure=600 return_pressure=200 priority=1
    plant boiler supply=s0 return=r0 temperature=100 lift=450 priority=2
    pipe s01 from=s0 to=s1 resistance=1 heat_loss=0.02
    pipe s12 from=s1 to=s2 resistance=4 heat_loss=0.2
    pipe r01 from=r0 to=r1 resistance=1 heat_loss=0.02
    pipe r12 from=r1 to=r2 resistance=4 heat_loss=0.2
    building estate supply=s2 return=r2 heat=900 return_temperature=45 min_drop=70
    """
  expect run(input) == solved("""
    Solved: 924.09 kW produced, 900.00 kW delivered, 24.09 kW lost from pipes.
    Plant boiler follows demand, at a lift of 407.49 kPa.
    Building estate is worst placed, with 0.00 kPa to spare.

    Plant     Sent kg/s  Received kg/s  Lift kPa  Supply °C  Return °C  Heat kW
    heatpump     4.4878         4.4878    400.00      70.00      44.73   475.25
    boiler       1.9348         1.9348    407.49     100.00      44.64   448.84

    Building  Flow kg/s  Drop kPa  Supply °C  Return °C  Heat kW
    estate       6.4226     70.00      78.44      45.00   900.00

    Pipe  From  To  Flow kg/s  Drop kPa   In °C  Out °C  Loss kW
    s01   s0    s1     1.9348      3.74  100.00   99.77     1.84
    s12   s1    s2     6.4226    165.00   78.97   78.44    14.14
    r01   r0    r1    -1.9348      3.74   44.73   44.64     0.73
    r12   r1    r2    -6.4226    165.00   45.00   44.73     7.37

    Junction  Pressure kPa  Temperature °C
    s0              603.74          100.00
    s1              600.00           78.97
    s2              435.00           78.44
    r0              196.26           44.64
    r1              200.00           44.73
    r2              365.00           45.00

    """)
}

test "a lack of pressure is given with every plant flat out" {
  input = ring_on_demand(1200, 300, hospital_drop: 350, school_drop: 70)
  expect run(input) == refused(:unmet_demand, [
    "building hospital needs 6.99562 kg/s, but would then be 18.7399 kPa short of its min_drop",
  ])
}

test "a booster in series is shown following demand at a negative lift" {
  input = """
    water heat_capacity=4
    ground temperature=10
    junctions s0 s1 s2 r0 r1
    plant works supply=s0 return=r0 temperature=90 supply_pressure=600 return_pressure=200
    plant booster supply=s2 return=s1 temperature=95 lift=150 priority=1
    pipe out from=s0 to=s1 resistance=10 heat_loss=0.2
    pipe back from=r1 to=r0 resistance=5 heat_loss=0.2
    building school supply=s2 return=r1 heat=440 return_temperature=40 min_drop=70
    """
  expect run(input) == solved("""
    Solved: 461.73 kW produced, 440.00 kW delivered, 21.73 kW lost from pipes.
    Plant booster follows demand, at a lift of -270.00 kPa.
    Building school is worst placed, with 0.00 kPa to spare.

    Plant    Sent kg/s  Received kg/s  Lift kPa  Supply °C  Return °C  Heat kW
    works       2.0000         2.0000    400.00      90.00      39.26   405.93
    booster     2.0000         2.0000   -270.00      95.00      88.02    55.80

    Building  Flow kg/s  Drop kPa  Supply °C  Return °C  Heat kW
    school       2.0000     70.00      95.00      40.00   440.00

    Pipe  From  To  Flow kg/s  Drop kPa  In °C  Out °C  Loss kW
    out   s0    s1     2.0000     40.00  90.00   88.02    15.80
    back  r1    r0     2.0000     20.00  40.00   39.26     5.93

    Junction  Pressure kPa  Temperature °C
    s0              600.00           90.00
    s1              560.00           88.02
    s2              290.00           95.00
    r0              200.00           39.26
    r1              220.00           40.00

    """)
}

test "a plant that's needed only for its warmth is said to be unable to follow demand" {
  input = """
    water heat_capacity=4
    ground temperature=10
    junctions s0 s1 r0 r1
    plant works supply=s0 return=r0 temperature=90 supply_pressure=600 return_pressure=200
    plant boiler supply=s1 return=r1 temperature=130 lift=450 priority=1
    pipe out from=s1 to=s0 resistance=1 heat_loss=0
    pipe back from=r0 to=r1 resistance=1 heat_loss=0
    building laundry supply=s0 return=r0 heat=200 return_temperature=100 min_drop=100
    """
  expect run(input) == refused(:no_convergence, [
    "plant boiler can't follow demand: it leaves 300 kPa to spare, and no lower lift was found to work",
  ])
}
