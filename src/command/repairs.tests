// What the command prints with --close.
import server/scenarios { run_command }
import ../main { bad_input, json_for, refused, run, solved, with_tool }
import ./towns { winter_ring, with_settings }

with scenarios

test "closed pipes have no rows, and are named once each in the file's order" {
  expect run(winter_ring(), "--close r31 --close s31 --close r31") == solved("""
    Solved: 1525.09 kW produced, 1500.00 kW delivered, 25.09 kW lost from pipes.
    Closed: s31, r31.

    Plant  Sent kg/s  Received kg/s  Lift kPa  Supply °C  Return °C  Heat kW
    west      4.1981         4.1981    400.00      90.00      44.75   795.97
    east      4.6910         4.6910    380.00      80.00      42.90   729.12

    Building  Flow kg/s  Drop kPa  Supply °C  Return °C  Heat kW
    hospital     7.0991    329.51      85.34      45.00  1200.00
    school       1.7900    380.00      80.00      40.00   300.00

    Pipe  From  To  Flow kg/s  Drop kPa  In °C  Out °C  Loss kW
    s12   s1    s2     4.1981     35.25  90.00   89.44     9.81
    s23   s2    s3    -2.9010     25.25  80.00   79.41     7.17
    r12   r1    r2    -4.1981     35.25  45.00   44.75     4.42
    r23   r2    r3     2.9010     25.25  45.00   44.70     3.68

    Junction  Pressure kPa  Temperature °C
    s1              600.00           90.00
    s2              564.75           85.34
    s3              590.00           80.00
    r1              200.00           44.75
    r2              235.25           45.00
    r3              210.00           42.90

    """)
}

test "closing a supply pipe doesn't close its return pipe" {
  expect run(winter_ring(), "--close s12") == solved("""
    Solved: 1538.94 kW produced, 1500.00 kW delivered, 38.94 kW lost from pipes.
    Closed: s12.

    Plant  Sent kg/s  Received kg/s  Lift kPa  Supply °C  Return °C  Heat kW
    west      2.1642         2.1642    400.00      90.00      44.72   410.62
    east      7.3625         7.3625    380.00      80.00      43.42  1128.32

    Building  Flow kg/s  Drop kPa  Supply °C  Return °C  Heat kW
    hospital     7.8165    146.69      81.64      45.00  1200.00
    school       1.7102    380.00      81.87      40.00   300.00

    Pipe  From  To  Flow kg/s  Drop kPa  In °C  Out °C  Loss kW
    s23   s2    s3    -7.8165    183.29  81.87   81.64     7.38
    s31   s3    s1    -2.1642     42.15  90.00   88.21    16.22
    r12   r1    r2    -3.7330     27.87  45.00   44.72     4.42
    r23   r2    r3     4.0834     50.02  45.00   44.78     3.69
    r31   r3    r1    -1.5689     22.15  44.72   43.62     7.23

    Junction  Pressure kPa  Temperature °C
    s1              600.00           90.00
    s2              374.56           81.64
    s3              557.85           81.87
    r1              200.00           44.72
    r2              227.87           45.00
    r3              177.85           43.42

    """)
}

test "the closed pipes are named before the plants' lines" {
  input = with_settings(winter_ring(), [("east", "priority=1"), ("hospital", "min_drop=70")])
  expect run(input, "--close s12") == solved("""
    Solved: 1538.68 kW produced, 1500.00 kW delivered, 38.68 kW lost from pipes.
    Closed: s12.
    Plant east follows demand, at a lift of 269.49 kPa.
    Building hospital is worst placed, with 0.00 kPa to spare.

    Plant  Sent kg/s  Received kg/s  Lift kPa  Supply °C  Return °C  Heat kW
    west      3.8167         3.8167    400.00      90.00      44.74   723.79
    east      5.2503         5.2503    269.49      80.00      42.96   814.90

    Building  Flow kg/s  Drop kPa  Supply °C  Return °C  Heat kW
    hospital     7.4316     70.00      83.54      45.00  1200.00
    school       1.6354    269.49      83.78      40.00   300.00

    Pipe  From  To  Flow kg/s  Drop kPa  In °C  Out °C  Loss kW
    s23   s2    s3    -7.4316    165.69  83.78   83.54     7.57
    s31   s3    s1    -3.8167    131.11  90.00   88.98    16.30
    r12   r1    r2    -4.0747     33.21  45.00   44.74     4.42
    r23   r2    r3     3.3569     33.81  45.00   44.74     3.69
    r31   r3    r1    -0.2580      0.60  44.74   38.54     6.71

    Junction  Pressure kPa  Temperature °C
    s1              600.00           90.00
    s2              303.21           83.54
    s3              468.89           83.78
    r1              200.00           44.74
    r2              233.21           45.00
    r3              199.40           42.96

    """)
}

test "a name that isn't a pipe's exits with 2, whatever the others would cut off" {
  others = each("--close s12", "--close s12 --close s23")
  expect run(winter_ring(), "{others} --close school")
    == bad_input("--close: no pipe is named \"school\"")
  with_tool(() => { expect run_command("street --close").exit_code == 2 })
}

// The branch leads to a plot that takes no heat.
fn ring_with_branch() -> Text {
  winter_ring().replace("s3 r1 r2 r3", "s3 s4 s5 r1 r2 r3 r4 r5") + """

    pipe s24 from=s2 to=s4 resistance=4 heat_loss=0.05
    pipe s45 from=s5 to=s4 resistance=6 heat_loss=0.04
    pipe r24 from=r4 to=r2 resistance=4 heat_loss=0.05
    pipe r45 from=r4 to=r5 resistance=6 heat_loss=0.04
    building plot supply=s5 return=r5 heat=0 return_temperature=40

    """
}

test "a branch that's cut off is left out, with its building and its bypass" {
  bypass = "pipe bypass from=s5 to=r5 resistance=4000 heat_loss=0.001"
  expect run(ring_with_branch() + bypass, "--close r24 --close s24") == solved("""
    Solved: 1548.09 kW produced, 1500.00 kW delivered, 48.09 kW lost from pipes.
    Closed: s24, r24.
    Cut off: s4, s5, r4, r5.

    Plant  Sent kg/s  Received kg/s  Lift kPa  Supply °C  Return °C  Heat kW
    west      5.1996         5.1996    400.00      90.00      44.06  1000.81
    east      3.5227         3.5227    380.00      80.00      42.92   547.28

    Building  Flow kg/s  Drop kPa  Supply °C  Return °C  Heat kW
    hospital     6.9956    331.26      85.94      45.00  1200.00
    school       1.7267    380.00      81.47      40.00   300.00

    Pipe  From  To  Flow kg/s  Drop kPa  In °C  Out °C  Loss kW
    s12   s1    s2     4.1455     34.37  90.00   89.44     9.81
    s23   s2    s3    -2.8501     24.37  81.47   80.85     7.32
    s31   s3    s1    -1.0541     10.00  90.00   86.37    16.03
    r12   r1    r2    -4.1455     34.37  45.00   44.75     4.42
    r23   r2    r3     2.8501     24.37  45.00   44.69     3.68
    r31   r3    r1     1.0541     10.00  42.92   41.38     6.83

    Junction  Pressure kPa  Temperature °C
    s1              600.00           90.00
    s2              565.63           85.94
    s3              590.00           81.47
    r1              200.00           44.06
    r2              234.37           45.00
    r3              210.00           42.92

    """)
}

test "a building that takes no heat is left out if just one side is cut off" {
  expect run(ring_with_branch(), "--close s45") == solved("""
    Solved: 1548.09 kW produced, 1500.00 kW delivered, 48.09 kW lost from pipes.
    Closed: s45.
    Cut off: s5.

    Plant  Sent kg/s  Received kg/s  Lift kPa  Supply °C  Return °C  Heat kW
    west      5.1996         5.1996    400.00      90.00      44.06  1000.81
    east      3.5227         3.5227    380.00      80.00      42.92   547.28

    Building  Flow kg/s  Drop kPa  Supply °C  Return °C  Heat kW
    hospital     6.9956    331.26      85.94      45.00  1200.00
    school       1.7267    380.00      81.47      40.00   300.00

    Pipe  From  To  Flow kg/s  Drop kPa  In °C  Out °C  Loss kW
    s12   s1    s2     4.1455     34.37  90.00   89.44     9.81
    s23   s2    s3    -2.8501     24.37  81.47   80.85     7.32
    s31   s3    s1    -1.0541     10.00  90.00   86.37    16.03
    r12   r1    r2    -4.1455     34.37  45.00   44.75     4.42
    r23   r2    r3     2.8501     24.37  45.00   44.69     3.68
    r31   r3    r1     1.0541     10.00  42.92   41.38     6.83
    s24   s2    s4     0.0000      0.00   8.00    8.00     0.00  stagnant
    r24   r4    r2     0.0000      0.00   8.00    8.00     0.00  stagnant
    r45   r4    r5     0.0000      0.00   8.00    8.00     0.00  stagnant

    Junction  Pressure kPa  Temperature °C
    s1              600.00           90.00
    s2              565.63           85.94
    s3              590.00           81.47
    s4              565.63            8.00  stagnant
    r1              200.00           44.06
    r2              234.37           45.00
    r3              210.00           42.92
    r4              234.37            8.00  stagnant
    r5              234.37            8.00  stagnant

    """)
}

test "a repair's JSON is that of the file without what it leaves out, with those names added" {
  plain = json_for(winter_ring())
  expect not plain.contains("closed") and not plain.contains("cut_off")
  expect json_for(ring_with_branch(), "--close r24 --close s24 --close r24")
    == plain.trim_suffix("}") + `,"closed":["s24","r24"],"cut_off":["s4","s5","r4","r5"]}`

  deleted = json_for(winter_ring().replace("pipe s12", "#"))
  expect json_for(winter_ring(), "--close s12")
    == deleted.trim_suffix("}") + `,"closed":["s12"],"cut_off":[]}`
}

test "redrawing a closed pipe, or one that's cut off, changes nothing" {
  redrawn = ring_with_branch()
    .replace("from=s2 to=s4", "from=s4 to=s2")
    .replace("from=s5 to=s4", "from=s4 to=s5")
  expect json_for(redrawn, "--close s24") == json_for(ring_with_branch(), "--close s24")
}

test "a town that can't do without a pipe gets a diagnosis" {
  input = with_settings(winter_ring(), [("hospital", "min_drop=150")])
  short = run(input, "--close s12")
  expect short.exit_code == 1 and short.stdout == ""
  expect short.stderr.contains("short of its min_drop")

  expect run(winter_ring(), "--close s12 --close s23")
    == refused(:disconnected, ["the repair cuts off building hospital, which takes heat"])
}

test "closing a pipe doesn't excuse a junction that was never joined" {
  input = ring_with_branch() + "junctions x"
  expect run(input, "--close s24")
    == refused(:disconnected, ["no pipes join junction x to a plant that holds its pressures"])
}

test "a repair that closes off a spare plant is solved without it" {
  input = winter_ring().replace("building school", "#")
  expect run(input, "--close s23 --close s31 --close r23 --close r31") == solved("""
    Solved: 1214.25 kW produced, 1200.00 kW delivered, 14.25 kW lost from pipes.
    Closed: s23, s31, r23, r31.
    Cut off: s3, r3.

    Plant  Sent kg/s  Received kg/s  Lift kPa  Supply °C  Return °C  Heat kW
    west      6.4164         6.4164    400.00      90.00      44.84  1214.25

    Building  Flow kg/s  Drop kPa  Supply °C  Return °C  Heat kW
    hospital     6.4164    235.32      89.63      45.00  1200.00

    Pipe  From  To  Flow kg/s  Drop kPa  In °C  Out °C  Loss kW
    s12   s1    s2     6.4164     82.34  90.00   89.63     9.82
    r12   r1    r2    -6.4164     82.34  45.00   44.84     4.43

    Junction  Pressure kPa  Temperature °C
    s1              600.00           90.00
    s2              517.66           89.63
    r1              200.00           44.84
    r2              282.34           45.00

    """)
}

// The peak plant has the file's only optional setting.
const spur = """
  water heat_capacity=4.19
  ground temperature=8
  junctions s0 s1 s2 s3 r0 r1 r2 r3
  plant works supply=s0 return=r0 temperature=90 supply_pressure=600 return_pressure=200
  plant peak supply=s3 return=r3 temperature=95 supply_pressure=620 return_pressure=200 priority=1
  pipe s01 from=s0 to=s1 resistance=2 heat_loss=0.12
  pipe r01 from=r1 to=r0 resistance=2 heat_loss=0.12
  pipe s12 from=s1 to=s2 resistance=3 heat_loss=0.1
  pipe r12 from=r2 to=r1 resistance=3 heat_loss=0.1
  pipe s23 from=s2 to=s3 resistance=1 heat_loss=0.05
  pipe r23 from=r3 to=r2 resistance=1 heat_loss=0.05
  building school supply=s1 return=r1 heat=500 return_temperature=45
  building depot supply=s2 return=r2 heat=0 return_temperature=40
  """

test "a plant that's closed off takes its stretch along, and its priority still counts" {
  expect run(spur, "--close s12 --close r12") == solved("""
    Solved: 514.20 kW produced, 500.00 kW delivered, 14.20 kW lost from pipes.
    Closed: s12, r12.
    Cut off: s2, s3, r2, r3.
    Building school is worst placed, with 370.76 kPa to spare.

    Plant  Sent kg/s  Received kg/s  Lift kPa  Supply °C  Return °C  Heat kW
    works     2.7037         2.7037    400.00      90.00      44.61   514.20

    Building  Flow kg/s  Drop kPa  Supply °C  Return °C  Heat kW
    school       2.7037    370.76      89.14      45.00   500.00

    Pipe  From  To  Flow kg/s  Drop kPa  In °C  Out °C  Loss kW
    s01   s0    s1     2.7037     14.62  90.00   89.14     9.79
    r01   r1    r0     2.7037     14.62  45.00   44.61     4.42

    Junction  Pressure kPa  Temperature °C
    s0              600.00           90.00
    s1              585.38           89.14
    r0              200.00           44.61
    r1              214.62           45.00

    """)
}

test "a plant that's closed off has no entry in the JSON" {
  document = json_for(spur, "--close s12 --close r12")
  expect not document.contains("peak")
  expect document.contains(`"state":"holding"`) and document.contains("worst_placed")
}

test "closing off the only plant that holds its pressures disconnects the town" {
  result = run(winter_ring(), "--close s12 --close s31 --close r12 --close r31")
  expect result == refused(:disconnected, [
    "no pipes join junctions s2, s3, r2, r3 to a plant that holds its pressures, which cuts off buildings hospital, school",
  ])
}

test "a min_drop on a building that's left out still brings the worst placed" {
  input = with_settings(ring_with_branch(), [("plot", "min_drop=70")])
  expect json_for(input, "--close s12").contains("worst_placed")
  expect json_for(input, "--close s45").contains("worst_placed")
}

test "any optional setting brings the worst placed and the states, whatever a repair leaves out" {
  plain = spur.replace(" priority=1", "")
  setting = each(
    ("works", "max_heat=900"),
    ("works", "priority=1"),
    ("peak", "max_heat=900"),
    ("peak", "priority=1"),
    ("school", "min_drop=0"),
    ("depot", "min_drop=0"),
  )
  options = each("--close s12 --close r12", "--close s23 --close r23", "--close s12 --close s23")
  for (input, has_setting) in [(with_settings(plain, [setting]), true), (plain, false)] {
    expect run(input, options).stdout.contains("worst placed") == has_setting
    expect json_for(input, options).contains("worst_placed") == has_setting
    expect json_for(input, options).contains("state") == has_setting
  }
}

// A lane leads on from the school to a plot, which has the file's only optional setting.
const lane = """
  water heat_capacity=4
  ground temperature=10
  junctions s0 s1 s2 r0 r1 r2
  plant works supply=s0 return=r0 temperature=90 supply_pressure=600 return_pressure=200
  pipe out from=s0 to=s1 resistance=10 heat_loss=0
  pipe back from=r0 to=r1 resistance=5 heat_loss=0
  pipe lane from=s1 to=s2 resistance=3 heat_loss=0.1
  pipe drain from=r2 to=r1 resistance=3 heat_loss=0.1
  building school supply=s1 return=r1 heat=400 return_temperature=40
  building plot supply=s2 return=r2 heat=0 return_temperature=40 min_drop=70
  """

test "a repair's JSON keeps a stagnant return pipe, and counts the min_drop that it leaves out" {
  expect json_for(lane, "--close lane")
    == [
      `{"heat":{"produced":400,"delivered":400,"lost":0,"drained":0},`,
      `"plants":{"works":{"sent":2,"received":2,"heat":400,"drained_heat":0,"state":"holding"}},`,
      `"buildings":{"school":{"flow":2,"heat":400}},`,
      `"pipes":{`,
      `"out":{"flow":2,"pressure_drop":40,"inlet_temperature":90,"outlet_temperature":90,"heat_loss":0},`,
      `"back":{"flow":-2,"pressure_drop":20,"inlet_temperature":40,"outlet_temperature":40,"heat_loss":0},`,
      `"drain":{"flow":0,"pressure_drop":0,"inlet_temperature":10,"outlet_temperature":10,"heat_loss":0}},`,
      `"junctions":{`,
      `"s0":{"pressure":600,"temperature":90,"is_stagnant":false},`,
      `"s1":{"pressure":560,"temperature":90,"is_stagnant":false},`,
      `"r0":{"pressure":200,"temperature":40,"is_stagnant":false},`,
      `"r1":{"pressure":220,"temperature":40,"is_stagnant":false},`,
      `"r2":{"pressure":220,"temperature":10,"is_stagnant":true}},`,
      `"worst_placed":{"building":"school","spare":340},`,
      `"closed":["lane"],`,
      `"cut_off":["s2"]}`,
    ].join("")
}

test "cutting off the return side names the building that takes heat, and not the one that doesn't" {
  expect run(lane, "--close back")
    == refused(:disconnected, ["the repair cuts off building school, which takes heat"])
}
