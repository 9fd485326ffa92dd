// What the command prints for plants that have a max_heat, when that's enough and when it isn't.
import server/scenarios
import ../main { refused, run, solved }
import ./towns { ring, ring_on_demand, winter_ring, with_settings }

with scenarios

test "a base plant falls below its setting to keep to its max_heat" {
  input = with_settings(ring(lift: 380, hospital: 1200, school: 300), [("west", "max_heat=900")])
  expect run(input) == solved("""
    Solved: 1547.72 kW produced, 1500.00 kW delivered, 47.72 kW lost from pipes.
    Plant west is at its max_heat.
    Building hospital is worst placed, with 323.21 kPa to spare.

    Plant  Sent kg/s  Received kg/s  Lift kPa  Supply °C  Return °C  Heat kW
    west      4.6845         4.6845    387.91      90.00      44.15   900.00
    east      4.1776         4.1776    380.00      80.00      43.00   647.72

    Building  Flow kg/s  Drop kPa  Supply °C  Return °C  Heat kW
    hospital     7.0981    323.21      85.35      45.00  1200.00
    school       1.7640    380.00      80.59      40.00   300.00

    Pipe  From  To  Flow kg/s  Drop kPa  In °C  Out °C  Loss kW
    s12   s1    s2     4.0217     32.35  90.00   89.42     9.81
    s23   s2    s3    -3.0764     28.39  80.59   80.03     7.23
    s31   s3    s1    -0.6628      3.95  90.00   84.30    15.82
    r12   r1    r2    -4.0217     32.35  45.00   44.74     4.42
    r23   r2    r3     3.0764     28.39  45.00   44.71     3.69
    r31   r3    r1     0.6628      3.95  43.00   40.56     6.75

    Junction  Pressure kPa  Temperature °C
    s1              587.91           90.00
    s2              555.56           85.35
    s3              583.95           80.59
    r1              200.00           44.15
    r2              232.35           45.00
    r3              203.95           43.00

    """)
}

test "a plant at its max_heat keeps its return pressure, and may drain water" {
  input = with_settings(ring(lift: 380, hospital: 1200, school: 300), [
    ("east", "max_heat=250"),
    ("hospital", "min_drop=70"),
    ("school", "min_drop=70"),
  ])
  spare = "\nplant spare supply=s2 return=r2 temperature=95 lift=200 priority=1"
  held = input.replace("lift=380", "supply_pressure=595 return_pressure=210")
  expect run(held + spare) == solved("""
    Solved: 1790.47 kW produced, 1500.00 kW delivered, 48.54 kW lost from pipes, 241.93 kW drained.
    Plant east is at its max_heat.
    Plant spare stands idle, overpowered by 122.78 kPa.
    Building hospital is worst placed, with 252.78 kPa to spare.
    To hold its pressures, plant west has to add 1.6532 kg/s of make-up water.
    To hold its pressures, plant east has to drain 1.6532 kg/s.

    Plant  Sent kg/s  Received kg/s  Lift kPa  Supply °C  Return °C  Heat kW
    west      6.7026         5.0495    400.00      90.00      44.04  1540.47
    east      1.6094         3.2626    356.00      80.00      42.93   250.00
    spare     0.0000         0.0000    322.78      95.00      45.00     0.00

    Building  Flow kg/s  Drop kPa  Supply °C  Return °C  Heat kW
    hospital     6.6988    322.78      87.75      45.00  1200.00
    school       1.6132    356.00      84.38      40.00   300.00

    Pipe  From  To  Flow kg/s  Drop kPa  In °C  Out °C  Loss kW
    s12   s1    s2     4.7589     45.29  90.00   89.51     9.81
    s23   s2    s3    -1.9400     11.29  84.38   83.45     7.59
    s31   s3    s1    -1.9437     34.00  90.00   88.01    16.20
    r12   r1    r2    -3.9954     31.93  45.00   44.74     4.42
    r23   r2    r3     2.7035     21.93  45.00   44.67     3.68
    r31   r3    r1     1.0541     10.00  42.93   41.38     6.83

    Junction  Pressure kPa  Temperature °C
    s1              600.00           90.00
    s2              554.71           87.75
    s3              566.00           84.38
    r1              200.00           44.04
    r2              231.93           45.00
    r3              210.00           42.93

    """)
}

test "plants that cover the buildings but not the pipes' losses can't meet demand" {
  input = with_settings(ring_on_demand(1200, 300, hospital_drop: 70, school_drop: 70), [
    ("west", "max_heat=1000"),
    ("east", "max_heat=520"),
  ])
  expect run(input)
    == refused(:unmet_demand, ["the plants' max_heat, 1520 kW in all, isn't enough"])
}

test "a max_heat that's too low is named in the same way with or without a bypass" {
  input = """
    water heat_capacity=4.19
    ground temperature=8
    junctions s0 s1 r0 r1
    plant main supply=s0 return=r0 temperature=90 supply_pressure=600 return_pressure=200 max_heat=2000
    plant local supply=s1 return=r1 temperature=80 lift=380 max_heat=200
    pipe out from=s0 to=s1 resistance=2 heat_loss=0.12
    pipe back from=r1 to=r0 resistance=2 heat_loss=0.12
    pipe bypass from=s1 to=r1 resistance=1e5 heat_loss=0
    building school supply=s1 return=r1 heat=300 return_temperature=40
    """
  options = "--close {each("back", "out")} {each("", "--close bypass")}"
  expect run(input, options)
    == refused(:unmet_demand, ["plant local would have to make 100 kW more than its max_heat"])
}

// The ring, with the pipes to the east plant ten times as hard to get through.
fn narrow_ring() -> Text {
  winter_ring().replace("resistance=3", "resistance=30").replace("resistance=9", "resistance=90")
}

test "a plant at its max_heat is named before the buildings that lack pressure" {
  input =
    with_settings(narrow_ring(), [("west", "max_heat=300"), ("east", each("", "max_heat=5000"))])
  expect run(input) == refused(:unmet_demand, [
    "plant west is at its max_heat",
    "building hospital needs 7.93834 kg/s, but its supply would then be 616.556 kPa below its return",
  ])
}

test "plants at their max_heat are named in the file's order, before buildings that lack warmth" {
  input = with_settings(winter_ring(), [("west", "max_heat=100")])
      .replace("temperature=80", "temperature=42")
    + "\nplant boiler supply=s2 return=r2 temperature=95 lift=400 max_heat=50"
  result = run(input)
  lines = result.stderr.lines()
  expect lines.first_items(3) == [
    "heatnet: no solution: the network can't meet demand",
    "  plant west is at its max_heat",
    "  plant boiler is at its max_heat",
  ]
  expect lines[3].starts_with("  building hospital can't get 1200 kW")
}

test "a building may take more than the max_heat, if the ground warms its cold return water" {
  input = """
    water heat_capacity=4
    ground temperature=10
    junctions s0 s1 r0 r1
    plant works supply=s0 return=r0 temperature=90 supply_pressure=600 return_pressure=200 max_heat=690
    pipe out from=s0 to=s1 resistance=4 heat_loss=0
    pipe back from=r1 to=r0 resistance=4 heat_loss=3
    building rink supply=s1 return=r1 heat=704 return_temperature=2
    """
  expect run(input) == solved("""
    Solved: 683.99 kW produced, 704.00 kW delivered, -20.01 kW lost from pipes.
    Building rink is worst placed, with 368.00 kPa to spare.

    Plant  Sent kg/s  Received kg/s  Lift kPa  Supply °C  Return °C  Heat kW
    works     2.0000         2.0000    400.00      90.00       4.50   683.99

    Building  Flow kg/s  Drop kPa  Supply °C  Return °C  Heat kW
    rink         2.0000    368.00      90.00       2.00   704.00

    Pipe  From  To  Flow kg/s  Drop kPa  In °C  Out °C  Loss kW
    out   s0    s1     2.0000     16.00  90.00   90.00     0.00
    back  r1    r0     2.0000     16.00   2.00    4.50   -20.01

    Junction  Pressure kPa  Temperature °C
    s0              600.00           90.00
    s1              584.00           90.00
    r0              200.00            4.50
    r1              216.00            2.00

    """)
}

test "a town that's solved only without its max_heat is told how much more the plant makes" {
  input = """
    water heat_capacity=4
    ground temperature=10
    junctions s0 s1 r0 r1
    plant works supply=s0 return=r0 temperature=90 supply_pressure=600 return_pressure=200 max_heat=450
    plant cool supply=s1 return=r1 temperature=40 lift=500 priority=1
    pipe out from=s0 to=s1 resistance=5 heat_loss=0
    pipe back from=r1 to=r0 resistance=5 heat_loss=0
    building school supply=s1 return=r1 heat=600 return_temperature=40
    """
  expect run(input) == refused(:unmet_demand, [
    "demand is met with no max_heat, but plant works then makes 150 kW more than its max_heat",
    "building school can't get 600 kW: even at 600000 kg/s, its water would arrive at 40 °C, and it returns water at 40 °C",
  ])
}

test "a building that's called max_heat doesn't keep a plant at its max_heat from being named" {
  input = """
    water heat_capacity=4
    ground temperature=10
    junctions s0 s1 r0 r1
    plant works supply=s0 return=r0 temperature=90 supply_pressure=600 return_pressure=200 max_heat=200
    plant east supply=s1 return=r1 temperature=90 lift=400
    pipe out from=s1 to=s0 resistance=60 heat_loss=0
    pipe back from=r0 to=r1 resistance=60 heat_loss=0
    building max_heat supply=s0 return=r0 heat=600 return_temperature=40
    """
  expect run(input) == refused(:unmet_demand, [
    "plant works is at its max_heat",
    "building max_heat needs 3 kg/s, but its supply would then be 80 kPa below its return",
  ])
}
