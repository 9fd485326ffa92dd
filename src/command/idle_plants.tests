// What the command prints for plants that others overpower.
import server/scenarios
import ../main { refused, run, solved }
import ./towns { ring }

with scenarios

test "a peak plant stands idle under a light load" {
  expect run(ring(lift: 380, hospital: 300, school: 75)) == solved("""
    Solved: 422.12 kW produced, 375.00 kW delivered, 47.12 kW lost from pipes.
    Plant east stands idle, overpowered by 11.99 kPa.

    Plant  Sent kg/s  Received kg/s  Lift kPa  Supply °C  Return °C  Heat kW
    west      2.1183         2.1183    400.00      90.00      42.44   422.12
    east      0.0000         0.0000    391.99      80.00      40.71     0.00

    Building  Flow kg/s  Drop kPa  Supply °C  Return °C  Heat kW
    hospital     1.7146    391.58      86.76      45.00   300.00
    school       0.4037    391.99      84.34      40.00    75.00

    Pipe  From  To  Flow kg/s  Drop kPa  In °C  Out °C  Loss kW
    s12   s1    s2     1.4513      4.21  90.00   88.40     9.74
    s23   s2    s3    -0.2633      0.21  84.34   77.72     7.30
    s31   s3    s1    -0.6670      4.00  90.00   84.34    15.83
    r12   r1    r2    -1.4513      4.21  45.00   44.28     4.40
    r23   r2    r3     0.2633      0.21  45.00   41.79     3.54
    r31   r3    r1     0.6670      4.00  40.71   38.45     6.31

    Junction  Pressure kPa  Temperature °C
    s1              600.00           90.00
    s2              595.79           86.76
    s3              596.00           84.34
    r1              200.00           42.44
    r2              204.21           45.00
    r3              204.00           40.71

    """)
}

test "the plant that holds the return pressure may be the idle one" {
  expect run(ring(lift: 600, hospital: 1200, school: 300)) == solved("""
    Solved: 1545.30 kW produced, 1500.00 kW delivered, 45.30 kW lost from pipes.
    Plant west stands idle, overpowered by 50.99 kPa.

    Plant  Sent kg/s  Received kg/s  Lift kPa  Supply °C  Return °C  Heat kW
    west      0.0000         0.0000    450.99      90.00      44.63     0.00
    east     10.1768        10.1768    600.00      80.00      43.76  1545.30

    Building  Flow kg/s  Drop kPa  Supply °C  Return °C  Heat kW
    hospital     8.3868    417.87      79.15      45.00  1200.00
    school       1.7900    600.00      80.00      40.00   300.00

    Pipe  From  To  Flow kg/s  Drop kPa  In °C  Out °C  Loss kW
    s12   s1    s2     2.8773     16.56  78.82   78.11     8.46
    s23   s2    s3    -5.5095     91.06  80.00   79.69     7.18
    s31   s3    s1     2.8773     74.51  80.00   78.82    14.28
    r12   r1    r2    -2.8773     16.56  45.00   44.63     4.42
    r23   r2    r3     5.5095     91.06  45.00   44.84     3.69
    r31   r3    r1    -2.8773     74.51  44.63   44.03     7.27

    Junction  Pressure kPa  Temperature °C
    s1              650.99           78.82
    s2              634.43           79.15
    s3              725.49           80.00
    r1              200.00           44.63
    r2              216.56           45.00
    r3              125.49           43.76

    """)
}

test "when no water moves, the strongest plant holds its settings" {
  expect run(ring(lift: 380, hospital: 0, school: 0)) == solved("""
    Solved: 0.00 kW produced, 0.00 kW delivered, 0.00 kW lost from pipes.
    Plant east stands idle, overpowered by 20.00 kPa.

    Plant  Sent kg/s  Received kg/s  Lift kPa  Supply °C  Return °C  Heat kW
    west      0.0000         0.0000    400.00      90.00       8.00     0.00
    east      0.0000         0.0000    400.00      80.00       8.00     0.00

    Building  Flow kg/s  Drop kPa  Supply °C  Return °C  Heat kW
    hospital     0.0000    400.00       8.00      45.00     0.00
    school       0.0000    400.00       8.00      40.00     0.00

    Pipe  From  To  Flow kg/s  Drop kPa  In °C  Out °C  Loss kW
    s12   s1    s2     0.0000      0.00   8.00    8.00     0.00  stagnant
    s23   s2    s3     0.0000      0.00   8.00    8.00     0.00  stagnant
    s31   s3    s1     0.0000      0.00   8.00    8.00     0.00  stagnant
    r12   r1    r2     0.0000      0.00   8.00    8.00     0.00  stagnant
    r23   r2    r3     0.0000      0.00   8.00    8.00     0.00  stagnant
    r31   r3    r1     0.0000      0.00   8.00    8.00     0.00  stagnant

    Junction  Pressure kPa  Temperature °C
    s1              600.00            8.00  stagnant
    s2              600.00            8.00  stagnant
    s3              600.00            8.00  stagnant
    r1              200.00            8.00  stagnant
    r2              200.00            8.00  stagnant
    r3              200.00            8.00  stagnant

    """)
}

test "idle plants are listed in the file's order" {
  input = """
    water heat_capacity=4
    ground temperature=10
    junctions s0 s1 s2 s3 r0 r1 r2 r3
    plant spare supply=s3 return=r3 temperature=80 lift=300
    plant base supply=s0 return=r0 temperature=90 supply_pressure=600 return_pressure=200
    plant peak supply=s2 return=r2 temperature=85 lift=383
    pipe s01 from=s0 to=s1 resistance=2 heat_loss=0
    pipe s21 from=s2 to=s1 resistance=1 heat_loss=0.1
    pipe s31 from=s3 to=s1 resistance=1 heat_loss=0.1
    pipe r01 from=r0 to=r1 resistance=2 heat_loss=0
    pipe r21 from=r2 to=r1 resistance=1 heat_loss=0.1
    pipe r31 from=r3 to=r1 resistance=1 heat_loss=0.1
    building school supply=s1 return=r1 heat=400 return_temperature=40
    """
  expect run(input) == solved("""
    Solved: 400.00 kW produced, 400.00 kW delivered, 0.00 kW lost from pipes.
    Plant spare stands idle, overpowered by 84.00 kPa.
    Plant peak stands idle, overpowered by 1.00 kPa.

    Plant  Sent kg/s  Received kg/s  Lift kPa  Supply °C  Return °C  Heat kW
    spare     0.0000         0.0000    384.00      80.00      10.00     0.00
    base      2.0000         2.0000    400.00      90.00      40.00   400.00
    peak      0.0000         0.0000    384.00      85.00      10.00     0.00

    Building  Flow kg/s  Drop kPa  Supply °C  Return °C  Heat kW
    school       2.0000    384.00      90.00      40.00   400.00

    Pipe  From  To  Flow kg/s  Drop kPa  In °C  Out °C  Loss kW
    s01   s0    s1     2.0000      8.00  90.00   90.00     0.00
    s21   s2    s1     0.0000      0.00  10.00   10.00     0.00  stagnant
    s31   s3    s1     0.0000      0.00  10.00   10.00     0.00  stagnant
    r01   r0    r1    -2.0000      8.00  40.00   40.00     0.00
    r21   r2    r1     0.0000      0.00  10.00   10.00     0.00  stagnant
    r31   r3    r1     0.0000      0.00  10.00   10.00     0.00  stagnant

    Junction  Pressure kPa  Temperature °C
    s0              600.00           90.00
    s1              592.00           90.00
    s2              592.00           10.00  stagnant
    s3              592.00           10.00  stagnant
    r0              200.00           40.00
    r1              208.00           40.00
    r2              208.00           10.00  stagnant
    r3              208.00           10.00  stagnant

    """)
}

fn base_and_peak(return_pressure: Int) -> Text {
  """
    water heat_capacity=4
    ground temperature=10
    junctions s0 s1 r0 r1
    plant base supply=s0 return=r0 temperature=90 supply_pressure=600 return_pressure=200
    plant peak supply=s1 return=r1 temperature=80 supply_pressure=580 return_pressure={return_pressure}
    pipe out from=s0 to=s1 resistance=2 heat_loss=0
    pipe back from=r1 to=r0 resistance=2 heat_loss=0
    building school supply=s1 return=r1 heat=400 return_temperature=40
    """
}

test "an idle plant may drain water" {
  expect run(base_and_peak(202)) == solved("""
    Solved: 520.00 kW produced, 400.00 kW delivered, 0.00 kW lost from pipes, 120.00 kW drained.
    Plant peak stands idle, overpowered by 12.00 kPa.
    To hold its pressures, plant base has to add 1.0000 kg/s of make-up water.
    To hold its pressures, plant peak has to drain 1.0000 kg/s.

    Plant  Sent kg/s  Received kg/s  Lift kPa  Supply °C  Return °C  Heat kW
    base      2.0000         1.0000    400.00      90.00      40.00   520.00
    peak      0.0000         1.0000    390.00      80.00      40.00     0.00

    Building  Flow kg/s  Drop kPa  Supply °C  Return °C  Heat kW
    school       2.0000    390.00      90.00      40.00   400.00

    Pipe  From  To  Flow kg/s  Drop kPa  In °C  Out °C  Loss kW
    out   s0    s1     2.0000      8.00  90.00   90.00     0.00
    back  r1    r0     1.0000      2.00  40.00   40.00     0.00

    Junction  Pressure kPa  Temperature °C
    s0              600.00           90.00
    s1              592.00           90.00
    r0              200.00           40.00
    r1              202.00           40.00

    """)
}

test "water can't be drawn out of an idle plant" {
  expect run(base_and_peak(218))
    == refused(:backward_plant, ["1 kg/s would be drawn out of plant peak at its return junction"])
}
