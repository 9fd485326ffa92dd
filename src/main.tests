// These tests run the real main on a simulated machine.
import json
import server/scenarios { CommandResult, run_command, start_command, write_file }

const street = """
  water heat_capacity=4
  ground temperature=10
  junctions s0 s1 r0 r1
  plant works supply=s0 return=r0 temperature=90 supply_pressure=600 return_pressure=200
  pipe out from=s0 to=s1 resistance=10 heat_loss=0
  pipe back from=r0 to=r1 resistance=5 heat_loss=0
  building school supply=s1 return=r1 heat=400 return_temperature=40
  """

// The school cools 2 kg/s by 50 K, and the return pipe is drawn against its flow.
const street_report = """
  Solved: 400.00 kW produced, 400.00 kW delivered, 0.00 kW lost from pipes.

  Plant  Sent kg/s  Received kg/s  Lift kPa  Supply °C  Return °C  Heat kW
  works     2.0000         2.0000    400.00      90.00      40.00   400.00

  Building  Flow kg/s  Drop kPa  Supply °C  Return °C  Heat kW
  school       2.0000    340.00      90.00      40.00   400.00

  Pipe  From  To  Flow kg/s  Drop kPa  In °C  Out °C  Loss kW
  out   s0    s1     2.0000     40.00  90.00   90.00     0.00
  back  r0    r1    -2.0000     20.00  40.00   40.00     0.00

  Junction  Pressure kPa  Temperature °C
  s0              600.00           90.00
  s1              560.00           90.00
  r0              200.00           40.00
  r1              220.00           40.00

  """

fn with_tool(scene: fn()) {
  scenarios.run(main, autostart: false, files: [("street", street)], scene)
}

test "solves a file or standard input" with scenarios {
  with_tool(() => {
    expect run_command("street") == CommandResult { stdout: street_report }
    expect run_command("-", input: street) == run_command("street")
    expect run_command("--help").stdout.contains("usage")
  })
}

test "--json prints the solution by name, or nothing if there's none" with scenarios {
  with_tool(() => {
    result = run_command("--json street")
    expect result.exit_code == 0
    document = json.parse(result.stdout)
    expect document.at("heat").at("delivered").float() == 400.0
    expect document.at("plants").at("works").at("sent").float() == 2.0
    expect document.at("buildings").at("school").at("flow").float() == 2.0
    expect document.at("pipes").at("back").at("flow").float() == -2.0
    expect document.at("junctions").at("r1").at("pressure").float() == 220.0

    refused = run_command("--json -", input: street + "\njunctions x")
    expect refused.exit_code == 1 and refused.stdout == ""
  })
}

test "a disconnected network exits with 1, and prints only a diagnosis" with scenarios {
  with_tool(() => {
    expect run_command("-", input: street + "\njunctions x") == CommandResult {
      exit_code: 1,
      stderr: """
        heatnet: no solution: the network is disconnected
          no pipes join junction x to a plant that holds its pressures

        """,
    }
  })
}

test "so does one that can't meet demand, or won't converge" with scenarios {
  with_tool(() => {
    expect run_command("-", input: street.replace("heat=400", "heat=1200")) == CommandResult {
      exit_code: 1,
      stderr: """
        heatnet: no solution: the network can't meet demand
          building school needs 6 kg/s, but its supply would then be 140 kPa below its return

        """,
    }

    expect run_command("-", input: street.replace("heat=400", "heat=1e300")) == CommandResult {
      exit_code: 1,
      stderr: """
        heatnet: no solution: the calculation didn't converge
          the pipes' flows didn't settle. Look for a resistance, heat or pressure that's far too large or small

        """,
    }
  })
}

test "input that can't be read exits with 2" with scenarios {
  with_tool(() => {
    expect run_command("x")
      == CommandResult { exit_code: 2, stderr: "heatnet: \"x\": no such file or folder\n" }
    expect run_command("-", input: street.replace("heat=400", "heat=-1"))
      == CommandResult { exit_code: 2, stderr: "heatnet: line 7: heat can't be negative\n" }

    write_file("binary", [u8(255)])
    expect run_command("binary")
      == CommandResult { exit_code: 2, stderr: "heatnet: the file isn't UTF-8 text\n" }
    expect run_command("").exit_code == 2
  })
}

test "a reader that goes away ends the tool with 141" with scenarios {
  with_tool(() => {
    process = start_command("street")
    process.close_output()
    expect process.wait_for_exit(1m) == 141
  })
}

// Replaces one byte of the street's file, or cuts the file off there, and returns the exit code.
fn run_damaged(index: Int, new_byte: u8?) -> Int {
  var damaged = copy street.bytes
  if new_byte is some(byte) { damaged[index] = byte } else { damaged.truncate(index) }
  write_file("damaged", damaged)
  result = run_command("damaged")
  if result.exit_code == 0 {
    expect result.stdout.starts_with("Solved: ") and result.stderr == ""
  } else {
    expect result.exit_code is 1 | 2
    expect result.stdout == "" and result.stderr.starts_with("heatnet: ")
  }

  result.exit_code
}

test "a damaged file gets a solution or a message, and never both" (position: u16, new_byte: u8?)
    with scenarios {
  with_tool(() => { _ = run_damaged(Int(position) % street.size, new_byte) })
}

// A random byte nearly always makes the file unreadable, so it seldom gets as far as the solver.
test "so does one with a wrong digit or a stray # anywhere, which can end in all three ways"
    with scenarios {
  with_tool(() => {
    var exit_codes = Set<Int>()
    for index in 0..street.size {
      for byte in "9#".bytes { exit_codes.add(run_damaged(index, byte)) }
    }

    expect exit_codes == Set.of([0, 1, 2])
  })
}

fn expect_report(input: Str, report: Str) {
  with_tool(() => {
    expect run_command("-", input: input) == CommandResult { stdout: report }
  })
}

// examples/ring.net, with this lift at the east plant and these loads.
fn ring(lift: Int, hospital: Int, school: Int) -> Text {
  """
    water heat_capacity=4.19
    ground temperature=8
    junctions s1 s2 s3 r1 r2 r3
    plant west supply=s1 return=r1 temperature=90 supply_pressure=600 return_pressure=200
    plant east supply=s3 return=r3 temperature=80 lift={lift}
    pipe s12 from=s1 to=s2 resistance=2 heat_loss=0.12
    pipe s23 from=s2 to=s3 resistance=3 heat_loss=0.10
    pipe s31 from=s3 to=s1 resistance=9 heat_loss=0.20
    pipe r12 from=r1 to=r2 resistance=2 heat_loss=0.12
    pipe r23 from=r2 to=r3 resistance=3 heat_loss=0.10
    pipe r31 from=r3 to=r1 resistance=9 heat_loss=0.20
    building hospital supply=s2 return=r2 heat={hospital} return_temperature=45
    building school   supply=s3 return=r3 heat={school} return_temperature=40
    """
}

test "a peak plant stands idle under a light load" with scenarios {
  expect_report(ring(lift: 380, hospital: 300, school: 75), """
    Solved: 422.12 kW produced, 375.00 kW delivered, 47.12 kW lost from pipes.
    Plant east stands idle, overpowered by 11.99 kPa.

    Plant  Sent kg/s  Received kg/s  Lift kPa  Supply °C  Return °C  Heat kW
    west      2.1183         2.1183    400.00      90.00      42.44   422.12
    east      0.0000         0.0000    391.99      80.00      40.71     0.00

    Building  Flow kg/s  Drop kPa  Supply °C  Return °C  Heat kW
    hospital     1.7146    391.58      86.76      45.00   300.00
    school       0.4037    391.99      84.34      40.00    75.00

    Pipe  From  To  Flow kg/s  Drop kPa  In °C  Out °C  Loss kW
    s12   s1    s2     1.4513      4.21  90.00   88.40     9.74
    s23   s2    s3    -0.2633      0.21  84.34   77.72     7.30
    s31   s3    s1    -0.6670      4.00  90.00   84.34    15.83
    r12   r1    r2    -1.4513      4.21  45.00   44.28     4.40
    r23   r2    r3     0.2633      0.21  45.00   41.79     3.54
    r31   r3    r1     0.6670      4.00  40.71   38.45     6.31

    Junction  Pressure kPa  Temperature °C
    s1              600.00           90.00
    s2              595.79           86.76
    s3              596.00           84.34
    r1              200.00           42.44
    r2              204.21           45.00
    r3              204.00           40.71

    """)
}

test "the plant that holds the return pressure may be the idle one" with scenarios {
  expect_report(ring(lift: 600, hospital: 1200, school: 300), """
    Solved: 1545.30 kW produced, 1500.00 kW delivered, 45.30 kW lost from pipes.
    Plant west stands idle, overpowered by 50.99 kPa.

    Plant  Sent kg/s  Received kg/s  Lift kPa  Supply °C  Return °C  Heat kW
    west      0.0000         0.0000    450.99      90.00      44.63     0.00
    east     10.1768        10.1768    600.00      80.00      43.76  1545.30

    Building  Flow kg/s  Drop kPa  Supply °C  Return °C  Heat kW
    hospital     8.3868    417.87      79.15      45.00  1200.00
    school       1.7900    600.00      80.00      40.00   300.00

    Pipe  From  To  Flow kg/s  Drop kPa  In °C  Out °C  Loss kW
    s12   s1    s2     2.8773     16.56  78.82   78.11     8.46
    s23   s2    s3    -5.5095     91.06  80.00   79.69     7.18
    s31   s3    s1     2.8773     74.51  80.00   78.82    14.28
    r12   r1    r2    -2.8773     16.56  45.00   44.63     4.42
    r23   r2    r3     5.5095     91.06  45.00   44.84     3.69
    r31   r3    r1    -2.8773     74.51  44.63   44.03     7.27

    Junction  Pressure kPa  Temperature °C
    s1              650.99           78.82
    s2              634.43           79.15
    s3              725.49           80.00
    r1              200.00           44.63
    r2              216.56           45.00
    r3              125.49           43.76

    """)
}

test "when no water moves, the strongest plant holds its settings" with scenarios {
  expect_report(ring(lift: 380, hospital: 0, school: 0), """
    Solved: 0.00 kW produced, 0.00 kW delivered, 0.00 kW lost from pipes.
    Plant east stands idle, overpowered by 20.00 kPa.

    Plant  Sent kg/s  Received kg/s  Lift kPa  Supply °C  Return °C  Heat kW
    west      0.0000         0.0000    400.00      90.00       8.00     0.00
    east      0.0000         0.0000    400.00      80.00       8.00     0.00

    Building  Flow kg/s  Drop kPa  Supply °C  Return °C  Heat kW
    hospital     0.0000    400.00       8.00      45.00     0.00
    school       0.0000    400.00       8.00      40.00     0.00

    Pipe  From  To  Flow kg/s  Drop kPa  In °C  Out °C  Loss kW
    s12   s1    s2     0.0000      0.00   8.00    8.00     0.00  stagnant
    s23   s2    s3     0.0000      0.00   8.00    8.00     0.00  stagnant
    s31   s3    s1     0.0000      0.00   8.00    8.00     0.00  stagnant
    r12   r1    r2     0.0000      0.00   8.00    8.00     0.00  stagnant
    r23   r2    r3     0.0000      0.00   8.00    8.00     0.00  stagnant
    r31   r3    r1     0.0000      0.00   8.00    8.00     0.00  stagnant

    Junction  Pressure kPa  Temperature °C
    s1              600.00            8.00  stagnant
    s2              600.00            8.00  stagnant
    s3              600.00            8.00  stagnant
    r1              200.00            8.00  stagnant
    r2              200.00            8.00  stagnant
    r3              200.00            8.00  stagnant

    """)
}

test "idle plants are listed in the file's order" with scenarios {
  input = """
    water heat_capacity=4
    ground temperature=10
    junctions s0 s1 s2 s3 r0 r1 r2 r3
    plant spare supply=s3 return=r3 temperature=80 lift=300
    plant base supply=s0 return=r0 temperature=90 supply_pressure=600 return_pressure=200
    plant peak supply=s2 return=r2 temperature=85 lift=383
    pipe s01 from=s0 to=s1 resistance=2 heat_loss=0
    pipe s21 from=s2 to=s1 resistance=1 heat_loss=0.1
    pipe s31 from=s3 to=s1 resistance=1 heat_loss=0.1
    pipe r01 from=r0 to=r1 resistance=2 heat_loss=0
    pipe r21 from=r2 to=r1 resistance=1 heat_loss=0.1
    pipe r31 from=r3 to=r1 resistance=1 heat_loss=0.1
    building school supply=s1 return=r1 heat=400 return_temperature=40
    """
  expect_report(input, """
    Solved: 400.00 kW produced, 400.00 kW delivered, 0.00 kW lost from pipes.
    Plant spare stands idle, overpowered by 84.00 kPa.
    Plant peak stands idle, overpowered by 1.00 kPa.

    Plant  Sent kg/s  Received kg/s  Lift kPa  Supply °C  Return °C  Heat kW
    spare     0.0000         0.0000    384.00      80.00      10.00     0.00
    base      2.0000         2.0000    400.00      90.00      40.00   400.00
    peak      0.0000         0.0000    384.00      85.00      10.00     0.00

    Building  Flow kg/s  Drop kPa  Supply °C  Return °C  Heat kW
    school       2.0000    384.00      90.00      40.00   400.00

    Pipe  From  To  Flow kg/s  Drop kPa  In °C  Out °C  Loss kW
    s01   s0    s1     2.0000      8.00  90.00   90.00     0.00
    s21   s2    s1     0.0000      0.00  10.00   10.00     0.00  stagnant
    s31   s3    s1     0.0000      0.00  10.00   10.00     0.00  stagnant
    r01   r0    r1    -2.0000      8.00  40.00   40.00     0.00
    r21   r2    r1     0.0000      0.00  10.00   10.00     0.00  stagnant
    r31   r3    r1     0.0000      0.00  10.00   10.00     0.00  stagnant

    Junction  Pressure kPa  Temperature °C
    s0              600.00           90.00
    s1              592.00           90.00
    s2              592.00           10.00  stagnant
    s3              592.00           10.00  stagnant
    r0              200.00           40.00
    r1              208.00           40.00
    r2              208.00           10.00  stagnant
    r3              208.00           10.00  stagnant

    """)
}

fn base_and_peak(return_pressure: Int) -> Text {
  """
    water heat_capacity=4
    ground temperature=10
    junctions s0 s1 r0 r1
    plant base supply=s0 return=r0 temperature=90 supply_pressure=600 return_pressure=200
    plant peak supply=s1 return=r1 temperature=80 supply_pressure=580 return_pressure={return_pressure}
    pipe out from=s0 to=s1 resistance=2 heat_loss=0
    pipe back from=r1 to=r0 resistance=2 heat_loss=0
    building school supply=s1 return=r1 heat=400 return_temperature=40
    """
}

test "an idle plant may drain water" with scenarios {
  expect_report(base_and_peak(202), """
    Solved: 520.00 kW produced, 400.00 kW delivered, 0.00 kW lost from pipes, 120.00 kW drained.
    Plant peak stands idle, overpowered by 12.00 kPa.
    To hold its pressures, plant base has to add 1.0000 kg/s of make-up water.
    To hold its pressures, plant peak has to drain 1.0000 kg/s.

    Plant  Sent kg/s  Received kg/s  Lift kPa  Supply °C  Return °C  Heat kW
    base      2.0000         1.0000    400.00      90.00      40.00   520.00
    peak      0.0000         1.0000    390.00      80.00      40.00     0.00

    Building  Flow kg/s  Drop kPa  Supply °C  Return °C  Heat kW
    school       2.0000    390.00      90.00      40.00   400.00

    Pipe  From  To  Flow kg/s  Drop kPa  In °C  Out °C  Loss kW
    out   s0    s1     2.0000      8.00  90.00   90.00     0.00
    back  r1    r0     1.0000      2.00  40.00   40.00     0.00

    Junction  Pressure kPa  Temperature °C
    s0              600.00           90.00
    s1              592.00           90.00
    r0              200.00           40.00
    r1              202.00           40.00

    """)
}

test "but water can't be drawn out of it" with scenarios {
  with_tool(() => {
    expect run_command("-", input: base_and_peak(218)) == CommandResult {
      exit_code: 1,
      stderr: """
        heatnet: no solution: a plant would run backward
          1 kg/s would be drawn out of plant peak at its return junction

        """,
    }
  })
}

test "a building that takes next to no heat is told to take none" with scenarios {
  input = """
    water heat_capacity=4.19
    ground temperature=8
    junctions s0 s1 s2 r0 r1 r2
    plant works supply=s0 return=r0 temperature=90 supply_pressure=600 return_pressure=200
    pipe out from=s0 to=s1 resistance=2 heat_loss=0.12
    pipe back from=r1 to=r0 resistance=2 heat_loss=0.12
    pipe in from=s1 to=s2 resistance=2 heat_loss=0
    pipe away from=r2 to=r1 resistance=2 heat_loss=0
    building school supply=s1 return=r1 heat=500 return_temperature=45
    building shed supply=s2 return=r2 heat=1e-9 return_temperature=45
    """
  with_tool(() => {
    expect run_command("-", input: input) == CommandResult {
      exit_code: 1,
      stderr: """
        heatnet: no solution: the calculation didn't converge
          building shed takes too little heat to solve for. Give it heat=0

        """,
    }

    expect run_command("-", input: input.replace("heat=1e-9", "heat=0")).exit_code == 0
  })
}

// Adds settings to the line of the plant or building with this name.
fn with_settings(file: Str, settings: [(Str, Str)]) -> Text {
  var changed: Text = file
  for (name, added) in settings { changed = changed.replace(" {name} ", " {name} {added} ") }
  changed
}

test "a base plant falls below its setting to keep to its max_heat" with scenarios {
  input = with_settings(ring(lift: 380, hospital: 1200, school: 300), [("west", "max_heat=900")])
  expect_report(input, """
    Solved: 1547.72 kW produced, 1500.00 kW delivered, 47.72 kW lost from pipes.
    Plant west is at its max_heat.
    Building hospital is worst placed, with 323.21 kPa to spare.

    Plant  Sent kg/s  Received kg/s  Lift kPa  Supply °C  Return °C  Heat kW
    west      4.6845         4.6845    387.91      90.00      44.15   900.00
    east      4.1776         4.1776    380.00      80.00      43.00   647.72

    Building  Flow kg/s  Drop kPa  Supply °C  Return °C  Heat kW
    hospital     7.0981    323.21      85.35      45.00  1200.00
    school       1.7640    380.00      80.59      40.00   300.00

    Pipe  From  To  Flow kg/s  Drop kPa  In °C  Out °C  Loss kW
    s12   s1    s2     4.0217     32.35  90.00   89.42     9.81
    s23   s2    s3    -3.0764     28.39  80.59   80.03     7.23
    s31   s3    s1    -0.6628      3.95  90.00   84.30    15.82
    r12   r1    r2    -4.0217     32.35  45.00   44.74     4.42
    r23   r2    r3     3.0764     28.39  45.00   44.71     3.69
    r31   r3    r1     0.6628      3.95  43.00   40.56     6.75

    Junction  Pressure kPa  Temperature °C
    s1              587.91           90.00
    s2              555.56           85.35
    s3              583.95           80.59
    r1              200.00           44.15
    r2              232.35           45.00
    r3              203.95           43.00

    """)
}
