// These tests run the real main on a simulated machine.
import json
import server/scenarios { CommandResult, run_command, start_command, write_file }
import ./helpers { street }

// The school cools 2 kg/s by 50 K, and the return pipe is drawn against its flow.
const street_report = """
  Solved: 400.00 kW produced, 400.00 kW delivered, 0.00 kW lost from pipes.

  Plant  Sent kg/s  Received kg/s  Lift kPa  Supply °C  Return °C  Heat kW
  works     2.0000         2.0000    400.00      90.00      40.00   400.00

  Building  Flow kg/s  Drop kPa  Supply °C  Return °C  Heat kW
  school       2.0000    340.00      90.00      40.00   400.00

  Pipe  From  To  Flow kg/s  Drop kPa  In °C  Out °C  Loss kW
  out   s0    s1     2.0000     40.00  90.00   90.00     0.00
  back  r0    r1    -2.0000     20.00  40.00   40.00     0.00

  Junction  Pressure kPa  Temperature °C
  s0              600.00           90.00
  s1              560.00           90.00
  r0              200.00           40.00
  r1              220.00           40.00

  """

fn with_tool(scene: fn()) {
  scenarios.run(main, autostart: false, files: [("street", street)], scene)
}

// Runs the tool with this file as its standard input.
fn run(input: Str, options: Str = "") -> CommandResult {
  var result = CommandResult {}
  with_tool(() => { result = run_command("{options} -", input: input) })
  result
}

// Returns the JSON without its spaces and line breaks.
fn json_for(input: Str, options: Str = "") -> Text {
  result = run(input, "--json {options}")
  expect result.exit_code == 0
  result.stdout.words().list().join("")
}

fn solved(report: Str) -> CommandResult { CommandResult { stdout: report } }

// These are written out again, so that a slip in the program's own words is caught.
table Refusal    | headline: Str {
  disconnected   | "the network is disconnected"
  unmet_demand   | "the network can't meet demand"
  backward_plant | "a plant would run backward"
  no_convergence | "the calculation didn't converge"
}

fn refused(refusal: Refusal, reasons: [Str]) -> CommandResult {
  lines = reasons.map(reason => "  {reason}\n").join("")
  CommandResult { exit_code: 1, stderr: "heatnet: no solution: {refusal.headline}\n{lines}" }
}

fn bad_input(message: Str) -> CommandResult {
  CommandResult { exit_code: 2, stderr: "heatnet: {message}\n" }
}

test "solves a file or standard input" with scenarios {
  with_tool(() => {
    expect run_command("street") == solved(street_report)
    expect run_command("-", input: street) == run_command("street")
    expect run_command("--help").stdout.contains("usage")
  })
}

test "--json prints the solution by name, or nothing if there's none" with scenarios {
  with_tool(() => {
    result = run_command("--json street")
    expect result.exit_code == 0
    document = json.parse(result.stdout)
    expect document.at("heat").at("delivered").float() == 400.0
    expect document.at("plants").at("works").at("sent").float() == 2.0
    expect document.at("buildings").at("school").at("flow").float() == 2.0
    expect document.at("pipes").at("back").at("flow").float() == -2.0
    expect document.at("junctions").at("r1").at("pressure").float() == 220.0

    refused = run_command("--json -", input: street + "junctions x")
    expect refused.exit_code == 1 and refused.stdout == ""
  })
}

test "a disconnected network exits with 1, and prints only a diagnosis" with scenarios {
  expect run(street + "junctions x")
    == refused(:disconnected, ["no pipes join junction x to a plant that holds its pressures"])
}

test "so does one that can't meet demand, or won't converge" with scenarios {
  expect run(street.replace("heat=400", "heat=1200")) == refused(:unmet_demand, [
    "building school needs 6 kg/s, but its supply would then be 140 kPa below its return",
  ])

  expect run(street.replace("heat=400", "heat=1e300")) == refused(:no_convergence, [
    "the pipes' flows didn't settle. Look for a resistance, heat or pressure that's far too large or small",
  ])
}

test "input that can't be read exits with 2" with scenarios {
  with_tool(() => {
    expect run_command("x") == bad_input("\"x\": no such file or folder")
    expect run_command("-", input: street.replace("heat=400", "heat=-1"))
      == bad_input("line 7: heat can't be negative")

    write_file("binary", [u8(255)])
    expect run_command("binary") == bad_input("the file isn't UTF-8 text")
    expect run_command("").exit_code == 2
  })
}

test "a reader that goes away ends the tool with 141" with scenarios {
  with_tool(() => {
    process = start_command("street")
    process.close_output()
    expect process.wait_for_exit(1m) == 141
  })
}

// Replaces one byte of the street's file, or cuts the file off there, and returns the exit code.
fn run_damaged(index: Int, new_byte: u8?) -> Int {
  var damaged = copy street.bytes
  if new_byte is some(byte) { damaged[index] = byte } else { damaged.truncate(index) }
  write_file("damaged", damaged)
  result = run_command("damaged")
  if result.exit_code == 0 {
    expect result.stdout.starts_with("Solved: ") and result.stderr == ""
  } else {
    expect result.exit_code is 1 | 2
    expect result.stdout == "" and result.stderr.starts_with("heatnet: ")
  }

  result.exit_code
}

test "a damaged file gets a solution or a message, and never both" (position: u16, new_byte: u8?)
    with scenarios {
  with_tool(() => { _ = run_damaged(Int(position) % street.size, new_byte) })
}

// A random byte nearly always makes the file unreadable, so it seldom gets as far as the solver.
test "so does one with a wrong digit or a stray # anywhere, which can end in all three ways"
    with scenarios {
  with_tool(() => {
    var exit_codes = Set<Int>()
    for index in 0..street.size {
      for byte in "9#".bytes { exit_codes.add(run_damaged(index, byte)) }
    }

    expect exit_codes == Set.of([0, 1, 2])
  })
}

// examples/ring.net, with this lift at the east plant and these loads.
fn ring(lift: Int, hospital: Int, school: Int) -> Text {
  """
    water heat_capacity=4.19
    ground temperature=8
    junctions s1 s2 s3 r1 r2 r3
    plant west supply=s1 return=r1 temperature=90 supply_pressure=600 return_pressure=200
    plant east supply=s3 return=r3 temperature=80 lift={lift}
    pipe s12 from=s1 to=s2 resistance=2 heat_loss=0.12
    pipe s23 from=s2 to=s3 resistance=3 heat_loss=0.10
    pipe s31 from=s3 to=s1 resistance=9 heat_loss=0.20
    pipe r12 from=r1 to=r2 resistance=2 heat_loss=0.12
    pipe r23 from=r2 to=r3 resistance=3 heat_loss=0.10
    pipe r31 from=r3 to=r1 resistance=9 heat_loss=0.20
    building hospital supply=s2 return=r2 heat={hospital} return_temperature=45
    building school   supply=s3 return=r3 heat={school} return_temperature=40
    """
}

test "a peak plant stands idle under a light load" with scenarios {
  expect run(ring(lift: 380, hospital: 300, school: 75)) == solved("""
    Solved: 422.12 kW produced, 375.00 kW delivered, 47.12 kW lost from pipes.
    Plant east stands idle, overpowered by 11.99 kPa.

    Plant  Sent kg/s  Received kg/s  Lift kPa  Supply °C  Return °C  Heat kW
    west      2.1183         2.1183    400.00      90.00      42.44   422.12
    east      0.0000         0.0000    391.99      80.00      40.71     0.00

    Building  Flow kg/s  Drop kPa  Supply °C  Return °C  Heat kW
    hospital     1.7146    391.58      86.76      45.00   300.00
    school       0.4037    391.99      84.34      40.00    75.00

    Pipe  From  To  Flow kg/s  Drop kPa  In °C  Out °C  Loss kW
    s12   s1    s2     1.4513      4.21  90.00   88.40     9.74
    s23   s2    s3    -0.2633      0.21  84.34   77.72     7.30
    s31   s3    s1    -0.6670      4.00  90.00   84.34    15.83
    r12   r1    r2    -1.4513      4.21  45.00   44.28     4.40
    r23   r2    r3     0.2633      0.21  45.00   41.79     3.54
    r31   r3    r1     0.6670      4.00  40.71   38.45     6.31

    Junction  Pressure kPa  Temperature °C
    s1              600.00           90.00
    s2              595.79           86.76
    s3              596.00           84.34
    r1              200.00           42.44
    r2              204.21           45.00
    r3              204.00           40.71

    """)
}

test "the plant that holds the return pressure may be the idle one" with scenarios {
  expect run(ring(lift: 600, hospital: 1200, school: 300)) == solved("""
    Solved: 1545.30 kW produced, 1500.00 kW delivered, 45.30 kW lost from pipes.
    Plant west stands idle, overpowered by 50.99 kPa.

    Plant  Sent kg/s  Received kg/s  Lift kPa  Supply °C  Return °C  Heat kW
    west      0.0000         0.0000    450.99      90.00      44.63     0.00
    east     10.1768        10.1768    600.00      80.00      43.76  1545.30

    Building  Flow kg/s  Drop kPa  Supply °C  Return °C  Heat kW
    hospital     8.3868    417.87      79.15      45.00  1200.00
    school       1.7900    600.00      80.00      40.00   300.00

    Pipe  From  To  Flow kg/s  Drop kPa  In °C  Out °C  Loss kW
    s12   s1    s2     2.8773     16.56  78.82   78.11     8.46
    s23   s2    s3    -5.5095     91.06  80.00   79.69     7.18
    s31   s3    s1     2.8773     74.51  80.00   78.82    14.28
    r12   r1    r2    -2.8773     16.56  45.00   44.63     4.42
    r23   r2    r3     5.5095     91.06  45.00   44.84     3.69
    r31   r3    r1    -2.8773     74.51  44.63   44.03     7.27

    Junction  Pressure kPa  Temperature °C
    s1              650.99           78.82
    s2              634.43           79.15
    s3              725.49           80.00
    r1              200.00           44.63
    r2              216.56           45.00
    r3              125.49           43.76

    """)
}

test "when no water moves, the strongest plant holds its settings" with scenarios {
  expect run(ring(lift: 380, hospital: 0, school: 0)) == solved("""
    Solved: 0.00 kW produced, 0.00 kW delivered, 0.00 kW lost from pipes.
    Plant east stands idle, overpowered by 20.00 kPa.

    Plant  Sent kg/s  Received kg/s  Lift kPa  Supply °C  Return °C  Heat kW
    west      0.0000         0.0000    400.00      90.00       8.00     0.00
    east      0.0000         0.0000    400.00      80.00       8.00     0.00

    Building  Flow kg/s  Drop kPa  Supply °C  Return °C  Heat kW
    hospital     0.0000    400.00       8.00      45.00     0.00
    school       0.0000    400.00       8.00      40.00     0.00

    Pipe  From  To  Flow kg/s  Drop kPa  In °C  Out °C  Loss kW
    s12   s1    s2     0.0000      0.00   8.00    8.00     0.00  stagnant
    s23   s2    s3     0.0000      0.00   8.00    8.00     0.00  stagnant
    s31   s3    s1     0.0000      0.00   8.00    8.00     0.00  stagnant
    r12   r1    r2     0.0000      0.00   8.00    8.00     0.00  stagnant
    r23   r2    r3     0.0000      0.00   8.00    8.00     0.00  stagnant
    r31   r3    r1     0.0000      0.00   8.00    8.00     0.00  stagnant

    Junction  Pressure kPa  Temperature °C
    s1              600.00            8.00  stagnant
    s2              600.00            8.00  stagnant
    s3              600.00            8.00  stagnant
    r1              200.00            8.00  stagnant
    r2              200.00            8.00  stagnant
    r3              200.00            8.00  stagnant

    """)
}

test "idle plants are listed in the file's order" with scenarios {
  input = """
    water heat_capacity=4
    ground temperature=10
    junctions s0 s1 s2 s3 r0 r1 r2 r3
    plant spare supply=s3 return=r3 temperature=80 lift=300
    plant base supply=s0 return=r0 temperature=90 supply_pressure=600 return_pressure=200
    plant peak supply=s2 return=r2 temperature=85 lift=383
    pipe s01 from=s0 to=s1 resistance=2 heat_loss=0
    pipe s21 from=s2 to=s1 resistance=1 heat_loss=0.1
    pipe s31 from=s3 to=s1 resistance=1 heat_loss=0.1
    pipe r01 from=r0 to=r1 resistance=2 heat_loss=0
    pipe r21 from=r2 to=r1 resistance=1 heat_loss=0.1
    pipe r31 from=r3 to=r1 resistance=1 heat_loss=0.1
    building school supply=s1 return=r1 heat=400 return_temperature=40
    """
  expect run(input) == solved("""
    Solved: 400.00 kW produced, 400.00 kW delivered, 0.00 kW lost from pipes.
    Plant spare stands idle, overpowered by 84.00 kPa.
    Plant peak stands idle, overpowered by 1.00 kPa.

    Plant  Sent kg/s  Received kg/s  Lift kPa  Supply °C  Return °C  Heat kW
    spare     0.0000         0.0000    384.00      80.00      10.00     0.00
    base      2.0000         2.0000    400.00      90.00      40.00   400.00
    peak      0.0000         0.0000    384.00      85.00      10.00     0.00

    Building  Flow kg/s  Drop kPa  Supply °C  Return °C  Heat kW
    school       2.0000    384.00      90.00      40.00   400.00

    Pipe  From  To  Flow kg/s  Drop kPa  In °C  Out °C  Loss kW
    s01   s0    s1     2.0000      8.00  90.00   90.00     0.00
    s21   s2    s1     0.0000      0.00  10.00   10.00     0.00  stagnant
    s31   s3    s1     0.0000      0.00  10.00   10.00     0.00  stagnant
    r01   r0    r1    -2.0000      8.00  40.00   40.00     0.00
    r21   r2    r1     0.0000      0.00  10.00   10.00     0.00  stagnant
    r31   r3    r1     0.0000      0.00  10.00   10.00     0.00  stagnant

    Junction  Pressure kPa  Temperature °C
    s0              600.00           90.00
    s1              592.00           90.00
    s2              592.00           10.00  stagnant
    s3              592.00           10.00  stagnant
    r0              200.00           40.00
    r1              208.00           40.00
    r2              208.00           10.00  stagnant
    r3              208.00           10.00  stagnant

    """)
}

fn base_and_peak(return_pressure: Int) -> Text {
  """
    water heat_capacity=4
    ground temperature=10
    junctions s0 s1 r0 r1
    plant base supply=s0 return=r0 temperature=90 supply_pressure=600 return_pressure=200
    plant peak supply=s1 return=r1 temperature=80 supply_pressure=580 return_pressure={return_pressure}
    pipe out from=s0 to=s1 resistance=2 heat_loss=0
    pipe back from=r1 to=r0 resistance=2 heat_loss=0
    building school supply=s1 return=r1 heat=400 return_temperature=40
    """
}

test "an idle plant may drain water" with scenarios {
  expect run(base_and_peak(202)) == solved("""
    Solved: 520.00 kW produced, 400.00 kW delivered, 0.00 kW lost from pipes, 120.00 kW drained.
    Plant peak stands idle, overpowered by 12.00 kPa.
    To hold its pressures, plant base has to add 1.0000 kg/s of make-up water.
    To hold its pressures, plant peak has to drain 1.0000 kg/s.

    Plant  Sent kg/s  Received kg/s  Lift kPa  Supply °C  Return °C  Heat kW
    base      2.0000         1.0000    400.00      90.00      40.00   520.00
    peak      0.0000         1.0000    390.00      80.00      40.00     0.00

    Building  Flow kg/s  Drop kPa  Supply °C  Return °C  Heat kW
    school       2.0000    390.00      90.00      40.00   400.00

    Pipe  From  To  Flow kg/s  Drop kPa  In °C  Out °C  Loss kW
    out   s0    s1     2.0000      8.00  90.00   90.00     0.00
    back  r1    r0     1.0000      2.00  40.00   40.00     0.00

    Junction  Pressure kPa  Temperature °C
    s0              600.00           90.00
    s1              592.00           90.00
    r0              200.00           40.00
    r1              202.00           40.00

    """)
}

test "but water can't be drawn out of it" with scenarios {
  expect run(base_and_peak(218))
    == refused(:backward_plant, ["1 kg/s would be drawn out of plant peak at its return junction"])
}

test "a building that takes next to no heat is told to take none" with scenarios {
  input = """
    water heat_capacity=4.19
    ground temperature=8
    junctions s0 s1 s2 r0 r1 r2
    plant works supply=s0 return=r0 temperature=90 supply_pressure=600 return_pressure=200
    pipe out from=s0 to=s1 resistance=2 heat_loss=0.12
    pipe back from=r1 to=r0 resistance=2 heat_loss=0.12
    pipe in from=s1 to=s2 resistance=2 heat_loss=0
    pipe away from=r2 to=r1 resistance=2 heat_loss=0
    building school supply=s1 return=r1 heat=500 return_temperature=45
    building shed supply=s2 return=r2 heat=1e-9 return_temperature=45
    """
  expect run(input) == refused(:no_convergence, [
    "building shed takes too little heat to solve for. Give it heat=0",
  ])

  expect run(input.replace("heat=1e-9", "heat=0")).exit_code == 0
}

// Adds settings to the line of the plant or building with this name.
fn with_settings(file: Str, settings: [(Str, Str)]) -> Text {
  var changed: Text = file
  for (name, added) in settings { changed = changed.replace(" {name} ", " {name} {added} ") }
  changed
}

test "a base plant falls below its setting to keep to its max_heat" with scenarios {
  input = with_settings(ring(lift: 380, hospital: 1200, school: 300), [("west", "max_heat=900")])
  expect run(input) == solved("""
    Solved: 1547.72 kW produced, 1500.00 kW delivered, 47.72 kW lost from pipes.
    Plant west is at its max_heat.
    Building hospital is worst placed, with 323.21 kPa to spare.

    Plant  Sent kg/s  Received kg/s  Lift kPa  Supply °C  Return °C  Heat kW
    west      4.6845         4.6845    387.91      90.00      44.15   900.00
    east      4.1776         4.1776    380.00      80.00      43.00   647.72

    Building  Flow kg/s  Drop kPa  Supply °C  Return °C  Heat kW
    hospital     7.0981    323.21      85.35      45.00  1200.00
    school       1.7640    380.00      80.59      40.00   300.00

    Pipe  From  To  Flow kg/s  Drop kPa  In °C  Out °C  Loss kW
    s12   s1    s2     4.0217     32.35  90.00   89.42     9.81
    s23   s2    s3    -3.0764     28.39  80.59   80.03     7.23
    s31   s3    s1    -0.6628      3.95  90.00   84.30    15.82
    r12   r1    r2    -4.0217     32.35  45.00   44.74     4.42
    r23   r2    r3     3.0764     28.39  45.00   44.71     3.69
    r31   r3    r1     0.6628      3.95  43.00   40.56     6.75

    Junction  Pressure kPa  Temperature °C
    s1              587.91           90.00
    s2              555.56           85.35
    s3              583.95           80.59
    r1              200.00           44.15
    r2              232.35           45.00
    r3              203.95           43.00

    """)
}

fn ring_on_demand(hospital: Int, school: Int, hospital_drop: Int, school_drop: Int) -> Text {
  with_settings(ring(380, hospital, school), [
    ("west", "priority=1"),
    ("east", "priority=2"),
    ("hospital", "min_drop={hospital_drop}"),
    ("school", "min_drop={school_drop}"),
  ])
}

test "the first plant follows demand, and the second isn't needed" with scenarios {
  pool = "\nbuilding pool supply=s2 return=r2 return_temperature=30 heat=0 min_drop=300"
  expect run(ring_on_demand(1200, 300, hospital_drop: 70, school_drop: 120) + pool) == solved("""
    Solved: 1548.77 kW produced, 1500.00 kW delivered, 48.77 kW lost from pipes.
    Plant west follows demand, at a lift of 233.11 kPa.
    Plant east isn't needed.
    Building school is worst placed, with 0.00 kPa to spare.

    Plant  Sent kg/s  Received kg/s  Lift kPa  Supply °C  Return °C  Heat kW
    west      7.9716         7.9716    233.11      90.00      43.63  1548.77
    east      0.0000         0.0000    120.00      80.00      41.70     0.00

    Building  Flow kg/s  Drop kPa  Supply °C  Return °C  Heat kW
    hospital     6.4940    113.65      89.10      45.00  1200.00
    school       1.4777    120.00      88.45      40.00   300.00
    pool         0.0000    113.65      89.10      30.00     0.00

    Pipe  From  To  Flow kg/s  Drop kPa  In °C  Out °C  Loss kW
    s12   s1    s2     5.4649     59.73  90.00   89.57     9.81
    s23   s2    s3    -1.0290      3.18  88.45   86.61     7.95
    s31   s3    s1    -2.5067     56.55  90.00   88.45    16.24
    r12   r1    r2    -5.4649     59.73  45.00   44.81     4.43
    r23   r2    r3     1.0290      3.18  45.00   44.15     3.66
    r31   r3    r1     2.5067     56.55  41.70   41.07     6.68

    Junction  Pressure kPa  Temperature °C
    s1              433.11           90.00
    s2              373.38           89.10
    s3              376.55           88.45
    r1              200.00           43.63
    r2              259.73           45.00
    r3              256.55           41.70

    """)
}

test "plants are called on by their numbers, and listed in the file's order" with scenarios {
  input = with_settings(ring(lift: 380, hospital: 1200, school: 300), [
    ("west", "priority=5"),
    ("east", "priority=2 max_heat=600"),
    ("hospital", "min_drop=70"),
    ("school", "min_drop=70"),
  ])
  more = """

    building annex supply=s2 return=r2 return_temperature=50 heat=100 min_drop=70
    plant spare supply=s2 return=r2 temperature=95 lift=400 priority=10
    """
  expect run(input + more) == solved("""
    Solved: 1648.25 kW produced, 1600.00 kW delivered, 48.25 kW lost from pipes.
    Plant west follows demand, at a lift of 150.27 kPa.
    Plant east is at its max_heat.
    Plant spare isn't needed.
    Building hospital is worst placed, with 0.00 kPa to spare.

    Plant  Sent kg/s  Received kg/s  Lift kPa  Supply °C  Return °C  Heat kW
    west      5.5046         5.5046    150.27      90.00      44.55  1048.25
    east      3.9064         3.9064    131.36      80.00      43.34   600.00
    spare     0.0000         0.0000     70.00      95.00      45.43     0.00

    Building  Flow kg/s  Drop kPa  Supply °C  Return °C  Heat kW
    hospital     7.0117     70.00      85.85      45.00  1200.00
    school       1.7335    131.36      81.30      40.00   300.00
    annex        0.6658     70.00      85.85      50.00   100.00

    Pipe  From  To  Flow kg/s  Drop kPa  In °C  Out °C  Loss kW
    s12   s1    s2     4.4796     40.13  90.00   89.48     9.81
    s23   s2    s3    -3.1979     30.68  81.30   80.76     7.30
    s31   s3    s1    -1.0250      9.45  90.00   86.27    16.02
    r12   r1    r2    -4.4796     40.13  45.43   45.20     4.48
    r23   r2    r3     3.1979     30.68  45.43   45.16     3.73
    r31   r3    r1     1.0250      9.45  43.34   41.73     6.91

    Junction  Pressure kPa  Temperature °C
    s1              350.27           90.00
    s2              310.13           85.85
    s3              340.81           81.30
    r1              200.00           44.55
    r2              240.13           45.43
    r3              209.45           43.34

    """)
}

test "the second plant follows demand once the first is at its setting" with scenarios {
  bypass = "\npipe bypass from=r3 to=s3 resistance=2000 heat_loss=0"
  expect run(ring_on_demand(2600, 600, hospital_drop: 70, school_drop: 70) + bypass) == solved("""
    Solved: 3248.88 kW produced, 3200.00 kW delivered, 48.88 kW lost from pipes.
    Plant east follows demand, at a lift of 269.75 kPa.
    Building hospital is worst placed, with 0.00 kPa to spare.

    Plant  Sent kg/s  Received kg/s  Lift kPa  Supply °C  Return °C  Heat kW
    west     11.7729        11.7729    400.00      90.00      44.67  2236.23
    east      6.8229         6.8229    269.75      80.00      44.58  1012.65

    Building  Flow kg/s  Drop kPa  Supply °C  Return °C  Heat kW
    hospital    14.8529     70.00      86.78      45.00  2600.00
    school       3.3757    269.75      82.42      40.00   600.00

    Pipe    From  To  Flow kg/s  Drop kPa  In °C  Out °C  Loss kW
    s12     s1    s2     9.0830    165.00  90.00   89.74     9.82
    s23     s2    s3    -5.7699     99.88  82.42   82.11     7.43
    s31     s3    s1    -2.6900     65.12  90.00   88.56    16.26
    r12     r1    r2    -9.0830    165.00  45.00   44.88     4.43
    r23     r2    r3     5.7699     99.88  45.00   44.85     3.69
    r31     r3    r1     2.6900     65.12  44.58   43.93     7.25
    bypass  r3    s3    -0.3673    269.75  82.42   82.42     0.00

    Junction  Pressure kPa  Temperature °C
    s1              600.00           90.00
    s2              435.00           86.78
    s3              534.88           82.42
    r1              200.00           44.67
    r2              365.00           45.00
    r3              265.12           44.58

    """)
}

test "a plant at its max_heat keeps its return pressure, and may drain water" with scenarios {
  input = with_settings(ring(lift: 380, hospital: 1200, school: 300), [
    ("east", "max_heat=250"),
    ("hospital", "min_drop=70"),
    ("school", "min_drop=70"),
  ])
  spare = "\nplant spare supply=s2 return=r2 temperature=95 lift=200 priority=1"
  held = input.replace("lift=380", "supply_pressure=595 return_pressure=210")
  expect run(held + spare) == solved("""
    Solved: 1790.47 kW produced, 1500.00 kW delivered, 48.54 kW lost from pipes, 241.93 kW drained.
    Plant east is at its max_heat.
    Plant spare stands idle, overpowered by 122.78 kPa.
    Building hospital is worst placed, with 252.78 kPa to spare.
    To hold its pressures, plant west has to add 1.6532 kg/s of make-up water.
    To hold its pressures, plant east has to drain 1.6532 kg/s.

    Plant  Sent kg/s  Received kg/s  Lift kPa  Supply °C  Return °C  Heat kW
    west      6.7026         5.0495    400.00      90.00      44.04  1540.47
    east      1.6094         3.2626    356.00      80.00      42.93   250.00
    spare     0.0000         0.0000    322.78      95.00      45.00     0.00

    Building  Flow kg/s  Drop kPa  Supply °C  Return °C  Heat kW
    hospital     6.6988    322.78      87.75      45.00  1200.00
    school       1.6132    356.00      84.38      40.00   300.00

    Pipe  From  To  Flow kg/s  Drop kPa  In °C  Out °C  Loss kW
    s12   s1    s2     4.7589     45.29  90.00   89.51     9.81
    s23   s2    s3    -1.9400     11.29  84.38   83.45     7.59
    s31   s3    s1    -1.9437     34.00  90.00   88.01    16.20
    r12   r1    r2    -3.9954     31.93  45.00   44.74     4.42
    r23   r2    r3     2.7035     21.93  45.00   44.67     3.68
    r31   r3    r1     1.0541     10.00  42.93   41.38     6.83

    Junction  Pressure kPa  Temperature °C
    s1              600.00           90.00
    s2              554.71           87.75
    s3              566.00           84.38
    r1              200.00           44.04
    r2              231.93           45.00
    r3              210.00           42.93

    """)
}

test "a boiler behind a heat pump follows demand by warming the water" with scenarios {
  input = """
    water heat_capacity=4.19
    ground temperature=8
    junctions s0 s1 s2 r0 r1 r2
    plant heatpump supply=s1 return=r1 temperature=70 supply_pressure=600 return_pressure=200 priority=1
    plant boiler supply=s0 return=r0 temperature=100 lift=450 priority=2
    pipe s01 from=s0 to=s1 resistance=1 heat_loss=0.02
    pipe s12 from=s1 to=s2 resistance=4 heat_loss=0.2
    pipe r01 from=r0 to=r1 resistance=1 heat_loss=0.02
    pipe r12 from=r1 to=r2 resistance=4 heat_loss=0.2
    building estate supply=s2 return=r2 heat=900 return_temperature=45 min_drop=70
    """
  expect run(input) == solved("""
    Solved: 924.09 kW produced, 900.00 kW delivered, 24.09 kW lost from pipes.
    Plant boiler follows demand, at a lift of 407.49 kPa.
    Building estate is worst placed, with 0.00 kPa to spare.

    Plant     Sent kg/s  Received kg/s  Lift kPa  Supply °C  Return °C  Heat kW
    heatpump     4.4878         4.4878    400.00      70.00      44.73   475.25
    boiler       1.9348         1.9348    407.49     100.00      44.64   448.84

    Building  Flow kg/s  Drop kPa  Supply °C  Return °C  Heat kW
    estate       6.4226     70.00      78.44      45.00   900.00

    Pipe  From  To  Flow kg/s  Drop kPa   In °C  Out °C  Loss kW
    s01   s0    s1     1.9348      3.74  100.00   99.77     1.84
    s12   s1    s2     6.4226    165.00   78.97   78.44    14.14
    r01   r0    r1    -1.9348      3.74   44.73   44.64     0.73
    r12   r1    r2    -6.4226    165.00   45.00   44.73     7.37

    Junction  Pressure kPa  Temperature °C
    s0              603.74          100.00
    s1              600.00           78.97
    s2              435.00           78.44
    r0              196.26           44.64
    r1              200.00           44.73
    r2              365.00           45.00

    """)
}

test "plants that cover the buildings but not the pipes' losses can't meet demand" with scenarios {
  input = with_settings(ring_on_demand(1200, 300, hospital_drop: 70, school_drop: 70), [
    ("west", "max_heat=1000"),
    ("east", "max_heat=520"),
  ])
  expect run(input)
    == refused(:unmet_demand, ["the plants' max_heat, 1520 kW in all, isn't enough"])
}

test "a lack of pressure is given with every plant flat out" with scenarios {
  input = ring_on_demand(1200, 300, hospital_drop: 350, school_drop: 70)
  expect run(input) == refused(:unmet_demand, [
    "building hospital needs 6.99562 kg/s, but would then be 18.7399 kPa short of its min_drop",
  ])
}

fn winter_ring() -> Text { ring(lift: 380, hospital: 1200, school: 300) }

// The branch leads to a plot that takes no heat.
fn ring_with_branch() -> Text {
  winter_ring().replace("s3 r1 r2 r3", "s3 s4 s5 r1 r2 r3 r4 r5") + """

    pipe s24 from=s2 to=s4 resistance=4 heat_loss=0.05
    pipe s45 from=s5 to=s4 resistance=6 heat_loss=0.04
    pipe r24 from=r4 to=r2 resistance=4 heat_loss=0.05
    pipe r45 from=r4 to=r5 resistance=6 heat_loss=0.04
    building plot supply=s5 return=r5 heat=0 return_temperature=40

    """
}

test "closed pipes have no rows, and are named once each in the file's order" with scenarios {
  expect run(winter_ring(), "--close r31 --close s31 --close r31") == solved("""
    Solved: 1525.09 kW produced, 1500.00 kW delivered, 25.09 kW lost from pipes.
    Closed: s31, r31.

    Plant  Sent kg/s  Received kg/s  Lift kPa  Supply °C  Return °C  Heat kW
    west      4.1981         4.1981    400.00      90.00      44.75   795.97
    east      4.6910         4.6910    380.00      80.00      42.90   729.12

    Building  Flow kg/s  Drop kPa  Supply °C  Return °C  Heat kW
    hospital     7.0991    329.51      85.34      45.00  1200.00
    school       1.7900    380.00      80.00      40.00   300.00

    Pipe  From  To  Flow kg/s  Drop kPa  In °C  Out °C  Loss kW
    s12   s1    s2     4.1981     35.25  90.00   89.44     9.81
    s23   s2    s3    -2.9010     25.25  80.00   79.41     7.17
    r12   r1    r2    -4.1981     35.25  45.00   44.75     4.42
    r23   r2    r3     2.9010     25.25  45.00   44.70     3.68

    Junction  Pressure kPa  Temperature °C
    s1              600.00           90.00
    s2              564.75           85.34
    s3              590.00           80.00
    r1              200.00           44.75
    r2              235.25           45.00
    r3              210.00           42.90

    """)
}

test "closing a supply pipe doesn't close its return pipe" with scenarios {
  expect run(winter_ring(), "--close s12") == solved("""
    Solved: 1538.94 kW produced, 1500.00 kW delivered, 38.94 kW lost from pipes.
    Closed: s12.

    Plant  Sent kg/s  Received kg/s  Lift kPa  Supply °C  Return °C  Heat kW
    west      2.1642         2.1642    400.00      90.00      44.72   410.62
    east      7.3625         7.3625    380.00      80.00      43.42  1128.32

    Building  Flow kg/s  Drop kPa  Supply °C  Return °C  Heat kW
    hospital     7.8165    146.69      81.64      45.00  1200.00
    school       1.7102    380.00      81.87      40.00   300.00

    Pipe  From  To  Flow kg/s  Drop kPa  In °C  Out °C  Loss kW
    s23   s2    s3    -7.8165    183.29  81.87   81.64     7.38
    s31   s3    s1    -2.1642     42.15  90.00   88.21    16.22
    r12   r1    r2    -3.7330     27.87  45.00   44.72     4.42
    r23   r2    r3     4.0834     50.02  45.00   44.78     3.69
    r31   r3    r1    -1.5689     22.15  44.72   43.62     7.23

    Junction  Pressure kPa  Temperature °C
    s1              600.00           90.00
    s2              374.56           81.64
    s3              557.85           81.87
    r1              200.00           44.72
    r2              227.87           45.00
    r3              177.85           43.42

    """)
}

test "a branch that's cut off is left out, with its building and its bypass" with scenarios {
  bypass = "pipe bypass from=s5 to=r5 resistance=4000 heat_loss=0.001"
  expect run(ring_with_branch() + bypass, "--close r24 --close s24") == solved("""
    Solved: 1548.09 kW produced, 1500.00 kW delivered, 48.09 kW lost from pipes.
    Closed: s24, r24.
    Cut off: s4, s5, r4, r5.

    Plant  Sent kg/s  Received kg/s  Lift kPa  Supply °C  Return °C  Heat kW
    west      5.1996         5.1996    400.00      90.00      44.06  1000.81
    east      3.5227         3.5227    380.00      80.00      42.92   547.28

    Building  Flow kg/s  Drop kPa  Supply °C  Return °C  Heat kW
    hospital     6.9956    331.26      85.94      45.00  1200.00
    school       1.7267    380.00      81.47      40.00   300.00

    Pipe  From  To  Flow kg/s  Drop kPa  In °C  Out °C  Loss kW
    s12   s1    s2     4.1455     34.37  90.00   89.44     9.81
    s23   s2    s3    -2.8501     24.37  81.47   80.85     7.32
    s31   s3    s1    -1.0541     10.00  90.00   86.37    16.03
    r12   r1    r2    -4.1455     34.37  45.00   44.75     4.42
    r23   r2    r3     2.8501     24.37  45.00   44.69     3.68
    r31   r3    r1     1.0541     10.00  42.92   41.38     6.83

    Junction  Pressure kPa  Temperature °C
    s1              600.00           90.00
    s2              565.63           85.94
    s3              590.00           81.47
    r1              200.00           44.06
    r2              234.37           45.00
    r3              210.00           42.92

    """)
}

test "a building that takes no heat is left out if just one side is cut off" with scenarios {
  expect run(ring_with_branch(), "--close s45") == solved("""
    Solved: 1548.09 kW produced, 1500.00 kW delivered, 48.09 kW lost from pipes.
    Closed: s45.
    Cut off: s5.

    Plant  Sent kg/s  Received kg/s  Lift kPa  Supply °C  Return °C  Heat kW
    west      5.1996         5.1996    400.00      90.00      44.06  1000.81
    east      3.5227         3.5227    380.00      80.00      42.92   547.28

    Building  Flow kg/s  Drop kPa  Supply °C  Return °C  Heat kW
    hospital     6.9956    331.26      85.94      45.00  1200.00
    school       1.7267    380.00      81.47      40.00   300.00

    Pipe  From  To  Flow kg/s  Drop kPa  In °C  Out °C  Loss kW
    s12   s1    s2     4.1455     34.37  90.00   89.44     9.81
    s23   s2    s3    -2.8501     24.37  81.47   80.85     7.32
    s31   s3    s1    -1.0541     10.00  90.00   86.37    16.03
    r12   r1    r2    -4.1455     34.37  45.00   44.75     4.42
    r23   r2    r3     2.8501     24.37  45.00   44.69     3.68
    r31   r3    r1     1.0541     10.00  42.92   41.38     6.83
    s24   s2    s4     0.0000      0.00   8.00    8.00     0.00  stagnant
    r24   r4    r2     0.0000      0.00   8.00    8.00     0.00  stagnant
    r45   r4    r5     0.0000      0.00   8.00    8.00     0.00  stagnant

    Junction  Pressure kPa  Temperature °C
    s1              600.00           90.00
    s2              565.63           85.94
    s3              590.00           81.47
    s4              565.63            8.00  stagnant
    r1              200.00           44.06
    r2              234.37           45.00
    r3              210.00           42.92
    r4              234.37            8.00  stagnant
    r5              234.37            8.00  stagnant

    """)
}

test "the closed pipes are named before the plants' lines" with scenarios {
  input = with_settings(winter_ring(), [("east", "priority=1"), ("hospital", "min_drop=70")])
  expect run(input, "--close s12") == solved("""
    Solved: 1538.68 kW produced, 1500.00 kW delivered, 38.68 kW lost from pipes.
    Closed: s12.
    Plant east follows demand, at a lift of 269.49 kPa.
    Building hospital is worst placed, with 0.00 kPa to spare.

    Plant  Sent kg/s  Received kg/s  Lift kPa  Supply °C  Return °C  Heat kW
    west      3.8167         3.8167    400.00      90.00      44.74   723.79
    east      5.2503         5.2503    269.49      80.00      42.96   814.90

    Building  Flow kg/s  Drop kPa  Supply °C  Return °C  Heat kW
    hospital     7.4316     70.00      83.54      45.00  1200.00
    school       1.6354    269.49      83.78      40.00   300.00

    Pipe  From  To  Flow kg/s  Drop kPa  In °C  Out °C  Loss kW
    s23   s2    s3    -7.4316    165.69  83.78   83.54     7.57
    s31   s3    s1    -3.8167    131.11  90.00   88.98    16.30
    r12   r1    r2    -4.0747     33.21  45.00   44.74     4.42
    r23   r2    r3     3.3569     33.81  45.00   44.74     3.69
    r31   r3    r1    -0.2580      0.60  44.74   38.54     6.71

    Junction  Pressure kPa  Temperature °C
    s1              600.00           90.00
    s2              303.21           83.54
    s3              468.89           83.78
    r1              200.00           44.74
    r2              233.21           45.00
    r3              199.40           42.96

    """)
}

test "a town that can't do without a pipe gets a diagnosis" with scenarios {
  input = with_settings(winter_ring(), [("hospital", "min_drop=150")])
  short = run(input, "--close s12")
  expect short.exit_code == 1 and short.stdout == ""
  expect short.stderr.contains("short of its min_drop")

  expect run(winter_ring(), "--close s12 --close s23")
    == refused(:disconnected, ["the repair cuts off building hospital, which takes heat"])
}

test "closing a pipe doesn't excuse a junction that was never joined" with scenarios {
  input = ring_with_branch() + "junctions x"
  expect run(input, "--close s24")
    == refused(:disconnected, ["no pipes join junction x to a plant that holds its pressures"])
}

test "a name that isn't a pipe's exits with 2, whatever the others would cut off" with scenarios {
  others = each("--close s12", "--close s12 --close s23")
  expect run(winter_ring(), "{others} --close school")
    == bad_input("--close: no pipe is named \"school\"")
  with_tool(() => { expect run_command("street --close").exit_code == 2 })
}

test "the JSON is that of the file without those parts, with their names added" with scenarios {
  plain = json_for(winter_ring())
  expect not plain.contains("closed") and not plain.contains("cut_off")
  expect json_for(ring_with_branch(), "--close r24 --close s24 --close r24")
    == plain.trim_suffix("}") + `,"closed":["s24","r24"],"cut_off":["s4","s5","r4","r5"]}`

  deleted = json_for(winter_ring().replace("pipe s12", "#"))
  expect json_for(winter_ring(), "--close s12")
    == deleted.trim_suffix("}") + `,"closed":["s12"],"cut_off":[]}`
}

test "a min_drop on a building that's left out still brings the worst placed" with scenarios {
  input = with_settings(ring_with_branch(), [("plot", "min_drop=70")])
  expect json_for(input, "--close s12").contains("worst_placed")
  expect json_for(input, "--close s45").contains("worst_placed")
}

test "redrawing a closed pipe, or one that's cut off, changes nothing" with scenarios {
  redrawn = ring_with_branch()
    .replace("from=s2 to=s4", "from=s4 to=s2")
    .replace("from=s5 to=s4", "from=s4 to=s5")
  expect json_for(redrawn, "--close s24") == json_for(ring_with_branch(), "--close s24")
}

test "a lone carriage return ends a comment" with scenarios {
  input = winter_ring().replace("building school", "# the school\rbuilding school") + "\n"
  result = run(input)
  expect result.stdout.starts_with("Solved: 1548.09 kW produced, 1500.00 kW delivered,")
  expect result == run(winter_ring())
}

test "every kind of line end counts once in a line's number" with scenarios {
  input = "water heat_capacity=4.19\r\nground temperature=8\r# junctions\rjunctions s0 r0\n"
    + "plant works supply=s0 return=r0 temperature=90 supply_pressure=600 return_pressure=200\r\n"
    + "building school supply=s0 return=r9 heat=500 return_temperature=45\r"
  expect run(input) == bad_input("line 6: no junctions line lists \"r9\"")
}

test "a repair that closes off a spare plant is solved without it" with scenarios {
  input = winter_ring().replace("building school", "#")
  expect run(input, "--close s23 --close s31 --close r23 --close r31") == solved("""
    Solved: 1214.25 kW produced, 1200.00 kW delivered, 14.25 kW lost from pipes.
    Closed: s23, s31, r23, r31.
    Cut off: s3, r3.

    Plant  Sent kg/s  Received kg/s  Lift kPa  Supply °C  Return °C  Heat kW
    west      6.4164         6.4164    400.00      90.00      44.84  1214.25

    Building  Flow kg/s  Drop kPa  Supply °C  Return °C  Heat kW
    hospital     6.4164    235.32      89.63      45.00  1200.00

    Pipe  From  To  Flow kg/s  Drop kPa  In °C  Out °C  Loss kW
    s12   s1    s2     6.4164     82.34  90.00   89.63     9.82
    r12   r1    r2    -6.4164     82.34  45.00   44.84     4.43

    Junction  Pressure kPa  Temperature °C
    s1              600.00           90.00
    s2              517.66           89.63
    r1              200.00           44.84
    r2              282.34           45.00

    """)
}

// The peak plant has the file's only optional setting.
const spur = """
  water heat_capacity=4.19
  ground temperature=8
  junctions s0 s1 s2 s3 r0 r1 r2 r3
  plant works supply=s0 return=r0 temperature=90 supply_pressure=600 return_pressure=200
  plant peak supply=s3 return=r3 temperature=95 supply_pressure=620 return_pressure=200 priority=1
  pipe s01 from=s0 to=s1 resistance=2 heat_loss=0.12
  pipe r01 from=r1 to=r0 resistance=2 heat_loss=0.12
  pipe s12 from=s1 to=s2 resistance=3 heat_loss=0.1
  pipe r12 from=r2 to=r1 resistance=3 heat_loss=0.1
  pipe s23 from=s2 to=s3 resistance=1 heat_loss=0.05
  pipe r23 from=r3 to=r2 resistance=1 heat_loss=0.05
  building school supply=s1 return=r1 heat=500 return_temperature=45
  building depot supply=s2 return=r2 heat=0 return_temperature=40
  """

test "a plant that's closed off takes its stretch along, and its priority still counts"
    with scenarios {
  expect run(spur, "--close s12 --close r12") == solved("""
    Solved: 514.20 kW produced, 500.00 kW delivered, 14.20 kW lost from pipes.
    Closed: s12, r12.
    Cut off: s2, s3, r2, r3.
    Building school is worst placed, with 370.76 kPa to spare.

    Plant  Sent kg/s  Received kg/s  Lift kPa  Supply °C  Return °C  Heat kW
    works     2.7037         2.7037    400.00      90.00      44.61   514.20

    Building  Flow kg/s  Drop kPa  Supply °C  Return °C  Heat kW
    school       2.7037    370.76      89.14      45.00   500.00

    Pipe  From  To  Flow kg/s  Drop kPa  In °C  Out °C  Loss kW
    s01   s0    s1     2.7037     14.62  90.00   89.14     9.79
    r01   r1    r0     2.7037     14.62  45.00   44.61     4.42

    Junction  Pressure kPa  Temperature °C
    s0              600.00           90.00
    s1              585.38           89.14
    r0              200.00           44.61
    r1              214.62           45.00

    """)
}

test "nor has it an entry in the JSON" with scenarios {
  document = json_for(spur, "--close s12 --close r12")
  expect not document.contains("peak")
  expect document.contains(`"state":"holding"`) and document.contains("worst_placed")
}

test "closing off the only plant that holds its pressures disconnects the town" with scenarios {
  result = run(winter_ring(), "--close s12 --close s31 --close r12 --close r31")
  expect result == refused(:disconnected, [
    "no pipes join junctions s2, s3, r2, r3 to a plant that holds its pressures, which cuts off buildings hospital, school",
  ])
}

test "any optional setting brings the worst placed and the states, whatever a repair leaves out"
    with scenarios {
  plain = spur.replace(" priority=1", "")
  setting = each(
    ("works", "max_heat=900"),
    ("works", "priority=1"),
    ("peak", "max_heat=900"),
    ("peak", "priority=1"),
    ("school", "min_drop=0"),
    ("depot", "min_drop=0"),
  )
  options = each("--close s12 --close r12", "--close s23 --close r23", "--close s12 --close s23")
  for (input, has_setting) in [(with_settings(plain, [setting]), true), (plain, false)] {
    expect run(input, options).stdout.contains("worst placed") == has_setting
    expect json_for(input, options).contains("worst_placed") == has_setting
    expect json_for(input, options).contains("state") == has_setting
  }
}

test "a max_heat that's too low is named in the same way with or without a bypass" with scenarios {
  input = """
    water heat_capacity=4.19
    ground temperature=8
    junctions s0 s1 r0 r1
    plant main supply=s0 return=r0 temperature=90 supply_pressure=600 return_pressure=200 max_heat=2000
    plant local supply=s1 return=r1 temperature=80 lift=380 max_heat=200
    pipe out from=s0 to=s1 resistance=2 heat_loss=0.12
    pipe back from=r1 to=r0 resistance=2 heat_loss=0.12
    pipe bypass from=s1 to=r1 resistance=1e5 heat_loss=0
    building school supply=s1 return=r1 heat=300 return_temperature=40
    """
  options = "--close {each("back", "out")} {each("", "--close bypass")}"
  expect run(input, options)
    == refused(:unmet_demand, ["plant local would have to make 100 kW more than its max_heat"])
}

// The ring, with the pipes to the east plant ten times as hard to get through.
fn narrow_ring() -> Text {
  winter_ring().replace("resistance=3", "resistance=30").replace("resistance=9", "resistance=90")
}

test "a plant at its max_heat is named before the buildings that lack pressure" with scenarios {
  input =
    with_settings(narrow_ring(), [("west", "max_heat=300"), ("east", each("", "max_heat=5000"))])
  expect run(input) == refused(:unmet_demand, [
    "plant west is at its max_heat",
    "building hospital needs 7.93834 kg/s, but its supply would then be 616.556 kPa below its return",
  ])
}

test "several are named in the file's order, and before buildings that lack warmth" with scenarios {
  input = with_settings(winter_ring(), [("west", "max_heat=100")])
      .replace("temperature=80", "temperature=42")
    + "\nplant boiler supply=s2 return=r2 temperature=95 lift=400 max_heat=50"
  result = run(input)
  lines = result.stderr.lines()
  expect lines.first_items(3) == [
    "heatnet: no solution: the network can't meet demand",
    "  plant west is at its max_heat",
    "  plant boiler is at its max_heat",
  ]
  expect lines[3].starts_with("  building hospital can't get 1200 kW")
}
