// These tests run the real main on a simulated machine, and cover its input, output and exit codes.
// Those in command/ use the same helpers, and cover what it prints for each kind of network.
import json
import server/scenarios { CommandResult, run_command, start_command, write_file }
import ./command/towns { winter_ring }
import ./helpers { street }

with scenarios

pub fn with_tool(scene: fn()) {
  scenarios.run(main, autostart: false, files: [("street", street)], scene)
}

// Runs the tool with this file as its standard input.
pub fn run(input: Str, options: Str = "") -> CommandResult {
  var result = CommandResult {}
  with_tool(() => { result = run_command("{options} -", input: input) })
  result
}

// Returns the JSON without its spaces and line breaks.
pub fn json_for(input: Str, options: Str = "") -> Text {
  result = run(input, "--json {options}")
  expect result.exit_code == 0
  result.stdout.words().list().join("")
}

pub fn solved(report: Str) -> CommandResult { CommandResult { stdout: report } }

// These are written out again, so that a slip in the program's own words is caught.
pub table Refusal | headline: Str {
  disconnected    | "the network is disconnected"
  unmet_demand    | "the network can't meet demand"
  backward_plant  | "a plant would run backward"
  no_convergence  | "the calculation didn't converge"
}

pub fn refused(refusal: Refusal, reasons: [Str]) -> CommandResult {
  lines = reasons.map(reason => "  {reason}\n").join("")
  CommandResult { exit_code: 1, stderr: "heatnet: no solution: {refusal.headline}\n{lines}" }
}

pub fn bad_input(message: Str) -> CommandResult {
  CommandResult { exit_code: 2, stderr: "heatnet: {message}\n" }
}

// The school cools 2 kg/s by 50 K, and the return pipe is drawn against its flow.
const street_report = """
  Solved: 400.00 kW produced, 400.00 kW delivered, 0.00 kW lost from pipes.

  Plant  Sent kg/s  Received kg/s  Lift kPa  Supply °C  Return °C  Heat kW
  works     2.0000         2.0000    400.00      90.00      40.00   400.00

  Building  Flow kg/s  Drop kPa  Supply °C  Return °C  Heat kW
  school       2.0000    340.00      90.00      40.00   400.00

  Pipe  From  To  Flow kg/s  Drop kPa  In °C  Out °C  Loss kW
  out   s0    s1     2.0000     40.00  90.00   90.00     0.00
  back  r0    r1    -2.0000     20.00  40.00   40.00     0.00

  Junction  Pressure kPa  Temperature °C
  s0              600.00           90.00
  s1              560.00           90.00
  r0              200.00           40.00
  r1              220.00           40.00

  """

test "solves a file or standard input" {
  with_tool(() => {
    expect run_command("street") == solved(street_report)
    expect run_command("-", input: street) == run_command("street")
    expect run_command("--help").stdout.contains("usage")
  })
}

test "--json prints the solution by name, or nothing if there's none" {
  with_tool(() => {
    result = run_command("--json street")
    expect result.exit_code == 0
    document = json.parse(result.stdout)
    expect document.at("heat").at("delivered").float() == 400.0
    expect document.at("plants").at("works").at("sent").float() == 2.0
    expect document.at("buildings").at("school").at("flow").float() == 2.0
    expect document.at("pipes").at("back").at("flow").float() == -2.0
    expect document.at("junctions").at("r1").at("pressure").float() == 220.0

    refused = run_command("--json -", input: street + "junctions x")
    expect refused.exit_code == 1 and refused.stdout == ""
  })
}

test "a disconnected network exits with 1, and prints only a diagnosis" {
  expect run(street + "junctions x")
    == refused(:disconnected, ["no pipes join junction x to a plant that holds its pressures"])
}

test "a network that can't meet demand or won't converge exits with 1, with only a diagnosis" {
  expect run(street.replace("heat=400", "heat=1200")) == refused(:unmet_demand, [
    "building school needs 6 kg/s, but its supply would then be 140 kPa below its return",
  ])

  expect run(street.replace("heat=400", "heat=1e300")) == refused(:no_convergence, [
    "the pipes' flows didn't settle. Look for a resistance, heat or pressure that's far too large or small",
  ])
}

test "a town with a bypass and far too little pressure is told what its building lacks" {
  bypass = "pipe bypass from=s0 to=r0 resistance=10000 heat_loss=0\n"
  input = bypass + street.replace("heat=400", "heat=1600").replace("from=r0 to=r1", "from=r1 to=r0")
  expect run(input) == refused(:unmet_demand, [
    "building school needs 8 kg/s, but its supply would then be 560 kPa below its return",
  ])
}

test "a building that takes next to no heat is told to take none" {
  input = """
    water heat_capacity=4.19
    ground temperature=8
    junctions s0 s1 s2 r0 r1 r2
    plant works supply=s0 return=r0 temperature=90 supply_pressure=600 return_pressure=200
    pipe out from=s0 to=s1 resistance=2 heat_loss=0.12
    pipe back from=r1 to=r0 resistance=2 heat_loss=0.12
    pipe in from=s1 to=s2 resistance=2 heat_loss=0
    pipe away from=r2 to=r1 resistance=2 heat_loss=0
    building school supply=s1 return=r1 heat=500 return_temperature=45
    building shed supply=s2 return=r2 heat=1e-9 return_temperature=45
    """
  expect run(input) == refused(:no_convergence, [
    "building shed takes too little heat to solve for. Give it heat=0",
  ])

  expect run(input.replace("heat=1e-9", "heat=0")).exit_code == 0
}

test "input that can't be read exits with 2" {
  with_tool(() => {
    expect run_command("x") == bad_input("\"x\": no such file or folder")
    expect run_command("-", input: street.replace("heat=400", "heat=-1"))
      == bad_input("line 7: heat can't be negative")

    write_file("binary", [u8(255)])
    expect run_command("binary") == bad_input("the file isn't UTF-8 text")
    expect run_command("").exit_code == 2
  })
}

test "a lone carriage return ends a comment" {
  input = winter_ring().replace("building school", "# the school\rbuilding school") + "\n"
  result = run(input)
  expect result.stdout.starts_with("Solved: 1548.09 kW produced, 1500.00 kW delivered,")
  expect result == run(winter_ring())
}

test "every kind of line end counts once in a line's number" {
  input = "water heat_capacity=4.19\r\nground temperature=8\r# junctions\rjunctions s0 r0\n"
    + "plant works supply=s0 return=r0 temperature=90 supply_pressure=600 return_pressure=200\r\n"
    + "building school supply=s0 return=r9 heat=500 return_temperature=45\r"
  expect run(input) == bad_input("line 6: no junctions line lists \"r9\"")
}

test "a reader that goes away ends the tool with 141" {
  with_tool(() => {
    process = start_command("street")
    process.close_output()
    expect process.wait_for_exit(1m) == 141
  })
}

// Replaces one byte of the street's file, or cuts the file off there, and returns the exit code.
fn run_damaged(index: Int, new_byte: u8?) -> Int {
  var damaged = copy street.bytes
  if new_byte is some(byte) { damaged[index] = byte } else { damaged.truncate(index) }
  write_file("damaged", damaged)
  result = run_command("damaged")
  if result.exit_code == 0 {
    expect result.stdout.starts_with("Solved: ") and result.stderr == ""
  } else {
    expect result.exit_code is 1 | 2
    expect result.stdout == "" and result.stderr.starts_with("heatnet: ")
  }

  result.exit_code
}

test "a damaged file gets a solution or a message, and never both" (position: u16, new_byte: u8?) {
  with_tool(() => { _ = run_damaged(Int(position) % street.size, new_byte) })
}

// A random byte nearly always makes the file unreadable, so it seldom gets as far as the solver.
test "a file with a wrong digit or a stray # anywhere gets a solution or a message, never both" {
  with_tool(() => {
    var exit_codes = Set<Int>()
    for index in 0..street.size {
      for byte in "9#".bytes { exit_codes.add(run_damaged(index, byte)) }
    }

    expect exit_codes == Set.of([0, 1, 2])
  })
}
