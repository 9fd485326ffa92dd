import ./helpers { with_plant }
import ./solver
import ./worked_example { village, village_answer }

// Returns the report's lines, with one space between their words.
fn lines_of(network: Network, solution: Solution) -> List<Text> {
  tables(network, solution, Closure {}, network.has_optional_settings())
    .lines()
    .map(line => line.words().list().join(" "))
}

fn lines_for(text: Str) -> List<Text> {
  network = with_plant(text)
  lines_of(network, solver.solve(network))
}

expect fixed(-0.001, 2) == "0.00" and fixed(-0.01, 2) == "-0.01"

test "a pipe's inlet and outlet follow its water, and stagnant parts are marked" {
  lines = lines_for("""
    junctions s1 end
    pipe main from=s1 to=s0 resistance=10 heat_loss={8.0 * 2.0.ln()}
    pipe stub from=end to=s1 resistance=1 heat_loss=1
    building school supply=s1 return=r0 heat=160 return_temperature=30
    """)
  expect lines[0] == "Solved: 480.00 kW produced, 160.00 kW delivered, 320.00 kW lost from pipes."
  expect lines.has("school 2.0000 360.00 50.00 30.00 160.00")
  expect lines.has("main s1 s0 -2.0000 40.00 90.00 50.00 320.00")
  expect lines.has("stub end s1 0.0000 0.00 10.00 10.00 0.00 stagnant")
  expect lines.has("end 560.00 10.00 stagnant")
}

test "make-up water is pointed out" {
  lines = lines_for("""
    junctions s1 r1
    plant east supply=s1 return=r1 temperature=80 supply_pressure=600 return_pressure=199
    pipe back from=r0 to=r1 resistance=1 heat_loss=0
    building school supply=s0 return=r0 heat=400 return_temperature=40
    """)
  expect lines[..3] == [
    "Solved: 520.00 kW produced, 400.00 kW delivered, 0.00 kW lost from pipes, 120.00 kW drained.",
    "To hold its pressures, plant works has to add 1.0000 kg/s of make-up water.",
    "To hold its pressures, plant east has to drain 1.0000 kg/s.",
  ]
  expect lines.has("works 2.0000 1.0000 400.00 90.00 40.00 520.00")
}

test "an idle plant is pointed out only if its excess would show" {
  (lift, line) = each((399.996, ""), (399.994, "Plant east stands idle, overpowered by 0.01 kPa."))
  lines = lines_for("""
    junctions s1 r1
    plant east supply=s1 return=r1 temperature=80 lift={lift}
    pipe out from=s0 to=s1 resistance=1 heat_loss=0
    pipe back from=r0 to=r1 resistance=1 heat_loss=0
    """)
  expect lines[1] == line
}

test "every number of the village's answer is in its own row and column" {
  expect lines_of(village(), village_answer()).join("\n") == """
    Solved: 1240.00 kW produced, 960.00 kW delivered, 160.00 kW lost from pipes, 120.00 kW drained.
    To hold its pressures, plant works has to add 1.0000 kg/s of make-up water.
    To hold its pressures, plant north has to drain 1.0000 kg/s.

    Plant Sent kg/s Received kg/s Lift kPa Supply °C Return °C Heat kW
    works 4.0000 3.0000 400.00 90.00 40.00 920.00
    east 2.0000 2.0000 336.00 70.00 40.00 240.00
    north 2.0000 3.0000 354.00 50.00 40.00 80.00

    Building Flow kg/s Drop kPa Supply °C Return °C Heat kW
    school 8.0000 328.00 70.00 40.00 960.00
    empty 0.0000 328.00 10.00 40.00 0.00

    Pipe From To Flow kg/s Drop kPa In °C Out °C Loss kW
    wide s0 a 3.0000 36.00 90.00 90.00 0.00
    narrow a s0 -1.0000 36.00 90.00 50.00 160.00
    from_east s1 a 2.0000 4.00 70.00 70.00 0.00
    from_north a s2 -2.0000 8.00 50.00 50.00 0.00
    to_works b r0 3.0000 36.00 40.00 40.00 0.00
    to_east b r1 2.0000 4.00 40.00 40.00 0.00
    to_north r2 b -3.0000 18.00 40.00 40.00 0.00
    stub a end 0.0000 0.00 10.00 10.00 0.00 stagnant

    Junction Pressure kPa Temperature °C
    s0 600.00 90.00
    r0 200.00 40.00
    s1 568.00 70.00
    r1 232.00 40.00
    s2 572.00 50.00
    r2 218.00 40.00
    a 564.00 70.00
    b 236.00 40.00
    end 564.00 10.00 stagnant
    """
}

test "a table with no rows is left out" {
  expect not lines_for("").any(line => line.starts_with("Pipe") or line.starts_with("Building"))
}

test "the worst placed is named if the file has an optional setting, and a building takes heat" {
  school = "building school supply=s0 return=r0 return_temperature=40"
  expect lines_for("{school} heat=400 min_drop=0")[1]
    == "Building school is worst placed, with 400.00 kPa to spare."
  expect lines_for("{school} heat=0 min_drop=70")[1] == ""
  expect lines_for("{school} heat=400")[1] == ""
}
