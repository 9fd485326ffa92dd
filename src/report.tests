import ./helpers { with_plant }
import ./solver

fn lines_for(text: Str) -> List<Text> {
  network = with_plant(text)
  tables(network, solver.solve(network)).lines().map(line => line.words().list().join(" "))
}

expect fixed(-0.001, 2) == "0.00" and fixed(-0.01, 2) == "-0.01"

test "a pipe's inlet and outlet follow its water, and stagnant parts are marked" {
  lines = lines_for("""
    junctions s1 end
    pipe main from=s1 to=s0 resistance=10 heat_loss={8.0 * 2.0.ln()}
    pipe stub from=end to=s1 resistance=1 heat_loss=1
    building school supply=s1 return=r0 heat=160 return_temperature=30
    """)
  expect lines[0] == "Solved: 480.00 kW produced, 160.00 kW delivered, 320.00 kW lost from pipes."
  expect lines.has("school 2.0000 360.00 50.00 30.00 160.00")
  expect lines.has("main s1 s0 -2.0000 40.00 90.00 50.00 320.00")
  expect lines.has("stub end s1 0.0000 0.00 10.00 10.00 0.00 stagnant")
  expect lines.has("end 560.00 10.00 stagnant")
}

test "make-up water is pointed out" {
  lines = lines_for("""
    junctions s1 r1
    plant east supply=s1 return=r1 temperature=80 supply_pressure=600 return_pressure=199
    pipe back from=r0 to=r1 resistance=1 heat_loss=0
    building school supply=s0 return=r0 heat=400 return_temperature=40
    """)
  expect lines[..3] == [
    "Solved: 520.00 kW produced, 400.00 kW delivered, 0.00 kW lost from pipes, 120.00 kW drained.",
    "To hold its pressures, plant works has to add 1.0000 kg/s of make-up water.",
    "To hold its pressures, plant east has to drain 1.0000 kg/s.",
  ]
  expect lines.has("works 2.0000 1.0000 400.00 90.00 40.00 520.00")
}
