import ./helpers { with_plant }
import ./solver

test "the worst placed is the first building that takes heat and is within 0.001 kPa of the least" {
  (last_drop, name, spare) =
    each((70.0009, "a", 330.0), (70.0011, "b", 329.9995), (70.0016, "c", 329.9984))
  network = with_plant("""
    building empty supply=s0 return=r0 heat=0 return_temperature=40 min_drop=300
    building a supply=s0 return=r0 heat=1 return_temperature=40 min_drop=70
    building b supply=s0 return=r0 heat=1 return_temperature=40 min_drop=70.0005
    building c supply=s0 return=r0 heat=1 return_temperature=40 min_drop={last_drop}
    """)
  worst = worst_placed(network, solver.solve(network)) else panic("none was")
  expect worst.building == name and worst.spare.is_near(spare, 1e-9)
}
