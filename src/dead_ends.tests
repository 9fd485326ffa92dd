import ./audit
import ./helpers { with_plant }
import ./planned_town { expect_as_planned, planned_town, with_dead_ends }
import ./small_networks { small_network }
import ./solver

test "branches, rings and streets of empty houses are dead ends, but a detour or a bypass isn't" {
  live = """
    junctions s1 detour bypass
    pipe main from=s0 to=s1 resistance=1 heat_loss=0
    pipe d1 from=s0 to=detour resistance=1 heat_loss=0
    pipe d2 from=detour to=s1 resistance=1 heat_loss=0
    pipe b1 from=s1 to=bypass resistance=1 heat_loss=0
    pipe b2 from=bypass to=r0 resistance=1 heat_loss=0
    building school supply=s1 return=r0 heat=400 return_temperature=40
    """
  dead = """
    junctions fork left right back
    pipe branch from=fork to=detour resistance=1 heat_loss=1
    pipe ring1 from=fork to=left resistance=1 heat_loss=1
    pipe ring2 from=left to=right resistance=1 heat_loss=1
    pipe ring3 from=right to=fork resistance=1 heat_loss=1
    pipe back from=r0 to=back resistance=1 heat_loss=1
    building empty supply=left return=back heat=0 return_temperature=40

    """
  expect trim(with_plant(dead + live)).network == with_plant(live)
}

test "a solution still obeys the laws when the dead ends are put back" {
  var restored = 0
  for seed in 0..1000 {
    whole = small_network(seed)
    _ = solver.solve(whole) catch _ { continue }
    trimmed = trim(whole)
    solution = solver.solve(trimmed.network) catch _ { continue }
    expect (seed, audit.first_breach(whole, trimmed.restore(whole, solution))) == (seed, none)
    if trimmed.network != whole { restored += 1 }
  }

  expect restored >= 50
}

test "stubs with next to no resistance don't stop a town from being solved" {
  expect_as_planned(with_dead_ends(planned_town(5, 0.02), 1e-9, is_ring: false))
}

test "dead ends change nothing else in a town's answer, whatever their resistance" {
  town = planned_town(each(0..20), 0.02)
  resistance = each(1e-15, 1e-12, 1e-9, 1e-6, 1.0, 1e12, 1e30)
  expect_as_planned(with_dead_ends(town, resistance, is_ring: each(false, true)))
}
