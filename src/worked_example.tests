// A small network that has one of everything, and its answer, worked out by hand.
import ./helpers { with_plant }
import ./network { Network }
import ./solution { BuildingState, JunctionState, PipeState, PlantState, Solution }

// Four unlike streams mix at a. Two of them make a loop, two are drawn against their flows, and
// `narrow` halves its water's warmth. The works adds 1 kg/s, which the north plant drains.
pub fn village() -> Network {
  with_plant("""
    junctions s1 r1 s2 r2 a b end
    plant east supply=s1 return=r1 temperature=70 lift=336
    plant north supply=s2 return=r2 temperature=50 supply_pressure=572 return_pressure=218
    pipe wide from=s0 to=a resistance=4 heat_loss=0
    pipe narrow from=a to=s0 resistance=36 heat_loss={4.0 * 2.0.ln()}
    pipe from_east from=s1 to=a resistance=1 heat_loss=0
    pipe from_north from=a to=s2 resistance=2 heat_loss=0
    pipe to_works from=b to=r0 resistance=4 heat_loss=0
    pipe to_east from=b to=r1 resistance=1 heat_loss=0
    pipe to_north from=r2 to=b resistance=2 heat_loss=0
    pipe stub from=a to=end resistance=1 heat_loss=1
    building school supply=a return=b heat=960 return_temperature=40
    building empty supply=end return=b heat=0 return_temperature=40
    """)
}

fn flowing(pressure: F64, temperature: F64) -> JunctionState {
  JunctionState { pressure, temperature, is_stagnant: false }
}

fn lossless(flow: F64, pressure_drop: F64, temperature: F64) -> PipeState {
  PipeState {
    flow,
    pressure_drop,
    inlet_temperature: temperature,
    outlet_temperature: temperature,
    heat_loss: 0.0,
  }
}

pub fn village_answer() -> Solution {
  Solution {
    junctions: [
      flowing(600.0, 90.0),
      flowing(200.0, 40.0),
      flowing(568.0, 70.0),
      flowing(232.0, 40.0),
      flowing(572.0, 50.0),
      flowing(218.0, 40.0),
      flowing(564.0, 70.0),
      flowing(236.0, 40.0),
      JunctionState { pressure: 564.0, temperature: 10.0, is_stagnant: true },
    ],
    pipes: [
      lossless(3.0, 36.0, 90.0),
      PipeState { ..lossless(-1.0, 36.0, 90.0), outlet_temperature: 50.0, heat_loss: 160.0 },
      lossless(2.0, 4.0, 70.0),
      lossless(-2.0, 8.0, 50.0),
      lossless(3.0, 36.0, 40.0),
      lossless(2.0, 4.0, 40.0),
      lossless(-3.0, 18.0, 40.0),
      lossless(0.0, 0.0, 10.0),
    ],
    plants: [
      PlantState { sent: 4.0, received: 3.0, heat: 920.0, drained_heat: 0.0 },
      PlantState { sent: 2.0, received: 2.0, heat: 240.0, drained_heat: 0.0 },
      PlantState { sent: 2.0, received: 3.0, heat: 80.0, drained_heat: 120.0 },
    ],
    buildings: [BuildingState { flow: 8.0, heat: 960.0 }, BuildingState { flow: 0.0, heat: 0.0 }],
  }
}
