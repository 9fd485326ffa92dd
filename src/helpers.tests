// Networks and comparisons that several modules' tests share.
import ./network { Network }
import ./network_file

// Adds these lines to a plant that holds s0 at 600 kPa and 90 °C, and r0 at 200 kPa. Water's heat
// capacity is 4, to keep the sums easy, and the ground is at 10 °C.
pub fn with_plant(lines: Str) -> Network {
  start = """
    water heat_capacity=4
    ground temperature=10
    junctions s0 r0
    plant works supply=s0 return=r0 temperature=90 supply_pressure=600 return_pressure=200

    """
  network_file.parse(start + lines) catch mistake { panic("{mistake.message}") }
}

pub fn are_near(actual: [F64], expected: [F64], tolerance: F64 = 1e-9) -> Bool {
  actual.size == expected.size
    and every i in 0..actual.size { actual[i].is_near(expected[i], tolerance) }
}
