import ./helpers { street }
import ./network_file

fn reasons_for(text: Str) -> List<Text> {
  network = network_file.parse(text)
  check(network) catch diagnosis {
    expect diagnosis.fault == :disconnected
    return diagnosis.reasons
  }

  []
}

expect reasons_for(street).is_empty()
expect reasons_for(street.replace("plant", "#")) == ["it has no plant"]

test "a building needs pipes on both sides" {
  expect reasons_for(street.replace("pipe back", "#")) == [
    "no pipes join junction r1 to a plant that holds its pressures, which cuts off building school",
  ]
  expect reasons_for(street.replace("pipe", "#")).size == 2
}

test "a stray group of junctions is named once" {
  var text = street + "junctions x0 x1 x2 x3 x4 x5 x6\n"
  for i in 0..6 {
    text.add("pipe x{i} from=x{i} to=x{i + 1} resistance=1 heat_loss=0\n")
  }

  expect reasons_for(text)
    == ["no pipes join junctions x0, x1, x2, x3, x4 and 2 more to a plant that holds its pressures"]
}

test "a lift carries a pressure level from one side to the other, but doesn't set one" {
  expect reasons_for(street + "junctions x\nplant east supply=x return=r1 temperature=80 lift=100")
    .is_empty()
  expect reasons_for(street.replace("supply_pressure=600 return_pressure=200", "lift=400")) == [
    "no pipes join junctions s0, s1, r0, r1 to a plant that holds its pressures, which cuts off building school",
  ]
}

test "two networks in one file are disconnected" {
  east = "plant east supply=x return=y temperature=80 supply_pressure=2 return_pressure=1"
  expect reasons_for(street + "junctions x y\n" + east)
    == ["nothing joins plant east to plant works"]
}
