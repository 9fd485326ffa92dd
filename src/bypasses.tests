import ./helpers { random_town, with_plant }

const two_stretches = """
  junctions s1 s2 r1 r2
  pipe out from=s0 to=s1 resistance=2 heat_loss=0
  pipe back from=r0 to=r1 resistance=2 heat_loss=0
  pipe in from=s1 to=s2 resistance=5 heat_loss=0
  pipe away from=r1 to=r2 resistance=5 heat_loss=0
  building school supply=s2 return=r2 heat=400 return_temperature=40

  """

test "a bypass between junctions that plants or buildings use is found, however wide it is" {
  ends = each("from=s2 to=r2", "from=r0 to=s0", "from=s2 to=r0")
  bypass = "pipe bypass {ends} resistance={each(0.001, 1e5)} heat_loss=0"
  expect removed(with_plant(two_stretches + bypass)) == with_plant(two_stretches)
}

test "between other junctions, a bypass is the narrowest pipe on a way from side to side" {
  expect removed(with_plant(two_stretches + "pipe bypass from=s1 to=r1 resistance=6 heat_loss=0"))
    == with_plant(two_stretches)
}

test "a town with no bypass keeps all its pipes" {
  town = random_town(each(0..50), 3)
  expect removed(town) == town
}
