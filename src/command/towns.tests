// Files that the command's tests share.

// Adds settings to the line of the plant or building with this name.
pub fn with_settings(file: Str, settings: [(Str, Str)]) -> Text {
  var changed: Text = file
  for (name, added) in settings { changed = changed.replace(" {name} ", " {name} {added} ") }
  changed
}

// examples/ring.net, with this lift at the east plant and these loads.
pub fn ring(lift: Int, hospital: Int, school: Int) -> Text {
  """
    water heat_capacity=4.19
    ground temperature=8
    junctions s1 s2 s3 r1 r2 r3
    plant west supply=s1 return=r1 temperature=90 supply_pressure=600 return_pressure=200
    plant east supply=s3 return=r3 temperature=80 lift={lift}
    pipe s12 from=s1 to=s2 resistance=2 heat_loss=0.12
    pipe s23 from=s2 to=s3 resistance=3 heat_loss=0.10
    pipe s31 from=s3 to=s1 resistance=9 heat_loss=0.20
    pipe r12 from=r1 to=r2 resistance=2 heat_loss=0.12
    pipe r23 from=r2 to=r3 resistance=3 heat_loss=0.10
    pipe r31 from=r3 to=r1 resistance=9 heat_loss=0.20
    building hospital supply=s2 return=r2 heat={hospital} return_temperature=45
    building school   supply=s3 return=r3 heat={school} return_temperature=40
    """
}

pub fn winter_ring() -> Text { ring(lift: 380, hospital: 1200, school: 300) }

pub fn ring_on_demand(hospital: Int, school: Int, hospital_drop: Int, school_drop: Int) -> Text {
  with_settings(ring(380, hospital, school), [
    ("west", "priority=1"),
    ("east", "priority=2"),
    ("hospital", "min_drop={hospital_drop}"),
    ("school", "min_drop={school_drop}"),
  ])
}
