# Two plants feed a ring. Supply junctions begin with s, and return junctions with r.
water heat_capacity=4.19
ground temperature=8

junctions s1 s2 s3 r1 r2 r3

plant west supply=s1 return=r1 temperature=90 supply_pressure=600 return_pressure=200
plant east supply=s3 return=r3 temperature=80 lift=380

pipe s12 from=s1 to=s2 resistance=2 heat_loss=0.12
pipe s23 from=s2 to=s3 resistance=3 heat_loss=0.10
pipe s31 from=s3 to=s1 resistance=9 heat_loss=0.20
pipe r12 from=r1 to=r2 resistance=2 heat_loss=0.12
pipe r23 from=r2 to=r3 resistance=3 heat_loss=0.10
pipe r31 from=r3 to=r1 resistance=9 heat_loss=0.20

building hospital supply=s2 return=r2 heat=1200 return_temperature=45
building school   supply=s3 return=r3 heat=300  return_temperature=40
