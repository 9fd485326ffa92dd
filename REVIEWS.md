# Reviews

## 2027-01-07, after `--close` (commit cc9b734)

**No bug found.**

### What I tried
- 70,000 random small towns with up to four plants, most with pipes closed. `--close` gave the same
  answer or diagnosis as deleting the lines by hand, with the right two lists, unless it cut off a
  building that takes heat. Where a resistance of 1e30 was solved too, the plants' flows agreed.
- 65,000 more with ties, light loads, bypasses, closed valves and a tight `max_heat`. Refusals were
  tried again without the priorities and without the caps, and most also with fewer plants and with the
  lines shuffled. That turned up only the limits that README.md gives.
- 30,000 files with extreme numbers or rewired parts. None crashed or hung.
- Odd names and numbers, CR LF, misuse of `--close`, the same file twice, the program's own output as
  input, and a full or closed standard output.
- A chain, a star and a tree of 100,000 pipes each took under 4 s. The slowest refusal took 26 s, with
  other runs beside it: 660 pipes and 20 plants on demand, at 1% load.

### For the owner to decide
These follow README.md and NOTES.md, but could hurt a user. "The ring" is examples/ring.net.

1. **A repair that cuts off a heated building gets no answer.** The ring with `--close s12 --close s23`
   exits with 1, "the repair cuts off building hospital". The ticket says to leave out whatever is
   attached and solve the rest. This is NOTES.md's open question.
2. **Closing every pipe to a plant refuses a town that can do without it.** Take the school out of the
   ring, and close s23, s31, r23 and r31. That's "disconnected", though west serves the hospital, and
   it's solved with 1e30 in those pipes. Should a plant that's closed off be left out?
3. **A repair can be "Solved" at impossible pressures.** Give the ring's east `lift=900`, and close r12
   and r31. It exits with 0, and only the last table shows r3 at −225.49 kPa. With those pipes open, r3
   is at 125.49. Should a pressure below 0 get a line under "Solved"?
4. **A repair can be "Solved" by pouring water away.** Give east `supply_pressure=580
   return_pressure=200` in place of its lift, and close r12 and r31. All that west sends, 5.87 kg/s, is
   then make-up water, which east drains. The report says so, but the exit code is 0.
5. **A file that's cut short can be solved as a smaller town.** The ring without its last line is
   "Solved" with no school. Without its last two bytes, the school returns water at 4 °C. Nothing marks
   a file's end.
6. **A later plant can be called on when earlier ones would do.** Here peak follows demand. Without its
   line the town is solved too, with cool following demand and hot at its `max_heat`.

       water heat_capacity=4.19
       ground temperature=8
       junctions s0 s1 s2 r0 r1 r2
       plant cool supply=s0 return=r0 temperature=70 supply_pressure=600 return_pressure=200 priority=1
       plant hot supply=s1 return=r1 temperature=95 lift=350 max_heat=900
       plant peak supply=s2 return=r2 temperature=95 lift=400 priority=2
       pipe s01 from=s0 to=s1 resistance=0.1 heat_loss=0
       pipe r01 from=r0 to=r1 resistance=0.1 heat_loss=0
       pipe s12 from=s1 to=s2 resistance=4 heat_loss=0
       pipe r12 from=r1 to=r2 resistance=4 heat_loss=0
       building b supply=s2 return=r2 heat=1000 return_temperature=45 min_drop=30

7. **Priorities can get a working town refused if two plants hold both pressures.** One that isn't
   needed still holds its `return_pressure`, so this gets "2.65182 kg/s would be drawn out of plant b".
   Without the priorities it's solved. About 1 in 100 of the 70,000 towns was refused as running
   backward, and solved without its priorities.

       water heat_capacity=4.19
       ground temperature=8
       junctions s0 s1 s2 r0 r1 r2
       plant a supply=s0 return=r0 temperature=90 supply_pressure=600 return_pressure=200 priority=1
       plant b supply=s1 return=r1 temperature=90 supply_pressure=600 return_pressure=200 priority=2
       plant c supply=s2 return=r2 temperature=90 lift=300
       pipe s01 from=s0 to=s1 resistance=1 heat_loss=0
       pipe r01 from=r0 to=r1 resistance=1 heat_loss=0
       pipe s12 from=s1 to=s2 resistance=1 heat_loss=0
       pipe r12 from=r1 to=r2 resistance=1 heat_loss=0
       building x supply=s0 return=r0 heat=500 return_temperature=45
