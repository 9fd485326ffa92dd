# Reviews

## 2027-01-07, a second look (commit f0d55f8)

**Two bugs, both in refusing a town that has a bypass.** I saw no wrong solution.

### Bugs
1. **Refusing a repair can take many minutes, where solving the town takes seconds.** The script below
   prints a town of W × W buildings, with three plants on demand and a thin bypass at half of its street
   ends. Closing a main leaves thousands of buildings short of pressure. The diagnosis is right, but it
   should come in about the time that README.md gives: 90 s to refuse 25,000 pipes with five plants on
   demand. It took **12 min 41 s**, on an otherwise idle machine, and printed nothing meanwhile.

   | W | Pipes | `--close` | All open | Closed | Closed, with no `pipe by…` lines |
   |-|-|-|-|-|-|
   | 64 | 9,531 | s3-4, r3-4 | solved in 4 s | refused in 82 s | refused in 14 s |
   | 104 | 25,191 | s312-416, r312-416 | solved in 15 s | refused in 761 s | refused in 56 s |

   The other times had one run beside them. Without the priorities, the two refusals take 33 and 48 s.
   It isn't just this layout: of 80 repairs in irregular towns of about 9,000 pipes, 8 took from 64 to
   134 s to refuse. All 8 had bypasses, and 3 had no optional settings. Those 3 are solved in under 2 s
   with the pipes open.

       import random, sys
       W, rng = int(sys.argv[1]), random.Random(1)
       heat = [round(10 * 60 ** rng.random()) for _ in range(W * W)]
       peak = heat[:]
       print("water heat_capacity=4.19\nground temperature=8")
       for i in reversed(range(W * W)):
           print(f"junctions s{i} r{i}")
           print(f"building b{i} supply=s{i} return=r{i} heat={heat[i] / 2} return_temperature={30 + i % 6 * 5}")
           if peak[i] == heat[i] and i % 2: print(f"pipe by{i} from=s{i} to=r{i} resistance=1e5 heat_loss=0")
           near = [i - 1] * (i % W > 0) + [i - W] * (i >= W)
           rng.shuffle(near)
           for j in near[:1]: peak[j] += peak[i]
           for j, size in zip(near[:1 + (rng.random() < 0.1)], [peak[i], heat[i]]):
               for x in "sr":
                   print(f"pipe {x}{j}-{i} from={x}{j} to={x}{i} resistance={1e5 / size**2:.3g} heat_loss=0.02")
       a, b = W * W // 2 + W // 2, W * W - W + 5
       print("plant main supply=s0 return=r0 temperature=90 supply_pressure=1300 return_pressure=300 priority=1")
       print(f"plant peak supply=s{a} return=r{a} temperature=80 lift=800 priority=2")
       print(f"plant spare supply=s{b} return=r{b} temperature=95 lift=800 priority=3")

2. **With a bypass, a `max_heat` that's too low is reported as water that's too cool.** Run this with
   `--close back`, or `--close out`, or with that line deleted:

       water heat_capacity=4.19
       ground temperature=8
       junctions s0 s1 r0 r1
       plant main supply=s0 return=r0 temperature=90 supply_pressure=600 return_pressure=200 max_heat=2000
       plant local supply=s1 return=r1 temperature=80 lift=380 max_heat=200
       pipe out from=s0 to=s1 resistance=2 heat_loss=0.12
       pipe back from=r1 to=r0 resistance=2 heat_loss=0.12
       pipe bypass from=s1 to=r1 resistance=1e5 heat_loss=0
       building school supply=s1 return=r1 heat=300 return_temperature=40

   Only local can then serve the school, since the bypass passes under 0.1 kg/s at these lifts. NOTES.md
   says that if a `max_heat` is too low and no other plant can relieve it, "the reason says how much
   more that plant would have to make". That's about 100 kW: the program says so without the bypass, and
   solves the town with `max_heat=301`. NOTES.md's exception is for every plant being at its `max_heat`,
   and main needn't have one for this to happen. The program names neither the plant nor its `max_heat`,
   and blames the water's temperature, though the school is at the outlet of an 80 °C plant:

       heatnet: no solution: the network can't meet demand
         building school can't get 300 kW: even at 400000 kg/s, its water would arrive at 40.0001 °C, and it returns water at 40 °C

   Of 40,000 small towns, 24 got "can't get" and were solved without their `max_heat`.

### What I tried
- A solver of my own, by another method, on 20,000 small towns with pipes sized for their loads, up to
  four plants and often a pipe taken out. Each had one plant that holds both pressures. On 13,962 that
  both solved, the plants' flows and the number called on agreed. Mine gave no answer for 14 more.
- The same solver on 2,600 towns that were refused as unable to meet demand, of up to 80 street corners.
  It found no state that works, apart from one in which it let a plant exceed its `max_heat`.
- On 28,000 solutions, the tables of plants, buildings and pipes matched the JSON, and each plant's
  `state` fitted its numbers.
- Raising a `max_heat` as the diagnosis says always removed that complaint, in 190 towns.
- Links, a loop of links, a folder, a slow named pipe, UTF-16, decimal commas, `#` in a name, and
  output appended to the input file.

### For the owner to decide
1. **Should a diagnosis name the plants that are at their `max_heat`?** In the ring, give west
   `max_heat=300`, and make resistances 3 and 9 ten times as high. It says only that the hospital's
   supply would be 616.556 kPa below its return. That's true, but it points at pumps and pipes, and
   the town is solved without the `max_heat`. About 1 in 100 of the 40,000 towns was refused like this.
2. **A carriage return with no line feed doesn't end a comment.** In the ring, put `# the school` and a
   lone CR before the last line. It's "Solved" with no school, though some editors show two lines.

## 2027-01-07, after `--close` (commit cc9b734)

**No bug found.**

### What I tried
- 70,000 random small towns with up to four plants, most with pipes closed. `--close` gave the same
  answer or diagnosis as deleting the lines by hand, with the right two lists, unless it cut off a
  building that takes heat. Where a resistance of 1e30 was solved too, the plants' flows agreed.
- 65,000 more with ties, light loads, bypasses, closed valves and a tight `max_heat`. Refusals were
  tried again without the priorities and without the caps, and most also with fewer plants and with the
  lines shuffled. That turned up only the limits that README.md gives.
- 30,000 files with extreme numbers or rewired parts. None crashed or hung.
- Odd names and numbers, CR LF, misuse of `--close`, the same file twice, the program's own output as
  input, and a full or closed standard output.
- A chain, a star and a tree of 100,000 pipes each took under 4 s. The slowest refusal took 26 s, with
  other runs beside it: 660 pipes and 20 plants on demand, at 1% load.

### For the owner to decide
These follow README.md and NOTES.md, but could hurt a user. "The ring" is examples/ring.net.

1. **A repair that cuts off a heated building gets no answer.** The ring with `--close s12 --close s23`
   exits with 1, "the repair cuts off building hospital". The ticket says to leave out whatever is
   attached and solve the rest. This is NOTES.md's open question.
2. **Closing every pipe to a plant refuses a town that can do without it.** Take the school out of the
   ring, and close s23, s31, r23 and r31. That's "disconnected", though west serves the hospital, and
   it's solved with 1e30 in those pipes. Should a plant that's closed off be left out?
3. **A repair can be "Solved" at impossible pressures.** Give the ring's east `lift=900`, and close r12
   and r31. It exits with 0, and only the last table shows r3 at −225.49 kPa. With those pipes open, r3
   is at 125.49. Should a pressure below 0 get a line under "Solved"?
4. **A repair can be "Solved" by pouring water away.** Give east `supply_pressure=580
   return_pressure=200` in place of its lift, and close r12 and r31. All that west sends, 5.87 kg/s, is
   then make-up water, which east drains. The report says so, but the exit code is 0.
5. **A file that's cut short can be solved as a smaller town.** The ring without its last line is
   "Solved" with no school. Without its last two bytes, the school returns water at 4 °C. Nothing marks
   a file's end.
6. **A later plant can be called on when earlier ones would do.** Here peak follows demand. Without its
   line the town is solved too, with cool following demand and hot at its `max_heat`.

       water heat_capacity=4.19
       ground temperature=8
       junctions s0 s1 s2 r0 r1 r2
       plant cool supply=s0 return=r0 temperature=70 supply_pressure=600 return_pressure=200 priority=1
       plant hot supply=s1 return=r1 temperature=95 lift=350 max_heat=900
       plant peak supply=s2 return=r2 temperature=95 lift=400 priority=2
       pipe s01 from=s0 to=s1 resistance=0.1 heat_loss=0
       pipe r01 from=r0 to=r1 resistance=0.1 heat_loss=0
       pipe s12 from=s1 to=s2 resistance=4 heat_loss=0
       pipe r12 from=r1 to=r2 resistance=4 heat_loss=0
       building b supply=s2 return=r2 heat=1000 return_temperature=45 min_drop=30

7. **Priorities can get a working town refused if two plants hold both pressures.** One that isn't
   needed still holds its `return_pressure`, so this gets "2.65182 kg/s would be drawn out of plant b".
   Without the priorities it's solved. About 1 in 100 of the 70,000 towns was refused as running
   backward, and solved without its priorities.

       water heat_capacity=4.19
       ground temperature=8
       junctions s0 s1 s2 r0 r1 r2
       plant a supply=s0 return=r0 temperature=90 supply_pressure=600 return_pressure=200 priority=1
       plant b supply=s1 return=r1 temperature=90 supply_pressure=600 return_pressure=200 priority=2
       plant c supply=s2 return=r2 temperature=90 lift=300
       pipe s01 from=s0 to=s1 resistance=1 heat_loss=0
       pipe r01 from=r0 to=r1 resistance=1 heat_loss=0
       pipe s12 from=s1 to=s2 resistance=1 heat_loss=0
       pipe r12 from=r1 to=r2 resistance=1 heat_loss=0
       building x supply=s0 return=r0 heat=500 return_temperature=45
