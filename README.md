# heatnet

Solves the steady flows, pressures and temperatures of a looped district heating network. It works
out which way each pipe flows, and prints either a solution in which mass and energy balance, or a
diagnosis of why there's none.

    stet build -o tmp/heatnet
    tmp/heatnet examples/ring.net           # tables
    tmp/heatnet --json examples/ring.net    # JSON, with every digit
    tmp/heatnet --close s12 examples/ring.net    # without that pipe
    sed 's/heat=1200/heat=6000/' examples/ring.net | tmp/heatnet -    # a diagnosis

It exits with 0 for a solution, 1 for a diagnosis, 2 for a mistake in the file or the command line,
and 3 if the output couldn't be written. Diagnoses and mistakes go to standard error.

## The file

Describe both the supply side and the return side. This is a whole network:

    water heat_capacity=4.19
    ground temperature=8
    junctions s0 s1 r0 r1
    plant works supply=s0 return=r0 temperature=90 supply_pressure=600 return_pressure=200
    pipe out  from=s0 to=s1 resistance=2 heat_loss=0.12
    pipe back from=r1 to=r0 resistance=2 heat_loss=0.12
    building school supply=s1 return=r1 heat=500 return_temperature=45

Lines and settings may come in any order, and `#` begins a comment. A name is one word. Every
junction has to be on a `junctions` line, so that a misspelling can't silently break a loop. A line
ends with a line feed, a carriage return or the two together, and a file may mix them.

| Setting | Unit | Meaning |
|-|-|-|
| `heat_capacity` | kJ/(kg·K) | Water's heat capacity, c |
| `temperature` | °C | The ground's, or that of the water that a plant sends |
| `supply_pressure`, `return_pressure` | kPa | What a plant holds at its two junctions |
| `lift` | kPa | In place of those two, just their difference |
| `resistance` | kPa/(kg/s)² | A flow of m kg/s loses `resistance` × m² of pressure. It has to be above 0 |
| `heat_loss` | kW/K | What the whole pipe loses for each kelvin above the ground. Water keeps exp(−`heat_loss` / (c × m)) of its warmth |
| `heat` | kW | What a building takes. It draws whatever flow gives it that |
| `return_temperature` | °C | The temperature of the water that a building gives back |
| `min_drop` | kPa | Optional, and 0 by default. How far a building that takes heat needs its supply above its return |
| `max_heat` | kW | Optional, and above 0. The most heat that a plant may make |
| `priority` | | Optional. A plant's turn to be called on, a whole number from 1 that no other plant has |

At least one plant has to hold both pressures. Give the others a `lift` to keep the network closed.
If several hold both, one may send more water than it gets back, and the report says how much.

To close a valve, give its pipe a huge resistance, such as 1e30. To take a pipe out for one run, use
`--close`.

## Closing pipes for a repair

`--close PIPE` solves the network as though that pipe's line weren't in the file. It may be given
several times, and a pipe that's named twice counts once. Closing a supply pipe doesn't close its
return pipe. A name that isn't a pipe's exits with 2.

A junction is *cut off* if pipes joined it to one of the plants' junctions, and the open ones no longer
do. It's left out too, with the pipes and buildings that are attached to it. Straight after the "Solved"
line come the closed pipes and any cut-off junctions, in the file's order:

    Closed: s24, r24.
    Cut off: s4, s5, r4, r5.

The JSON has the same lists as `closed` and `cut_off`, and the second may be empty. Without `--close`
it has neither.

- **A building that takes heat is never left out.** If either of its junctions is cut off, the town
  can't do without those pipes, and gets "disconnected", with the building's name. If it's meant to go
  without, give it `heat=0`.
- A plant is *closed off* if pipes and plants joined it to a building that takes heat, and with those
  pipes closed they join it to none. It's left out, and has no row, line or JSON entry. Its junctions
  are cut off, as are those that open pipes join to them. The rest is still "disconnected" if no plant
  that's left holds both pressures.

## The answer

A pipe's flow, in kg/s, is positive from `from` to `to`. Its pressure drop, and its in and out
temperatures, go the way that the water does. A stagnant pipe has no flow and loses no heat, and its
water is at the ground's temperature. So is a junction's, if nothing arrives there.

Every plant has a check valve at its outlet, so one with no `max_heat` or `priority` either holds its
settings or stands idle. An idle plant sends no water and makes no heat, though pipes and buildings
still use its junctions.
- A plant with a `lift` is idle when the rest of the network keeps more than that across its junctions.
  It receives no water either.
- A plant that holds both pressures is idle when the rest keeps its supply junction above its
  `supply_pressure`. It still holds its `return_pressure`, and so may drain water.
- Pressure has to come from a plant, so even when no water moves, the strongest holds its settings.

The report gives each idle plant's excess over its setting, unless that would show as 0.00:

    Plant east stands idle, overpowered by 11.99 kPa.

In its row, "Lift kPa" is the real difference across its junctions, and "Supply °C" is still its
setting. In the JSON, its `sent` is 0.

### Plants on demand

A building's pressure to spare is what it has beyond its `min_drop`. Of those that take heat, the
*worst placed* is the first in the file that's within 0.001 kPa of having the least.

A plant that would exceed its `max_heat` falls below its setting, which is its `lift` or
`supply_pressure`, until it makes just that much. A plant is *flat out* if it holds its setting, is
overpowered or is at its `max_heat`, and one with no priority always is. With a priority, its setting
is only its ceiling:
- If the other plants serve every building, plants with a priority send nothing.
- Otherwise they're called on, lowest number first, each once those before it are flat out. The last
  one called *follows demand*, and leaves the worst-placed building nothing to spare.
- If no building takes heat, priorities are ignored.

Below its setting, a plant keeps its temperature, its check valve and any `return_pressure`, and its
real lift may be negative. The report names each such plant, unless the difference would show as 0.00:

    Plant west follows demand, at a lift of 150.27 kPa.
    Plant east is at its max_heat.
    Plant spare isn't needed.
    Building hospital is worst placed, with 0.00 kPa to spare.

In the JSON, each plant's `state` is `following`, `max_heat`, `not_needed`, `overpowered` or `holding`,
and `worst_placed` has `building` and `spare`, or is null if no building takes heat. A file with none
of the three optional settings gets neither, and no line on the worst placed. A setting counts even if
it's on something that `--close` leaves out.

### Diagnoses

| Diagnosis | When |
|-|-|
| The network is disconnected | It's in separate pieces, no pipes join a junction to a plant that holds its pressures, or `--close` cuts off a building that takes heat |
| The network can't meet demand | With every plant flat out, a building's water would be too cool, or it would lack its `min_drop`. Or the plants' `max_heat` isn't enough, in all or at a plant that no other can relieve |
| A plant would run backward | Water would be drawn out of it at its return junction, or has nowhere to go but backward through it |
| The calculation didn't converge | The search didn't settle, its answer failed the final check, or a plant that's needed couldn't be turned down far enough to follow demand |

When "can't meet demand" lists buildings, it first names each plant that's at its `max_heat`, in the
file's order:

    plant west is at its max_heat

If there's none, but the network is solved without its `max_heat` settings, it first says which plants
then make more than theirs, and how much.

A building that takes next to nothing, such as 1e-9 kW, can get "didn't converge", because its flow
counts as stagnant. The diagnosis then says to give it `heat=0`.

## Limits

- **A network can be refused though it has a state that works.** That happens to 90 of 60,000 small
  towns that were planned to work, nearly all with lukewarm plants or very light loads. The search
  starts from the buildings' least flows. If that fails, it may try with their valves wide open, and
  then, for a network of up to 1,000 pipes and buildings, from 64 scattered starts, which count only
  if thermostats could hold the state that they reach. Dead ends don't count toward the 1,000, and
  where they moved those starts, it also tries the network without them. If all fail, it diagnoses
  the first.
- **With `max_heat` or `priority`, that happens more often:** to about 4 in 1,000 small towns whose
  settings were fitted tightly to a known state, many with cool plants. The 64 starts are divided by one
  more than the number of priorities.
- **Plants are called on until one serves the buildings flat out.** Only if that gives no solution
  does the program look for a plant that serves them at some lower lift, as a cool one may.
- **A plant with a priority runs only while a building has nothing to spare.** If it's needed for its
  warmth, and leaves pressure to spare at any lift that works, the diagnosis says that it "can't follow
  demand". Take its priority away.
- **It doesn't look for a second steady state.** A network can have several, mostly under a light load
  or where hot and cool plants' water meets, and a plant may be idle in only some of them. The program
  reports the first that it finds to work.
- **Several plants may hold both pressures,** and then nothing keeps the network closed. It's solved as
  stated, with the make-up water reported.
- **Two networks in one file are disconnected,** even if each has its own plant.
- **Nothing checks for freezing or boiling.** Water at −20 °C, or at 180 °C and no pressure, is "Solved".
- **Nothing checks for a pressure below 0.** It's "Solved", and shows only in the junctions' table.
- **Nothing checks for a file that's cut short.** If what's left is a valid network, that's solved.

The method is Newton's, for the pipes' flows (src/hydraulics.stet) and with damping for the
buildings' (src/draws.stet). Without bypasses, a grid of 25,000 pipes takes a few seconds at most, and
one of 250,000 takes under a minute and 400 MB. A very light load takes several times as long, and a second search can
double that. So can an idle plant, since each search is first made without check valves
(src/check_valves.stet), and that grid then needs 700 MB. Many idle plants take longer still. The
scattered starts can hold up a diagnosis by several seconds.

Plants on demand take a search for each priority, and a few more to turn the last one down
(src/dispatch.stet). If "can't meet demand" wouldn't otherwise mention a network's `max_heat`, it's
searched again without them.

Bypasses add to the time in two ways. They tie the two sides together, which makes every step in a
dense grid 3 to 10 times as long, though it matters little in a town of branching streets. And where
buildings lack pressure, return water runs back through them, and searches take more steps. So a network
with a bypass or a `max_heat` gets just one search if some buildings need more pressure than its plants
have between them, with all their lifts added up (src/pressure_bound.stet). **A narrower miss still gets the
later searches, and with bypasses can take 4 to 10 times as long as without.**

These times are in seconds. The grids have a bypass at every tenth building, and the branching town,
which is test/refusal.py's, at half of its street ends.

| Network | Pipes | Outcome | No bypasses | With them |
|-|-|-|-|-|
| Grid, two plants | 25,000 | Solved | 1 | 2 |
| | | Refused narrowly | 1 | 8 |
| | 250,000 | Solved | 20 | 170, and 600 MB |
| Grid, five plants on demand | 2,000 | Solved | under 1 | under 1 |
| | | Refused narrowly | 3 | 4 |
| | 25,000 | Solved | 2 | 13 |
| | | Refused by far | 1 | 3 |
| | | Refused for too little `max_heat` | 18 | 110 |
| | | Refused narrowly | 90 | 380 |
| | 100,000 | Solved | 17 | 170 |
| Branching town, three plants on demand | 9,500 | Refused by far | 3 | 2 |
| | 25,000 | Solved | 3 | 7 |
| | | Refused by far | 23 | 9 |
| | | Refused narrowly | 8 | 35 |

## How sure it is

src/laws.stet states these laws, sharing no code with the solver or with the audit that checks them:
- Mass balances at every junction, and water leaves at the flow-weighted temperature of what arrives.
- Every pipe's pressure drop and heat loss follow the formulas above, and the heat that's produced is
  all accounted for.
- No plant runs backward, sends water at more than its `lift` or `supply_pressure`, lets go of its
  `return_pressure` or makes more than its `max_heat`. At least one holds its settings or sends water.
- While any building takes heat, a plant with a priority sends water only if those before it are flat
  out, and some such building has nothing to spare. A plant with no priority is always flat out. If no
  building takes heat, they all are.
- Every building gets its heat, from water that's warmer than it returns, with its `min_drop`. One
  that takes no heat draws no water.

The tolerances are 10⁻⁶ kPa, 10⁻⁶ K, and for heat, what 10⁻⁶ K makes of the flow that carries it, or
for the total and a `max_heat`, of 1 kg/s at least. For mass it's 10⁻⁹ of the buildings' total flow,
the largest pipe's or 1 kg/s, whichever is most. A stagnant pipe may also have the pressure drop that
such a flow would give it. Each comparison has its own tolerance, so a pipe's printed drop or a
building's printed heat may be twice that from its formula.

**Checked on every run:** those laws, by src/audit.stet. Nothing is proved about how the search finds
an answer. If none passes the audit, the network gets a diagnosis.

**Proved,** in the floating-point arithmetic that the program uses, for runs that don't crash:
- The audit passes an answer if it obeys those laws, and only then.
- Every solution that the solver returns obeys them, with the pipes drawn as they were in the file.
- Redrawing pipes changes the signs of their flows, and not a bit of anything else in the solver's
  answer. If the solver refuses a network, it gives the same diagnosis however that's drawn.
- Apart from `--help`, nothing is written to standard output unless the solver returned a solution.
- The solution that's handed over for printing obeys the laws for the network that was read, unchanged.
  With `--close`, it obeys them for what's left of that network.
- No closed pipe is in what's left, so none carries water or loses heat. Every building that takes heat
  is still there, with its heat, `return_temperature` and `min_drop`. So is every plant that open pipes
  and plants still join to such a building. That the rest is as the file has it, such as the plants'
  settings or where a building is attached, isn't proved.
- Nothing is solved unless every name that `--close` gives is a pipe's.
- A mistake that's found in the file's lines, or in those names, exits with 2, and a diagnosis with 1.
  A solution exits with 0 if it was written, and 3 if that failed. Once the command line is accepted,
  nothing else exits with 0.

The proofs begin once the command line and the file have been read, and stop where numbers are turned
into text. A solver that refused every network would satisfy them. The tolerances also leave two
things open: how flow is shared around a loop whose pressure drops are all under 10⁻⁶ kPa, and the
pressure behind closed valves, whose leaks are under the mass tolerance.

**Only tested:**
- That src/laws.stet has the physics right. The audit is tried on two answers that were worked out by
  hand, with each number spoiled, and with single laws broken by just under and over their tolerances.
- That a solution is found when there is one. The tests use random looped networks, a grid of 14,000
  pipes, and towns planned backward from their answers, with lifts, make-up water, bypasses, standby
  plants and dead ends. As "Limits" says, this isn't always so.
- That every junction's pressure comes from a plant, which is tried only on files with no optional
  settings. The laws only ask that some plant holds its settings or sends water.
- That plants with a priority send nothing if the others could serve every building. The laws judge
  one state, and can't see what another would have been.
- Which junctions `--close` cuts off and that a closed-off plant is left out, however the pipes were
  drawn, the two lists of names, and that everything else keeps its settings and is joined as it was.
  On 4,000 small networks, that's compared with deleting lines from the file.
- That a network which gets just one search has no state that works. The bound that shows that is tried
  on towns that are known to work with nothing to spare.
- That a diagnosis mentions a `max_heat` that's its cause, with or without bypasses, on random towns.
- Which building is named as the worst placed, and which line and `state` each plant gets.
- The two things that the tolerances leave open, against answers that are known beforehand.
- That diagnoses are true. "Disconnected" is compared with a plain model on 3,000 small networks, and
  planned towns are tried with just enough pressure and just too little. Whether water has nowhere to go
  but backward is compared with a plain model too, and the advice for tiny buildings is followed until
  their towns are solved. The rest have examples.
- Which flows are rounded to none: those under a hundredth of the mass tolerance, and a plant's
  backward flow of under half of it.
- Reading the command line and the file, with any mix of line ends, printing the report and the JSON, and that no input crashes
  the program.
