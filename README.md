# heatnet

A district heating network pipes hot water from plants to buildings, and brings it back cooler. You
describe one in a text file, and heatnet works out its steady flows, pressures and temperatures,
including which way the water runs around each loop. If the network can't do its job, heatnet says why,
and prints no solution. You can use it to see whether a town's plants and pipes are large enough, or
whether it can do without a pipe during a repair.

Every solution is checked against the physical laws before it's printed, and it's proved that one which
breaks them can't pass. Finding a solution is only tested, and heatnet sometimes misses one.
[Limits](#limits) and [How sure it is](#how-sure-it-is) have the details.

## Solving a network

The file examples/ring.net describes two plants that heat a hospital and a school:

    # Two plants feed a ring. Supply junctions begin with s, and return junctions with r.
    water heat_capacity=4.19
    ground temperature=8

    junctions s1 s2 s3 r1 r2 r3

    plant west supply=s1 return=r1 temperature=90 supply_pressure=600 return_pressure=200
    plant east supply=s3 return=r3 temperature=80 lift=380

    pipe s12 from=s1 to=s2 resistance=2 heat_loss=0.12
    pipe s23 from=s2 to=s3 resistance=3 heat_loss=0.10
    pipe s31 from=s3 to=s1 resistance=9 heat_loss=0.20
    pipe r12 from=r1 to=r2 resistance=2 heat_loss=0.12
    pipe r23 from=r2 to=r3 resistance=3 heat_loss=0.10
    pipe r31 from=r3 to=r1 resistance=9 heat_loss=0.20

    building hospital supply=s2 return=r2 heat=1200 return_temperature=45
    building school   supply=s3 return=r3 heat=300  return_temperature=40

Build the program, and give it the file:

    $ stet build -o tmp/heatnet
    $ tmp/heatnet examples/ring.net
    Solved: 1548.09 kW produced, 1500.00 kW delivered, 48.09 kW lost from pipes.

    Plant  Sent kg/s  Received kg/s  Lift kPa  Supply °C  Return °C  Heat kW
    west      5.1996         5.1996    400.00      90.00      44.06  1000.81
    east      3.5227         3.5227    380.00      80.00      42.92   547.28

    Building  Flow kg/s  Drop kPa  Supply °C  Return °C  Heat kW
    hospital     6.9956    331.26      85.94      45.00  1200.00
    school       1.7267    380.00      81.47      40.00   300.00

    Pipe  From  To  Flow kg/s  Drop kPa  In °C  Out °C  Loss kW
    s12   s1    s2     4.1455     34.37  90.00   89.44     9.81
    s23   s2    s3    -2.8501     24.37  81.47   80.85     7.32
    s31   s3    s1    -1.0541     10.00  90.00   86.37    16.03
    r12   r1    r2    -4.1455     34.37  45.00   44.75     4.42
    r23   r2    r3     2.8501     24.37  45.00   44.69     3.68
    r31   r3    r1     1.0541     10.00  42.92   41.38     6.83

    Junction  Pressure kPa  Temperature °C
    s1              600.00           90.00
    s2              565.63           85.94
    s3              590.00           81.47
    r1              200.00           44.06
    r2              234.37           45.00
    r3              210.00           42.92

A negative flow runs against the way that its pipe was drawn. So the water in s23 goes from s3 to s2,
and the hospital gets some from each plant.

If the hospital takes five times the heat, the pipes can't carry enough water, and you get a diagnosis
instead. The `-` tells heatnet to read standard input.

    $ sed 's/heat=1200/heat=6000/' examples/ring.net | tmp/heatnet -
    heatnet: no solution: the network can't meet demand
      building hospital needs 35.2903 kg/s, but its supply would then be 1118.75 kPa below its return

Add `--json` to get the solution as JSON, with every digit. Add `--close s12` to solve the network
without the pipe s12.

The program exits with 0 for a solution, 1 for a diagnosis, 2 for a mistake in the file or the command
line, and 3 if the output couldn't be written. Diagnoses and mistakes go to standard error.

## The file

A file describes both the supply side, which carries hot water out, and the return side, which brings
it back. It has one `water` line and one `ground` line, and a line for each plant, pipe and building.

Lines and settings may come in any order, and `#` begins a comment. A name is one word. Every
junction has to be on a `junctions` line, so that a misspelling can't silently break a loop. A line
ends with a line feed, a carriage return or the two together, and a file may mix them.

| Setting | Unit | Meaning |
|-|-|-|
| `heat_capacity` | kJ/(kg·K) | Water's heat capacity, c |
| `temperature` | °C | The ground's, or that of the water that a plant sends |
| `supply_pressure`, `return_pressure` | kPa | What a plant holds at its two junctions |
| `lift` | kPa | In place of those two, just their difference |
| `resistance` | kPa/(kg/s)² | A flow of m kg/s loses `resistance` × m² of pressure. It has to be above 0 |
| `heat_loss` | kW/K | What the whole pipe loses for each kelvin above the ground. Water keeps exp(−`heat_loss` / (c × m)) of its warmth |
| `heat` | kW | What a building takes. It draws whatever flow gives it that |
| `return_temperature` | °C | The temperature of the water that a building gives back |
| `min_drop` | kPa | Optional, and 0 by default. How far a building that takes heat needs its supply above its return |
| `max_heat` | kW | Optional, and above 0. The most heat that a plant may make |
| `priority` | | Optional. A plant's turn to be called on, a whole number from 1 that no other plant has |

At least one plant has to hold both pressures. Give the others a `lift` to keep the network closed.
If several hold both, one may send more water than it gets back, and the report says how much.

To close a valve, give its pipe a huge resistance, such as 1e30. To take a pipe out for one run, use
`--close`.

## Closing pipes for a repair

`--close PIPE` solves the network as though that pipe's line weren't in the file. It may be given
several times, and a pipe that's named twice counts once. Closing a supply pipe doesn't close its
return pipe. A name that isn't a pipe's exits with 2.

A junction is *cut off* if pipes joined it to one of the plants' junctions, and the open ones no longer
do. It's left out too, with the pipes and buildings that are attached to it. Straight after the "Solved"
line come the closed pipes and any cut-off junctions, in the file's order:

    Closed: s24, r24.
    Cut off: s4, s5, r4, r5.

The JSON has the same lists as `closed` and `cut_off`, and the second may be empty. Without `--close`
it has neither.

- **A building that takes heat is never left out.** If either of its junctions is cut off, the town
  can't do without those pipes, and gets "disconnected", with the building's name. If it's meant to go
  without, give it `heat=0`.
- A plant is *closed off* if pipes and plants joined it to a building that takes heat, and with those
  pipes closed they join it to none. It's left out, and has no row, line or JSON entry. Its junctions
  are cut off, as are those that open pipes join to them. The rest is still "disconnected" if no plant
  that's left holds both pressures.

## The answer

A pipe's flow, in kg/s, is positive from `from` to `to`. Its pressure drop, and its in and out
temperatures, go the way that the water does. A stagnant pipe has no flow and loses no heat, and its
water is at the ground's temperature. So is a junction's, if nothing arrives there.

Every plant has a check valve at its outlet, so one with no `max_heat` or `priority` either holds its
settings or stands idle. An idle plant sends no water and makes no heat, though pipes and buildings
still use its junctions.
- A plant with a `lift` is idle when the rest of the network keeps more than that across its junctions.
  It receives no water either.
- A plant that holds both pressures is idle when the rest keeps its supply junction above its
  `supply_pressure`. It still holds its `return_pressure`, and so may drain water.
- Pressure has to come from a plant, so even when no water moves, the strongest holds its settings.

The report gives each idle plant's excess over its setting, unless that would show as 0.00:

    Plant east stands idle, overpowered by 11.99 kPa.

In its row, "Lift kPa" is the real difference across its junctions, and "Supply °C" is still its
setting. In the JSON, its `sent` is 0.

### Plants on demand

A building's pressure to spare is what it has beyond its `min_drop`. Of those that take heat, the
*worst placed* is the first in the file that's within 0.001 kPa of having the least.

A plant that would exceed its `max_heat` falls below its setting, which is its `lift` or
`supply_pressure`, until it makes just that much. A plant is *flat out* if it holds its setting, is
overpowered or is at its `max_heat`, and one with no priority always is. With a priority, its setting
is only its ceiling:
- If the other plants serve every building, plants with a priority send nothing.
- Otherwise they're called on, lowest number first, each once those before it are flat out. The last
  one called *follows demand*, and leaves the worst-placed building nothing to spare.
- If no building takes heat, priorities are ignored.

Below its setting, a plant keeps its temperature, its check valve and any `return_pressure`, and its
real lift may be negative. The report names each such plant, unless the difference would show as 0.00:

    Plant west follows demand, at a lift of 150.27 kPa.
    Plant east is at its max_heat.
    Plant spare isn't needed.
    Building hospital is worst placed, with 0.00 kPa to spare.

In the JSON, each plant's `state` is `following`, `max_heat`, `not_needed`, `overpowered` or `holding`,
and `worst_placed` has `building` and `spare`, or is null if no building takes heat. A file with none
of the three optional settings gets neither, and no line on the worst placed. A setting counts even if
it's on something that `--close` leaves out.

### Diagnoses

| Diagnosis | When |
|-|-|
| The network is disconnected | It's in separate pieces, no pipes join a junction to a plant that holds its pressures, or `--close` cuts off a building that takes heat |
| The network can't meet demand | With every plant flat out, a building's water would be too cool, or it would lack its `min_drop`. Or the plants' `max_heat` isn't enough, in all or at a plant that no other can relieve |
| A plant would run backward | Water would be drawn out of it at its return junction, or has nowhere to go but backward through it |
| The calculation didn't converge | The search didn't settle, its answer failed the final check, or a plant that's needed couldn't be turned down far enough to follow demand |

When "can't meet demand" lists buildings, it first names each plant that's at its `max_heat`, in the
file's order:

    plant west is at its max_heat

If there's none, but the network is solved without its `max_heat` settings, it first says which plants
then make more than theirs, and how much.

A building that takes next to nothing, such as 1e-9 kW, can get "didn't converge", because its flow
counts as stagnant. The diagnosis then says to give it `heat=0`.

## Limits

### A town that works may be refused
- **The program can miss a state that works.** That happens to 90 of 60,000 small towns that were
  planned to work, nearly all with lukewarm plants or very light loads. It looks less hard in a network
  of more than 1,000 pipes and buildings, not counting dead ends. The diagnosis then describes the first
  state that it tried.
- **With `max_heat` or `priority`, that happens more often.** It refuses about 4 in 1,000 small towns
  whose settings were fitted tightly to a known state, many with cool plants. The more priorities there
  are, the fewer other states it tries.
- **A plant with a priority runs only while a building has nothing to spare.** If it's needed for its
  warmth, and leaves pressure to spare at any lift that works, the diagnosis says that it "can't follow
  demand". Take its priority away.
- **A plant that isn't needed still holds its `return_pressure`.** So if several plants hold both
  pressures, priorities can get a town refused because water would be drawn out of one of them.
- **Two networks in one file are disconnected,** even if each has its own plant.

### A solution may not be the only one
- **The program doesn't look for a second steady state.** A network can have several, mostly under a
  light load or where hot and cool plants' water meets, and a plant may be idle in only some of them.
  The program reports the first that it finds to work.
- **A later plant can be called on when earlier ones would do.** Plants are called on until one serves
  the buildings flat out. Only if that gives no solution does the program look for a plant that serves
  them at some lower lift, as a cool one may.

### "Solved" doesn't rule these out
- **The network may not be closed.** If several plants hold both pressures, one may add water that
  another drains. It's solved as stated, with the make-up water reported.
- **Nothing checks for freezing or boiling.** Water at −20 °C, or at 180 °C and no pressure, is "Solved".
- **Nothing checks for a pressure below 0.** It shows only in the junctions' table.
- **Nothing checks for a file that's cut short.** If what's left is a valid network, that's solved.

### A large town can take minutes
A *bypass* is a pipe that joins the supply side to the return side. Without any, a grid of 25,000 pipes
is solved in a few seconds at most, and one of 250,000 in under a minute and 400 MB. These things add to
the time:
- A very light load takes several times as long, and twice that if the first state that's tried doesn't
  work.
- An idle plant can double the time, and the larger grid then needs 700 MB. Many idle plants take longer
  still.
- Each plant with a priority adds to the time.
- Bypasses make a dense grid take 3 to 10 times as long, though they matter little in a town of
  branching streets.
- A refusal can take much longer than a solution, and several seconds even for a small town. With a
  `max_heat`, the town may also be solved again without it, to see whether that's to blame.
- **With bypasses, a town that misses narrowly can take 4 to 10 times as long to refuse as without.** A
  town *misses by far* if its buildings need more pressure than all its plants' lifts added up, and it's
  then spared that delay. Any smaller miss is *narrow*.

The table gives times that were measured on two kinds of town. In a *grid*, streets join every crossing
to its four neighbors, and the bypasses are at every tenth building. In a *branching* town, streets fork
like a tree, with a few loops, and the bypasses are at half of the streets' ends.

| Town | Plants | Pipes | Outcome | Without bypasses | With bypasses |
|-|-|-|-|-|-|
| Grid | 2 | 25,000 | Solved | 1 s | 2 s |
| Grid | 2 | 25,000 | Refused for a narrow miss | 1 s | 8 s |
| Grid | 2 | 250,000 | Solved | 20 s | 170 s, in 600 MB |
| Grid | 5, with priorities | 2,000 | Solved | under 1 s | under 1 s |
| Grid | 5, with priorities | 2,000 | Refused for a narrow miss | 3 s | 4 s |
| Grid | 5, with priorities | 25,000 | Solved | 2 s | 13 s |
| Grid | 5, with priorities | 25,000 | Refused for missing by far | 1 s | 3 s |
| Grid | 5, with priorities | 25,000 | Refused for too little `max_heat` | 18 s | 110 s |
| Grid | 5, with priorities | 25,000 | Refused for a narrow miss | 90 s | 380 s |
| Grid | 5, with priorities | 100,000 | Solved | 17 s | 170 s |
| Branching | 3, with priorities | 9,500 | Refused for missing by far | 3 s | 2 s |
| Branching | 3, with priorities | 25,000 | Solved | 3 s | 7 s |
| Branching | 3, with priorities | 25,000 | Refused for missing by far | 23 s | 9 s |
| Branching | 3, with priorities | 25,000 | Refused for a narrow miss | 8 s | 35 s |

## How sure it is

A solution has to obey the laws below. They're stated in src/laws.stet, which shares no code with the
solver or with the audit that checks them.
- Mass balances at every junction, and water leaves at the flow-weighted temperature of what arrives.
- Every pipe's pressure drop and heat loss follow the formulas above, and the heat that's produced is
  all accounted for.
- No plant runs backward, sends water at more than its `lift` or `supply_pressure`, lets go of its
  `return_pressure` or makes more than its `max_heat`. At least one holds its settings or sends water.
- While any building takes heat, a plant with a priority sends water only if those before it are flat
  out, and some such building has nothing to spare. A plant with no priority is always flat out. If no
  building takes heat, they all are.
- Every building gets its heat, from water that's warmer than it returns, with its `min_drop`. One
  that takes no heat draws no water.

The tolerances are 10⁻⁶ kPa, 10⁻⁶ K, and for heat, what 10⁻⁶ K makes of the flow that carries it, or
for the total and a `max_heat`, of 1 kg/s at least. For mass it's 10⁻⁹ of the buildings' total flow,
the largest pipe's or 1 kg/s, whichever is most. A stagnant pipe may also have the pressure drop that
such a flow would give it. Each comparison has its own tolerance, so a pipe's printed drop or a
building's printed heat may be twice that from its formula.

**Those laws are checked on every run,** by the *audit* in src/audit.stet. Nothing is proved about how
the search finds an answer. If none passes the audit, the network gets a diagnosis.

**These are proved,** in the floating-point arithmetic that the program uses, for runs that don't crash:
- The audit passes an answer if it obeys those laws, and only then.
- Every solution that the solver returns obeys them, with the pipes drawn as they were in the file.
- Redrawing pipes changes the signs of their flows, and not a bit of anything else in the solver's
  answer. If the solver refuses a network, it gives the same diagnosis however that's drawn.
- Apart from `--help`, nothing is written to standard output unless the solver returned a solution.
- The solution that's handed over for printing obeys the laws for the network that was read, unchanged.
  With `--close`, it obeys them for what's left of that network.
- No closed pipe is in what's left, so none carries water or loses heat. Every building that takes heat
  is still there, with its heat, `return_temperature` and `min_drop`. So is every plant that open pipes
  and plants still join to such a building. That the rest is as the file has it, such as the plants'
  settings or where a building is attached, isn't proved.
- Nothing is solved unless every name that `--close` gives is a pipe's.
- A mistake that's found in the file's lines, or in those names, exits with 2, and a diagnosis with 1.
  A solution exits with 0 if it was written, and 3 if that failed. Once the command line is accepted,
  nothing else exits with 0.

The proofs begin once the command line and the file have been read, and stop where numbers are turned
into text. A solver that refused every network would satisfy them. The tolerances also leave two
things open: how flow is shared around a loop whose pressure drops are all under 10⁻⁶ kPa, and the
pressure behind closed valves, whose leaks are under the mass tolerance.

**These are only tested:**
- The laws in src/laws.stet have the physics right. The audit is tried on two answers that were worked
  out by hand, with each number spoiled, and with single laws broken by just under and over their
  tolerances.
- A solution is found when there is one. The tests use random looped networks, a grid of 14,000 pipes,
  and towns planned backward from their answers, with lifts, make-up water, bypasses, standby plants
  and dead ends. As "Limits" says, this isn't always so.
- Every junction's pressure comes from a plant. This is tried only on files with no optional settings.
  The laws only ask that some plant holds its settings or sends water.
- Plants with a priority send nothing if the others could serve every building. The laws judge one
  state, and can't see what another would have been.
- `--close` cuts off the right junctions and leaves out a closed-off plant, however the pipes were
  drawn. Its two lists of names are right, and everything else keeps its settings and is joined as it
  was. On 4,000 small networks, that's compared with deleting lines from the file.
- A town that's found to miss by far has no state that works. The bound that shows this is tried on
  towns that are known to work with nothing to spare.
- A diagnosis mentions a `max_heat` that's its cause, with or without bypasses. This is tried on random
  towns.
- The right building is named as the worst placed, and each plant gets the right line and `state`.
- The two things that the tolerances leave open come out right, where the answers are known beforehand.
- Diagnoses are true. "Disconnected" is compared with a plain model on 3,000 small networks, and
  planned towns are tried with just enough pressure and just too little. Whether water has nowhere to go
  but backward is compared with a plain model too, and the advice for tiny buildings is followed until
  their towns are solved. The rest have examples.
- A flow is rounded to none if it's under a hundredth of the mass tolerance, or if it's a plant's
  backward flow of under half of that tolerance.
- The command line and the file are read correctly, with any mix of line ends. The report and the JSON
  are printed correctly, and no input crashes the program.

## For programmers

Start at src/solver.stet. Each of these files begins by describing its method.

| File | What it does |
|-|-|
| src/searches.stet | It decides which searches are made, in what order, and which one is diagnosed. |
| src/draws.stet | It makes one search for the buildings' flows, by Newton's method with damping. |
| src/hydraulics.stet | It finds the pipes' flows and the pressures for those, by Newton's method. |
| src/check_valves.stet | It finds which plants stand idle. |
| src/dispatch.stet | It calls on plants, with a search for each priority and a few to turn the last down. |
| src/pressure_bound.stet | It shows that a town with a bypass or a `max_heat` misses by far, so that one search will do. |
| src/acceptance.stet | It turns a search's result into a solution, if that passes the audit. |
| src/shortfalls.stet | It says what's wrong with a result that doesn't. |
| src/max_heat_blame.stet | It decides whether a `max_heat` is to blame for a refusal. |

NOTES.md has the rules that a change must keep. A module's tests are beside it, those of the whole
command are in src/main.tests and src/command/, and the scripts in test/ run the built program on large
towns. To check a change, run `stet prove --thorough` and then `stet test --thorough --scripts`.
