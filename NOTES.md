# Notes

## Rules that must always hold
src/laws.stet cites the first five by number.

1. At every junction, as much water leaves as arrives.
2. Water leaves a junction at the flow-weighted temperature of what really arrives, whichever way
   the pipes were drawn, and all the heat that plants put in is accounted for.
3. Every pipe's pressure drop and heat loss follow from its coefficients.
4. All pressure comes from plants, and every plant keeps to what the file gives it.
   - It keeps its temperature and any return pressure. It never runs backward, sends water above its
     setting or makes more than its `max_heat`.
   - It falls below its setting only at its `max_heat`, unless it has a priority and some building
     takes heat. It then sends water only if the plants before it are flat out and the worst-placed
     building has nothing to spare.
5. Every building gets its stated heat, from water that's warmer than it returns and whose supply is
   at least its `min_drop` above its return. So a repair that's "Solved" leaves out no building that
   takes heat, and no plant that's still joined to one.
6. No water passes through a pipe that `--close` names, and it loses no heat.
7. Redrawing a pipe backward changes only its flow's sign.
8. A file gets the same answer whichever line ends it has.
9. A network that's disconnected, can't meet demand or won't converge gets a diagnosis, and never
   anything that looks like a solution. If it can't meet demand, but is solved without its `max_heat`
   settings, the diagnosis mentions `max_heat`.
10. A network that works isn't refused just because it's looped, lightly loaded or partly stagnant,
    or because it has dead ends or an overpowered plant. The search can still miss a state that works,
    as README.md's limits say.

## Other rules

### The file and the command line
- A building may be fed from the return side, and a pipe may join the two sides, as a bypass.
- Two plants can't share a junction, and nothing can have both ends at one junction.
- A priority is written in digits, so `2.0` is a mistake.
- Even `min_drop=0` counts as an optional setting, and so brings `state` and the worst placed.
- A closed pipe's line is still read, so a mistake in it is still a mistake.
- If `--close` is given several names that aren't pipes', the message gives the first.

### Pipes and buildings
- A building with `heat=0` draws nothing, and needs neither pressure nor warm water.
- Water that's colder than the ground gains heat, which is shown as a negative loss.
- A resistance above 1e30 is taken as 1e30. What lies behind closed valves isn't "disconnected", and
  has the pressure at which their leaks balance.
- A dead end is a part of any shape that hangs from one junction, and has no plant and no building
  that takes heat.
- A bypass is the narrowest pipe on a way from a supply junction to a return junction, counting those
  of plants and of buildings that take heat.

### Plants
- A plant's water mixes with whatever else arrives at its supply junction.
- A plant that gets back hotter water than it sends is shown with negative heat.
- Make-up water comes in at the ground's temperature, and drained water's heat is counted above it.
- A plant that would run backward by under half the mass tolerance is shown with no flow there. So
  such a leak through closed valves doesn't overpower it, and it's shown holding its settings.
- If two plants in series are overpowered together, one holds its lift, and the other is shown with
  the whole excess.
- A plant that isn't needed holds its setting, with no flow, if nothing else gives some junction a
  pressure.
- The last plant that's called on is said to follow demand even if that takes just its `max_heat`.
- If a building has nothing to spare over a whole range of that plant's lifts, as one whose `min_drop`
  is the lift of a plant beside it does, any of those lifts may be reported.
- A repair keeps a plant that was never joined to a building that takes heat. So in a town where no
  building takes heat, closing every pipe to one of two plants is "disconnected".

### Diagnoses
- If a building can't get its heat at any flow, the diagnosis leaves out other buildings' shortages of
  pressure. Otherwise those are listed with the worst first.
- If a `max_heat` is too low, and no other plant can relieve it, the reason says how much more that
  plant would have to make. A bypass is no relief. If one lets the plant keep to its `max_heat` while
  buildings go short, the amount is worked out with the bypasses shut, so it leaves out what they lose.
- With a bypass, every plant can be at its `max_heat` while buildings lack pressure. The diagnosis
  then says first that the `max_heat` isn't enough, and lists the buildings only if their flows settle.
- A plant that a starved building's flow takes over its `max_heat` is said to be at it.
- A building's flow counts as stagnant if it's under 10⁻¹¹ of the total or of 1 kg/s. If that gets
  "didn't converge", each such building is told to take `heat=0`. If there's none, so is one that
  hasn't settled at up to 100 times that flow, since parallel pipes may share it.
