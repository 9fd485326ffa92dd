# Notes

## Open questions about the spec
- **Can a leak through closed valves overpower a plant?** Not if it's under half the mass tolerance.
  That plant is shown holding its settings with no flow, and isn't said to be idle.
- **Which of two plants in series holds its lift, if together they're overpowered?** No water moves
  through them, so either could. One does, and the other is shown with the whole excess.

## Rules that must always hold
1. At every junction, as much water leaves as arrives.
2. Water leaves a junction at the flow-weighted temperature of what really arrives, whichever way
   the pipes were drawn, and all the heat that plants put in is accounted for.
3. Every pipe's pressure drop and heat loss follow from its coefficients, and every plant that sends
   water holds the temperature and pressures that I gave it. No plant runs backward, none is idle
   where its settings would let it send water, and all pressure comes from a plant.
4. Every building gets its stated heat, from water that's warmer than it returns and that has the
   pressure to get through it.
5. Redrawing a pipe backward changes only its flow's sign.
6. A network that's disconnected, can't meet demand or won't converge gets a diagnosis, and never
   anything that looks like a solution.
7. A network that works isn't refused just because it's looped, lightly loaded or partly stagnant,
   or because it has dead ends or an overpowered plant. The search can still miss a state that works,
   as README.md's limits say.

## Other rules
- A building with `heat=0` draws nothing, and needs neither pressure nor warm water.
- A building needs no pressure drop of its own: its supply only mustn't be below its return.
- A building may be fed from the return side, and a pipe may join the two sides, as a bypass.
- Two plants can't share a junction, and nothing can have both ends at one junction.
- A plant's water mixes with whatever else arrives at its supply junction.
- A plant that would run backward by under half the mass tolerance is shown with no flow there.
- A plant that gets back hotter water than it sends is shown with negative heat.
- Make-up water comes in at the ground's temperature, and drained water's heat is counted above it.
- Water that's colder than the ground gains heat, which is shown as a negative loss.
- A resistance above 1e30 is taken as 1e30. What lies behind closed valves isn't "disconnected", and
  has the pressure at which their leaks balance.
- A dead end is a part of any shape that hangs from one junction, and has no plant and no building
  that takes heat.
- If a building can't get its heat at any flow, the diagnosis leaves out other buildings' shortages of
  pressure. Otherwise those are listed with the worst first.
- A building whose flow is small enough to count as stagnant, under 10⁻¹¹ of the total or of 1 kg/s,
  can get "didn't converge". Each such building is told to take `heat=0`. If there's none, so is one
  that hasn't settled at up to 100 times that flow, since parallel pipes may share it.
