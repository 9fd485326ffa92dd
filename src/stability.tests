import ./draw_limits
import ./planned_town { planned_town }

test "a state is called stable just when nudging the valves shows that it is" {
  town = planned_town(each(0..300), each(0.3, 3.0), style: :lukewarm)
  limits = draw_limits.limits(town.network)
  openings = List.filled_by(limits.size, i => {
    (town.draws[i] / limits[i].least).ln() / (limits[i].most / limits[i].least).ln()
  })

  planned = draws.search(town.network, 0, openings) else panic("it couldn't start")
  expect planned.is_settled()
  expect is_stable(town.network, planned) == town.is_stable()
}
