#!/usr/bin/env python3
"""Runs a town of 2,000 pipes and five plants on demand with $PROGRAM, and checks what it prints."""
import random

from harness import Town, grid_streets, run, solve

WIDTH = 23
COUNT = WIDTH * WIDTH
LIFT = 600
MIN_DROP = 70
PLANTS = {0: 95, COUNT - 1: 85, WIDTH - 1: 80, COUNT - WIDTH: 90, COUNT // 2: 75}  # by priority


def grid(max_heat, narrowness=1, bypasses=0):
    """The buildings take 26,450 kW, and the pipes lose about 1,000. Each plant has this max_heat."""
    rng = random.Random(1)
    town = Town(range(COUNT))
    for a, b in grid_streets(WIDTH):
        for side in "sr":
            resistance = narrowness * rng.uniform(0.005, 0.05)
            town.add_pipe(f"{side}{a}-{b}", f"{side}{a}", f"{side}{b}", resistance, heat_loss=0.01)
    for at in range(COUNT):
        back = rng.uniform(30, 55)
        town.add_building(at, at, heat=50, min_drop=MIN_DROP, return_temperature=back)
    for at in rng.sample(range(COUNT), bypasses):
        town.add_pipe(f"bypass{at}", f"s{at}", f"r{at}", resistance=5000, heat_loss=0)
    for priority, (at, temperature) in enumerate(PLANTS.items(), start=1):
        held = {"supply_pressure": 200 + LIFT, "return_pressure": 200}
        pressures = held if priority == 1 else {"lift": LIFT}
        town.add_plant(
            at, at, temperature=temperature, **pressures, max_heat=max_heat, priority=priority
        )
    return town


def assert_plants_stand(states, max_heat, **layout):
    """Checks that the plants have these states, and that the answer's numbers bear them out."""
    answer = solve(grid(max_heat, **layout))
    pressure = {name: state["pressure"] for name, state in answer["junctions"].items()}
    drops = [pressure[f"s{i}"] - pressure[f"r{i}"] for i in range(COUNT)]
    assert abs(min(drops) - MIN_DROP) < 1e-6
    worst = next(i for i, drop in enumerate(drops) if drop <= min(drops) + 0.001)
    assert answer["worst_placed"] == {"building": str(worst), "spare": drops[worst] - MIN_DROP}

    plants = answer["plants"].values()
    assert [plant["state"] for plant in plants] == states.split(), plants
    for at, plant in zip(PLANTS, plants):
        assert plant["heat"] < max_heat + 1e-4 and drops[at] < LIFT + 1e-6, at
        assert (plant["state"] == "max_heat") == (plant["heat"] > max_heat - 1e-4), at
        assert (plant["state"] == "holding") == (drops[at] > LIFT - 1e-6), at
        assert (plant["state"] == "not_needed") == (plant["sent"] == 0), at


def check_one_large_plant_serves_the_town():
    assert_plants_stand("following not_needed not_needed not_needed not_needed", max_heat=40000)


def check_plants_are_called_on_for_heat():
    assert_plants_stand("max_heat max_heat following not_needed not_needed", max_heat=10000)
    assert_plants_stand("max_heat max_heat max_heat max_heat following", max_heat=6700, bypasses=10)


def check_plants_are_called_on_for_pressure():
    assert_plants_stand("holding holding holding holding following", max_heat=40000, narrowness=30)


def check_too_little_heat_for_the_losses_is_refused():
    reasons = run(grid(max_heat=5300, bypasses=10), as_json=True).unmet_demand_reasons()
    assert "the plants' max_heat, 26500 kW in all, isn't enough" in reasons, reasons[:3]


def check_too_little_pressure_is_refused():
    reasons = run(grid(max_heat=8000, narrowness=100), as_json=True).unmet_demand_reasons()
    assert any("short of its min_drop" in reason for reason in reasons), reasons[:3]


check_one_large_plant_serves_the_town()
check_plants_are_called_on_for_heat()
check_plants_are_called_on_for_pressure()
check_too_little_heat_for_the_losses_is_refused()
check_too_little_pressure_is_refused()
