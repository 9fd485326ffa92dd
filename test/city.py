#!/usr/bin/env python3
"""Solves a city-sized grid with $PROGRAM, in winter and summer, and checks what it prints."""
import math
import random
from collections import defaultdict

from harness import GROUND, HEAT_CAPACITY, Town, grid_streets, solve

WIDTH = 60
COUNT = WIDTH * WIDTH
LIFT = 700
PLANTS = {0: 95.0, COUNT - 1: 80.0}  # each plant's crossing and temperature
WINTER, SUMMER = 1.0, 0.03  # shares of the buildings' full load


def city(load):
    """Returns (from, to, resistance, heat loss) for pipes, and (crossing, heat, °C) for buildings."""
    rng = random.Random(1)
    pipes = [
        (f"{side}{a}", f"{side}{b}", rng.uniform(1e-4, 1e-3), rng.uniform(0.005, 0.05))
        for a, b in grid_streets(WIDTH)
        for side in "sr"
    ]
    buildings = [(at, load * rng.uniform(10, 100), rng.uniform(30, 55)) for at in range(COUNT)]
    return pipes, buildings


def town_of(pipes, buildings):
    """A pipe is named for its place in the list, and a plant or a building for its crossing."""
    town = Town(range(COUNT))
    for at, temperature in PLANTS.items():
        held = {"supply_pressure": 200 + LIFT, "return_pressure": 200}
        town.add_plant(at, at, temperature=temperature, **(held if at == 0 else {"lift": LIFT}))
    for name, pipe in enumerate(pipes):
        town.add_pipe(name, *pipe)
    for at, heat, back in buildings:
        town.add_building(at, at, heat=heat, return_temperature=back)
    return town


def assert_balanced(pipes, buildings, answer, left_out=()):
    """Works out every balance again. Standby plants are left out, so they have to be idle."""
    pressure = {name: state["pressure"] for name, state in answer["junctions"].items()}
    temperature = {name: state["temperature"] for name, state in answer["junctions"].items()}
    mass, energy = defaultdict(float), defaultdict(float)

    def carry(source, target, flow, arriving):
        mass[source] -= flow
        energy[source] -= flow * temperature[source]
        mass[target] += flow
        energy[target] += flow * arriving

    for i, (start, end, resistance, loss) in enumerate(pipes):
        if i in left_out:
            assert str(i) not in answer["pipes"], i
            continue
        flow = answer["pipes"][str(i)]["flow"]
        assert abs(pressure[start] - pressure[end] - resistance * flow * abs(flow)) < 1e-6, i
        if flow != 0:
            source, target = (start, end) if flow > 0 else (end, start)
            kept = math.exp(-loss / (HEAT_CAPACITY * abs(flow)))
            carry(source, target, abs(flow), GROUND + (temperature[source] - GROUND) * kept)
    for at, heat, back in buildings:
        flow = answer["buildings"][str(at)]["flow"]
        assert abs(HEAT_CAPACITY * flow * (temperature[f"s{at}"] - back) - heat) < 1e-6, at
        carry(f"s{at}", f"r{at}", flow, back)
    for at, supply_temperature in PLANTS.items():
        assert abs(pressure[f"s{at}"] - pressure[f"r{at}"] - LIFT) < 1e-6, at
        carry(f"r{at}", f"s{at}", answer["plants"][str(at)]["sent"], supply_temperature)
    assert all(abs(left) < 1e-7 for left in mass.values())
    assert all(abs(left) < 1e-5 for left in energy.values())


def check_city_balances(load):
    pipes, buildings = city(load)
    assert_balanced(pipes, buildings, solve(town_of(pipes, buildings)))


def check_weaker_standby_plants_stay_idle():
    pipes, buildings = city(SUMMER)
    town = town_of(pipes, buildings)
    for at in range(100, COUNT, 170):
        town.add_plant(at, at, temperature=85, lift=LIFT - 100)
    assert_balanced(pipes, buildings, solve(town))


def check_redrawing_every_pipe_changes_only_signs():
    pipes, buildings = city(SUMMER)
    backward = [(end, start, *rest) for start, end, *rest in pipes]
    redrawn = solve(town_of(backward, buildings))
    for state in redrawn["pipes"].values():
        state["flow"] = -state["flow"]
    assert redrawn == solve(town_of(pipes, buildings))


def check_city_balances_with_an_empty_district_cut_off():
    pipes, buildings = city(SUMMER)
    district = [row * WIDTH + column for row in range(20, 40) for column in range(20, 40)]
    junctions = [f"{side}{at}" for at in district for side in "sr"]
    inside = set(junctions)
    touching = {i for i, (start, end, *_) in enumerate(pipes) if start in inside or end in inside}
    border = [i for i, (start, end, *_) in enumerate(pipes) if (start in inside) != (end in inside)]
    emptied = [(at, 0 if at in district else heat, back) for at, heat, back in buildings]
    served = [(at, heat, back) for at, heat, back in emptied if heat > 0]

    # The answer lists the pipes in the file's order, whatever the command line's is.
    answer = solve(town_of(pipes, emptied), closed=reversed(border))
    assert answer["closed"] == [str(i) for i in border]
    assert answer["cut_off"] == junctions
    assert len(answer["buildings"]) == len(served)
    assert_balanced(pipes, served, answer, left_out=touching)


check_city_balances(WINTER)
check_city_balances(SUMMER)
check_weaker_standby_plants_stay_idle()
check_redrawing_every_pipe_changes_only_signs()
check_city_balances_with_an_empty_district_cut_off()
