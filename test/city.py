#!/usr/bin/env python3
"""Solves a city-sized grid with $PROGRAM, in winter and summer, and checks what it prints."""
import json
import math
import os
import random
import subprocess
from collections import defaultdict

WIDTH = 60
HEAT_CAPACITY = 4.19
GROUND = 8.0
PLANTS = {0: 95.0, WIDTH * WIDTH - 1: 80.0}  # each plant's crossing and temperature


def city(load):
    rng = random.Random(1)
    count = WIDTH * WIDTH
    streets = [(i, i + 1) for i in range(count) if (i + 1) % WIDTH]
    streets += [(i, i + WIDTH) for i in range(count - WIDTH)]
    pipes = [
        (f"{side}{a}", f"{side}{b}", rng.uniform(1e-4, 1e-3), rng.uniform(0.005, 0.05))
        for a, b in streets
        for side in "sr"
    ]
    buildings = [(i, load * rng.uniform(10, 100), rng.uniform(30, 55)) for i in range(count)]
    return pipes, buildings


def solve(pipes, buildings, standby=(), closed=()):
    lines = [f"water heat_capacity={HEAT_CAPACITY}", f"ground temperature={GROUND}"]
    lines += [f"junctions s{i} r{i}" for i in range(WIDTH * WIDTH)]
    for at, temperature in PLANTS.items():
        pressures = "supply_pressure=900 return_pressure=200" if at == 0 else "lift=700"
        lines.append(f"plant {at} supply=s{at} return=r{at} temperature={temperature} {pressures}")
    for at in standby:
        lines.append(f"plant {at} supply=s{at} return=r{at} temperature=85 lift=600")
    for i, (start, end, resistance, loss) in enumerate(pipes):
        lines.append(f"pipe {i} from={start} to={end} resistance={resistance} heat_loss={loss}")
    for at, heat, back in buildings:
        lines.append(
            f"building {at} supply=s{at} return=r{at} heat={heat} return_temperature={back}"
        )
    command = [os.environ["PROGRAM"], "--json", "-"]
    command += [word for i in closed for word in ("--close", str(i))]
    run = subprocess.run(command, input="\n".join(lines), text=True, capture_output=True)
    assert run.returncode == 0, run.stderr
    return json.loads(run.stdout)


def check(pipes, buildings, answer, left_out=()):
    pressure = {name: state["pressure"] for name, state in answer["junctions"].items()}
    temperature = {name: state["temperature"] for name, state in answer["junctions"].items()}
    mass, energy = defaultdict(float), defaultdict(float)

    def carry(source, target, flow, arriving):
        mass[source] -= flow
        energy[source] -= flow * temperature[source]
        mass[target] += flow
        energy[target] += flow * arriving

    for i, (start, end, resistance, loss) in enumerate(pipes):
        if i in left_out:
            assert str(i) not in answer["pipes"], i
            continue
        flow = answer["pipes"][str(i)]["flow"]
        assert abs(pressure[start] - pressure[end] - resistance * flow * abs(flow)) < 1e-6, i
        if flow != 0:
            source, target = (start, end) if flow > 0 else (end, start)
            kept = math.exp(-loss / (HEAT_CAPACITY * abs(flow)))
            carry(source, target, abs(flow), GROUND + (temperature[source] - GROUND) * kept)
    for at, heat, back in buildings:
        flow = answer["buildings"][str(at)]["flow"]
        assert abs(HEAT_CAPACITY * flow * (temperature[f"s{at}"] - back) - heat) < 1e-6, at
        carry(f"s{at}", f"r{at}", flow, back)
    for at, supply_temperature in PLANTS.items():
        assert abs(pressure[f"s{at}"] - pressure[f"r{at}"] - 700) < 1e-6, at
        carry(f"r{at}", f"s{at}", answer["plants"][str(at)]["sent"], supply_temperature)
    assert all(abs(left) < 1e-7 for left in mass.values())
    assert all(abs(left) < 1e-5 for left in energy.values())


for load in (1.0, 0.03):
    pipes, buildings = city(load)
    answer = solve(pipes, buildings)
    check(pipes, buildings, answer)

# The check leaves standby plants out of its balances, so it passes only if they're all idle.
check(pipes, buildings, solve(pipes, buildings, standby=range(100, WIDTH * WIDTH, 170)))

redrawn = solve([(end, start, *rest) for start, end, *rest in pipes], buildings)
for state in redrawn["pipes"].values():
    state["flow"] = -state["flow"]
assert redrawn == answer

# Closing every pipe into an empty district cuts it off, and the rest balances without those pipes.
district = {row * WIDTH + column for row in range(20, 40) for column in range(20, 40)}
ends_inside = [(int(a[1:]) in district) + (int(b[1:]) in district) for a, b, *_ in pipes]
closed = [i for i, count in enumerate(ends_inside) if count == 1]
emptied = [(at, 0 if at in district else heat, back) for at, heat, back in buildings]
repaired = solve(pipes, emptied, closed=reversed(closed))
assert repaired["closed"] == [str(i) for i in closed]
assert repaired["cut_off"] == [f"{side}{at}" for at in sorted(district) for side in "sr"]
served = [building for building in buildings if building[0] not in district]
assert len(repaired["buildings"]) == len(served)
check(pipes, served, repaired, left_out={i for i, count in enumerate(ends_inside) if count})
