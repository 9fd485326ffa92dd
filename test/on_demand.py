#!/usr/bin/env python3
"""Runs a town of 2,000 pipes and five plants on demand with $PROGRAM, and checks what it prints."""
import json
import os
import random
import subprocess

WIDTH = 23
COUNT = WIDTH * WIDTH
LIFT = 600
MIN_DROP = 70
PLANTS = {0: 95, COUNT - 1: 85, WIDTH - 1: 80, COUNT - WIDTH: 90, COUNT // 2: 75}  # by priority


def run(max_heat, narrowness=1, bypasses=0):
    rng = random.Random(1)
    lines = ["water heat_capacity=4.19", "ground temperature=8"]
    streets = [(i, i + 1) for i in range(COUNT) if (i + 1) % WIDTH]
    streets += [(i, i + WIDTH) for i in range(COUNT - WIDTH)]
    for a, b in streets:
        for side in "sr":
            lines.append(
                f"pipe {side}{a}-{b} from={side}{a} to={side}{b} heat_loss=0.01"
                f" resistance={narrowness * rng.uniform(0.005, 0.05)}"
            )
    for i in range(COUNT):
        lines.append(f"junctions s{i} r{i}")
        lines.append(
            f"building {i} supply=s{i} return=r{i} heat=50 min_drop={MIN_DROP}"
            f" return_temperature={rng.uniform(30, 55)}"
        )
    for i in rng.sample(range(COUNT), bypasses):
        lines.append(f"pipe bypass{i} from=s{i} to=r{i} resistance=5000 heat_loss=0")
    for turn, (at, temperature) in enumerate(PLANTS.items()):
        pressures = f"lift={LIFT}" if turn else f"supply_pressure={200 + LIFT} return_pressure=200"
        lines.append(
            f"plant {at} supply=s{at} return=r{at} temperature={temperature} {pressures}"
            f" max_heat={max_heat} priority={turn + 1}"
        )
    command = [os.environ["PROGRAM"], "--json", "-"]
    return subprocess.run(command, input="\n".join(lines), text=True, capture_output=True)


def check(max_heat, states, **town):
    result = run(max_heat, **town)
    assert result.returncode == 0, result.stderr
    answer = json.loads(result.stdout)
    pressure = {name: state["pressure"] for name, state in answer["junctions"].items()}
    drops = [pressure[f"s{i}"] - pressure[f"r{i}"] for i in range(COUNT)]
    assert abs(min(drops) - MIN_DROP) < 1e-6
    worst = next(i for i, drop in enumerate(drops) if drop <= min(drops) + 0.001)
    assert answer["worst_placed"] == {"building": str(worst), "spare": drops[worst] - MIN_DROP}

    plants = answer["plants"].values()
    assert [plant["state"] for plant in plants] == states.split(), plants
    for at, plant in zip(PLANTS, plants):
        assert plant["heat"] < max_heat + 1e-4 and drops[at] < LIFT + 1e-6, at
        assert (plant["state"] == "max_heat") == (plant["heat"] > max_heat - 1e-4), at
        assert (plant["state"] == "holding") == (drops[at] > LIFT - 1e-6), at
        assert (plant["state"] == "not_needed") == (plant["sent"] == 0), at


def check_refused(max_heat, reason, **town):
    result = run(max_heat, **town)
    assert (result.returncode, result.stdout) == (1, "")
    assert "can't meet demand" in result.stderr and reason in result.stderr, result.stderr


# The buildings take 26,450 kW, and the pipes lose about 1,000.
check(40000, "following not_needed not_needed not_needed not_needed")
check(10000, "max_heat max_heat following not_needed not_needed")
check(6700, "max_heat max_heat max_heat max_heat following", bypasses=10)
check(40000, "holding holding holding holding following", narrowness=30)
check_refused(5300, "the plants' max_heat, 26500 kW in all, isn't enough", bypasses=10)
check_refused(8000, "short of its min_drop", narrowness=100)
