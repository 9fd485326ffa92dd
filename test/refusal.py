#!/usr/bin/env python3
"""Closes mains in towns with bypasses, and checks that $PROGRAM refuses them promptly."""
import random

from harness import UNMET_DEMAND, Town, run

LOOP_CHANCE = 0.1


def earlier_neighbors(at, width):
    """Returns the crossings to the left of this one and above it, unless it's on those edges."""
    neighbors = []
    if at % width > 0:
        neighbors.append(at - 1)
    if at >= width:
        neighbors.append(at - width)
    return neighbors


def branching_town(width, seed=1, bypass=1e5, on_demand=True):
    """Returns a town on a square of crossings, and its streets' names with the widest first.

    The streets branch out from crossing 0, with a few loops. They're sized for twice the town's
    load, and half of their ends have a bypass of this resistance.
    """
    rng, count = random.Random(seed), width * width
    own_peak = [round(10 * 60 ** rng.random()) for _ in range(count)]  # from 10 to 600 kW
    branch_peak = own_peak[:]  # with that of every crossing that it feeds
    resistances = {}

    # A crossing is fed from an earlier one, so going backward finishes a branch before its street.
    backward = range(count - 1, -1, -1)
    town = Town(backward)

    def add_street(source, at, peak):
        name, resistance = f"{source}-{at}", float(f"{1e5 / peak**2:.3g}")
        resistances[name] = resistance
        for side in "sr":
            town.add_pipe(side + name, f"{side}{source}", f"{side}{at}", resistance, heat_loss=0.02)

    for at in backward:
        town.add_building(f"b{at}", at, heat=own_peak[at] / 2, return_temperature=30 + at % 6 * 5)
        is_street_end = branch_peak[at] == own_peak[at]
        if is_street_end and at % 2 == 1:
            town.add_pipe(f"by{at}", f"s{at}", f"r{at}", bypass, heat_loss=0)

        sources = earlier_neighbors(at, width)
        rng.shuffle(sources)
        has_loop = rng.random() < LOOP_CHANCE
        if sources:
            branch_peak[sources[0]] += branch_peak[at]
            add_street(sources[0], at, branch_peak[at])
        if has_loop and len(sources) == 2:
            add_street(sources[1], at, own_peak[at])

    middle, in_last_row = count // 2 + width // 2, count - width + 5
    plants = [
        (0, {"temperature": 90, "supply_pressure": 1300, "return_pressure": 300}),
        (middle, {"temperature": 80, "lift": 800}),
        (in_last_row, {"temperature": 95, "lift": 800}),
    ]
    for turn, (at, settings) in enumerate(plants):
        town.add_plant(f"p{turn}", at, **settings, priority=turn + 1 if on_demand else None)
    return town, sorted(resistances, key=resistances.get)


def assert_prompt(solving, refusing, factor):
    assert refusing < factor * solving, f"solved in {solving:.1f} s, but refused in {refusing:.1f} s"


def check_a_large_town_is_refused_promptly_and_in_full():
    town, _ = branching_town(64)
    solved = run(town)
    assert solved.exit_code == 0, solved.stderr

    # These are what the program said when it still made every search. Skipping some mustn't change
    # how many of the 4,096 buildings are listed as going short, or which is the worst.
    buildings_short = 2377
    worst = "building b3263 needs 1.22788 kg/s, but its supply would then be 168062 kPa below its return"

    refused = run(town, closed=["s3-4", "r3-4"])
    reasons = refused.unmet_demand_reasons()
    assert (len(reasons), reasons[0]) == (buildings_short, worst), (len(reasons), reasons[:2])
    assert_prompt(solved.seconds, refused.seconds, factor=4)


def check_closing_any_main_is_refused_about_as_fast_as_solving_on_demand():
    solving = refusing = refusals = 0
    for seed in range(2, 8):
        bypass = (1e4, 1e5, 1e6)[seed % 3]
        solved = run(branching_town(40, seed, bypass)[0])
        town, streets = branching_town(40, seed, bypass, on_demand=seed % 2 == 0)

        # Every tenth of the 40 widest is closed in turn, on both sides or just the supply side.
        for street, sides in zip(streets[:40:10], ["sr", "s", "sr", "s"]):
            result = run(town, closed=[side + street for side in sides])
            if result.stderr.startswith(UNMET_DEMAND):
                refusals += 1
                refusing += result.seconds
                solving += solved.seconds

    assert refusals >= 12, refusals
    assert_prompt(solving, refusing, factor=3)


check_a_large_town_is_refused_promptly_and_in_full()
check_closing_any_main_is_refused_about_as_fast_as_solving_on_demand()
