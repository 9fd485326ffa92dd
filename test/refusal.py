#!/usr/bin/env python3
"""Closes mains in towns with bypasses, and checks that $PROGRAM refuses them promptly."""
import os
import random
import re
import resource
import subprocess


def town(width, seed=1, bypass=1e5, on_demand=True):
    """Returns a town with pipes sized for twice its load, and a bypass at half its street ends."""
    rng, count = random.Random(seed), width * width
    heat = [round(10 * 60 ** rng.random()) for _ in range(count)]
    peak = heat[:]
    lines = ["water heat_capacity=4.19", "ground temperature=8"]
    for i in reversed(range(count)):
        lines.append(f"junctions s{i} r{i}")
        lines.append(
            f"building b{i} supply=s{i} return=r{i} heat={heat[i] / 2}"
            f" return_temperature={30 + i % 6 * 5}"
        )
        if peak[i] == heat[i] and i % 2:
            lines.append(f"pipe by{i} from=s{i} to=r{i} resistance={bypass} heat_loss=0")
        near = [i - 1] * (i % width > 0) + [i - width] * (i >= width)
        rng.shuffle(near)
        for j in near[:1]:
            peak[j] += peak[i]
        for j, size in zip(near[: 1 + (rng.random() < 0.1)], [peak[i], heat[i]]):
            for side in "sr":
                lines.append(
                    f"pipe {side}{j}-{i} from={side}{j} to={side}{i}"
                    f" resistance={1e5 / size**2:.3g} heat_loss=0.02"
                )
    plants = [
        (0, "temperature=90 supply_pressure=1300 return_pressure=300"),
        (count // 2 + width // 2, "temperature=80 lift=800"),
        (count - width + 5, "temperature=95 lift=800"),
    ]
    for turn, (at, settings) in enumerate(plants):
        priority = f" priority={turn + 1}" if on_demand else ""
        lines.append(f"plant p{turn} supply=s{at} return=r{at} {settings}{priority}")
    return "\n".join(lines)


def run(file, closed=()):
    """Also returns the processor time that it took, which other work on the machine adds little to."""
    command = [os.environ["PROGRAM"], "-"] + [word for pipe in closed for word in ("--close", pipe)]
    before = resource.getrusage(resource.RUSAGE_CHILDREN).ru_utime
    result = subprocess.run(command, input=file, text=True, capture_output=True)
    return result, resource.getrusage(resource.RUSAGE_CHILDREN).ru_utime - before


city = town(64)
solved, solving = run(city)
assert solved.returncode == 0, solved.stderr
refused, refusing = run(city, ["s3-4", "r3-4"])
reasons = refused.stderr.splitlines()
assert (refused.returncode, len(reasons)) == (1, 2378), reasons[:3]
assert reasons[:2] == [
    "heatnet: no solution: the network can't meet demand",
    "  building b3263 needs 1.22788 kg/s, but its supply would then be 168062 kPa below its return",
], reasons[:2]
assert refusing < 4 * solving, f"solved in {solving:.1f} s, but refused in {refusing:.1f} s"

# Whichever main is closed, on one side or both, refusing takes about as long as solving on demand.
solving = refusing = refusals = 0
for seed in range(2, 8):
    bypass = (1e4, 1e5, 1e6)[seed % 3]
    _, solved_in = run(town(40, seed, bypass))
    city = town(40, seed, bypass, on_demand=seed % 2 == 0)
    mains = sorted(re.findall(r"pipe s(\S+) .* resistance=(\S+)", city), key=lambda m: float(m[1]))
    for rank, (main, _) in enumerate(mains[:40:10]):
        result, seconds = run(city, [side + main for side in ("sr", "s")[rank % 2]])
        if "can't meet demand" in result.stderr:
            refusals += 1
            refusing += seconds
            solving += solved_in
assert refusals >= 12, refusals
assert refusing < 3 * solving, f"solved in {solving:.1f} s, but refused in {refusing:.1f} s"
