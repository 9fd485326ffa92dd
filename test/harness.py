"""Writes networks and runs $PROGRAM on them, for the scripts in this folder."""
import json
import os
import resource
import subprocess
from dataclasses import dataclass

HEAT_CAPACITY = 4.19
GROUND = 8.0
UNMET_DEMAND = "heatnet: no solution: the network can't meet demand"


class Town:
    """A network's file. Crossing 7 has the supply junction s7 and the return junction r7."""

    def __init__(self, crossings):
        self.lines = [f"water heat_capacity={HEAT_CAPACITY}", f"ground temperature={GROUND}"]
        self.lines += [f"junctions s{at} r{at}" for at in crossings]

    def add_pipe(self, name, start, end, resistance, heat_loss):
        ends = {"from": start, "to": end}
        self._add("pipe", name, **ends, resistance=resistance, heat_loss=heat_loss)

    def add_plant(self, name, at, **settings):
        self._add("plant", name, **{"supply": f"s{at}", "return": f"r{at}"}, **settings)

    def add_building(self, name, at, **settings):
        self._add("building", name, **{"supply": f"s{at}", "return": f"r{at}"}, **settings)

    def _add(self, kind, name, **settings):
        """Leaves out any setting that's None."""
        words = [f"{key}={value}" for key, value in settings.items() if value is not None]
        self.lines.append(" ".join([kind, str(name), *words]))


def grid_streets(width):
    """Returns the pairs of neighbors in a square grid, whose crossings are numbered row by row."""
    count = width * width
    along_rows = [(at, at + 1) for at in range(count) if at % width != width - 1]
    along_columns = [(at, at + width) for at in range(count - width)]
    return along_rows + along_columns


@dataclass
class Run:
    exit_code: int
    stdout: str
    stderr: str
    seconds: float  # of processor time, which other work on the machine adds little to

    def unmet_demand_reasons(self):
        """Checks that the town was refused as unable to meet demand, and returns the reasons."""
        assert (self.exit_code, self.stdout) == (1, ""), self.stderr
        headline, *reasons = self.stderr.splitlines()
        assert headline == UNMET_DEMAND, headline
        return [reason.removeprefix("  ") for reason in reasons]


def run(town, closed=(), as_json=False):
    command = [os.environ["PROGRAM"], "-"]
    if as_json:
        command.append("--json")
    for pipe in closed:
        command += ["--close", str(pipe)]

    before = resource.getrusage(resource.RUSAGE_CHILDREN).ru_utime
    result = subprocess.run(command, input="\n".join(town.lines), text=True, capture_output=True)
    seconds = resource.getrusage(resource.RUSAGE_CHILDREN).ru_utime - before
    return Run(result.returncode, result.stdout, result.stderr, seconds)


def solve(town, closed=()):
    """Checks that the town is solved, and returns the JSON."""
    result = run(town, closed, as_json=True)
    assert result.exit_code == 0, result.stderr
    return json.loads(result.stdout)
