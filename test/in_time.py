#!/usr/bin/env python3
"""Checks that a group which is hard to pack still gets its plan soon. $PROGRAM is the built tool."""
import os
import random
import subprocess

PATIENCE = 100  # seconds, which is over five times what the slowest needs


def plan(wattages, most_bulbs, limit):
    """Lights up to `most_bulbs` of each of many wattages together."""
    rng = random.Random(1)
    lines = [f"limit {limit}", "drum d", "panel p drum=d"]
    for n in range(wattages):
        lines.append(f"lamp l{n} watts={rng.randint(20_000, 90_000) / 1000}")
        lines.append(f"line b l{n} {rng.randint(1, most_bulbs)} 0,0 9,9")
    name = f"{wattages}-wattages-{most_bulbs}-each-{limit}-W.lights"
    with open(name, "w") as file:
        file.write("\n".join(lines + ["frame b"]))
    subprocess.check_output([os.environ["PROGRAM"], "plan", name], timeout=PATIENCE)


# From a few wattages with many bulbs to the opposite, and from 3 bulbs on a circuit to thousands.
for wattages, most_bulbs in [(3, 200_000), (12, 3000), (60, 300), (300, 30), (1000, 30), (4000, 1)]:
    for limit in (200, 1000, 300_000):
        plan(wattages, most_bulbs, limit)
