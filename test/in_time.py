#!/usr/bin/env python3
"""Checks that a group which is hard to pack still gets its plan soon, and that many circuits are soon
shared among feeds."""
import random

from tool import run, write_design

PATIENCE = 100  # seconds, which is over five times what the slowest needs
SHARING_PATIENCE = 30  # likewise


def plan(wattages, most_bulbs, limit):
    """Lights up to `most_bulbs` of each of many wattages together."""
    rng = random.Random(1)
    lines = [f"limit {limit}", "drum d", "panel p drum=d"]
    for n in range(wattages):
        lines.append(f"lamp l{n} watts={rng.randint(20_000, 90_000) / 1000}")
        lines.append(f"line b l{n} {rng.randint(1, most_bulbs)} 0,0 9,9")
    name = f"{wattages}-wattages-{most_bulbs}-each-{limit}-W.lights"
    run("plan", write_design(name, lines + ["frame b"]), timeout=PATIENCE)


def share(circuits, feeds, drums, frame_counts, ties_a_panel):
    """Shares circuits of one bulb each, with random watts and timings."""
    rng = random.Random(1)
    lines = ["limit 100"] + [f"feed f{n} {rng.randint(900_000, 1_000_000)}" for n in range(feeds)]
    lines += [f"lamp l{n} watts={rng.randint(50_001, 100_000) / 1000}" for n in range(20)]
    bulbs = range(1, circuits // drums // len(frame_counts) + 1)
    for drum in range(drums):
        lines.append(f"drum d{drum} diameter=10000 brush=1")
        for count in frame_counts:
            tie = f" feed=f{drum % feeds}" if ties_a_panel and count == frame_counts[0] else ""
            lines.append(f"panel p{drum}-{count} drum=d{drum}{tie}")
            lines += [f"bulbs b l{rng.randrange(20)} 0,0" for _ in bulbs]
            for _ in range(count):
                lines.append(" ".join(["frame"] + [f"b:{n}" for n in bulbs if rng.random() < 0.5]))
    name = f"{feeds}-feeds-{drums}-drums.lights"
    run("power", write_design(name, lines), timeout=SHARING_PATIENCE)


for feeds in (3, 1000):
    for drums, frame_counts in [(1, [24]), (1, [35, 36]), (1000, [3, 4])]:
        for ties_a_panel in (False, True):
            share(10_000, feeds, drums, frame_counts, ties_a_panel)

# The most that gets the best possible sharing, in a turn of 15,113 steps.
share(12, 4, 1, [119, 127], False)

# From a few wattages with many bulbs to the opposite, and from 3 bulbs on a circuit to thousands.
for wattages, most_bulbs in [(3, 200_000), (12, 3000), (60, 300), (300, 30), (1000, 30), (4000, 1)]:
    for limit in (200, 1000, 300_000):
        plan(wattages, most_bulbs, limit)
