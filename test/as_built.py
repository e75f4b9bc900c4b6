#!/usr/bin/env python3
"""Builds a street of panels from the wiring list and the templates alone, as a workshop would,
and checks it against what the artist drew. $PROGRAM is the built tool."""
import collections
import csv
import math
import os
import random
import subprocess
import xml.etree.ElementTree as xml

LIMIT, DIAMETER, BRUSH = 300, 400, 3
LAMPS = {"small": 2, "medium": 2.5, "large": 7}
DRUMS = {"east": [4, 6, 8, 12, 24], "west": [3, 5, 7, 15, 1]}
PARTS, PART_SIZE = 50, 200  # Ten panels of these make 100,000 bulbs.


def draw():
    """Writes the design, and returns each bulb's watts and whether it's lit in each frame."""
    rng = random.Random(1)
    lines = [f"limit {LIMIT}"] + [f"lamp {name} watts={watts}" for name, watts in LAMPS.items()]
    drawn = {}
    for row, (drum, frame_counts) in enumerate(DRUMS.items()):
        lines.append(f"drum {drum} diameter={DIAMETER} brush={BRUSH}")
        for column, count in enumerate(frame_counts):
            panel = f"{drum}{count}"
            lines.append(f"panel {panel} drum={drum} at={column * 7000},{row * 6000}")
            frames = [["frame"] for _ in range(count)]
            for index in range(PARTS):
                part, lamp, stride = f"row{index}", rng.choice(list(LAMPS)), rng.randint(1, 4)
                lines.append(f"line {part} {lamp} {PART_SIZE} 0,{index * 100} 6000,{index * 100}")
                for first in range(1, stride + 1):
                    lit = tuple(rng.random() < 0.5 for _ in frames)
                    for frame, is_lit in zip(frames, lit):
                        if is_lit:
                            frame.append(f"{part}:{first}/{stride}")
                    for bulb in range(first, PART_SIZE + 1, stride):
                        drawn[panel, part, str(bulb)] = LAMPS[lamp], lit
            lines += map(" ".join, frames)
    with open("street.lights", "w") as file:
        file.write("\n".join(lines))
    return drawn


def run(command, *options):
    return subprocess.check_output([os.environ["PROGRAM"], command, "street.lights", *options])


def read_copper():
    """Returns each circuit's pieces of copper, in millimeters from its drum's seam."""
    copper = {}
    for shape in xml.fromstring(run("strips")):
        if shape.get("class") == "edge":
            seam = float(shape.get("x"))
        elif shape.get("class") == "track":
            pieces = copper[shape.text.split()[0]] = []
        elif shape.get("class") == "copper":
            start = float(shape.get("x")) - seam
            pieces.append((start, start + float(shape.get("width"))))
    return copper


def conducts(pieces, turn):
    around = math.pi * DIAMETER
    return any(
        start - BRUSH / 2 < (turn + lap) * around < end + BRUSH / 2
        for start, end in pieces
        for lap in (-1, 0, 1)
    )


unwired = draw()
circuits = collections.defaultdict(list)
for row in csv.DictReader(run("wiring").decode("utf-8-sig").splitlines()):
    # A bulb that's listed twice is no longer there to pop.
    circuits[row["circuit"]].append(unwired.pop((row["panel"], row["part"], row["bulb"])))
assert not unwired, "some bulbs have no circuit"

copper = read_copper()
assert copper.keys() == circuits.keys()
for name, bulbs in circuits.items():
    assert sum(watts for watts, _ in bulbs) <= LIMIT, f"{name} is overloaded"
    steps = math.lcm(*DRUMS[name.split(":")[0]])
    for lit in {lit for _, lit in bulbs}:
        for step in range(steps):
            for moment in (0.01, 0.5, 0.99):
                is_on = conducts(copper[name], (step + moment) / steps)
                assert is_on == lit[step % len(lit)], f"{name} is wrong at step {step}"

run("preview", "-o", "street.gif", "--length", "1s")
run("frames", "-o", "frames", "--length", "200ms")
assert os.path.getsize("street.gif") > 0 and len(os.listdir("frames")) == 5
