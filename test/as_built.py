#!/usr/bin/env python3
"""Builds a street of panels from the wiring list and the templates alone, as a workshop would,
and checks it against what the artist drew."""
import collections
import math
import os
import random
import xml.etree.ElementTree as xml

from tool import read_wiring, run, write_design

Drum = collections.namedtuple("Drum", "frame_counts diameter brush pitch")
Box = collections.namedtuple("Box", "x y width height")

DESIGN = "street.lights"
LIMIT = 300
LAMPS = {"small": 2, "medium": 2.5, "large": 7}
DRUMS = {
    "east": Drum([4, 6, 8, 12, 24], diameter=400, brush=3, pitch=15),
    "west": Drum([3, 5, 7, 15, 1], diameter=450, brush=6, pitch=8),
}
PARTS, PART_SIZE = 50, 200  # Ten panels of these make 100,000 bulbs.


def draw():
    """Writes the design, and returns each bulb's watts and whether it's lit in each frame."""
    rng = random.Random(1)
    lines = [f"limit {LIMIT}"] + [f"lamp {name} watts={watts}" for name, watts in LAMPS.items()]
    drawn = {}
    for row, (drum, (frame_counts, diameter, brush, pitch)) in enumerate(DRUMS.items()):
        lines.append(f"drum {drum} diameter={diameter} brush={brush} pitch={pitch}")
        for column, count in enumerate(frame_counts):
            panel = f"{drum}{count}"
            lines.append(f"panel {panel} drum={drum} at={column * 7000},{row * 6000}")
            frames = [["frame"] for _ in range(count)]
            for index in range(PARTS):
                part, lamp, stride = f"row{index}", rng.choice(list(LAMPS)), rng.randint(1, 4)
                lines.append(f"line {part} {lamp} {PART_SIZE} 0,{index * 100} 6000,{index * 100}")
                for first in range(1, stride + 1):
                    lit = tuple(rng.random() < 0.5 for _ in frames)
                    for frame, is_lit in zip(frames, lit):
                        if is_lit:
                            frame.append(f"{part}:{first}/{stride}")
                    for bulb in range(first, PART_SIZE + 1, stride):
                        drawn[panel, part, str(bulb)] = LAMPS[lamp], lit
            lines += map(" ".join, frames)
    write_design(DESIGN, lines)
    return drawn


def read_copper():
    """Returns the copper that passes under each circuit's brush, in millimeters from its drum's
    seam. This goes by where things are on the page, and never by their order in the file."""
    page = xml.fromstring(run("strips", DESIGN))

    def boxes(kind):
        shapes = page.findall(f"*[@class='{kind}']")
        return [Box(*(float(shape.get(side)) for side in Box._fields)) for shape in shapes]

    ruler, *outlines = sorted(boxes("edge"), key=lambda box: box.y)
    assert ruler.width == 100 and len(outlines) == len(DRUMS)
    for above, below in zip([ruler] + outlines, outlines):
        assert above.y + above.height < below.y, "two outlines overlap"
    _, _, width, height = page.get("viewBox").split()
    assert (page.get("width"), page.get("height")) == (f"{width}mm", f"{height}mm")
    assert all(x + w < float(width) and y + h < float(height) for x, y, w, h in outlines)

    def track_at(y):
        """Returns the drum, its outline and the number of the track at this height."""
        [(name, outline)] = [
            (name, box) for name, box in zip(DRUMS, outlines) if box.y < y < box.y + box.height
        ]
        return name, outline, int((y - outline.y) / DRUMS[name].pitch)

    copper = {}
    for label in page.findall("*[@class='track']"):
        name, outline, track = track_at(float(label.get("y")))
        assert abs(outline.width - math.pi * DRUMS[name].diameter) < 0.01
        assert label.text.split()[0] == f"{name}:{track + 1}", f"{label.text} is misplaced"
        copper[f"{name}:{track + 1}"] = []
    for piece in boxes("copper"):
        name, outline, track = track_at(piece.y)
        pitch = DRUMS[name].pitch
        assert abs(piece.y - outline.y - (track + 0.2) * pitch) < 0.01, "copper is off its track"
        assert abs(piece.height - 0.6 * pitch) < 0.01
        start = piece.x - outline.x
        copper[f"{name}:{track + 1}"].append((start, start + piece.width))
    return copper


def conducts(drum, pieces, turn):
    around = math.pi * drum.diameter
    return any(
        start - drum.brush / 2 < (turn + lap) * around < end + drum.brush / 2
        for start, end in pieces
        for lap in (-1, 0, 1)
    )


unwired = draw()
circuits = collections.defaultdict(list)
for row in read_wiring(DESIGN):
    # A bulb that's listed twice is no longer there to pop.
    circuits[row["circuit"]].append(unwired.pop((row["panel"], row["part"], row["bulb"])))
assert not unwired, "some bulbs have no circuit"

copper = read_copper()
assert copper.keys() == circuits.keys()
for name, bulbs in circuits.items():
    assert sum(watts for watts, _ in bulbs) <= LIMIT, f"{name} is overloaded"
    drum = DRUMS[name.split(":")[0]]
    steps = math.lcm(*drum.frame_counts)
    for lit in {lit for _, lit in bulbs}:
        for step in range(steps):
            for moment in (0.01, 0.5, 0.99):
                is_on = conducts(drum, copper[name], (step + moment) / steps)
                assert is_on == lit[step % len(lit)], f"{name} is wrong at step {step}"

run("preview", DESIGN, "-o", "street.gif", "--length", "1s")
run("frames", DESIGN, "-o", "frames", "--length", "200ms")
assert os.path.getsize("street.gif") > 0 and len(os.listdir("frames")) == 5
