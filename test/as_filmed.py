#!/usr/bin/env python3
"""Plays films with a GIF decoder of its own. It checks by the film's clock that each bulb is lit in
the frames that the artist drew, and that at one picture a frame, each picture shows its own frame."""
import io
import os
import random
import struct

from tool import run, write_design

# A row of bulbs for each panel, from the top: its drum, the frame time and the number of frames.
PANELS = [("quick", 150, 2), ("slow", 250, 3), ("slow", 250, 5), ("middle", 400, 4)]
SIDE = len(PANELS)
WIDTH, MARGIN = 120, 10  # in pixels
SETTLED = 30  # milliseconds after a switch, by which these filaments are hot or cold


def draw_grid():
    """Writes a design, and returns its path and whether each bulb is lit in each frame."""
    rng = random.Random(1)
    lines = ["limit 5", "lamp white watts=2 color=ffffff warm=5 cool=5"]
    lines += sorted({f"drum {drum} frame={time}" for drum, time, _ in PANELS})
    drawn = {}
    for row, (drum, _, count) in enumerate(PANELS):
        lines.append(f"panel row{row} drum={drum} at=0,{-100 * row}")
        lines.append(f"line b white {SIDE} 0,0 {100 * (SIDE - 1)},0")
        for column in range(SIDE):
            drawn[row, column] = [rng.random() < 0.5 for _ in range(count)]
        for frame in range(count):
            lit = [f"b:{column + 1}" for column in range(SIDE) if drawn[row, column][frame]]
            lines.append(" ".join(["frame"] + lit))
    return write_design("grid.lights", lines), drawn


def expand(data):
    """Undoes LZW, for 8-bit pixels."""
    bits, size, pixels = int.from_bytes(data, "little"), 9, bytearray()
    while True:
        code, bits = bits & ((1 << size) - 1), bits >> size
        if code == 257:
            return pixels
        if code == 256:
            strings, previous, size = [bytes([n]) for n in range(256)] + [None] * 2, None, 9
            continue
        current = strings[code] if code < len(strings) else previous + previous[:1]
        if previous:
            strings.append(previous + current[:1])
        size = min(len(strings).bit_length(), 12)
        pixels += current
        previous = current


def play(path):
    """Yields each picture's red levels, and how many milliseconds it's shown for."""
    with open(path, "rb") as file:
        film = io.BytesIO(file.read())

    def blocks():
        return b"".join(iter(lambda: film.read(film.read(1)[0]), b""))

    magic, width, height, flags = struct.unpack("<6sHHB2x", film.read(13))
    assert (magic, width, flags & 0x80) == (b"GIF89a", WIDTH, 0)
    while (kind := film.read(1)) != b";":
        if kind == b"!":
            label, body = film.read(1), blocks()
            if label == b"\xf9":
                delay = 10 * int.from_bytes(body[1:3], "little")
            continue
        assert kind == b"," and struct.unpack("<4HB", film.read(9)) == (0, 0, width, height, 0x87)
        reds = film.read(768)[::3]
        assert film.read(1) == b"\x08"
        pixels = expand(blocks())
        assert len(pixels) == width * height
        yield pixels.translate(reds), delay
    assert not film.read()


def watch(drawn, pictures):
    """Checks each picture against the middle of its time, and returns how long they all last."""
    now, spacing = 0, (WIDTH - 2 * MARGIN) / (SIDE - 1)
    for reds, delay in pictures:
        for (row, column), lit in drawn.items():
            frame, since = divmod(now + delay // 2, PANELS[row][1])
            if since >= SETTLED:
                red = reds[int(MARGIN + row * spacing) * WIDTH + int(MARGIN + column * spacing)]
                is_right = red > 200 if lit[frame % len(lit)] else red < 50
                assert is_right, f"bulb {column + 1} of row{row} is at {red} after {now} ms"
        now += delay
    return now


def film(command, design, out, *options):
    run(command, design, "-o", out, "--width", str(WIDTH), *options)


def stills(folder):
    names = sorted(os.listdir(folder))
    return [picture for name in names for picture in play(f"{folder}/{name}")]


def check_films_keep_time():
    design, drawn = draw_grid()
    film("preview", design, "turn.gif", "--rate", "20")
    assert watch(drawn, play("turn.gif")) == 15 * 250  # one turn of the slowest drum
    film("preview", design, "long.gif", "--length", "8s")
    assert watch(drawn, play("long.gif")) == 8000
    film("frames", design, "stills", "--rate", "10", "--length", "7s")
    assert watch(drawn, stills("stills")) == 7000
    for rate in (1, 2, 4, 5, 10, 20, 25, 50):
        film("preview", design, "short.gif", "--rate", str(rate), "--length", "3s")
        assert watch(drawn, play("short.gif")) == 3000


def check_each_picture_shows_its_own_frame():
    """Three bulbs light in turn. Unlike the grid's, their filaments are as slow as everyday ones."""
    lines = ["limit 5", "lamp a watts=1", "drum d", "panel p drum=d", "line b a 3 0,0 300,0"]
    design = write_design("chase.lights", lines + ["frame b:1", "frame b:2", "frame b:3"])
    film("frames", design, "chase", "--rate", "4")
    film("preview", design, "chase.gif", "--rate", "4")
    row = MARGIN * WIDTH
    pixels = {1: row + MARGIN, 2: row + WIDTH // 2, 3: row + WIDTH - MARGIN}
    for pictures in (stills("chase"), play("chase.gif")):
        brightest = [max(pixels, key=lambda bulb: reds[pixels[bulb]]) for reds, _ in pictures]
        assert brightest == [1, 2, 3], f"the brightest bulbs are {brightest}"


check_films_keep_time()
check_each_picture_shows_its_own_frame()
