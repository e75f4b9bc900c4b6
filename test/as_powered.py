#!/usr/bin/env python3
"""Works out random shows' loads from the artist's frames and the wiring list alone, by trying every
position of the drums, and checks the other outputs against them."""
import collections
import itertools
import math
import random
import xml.etree.ElementTree as xml
from fractions import Fraction

from tool import attempt, read_wiring, run, write_design

DESIGN = "show.lights"

Drum = collections.namedtuple("Drum", "steps tie is_direct")
Bulb = collections.namedtuple("Bulb", "drum watts lit tie")


def draw(rng, choose_panel_feed):
    """Writes a design, and returns its feeds' ratings, its drums and its bulbs."""
    ratings = {f"f{n}": rng.choice([500, 500, 700]) for n in range(rng.randint(1, 4))}
    lines = ["limit 9"] + [f"feed {name} {rating}" for name, rating in ratings.items()]
    lines += [f"lamp w{watts} watts={watts}" for watts in range(1, 10)]
    drums, bulbs = [], {}
    for drum in range(rng.randint(1, 3)):
        tie, steady = rng.choice([None] * 6 + list(ratings)), rng.choice(["track", "direct"])
        lines.append(f"drum d{drum} steady={steady}" + (f" feed={tie}" if tie else ""))
        counts = [rng.randint(1, 4) for _ in range(rng.randint(1, 2))]
        drums.append(Drum(math.lcm(*counts), tie, steady == "direct"))
        for panel, count in enumerate(counts):
            feed = choose_panel_feed(list(ratings))
            lines.append(f"panel p{drum}-{panel} drum=d{drum}" + (f" feed={feed}" if feed else ""))
            parts = [f"b{len(bulbs) + n}" for n in range(rng.randint(1, 8))]
            for part in parts:
                bulbs[part] = Bulb(drum, rng.randint(1, 9), rng.choices([0, 1], k=count), feed)
                lines.append(f"bulbs {part} w{bulbs[part].watts} 0,0")
            for frame in range(count):
                lines.append(" ".join(["frame"] + [p for p in parts if bulbs[p].lit[frame]]))
    write_design(DESIGN, lines)
    return ratings, drums, bulbs


def peak(drums, bulbs):
    return max(
        sum(watts * lit[position[drum] % len(lit)] for drum, watts, lit, _ in bulbs)
        for position in itertools.product(*(range(drum.steps) for drum in drums))
    )


def average(bulbs):
    means = collections.Counter()
    for drum, watts, lit, _ in bulbs:
        means[drum] += Fraction(1000 * watts * sum(lit), len(lit))
    return sum(math.floor(mean + Fraction(1, 2)) for mean in means.values()) / 1000


def check(ratings, drums, bulbs):
    circuits = collections.defaultdict(list)
    for row in read_wiring(DESIGN):
        circuits[row["circuit"], row["feed"]].append(bulbs[row["part"]])

    expected = [
        f"Connected {sum(bulb.watts for bulb in bulbs.values())} W",
        f"Peak {peak(drums, bulbs.values())} W",
        f"Average {average(bulbs.values()):g} W",
    ]
    for feed, rating in ratings.items():
        names = [name for name, own in circuits if own == feed]
        most = peak(drums, [bulb for name in names for bulb in circuits[name, feed]])
        expected.append(f"Feed {feed}: {most} of {rating} W: {' '.join(names) or 'none'}")
    assert run("power", DESIGN).splitlines() == expected

    rows, labels = [], []
    for (name, feed), carried in circuits.items():
        drum, lit = drums[carried[0].drum], carried[0].lit
        assert drum.tie in (None, feed) and all(bulb.tie in (None, feed) for bulb in carried)
        watts = sum(bulb.watts for bulb in carried)
        if drum.is_direct and all(lit):
            chart = "direct"
        else:
            chart = "".join(".#"[lit[step % len(lit)]] for step in range(drum.steps))
            labels.append(f"{name} ({watts} W, {feed})")
        rows.append([name, str(len(carried)), str(watts), feed, chart])
    printed = map(str.split, run("plan", DESIGN).splitlines())
    assert [words for words in printed if words and ":" in words[0]] == rows
    page = xml.fromstring(run("strips", DESIGN))
    assert [label.text for label in page.findall("*[@class='track']")] == labels


def parts_by_circuit():
    parts = collections.defaultdict(list)
    for row in read_wiring(DESIGN):
        parts[row["circuit"]].append(row["part"])
    return parts


def check_tied(untied, ratings, drums, bulbs):
    """Panels' feeds change no circuit, and are refused just if they tie one to two feeds."""
    for name, parts in untied.items():
        ties = {drums[bulbs[parts[0]].drum].tie} | {bulbs[part].tie for part in parts}
        if len(ties - {None}) > 1:
            ran = attempt("plan", DESIGN)
            assert (ran.returncode, ran.stdout) == (1, b"")
            assert f"circuit {name} is tied to feed" in ran.stderr.decode()
            return "refused"
    assert parts_by_circuit() == untied
    check(ratings, drums, bulbs)
    return "accepted"


outcomes = collections.Counter()
for seed in range(150):
    check(*draw(random.Random(seed), lambda feeds: None))
    untied, rng = parts_by_circuit(), random.Random(-1 - seed)
    tied = draw(random.Random(seed), lambda feeds: rng.choice([None] * 2 + feeds))
    outcomes[check_tied(untied, *tied)] += 1
assert outcomes["accepted"] >= 20 and outcomes["refused"] >= 20, outcomes
