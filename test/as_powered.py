#!/usr/bin/env python3
"""Works out random shows' loads from the artist's frames and the wiring list alone, by trying every
position of the drums, and checks the other outputs against them.

Each show is tried twice, before and after some of its panels name feeds, to see that those ties
change no circuit."""
import collections
import itertools
import math
import random
import xml.etree.ElementTree as xml
from fractions import Fraction

from tool import attempt, read_wiring, run, write_design

DESIGN = "show.lights"

# `panel_ties` has the feed that each panel names, if any. A bulb is known by its part's name.
Show = collections.namedtuple("Show", "ratings drums panel_ties bulbs")
Drum = collections.namedtuple("Drum", "steps tie is_direct")
Bulb = collections.namedtuple("Bulb", "drum panel watts lit")
Circuit = collections.namedtuple("Circuit", "feed parts")


def draw(rng):
    """Returns a show in which drums may name feeds, but no panel does."""
    ratings = {f"f{n}": rng.choice([500, 500, 700]) for n in range(rng.randint(1, 4))}
    drums, panel_ties, bulbs = [], {}, {}
    for drum in range(rng.randint(1, 3)):
        tie, is_direct = rng.choice([None] * 6 + list(ratings)), rng.choice([False, True])
        counts = [rng.randint(1, 4) for _ in range(rng.randint(1, 2))]
        drums.append(Drum(math.lcm(*counts), tie, is_direct))
        for count in counts:
            panel = f"p{len(panel_ties)}"
            panel_ties[panel] = None
            for _ in range(rng.randint(1, 8)):
                watts, lit = rng.randint(1, 9), rng.choices([0, 1], k=count)
                bulbs[f"b{len(bulbs)}"] = Bulb(drum, panel, watts, lit)
    return Show(ratings, drums, panel_ties, bulbs)


def tie_panels(show, rng):
    choices = [None] * 2 + list(show.ratings)
    return show._replace(panel_ties={panel: rng.choice(choices) for panel in show.panel_ties})


def write(show):
    def setting(tie):
        return f" feed={tie}" if tie else ""

    lines = ["limit 9"] + [f"feed {name} {rating}" for name, rating in show.ratings.items()]
    lines += [f"lamp w{watts} watts={watts}" for watts in range(1, 10)]
    for number, drum in enumerate(show.drums):
        steady = "direct" if drum.is_direct else "track"
        lines.append(f"drum d{number} steady={steady}{setting(drum.tie)}")
    for panel, tie in show.panel_ties.items():
        bulbs = {part: bulb for part, bulb in show.bulbs.items() if bulb.panel == panel}
        first, *_ = bulbs.values()
        lines.append(f"panel {panel} drum=d{first.drum}{setting(tie)}")
        lines += [f"bulbs {part} w{bulb.watts} 0,0" for part, bulb in bulbs.items()]
        for frame in range(len(first.lit)):
            lines.append(" ".join(["frame"] + [part for part in bulbs if bulbs[part].lit[frame]]))
    write_design(DESIGN, lines)


def read_circuits():
    circuits = {}
    for row in read_wiring(DESIGN):
        circuit = circuits.setdefault(row["circuit"], Circuit(row["feed"], []))
        assert row["feed"] == circuit.feed, f"{row['circuit']} is on two feeds"
        circuit.parts.append(row["part"])
    return circuits


def parts_by_circuit(circuits):
    return {name: circuit.parts for name, circuit in circuits.items()}


def ties_of(show, circuit):
    bulbs = [show.bulbs[part] for part in circuit.parts]
    ties = {show.drums[bulbs[0].drum].tie} | {show.panel_ties[bulb.panel] for bulb in bulbs}
    return ties - {None}


def peak(drums, bulbs):
    return max(
        sum(watts * lit[position[drum] % len(lit)] for drum, _, watts, lit in bulbs)
        for position in itertools.product(*(range(drum.steps) for drum in drums))
    )


def average(bulbs):
    means = collections.Counter()
    for drum, _, watts, lit in bulbs:
        means[drum] += Fraction(1000 * watts * sum(lit), len(lit))
    return sum(math.floor(mean + Fraction(1, 2)) for mean in means.values()) / 1000


def check_power(show, circuits):
    everything = show.bulbs.values()
    expected = [
        f"Connected {sum(bulb.watts for bulb in everything)} W",
        f"Peak {peak(show.drums, everything)} W",
        f"Average {average(everything):g} W",
    ]
    for feed, rating in show.ratings.items():
        names = [name for name, circuit in circuits.items() if circuit.feed == feed]
        most = peak(show.drums, [show.bulbs[p] for name in names for p in circuits[name].parts])
        expected.append(f"Feed {feed}: {most} of {rating} W: {' '.join(names) or 'none'}")
    assert run("power", DESIGN).splitlines() == expected


def check_plan_and_templates(show, circuits):
    rows, labels = [], []
    for name, (feed, parts) in circuits.items():
        carried = [show.bulbs[part] for part in parts]
        drum, lit = show.drums[carried[0].drum], carried[0].lit
        watts = sum(bulb.watts for bulb in carried)
        if drum.is_direct and all(lit):
            chart = "direct"
        else:
            chart = "".join(".#"[lit[step % len(lit)]] for step in range(drum.steps))
            labels.append(f"{name} ({watts} W, {feed})")
        rows.append([name, str(len(carried)), str(watts), feed, chart])
    printed = map(str.split, run("plan", DESIGN).splitlines())
    assert [words for words in printed if words and ":" in words[0]] == rows
    page = xml.fromstring(run("strips", DESIGN))
    assert [label.text for label in page.findall("*[@class='track']")] == labels


def check_accepted(show):
    """Checks every output of a show, and returns its circuits."""
    write(show)
    circuits = read_circuits()
    for name, circuit in circuits.items():
        assert ties_of(show, circuit) <= {circuit.feed}, f"{name} is off its feed"
    check_power(show, circuits)
    check_plan_and_templates(show, circuits)
    return circuits


def check_refused(show, circuit_name):
    write(show)
    ran = attempt("plan", DESIGN)
    assert (ran.returncode, ran.stdout) == (1, b"")
    assert f"circuit {circuit_name} is tied to feed" in ran.stderr.decode()


outcomes = collections.Counter()
for seed in range(150):
    rng = random.Random(seed)
    show = draw(rng)
    circuits = check_accepted(show)

    # Panels' feeds change no circuit, and are refused just if they tie one to two feeds.
    tied = tie_panels(show, rng)
    torn = [name for name, circuit in circuits.items() if len(ties_of(tied, circuit)) > 1]
    if torn:
        check_refused(tied, torn[0])
    else:
        assert parts_by_circuit(check_accepted(tied)) == parts_by_circuit(circuits)
    outcomes["refused" if torn else "accepted"] += 1
assert outcomes["accepted"] >= 20 and outcomes["refused"] >= 20, outcomes
