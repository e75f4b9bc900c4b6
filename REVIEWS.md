# Reviews

Gaps 2, 4, 6, 7 and 13 below have since been mended, 2 and 4 for up to four feeds and twelve free
circuits. The owner has kept the refusal in gap 1.

## 2027-01-09, at 90dfa8b: no bug found

### What I tried
- About 8,000 random shows against a separate model: bulbs and timings, loads, panel and drum ties,
  the sharing, the gears, and where the copper lies. All agreed.
- About 130,000 groups of 2 to 14 wattages, for panics, time and missed bounds. See gap 3.
- Names with Bengali joiners, quotes, commas, markup and formula signs. A byte order mark, CRLF,
  UTF-16, odd numbers and colors, a design twice over, and the wiring list piped back in.
- Writing over the design by name, link and standard input, a full disk, a folder in use, and a film
  killed halfway. Neither the design nor the old output was harmed.
- 100,000 parts, 10,000 panels, 3,000 drums, 15,000 frames, and the ends of the ranges. The slowest,
  200,000 bulbs in a turn of 15,113 steps, took 8 s.

### Gaps for the owner to decide
README.md or NOTES.md allows each of these, but each could hurt a user. The worst is first.

1. **Two pictures on one drum can seldom name different feeds.** Always-lit bulbs have the same
   timing, so they tend to share a circuit. In the example, add `feed mains 5000` and
   `feed generator 1500`, and put the arch on one and the goddess on the other. It's refused: "circuit
   gate:5 is tied to feed mains by panel arch, and to feed generator by panel durga". This is
   NOTES.md's first open question.
2. **With three phases and a generator, even five circuits can be refused though they fit.** Four
   feeds are always beyond the exact search. Take feeds of 300, 250, 250 and 100 W, a limit of 300,
   and always-lit bulbs of 250, 250, 150, 150 and 75 W, each on its own drum. It exits with 1: "would
   peak at 300 W, over its 250 W". Tie both 150s to the first feed, and it's accepted.
3. **A few wattages can get spare circuits, if tiny bulbs meet a high limit.** `plan` does say that
   some might be saved, but README.md said that missing by several takes dozens of wattages.
   - With `limit 4200`, light together 16 bulbs of 400 W, 8 of 750, 1,150 of 0.125 and 800 of 0.048.
     It gives 4 circuits. Make the last kind heavier, at 0.05 W, and it finds 3.
   - With `limit 5000`, light 786 of 750 W, 685 of 1,000, 775 of 0.5, 206 of 0.125 and 886 of 0.072.
     It gives 268, and 255 if the last kind is 0.075 W. That's far more than any entrance draws.
4. **A full generator can leave the phases uneven,** since only the fullest feed counts. With feeds of
   1,000, 1,000 and 100 W, a 100 W panel tied to the last, and ten free circuits of 100 W, the first
   phase gets all 1,000 W and the second gets none.
5. **The generator also gets circuits that nobody asked it to carry.** In the example, with
   `feed mains 3000`, `feed generator 2500` and the goddess on the generator, it peaks at 1220.5 W
   and not 959 W. Eight circuits of the side drum's pictures would run on alone in a power cut.
6. **Bulbs placed below a panel's last frame stay dark, with no warning,** even if that frame names
   their part. `line rim …`, `frame rim`, `line rim …` gives the second line a never-lit circuit.

## 2027-01-09, at ef8e667: no bug found

This one looked where the review above didn't: the film, the shapes and the command line.

### What I tried
- 600 random films against a separate model of the gears and the glow, at every rate, with warm and
  cool times from 1 ms to 60 s. Each bulb's red level was within 4 of 255 in every picture.
- 3,000 films of odd extents, far from the origin, with up to 80 drums and widths from 64 to 4,096.
  None panicked, and Go's GIF decoder read them all. One core and four give the same bytes.
- 9,000 lines, curves and arcs against a separate model (within 0.4 mm), and 100,000 gear trains,
  half of them at awkward ratios (within 0.014% of the frame time).
- Odd folder names, links, a named pipe, odd lengths and rates, an interrupted `frames`, and two runs
  at once. Templates with noncharacters in a name are still XML. I had no way to render one.
- Shows of up to 1,000 groups of mixed wattages: all met their bounds, in 1.3 s at worst. A million
  bulbs, each with its own timing, took 3 s to plan, or 5 s with three feeds, and 1.3 GB.

### More gaps for the owner to decide
Nothing rules these out, but each could mislead or hurt a user. The worst is first.

7. **At one picture a frame, each picture shows the frame before.** It's taken at the instant of the
   switch, before any bulb has warmed. Light three bulbs in turn, at the default 250 ms, and run
   `frames` with `--rate 4`: the pictures show bulbs 3, 1 and 2. At any rate, the first picture shows
   the last frame. With `--rate 2`, a blink of two frames seems to stand still. There's no warning.
8. **Two bulbs can be put in one place, with no warning.** Take `line rim a 3 0,0 100,0` and then
   `line rim a 3 100,0 100,100`. The corner gets bulbs 3 and 4, so with `frame rim:1/2` and
   `frame rim:2/2` it never goes dark. The example has three bulbs at 2050,1730, on three circuits:
   the first of each of the oil lamp's flames. Nobody can build that as it's listed.
9. **Only README.md mentions the surge of cold filaments.** One blinking 100 W bulb, with `limit 100`
   and `feed g 100`, gets "100 of 100 W" from `power`, and no word that these are steady watts.
10. **A drum too long to build is accepted.** 300 bulbs with different timings get "150 mm across,
    4500 mm of tracks", and a template that's one sheet, 4.56 m long.
11. **A short film loops at the wrong pace,** since a turn is rounded to whole pictures. At the default
    rate, two frames of 250 ms loop in 520 ms, and two of 50 ms in 120 ms.
12. **Two runs of `frames` into one new folder can both exit with 0,** though one's pictures replace
    the other's. An interrupted run leaves whole pictures, which look like a shorter film.
13. **A lone carriage return doesn't end a comment.** In a file with mixed line endings,
    `frame b:1 # one`, CR, `frame b:2` loses its second frame, with no warning.
