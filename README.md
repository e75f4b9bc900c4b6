# lightdrum

lightdrum designs and simulates animated pictures made of light bulbs, like those at the entrance to
a Durga Puja pandal. An artist says where the bulbs are, and which of them are lit in each frame. The
program tells a workshop how to wire them and how to build the rotating drums that switch them. It
also makes a film, so that the committee can see the show before anything is built.

## How a drum lights a picture

- A *panel* is one picture, with its own bulbs and frames.
- A *circuit* is a set of bulbs that are wired together, and so go on and off together. It may draw
  only so many watts, which is the *load limit*.
- A *drum* is a wooden cylinder that a motor turns through gears. It switches one or more panels.
- A *track* is a band around a drum that switches one circuit. Strips of copper lie along it.
- A *brush* is a fixed contact that presses on a track. The circuit has power while copper is
  passing under its brush, and none while bare wood is.
- A *step* is the part of a drum's turn that shows one frame. A turn has just enough steps for all
  the drum's panels to end together, so panels of 2 and 3 frames make a turn of 6 steps.

A bulb's *timing* is the set of steps in which it's lit. A drum's bulbs that have the same timing
form a *group*, even across panels, and the program packs each group into as few circuits as it can.

## Planning a show

This design is in examples/sun.lights. It has a disk that's always lit, inside rays that seem to turn.

    limit 100                    # watts on one circuit
    lamp gold watts=2.5 color=ffb020
    drum gate frame=200

    panel sun drum=gate
      arc disk gold 48 0,0 150 0 360
      arc rays gold 36 0,0 300 0 360
      frame disk rays:1/3        # all of the disk, and every third ray from the first
      frame disk rays:2/3
      frame disk rays:3/3

Build the program, and ask for the design's plan:

    stet build -o tmp/lightdrum
    tmp/lightdrum plan examples/sun.lights

The second command prints this:

    Motor at 1440 rpm, at most 100 W a circuit

    Drum      gate
    Size      150 mm across, 75 mm of tracks
    Turn      3 steps of 200 ms
    Gears     12 teeth drive 27, then 15 teeth drive 96
    Panel     sun: 3 frames, 1 time a turn
    Bulbs     84, with 4 timings
    Circuits  5, the fewest possible

    Circuit  Bulbs  Watts  Steps with power
    gate:1      40    100  ###
    gate:2       8     20  ###
    gate:3      12     30  #..
    gate:4      12     30  .#.
    gate:5      12     30  ..#

The disk takes 120 W, which is over the limit, so it gets the first two circuits. The rays take turns
on the other three. In the last column, `#` is a step with power and `.` is a step without.

The other commands are shown here on a whole entrance, with six panels on two drums:

    tmp/lightdrum power   examples/entrance.lights                      # the load on the supply
    tmp/lightdrum wiring  examples/entrance.lights -o tmp/wiring.csv    # a row for each bulb
    tmp/lightdrum strips  examples/entrance.lights -o tmp/strips.svg    # full-size templates
    tmp/lightdrum preview examples/entrance.lights -o tmp/entrance.gif  # an animation
    tmp/lightdrum frames  examples/entrance.lights -o tmp/frames --width 1600 --rate 10 --length 2s

The program exits with 1 for a design that's wrong or can't be built, 2 for a bad argument or an
unreadable file, and 3 if the output can't be written.

## Writing a design

A design has one statement on each line. Lengths are in millimeters, with y upward, and times are in
milliseconds. Names may be in any script, and are defined before they're used. A word that begins
with `#` starts a comment. A line ends at a line feed, a carriage return, or the two together
(CR LF), and a file may mix them. Settings in brackets may be left out, and show their defaults.

| Statement | Meaning |
|-|-|
| `limit WATTS` | The most that one circuit may draw. |
| `motor RPM` | The speed of the motor that drives all the drums. It's 1440 if left out. |
| `feed NAME WATTS` | A source of power, such as a phase or a generator, and its rating. A design needn't have any. |
| `lamp NAME watts=W [color=ffd9a0] [warm=40] [cool=120]` | A kind of bulb, with the times that its filament takes to go 63% of the way to hot and to cold. |
| `drum NAME [frame=250] [diameter=150] [brush=3] [pitch=15] [feed=NAME] [steady=track]` | A drum: a frame's time, its size, the length of a brush's contact, and the spacing of its tracks. `feed=` ties all its circuits to that feed. With `steady=direct`, its always-lit circuits are *direct*: they're wired straight to the supply, and have no tracks. |
| `panel NAME drum=DRUM [at=0,0] [feed=NAME]` | Starts a panel. The statements below belong to the latest one. `feed=` ties every circuit that has one of its bulbs to that feed. |
| `bulbs PART LAMP X,Y ...` | Bulbs at these points. Statements in a row with the same PART make one part. |
| `line PART LAMP COUNT X,Y X,Y ...` | Bulbs spaced evenly along straight lines. |
| `curve PART LAMP COUNT X,Y PULL_X,PULL_Y X,Y ...` | The same along curves, which bend toward every second point. |
| `arc PART LAMP COUNT X,Y RADIUS FROM TO` | The same around a center, in degrees counterclockwise from the right. |
| `frame ...` | The next frame, and what's lit in it: a whole part `rays`, one bulb `rays:3`, a range `rays:3-9`, or every second bulb, `rays:3-9/2` or `rays:3/2`. |

A frame lights only bulbs that are placed above it. Bulbs may come between two frames, but a design
that places any below its panel's last frame is refused.

If all of a drum's circuits are direct, it has no tracks, and nobody has to build it. It still counts
as a drum: `plan` gives its gears, its diameter has to suit its steps, and its turn can set a film's
length.

## The film

`preview` and `frames` take each picture, of both bulbs and drums, at the middle of the time that it
stands for. At `--rate 4`, that's after 125 ms, 375 ms, 625 ms and so on, which gives one still of
each frame of 250 ms. A rate below one picture a frame misses frames.

## The supply

`power` prints three loads. *Connected* is all the bulbs. *Peak* is the most that they can draw at
once: drums drift apart, even with equal frame times, so it adds up each drum's busiest step.
*Average* adds up each drum's mean over its steps, rounded to 0.001 W with halves up.

A circuit is *tied* to a feed that its drum names, or that the panel of any of its bulbs names, even
if it's direct or never lit. Otherwise it's *free*. A panel's feed changes no circuit's bulbs or
name, so other panels' bulbs may come along. If a circuit is tied to two different feeds, by two
panels or by a panel and its drum, the design is refused. Naming a feed doesn't keep free circuits
off it.

In practice, two pictures on one drum can seldom name different feeds, since their always-lit bulbs
have the same timing and tend to share a circuit. A generator that's named for one picture may be
given free circuits too, which would run on alone in a power cut.

With feeds, each circuit is put on one. That choice is the *sharing*, and `power` gives each feed's
peak, rating and circuits. A feed's fullness is its peak divided by its rating, and the sharing
makes the greatest fullness small.
- With at most four feeds and twelve free circuits, the sharing is the best possible: the fullest
  feed is as little full as it can be, then the second fullest, and so on through all the feeds.
  Among equals, the first circuit takes the earliest feed that it can, then the second, and so on.
- Otherwise it places the tied circuits, and then the free ones, heaviest first, each on the feed
  that would be least full with it. Ties go to the earlier circuit and feed. Then it relieves the
  fullest feed by moving and swapping free circuits, for a fixed amount of work. The example entrance
  gets at most 867.5 W on each of three equal feeds.

`plan`, the wiring list and the tracks' labels name each circuit's feed. Every command and run gives
a design the same sharing.

A peak may equal its rating. If the best sharing found exceeds one, every command exits with 1,
writes nothing, and names the fullest feed.

Limits and ratings are steady watts. The surge of a cold filament isn't counted, and no output
mentions it, so leave room for it.

## Limits and speed

Packing bulbs of mixed wattages into the fewest circuits is NP-hard, so a group can get more circuits
than it needs. `plan` then says how many could be saved at most, though that saving may be out of
reach. With up to six everyday wattages, this is rare, and costs one circuit. It can cost more with
dozens of finely graded wattages, or with a few that are far apart, such as 0.072 W bulbs among
floodlights under a limit of 5,000 W.

Beyond four feeds or twelve free circuits, a design may be refused though some sharing would fit.
Only the fullest feed is relieved then, so beside a full generator, the phases may be less even than
they could be.

The program gives no warning of these:
- Two bulbs can be put in one place, as where two lines meet at a corner. Both are wired and listed,
  though nobody can build that. The example entrance has three at the foot of its oil lamp's flames.
- A drum is as long as its tracks need, even if that's too long to build. `plan` prints its length,
  which is 4.5 m for 300 tracks at the default pitch. All the templates are on one sheet.
- A film lasts for a whole number of pictures, so a short one loops at the wrong pace. At the default
  rate, two frames of 250 ms loop in 520 ms, and two of 50 ms in 120 ms.
- Two runs of `frames` into one new folder can both succeed, though one's pictures replace the
  other's. A run that's interrupted leaves whole pictures, which look like a shorter film.

On four cores, a million bulbs in 240 frames are planned in one to three seconds, and filmed at 10
to 30 pictures a second. A group that's hard to pack adds up to a second, or 15 s if it has
thousands of wattages. Sharing 10,000 circuits among feeds adds about a second at most, or 3 s if a
turn has 15,000 steps. A million bulbs that each have their own timing can take 5 s, and 1.3 GB.

## What's proved, and what's only tested

The proofs start from a design that has been read, and end at its plan (src/plan.stet). `stet prove`
checks them, and `stet test --scripts` runs the tests.

### Checked on every run

The program checks these rules before it writes anything. It's proved that the checks mean just
what's said here, and that no plan can be made without passing them.

There are three rules of wiring (src/audit.stet):
- Every bulb is on exactly one circuit.
- Its circuit has power in exactly the steps in which the artist drew it lit.
- No circuit is over the load limit.

There are three more if the design has feeds (src/supply.stet):
- Every circuit is on exactly one feed, which is its drum's if that names one.
- Every bulb of a panel that names a feed is on a circuit of that feed.
- No feed draws more than its rating, wherever each drum is in its turn. The sharing that was found
  is refused for its load only if it really would overload a feed. Another one might still fit.

### Proved of every plan

- Panels that share a drum return to their first frames together at the end of each turn, and none
  skips a frame (src/turn.stet).
- Each drum gets a lower bound, and no wiring of its panels that keeps the three rules has fewer
  circuits than that (src/*_proof.stet). This is the bound behind "the fewest possible".
- Splitting a group by load neither loses nor repeats a bulb, and keeps the group's timing.
- A track's strips are in order within the turn, with a dark step between each and the next. The
  first and last may meet at the seam, where the turn begins (src/strips.stet).
- A circuit goes without a track just when its drum has `steady=direct` and the artist drew its bulbs
  lit in every frame (src/mechanism.stet).
- The peak of the whole show, or of one feed, is never exceeded in steady watts, wherever each drum
  is in its turn. Some position of the drums reaches it (src/power.stet).
- A circuit is tied just when its drum, or the panel of one of its bulbs, names a feed. It's refused
  for its ties just when they name different feeds (src/supply.stet).

### Only tested

- Reading a design is only tested. Random designs are used to see that every bulb has a frame below
  it, and that line endings make no difference.
- It isn't proved that a design which can be built is accepted, or that a turn has no more steps
  than it needs. Both are tested.
- The groups are compared with those that a plain, slow method finds.
- It isn't proved that the packing meets its lower bound. It's compared with exact answers on groups
  of up to 200 bulbs, and with the bound on groups of thousands, of up to six everyday wattages.
- It isn't proved that the sharing is good, or that it treats every untied circuit as free. It's
  compared with trying every sharing and with placing the heaviest first, and it's tried on shows
  that only just fit four feeds.
- Tests check the connected and average loads, which feed or circuit a refusal names, and that a
  panel's feed changes no circuit's bulbs or name.
- Tests check that the gears give the frame time within 0.1%, and that an output never replaces the
  design.
- All that's printed or drawn from the plan is only tested. That includes the copper's measurements,
  the glow of the bulbs, and when each picture is taken.
- It isn't proved that planning ends soon. test/in_time.py tries groups of up to 4,000 wattages,
  10,000 circuits on up to 1,000 feeds, and the best sharing of twelve circuits on four.

Each module's tests are beside it in src/. The tests of whole commands are in src/main.tests and, by
subject, in src/end_to_end/.

Three scripts read the built program's files as their users would. test/as_built.py rebuilds 100,000
bulbs from the wiring list and from where the copper lies on the templates, and test/as_filmed.py
plays the films of three drums. Both compare what they see with the artist's frames.
test/as_powered.py works out random shows' loads from their frames, at every position of the drums.
