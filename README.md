# lightdrum

Designs and simulates animated bulb pictures that are switched by rotating contact drums, like those
at the entrance to a Durga Puja pandal. From the artist's bulbs and frames, it works out the
circuits, the copper strips and the gears, and then films the drums and the glowing bulbs together.

    stet build -o tmp/lightdrum
    tmp/lightdrum plan    examples/entrance.lights                      # drums, gears and circuits
    tmp/lightdrum power   examples/entrance.lights                      # the load on the supply
    tmp/lightdrum wiring  examples/entrance.lights -o tmp/wiring.csv    # a row for each bulb
    tmp/lightdrum strips  examples/entrance.lights -o tmp/strips.svg    # full-size templates
    tmp/lightdrum preview examples/entrance.lights -o tmp/entrance.gif  # an animation
    tmp/lightdrum frames  examples/entrance.lights -o tmp/frames --width 1600 --rate 10 --length 2s

It exits with 1 for a design that's wrong or can't be built, 2 for a bad argument or an unreadable
file, and 3 if the output can't be written.

## A design

    limit 100                    # watts on one circuit
    lamp gold watts=2.5 color=ffb020
    drum gate frame=200

    panel sun drum=gate
      arc disk gold 24 0,0 150 0 360
      arc rays gold 36 0,0 300 0 360
      frame disk rays:1/3        # all of the disk, and every third ray from the first
      frame disk rays:2/3
      frame disk rays:3/3

Lengths are in millimeters, with y upward, and times are in milliseconds. Names may be in any script,
and are defined before they're used. A word that begins with `#` starts a comment. A line ends at a
line feed, a carriage return, or the two together (CR LF), and a file may mix them. Settings in
brackets may be left out, and show their defaults.

| Statement | Meaning |
|-|-|
| `limit WATTS` | The most that one circuit may draw. |
| `motor RPM` | The speed of the motor that drives all the drums. It's 1440 if left out. |
| `feed NAME WATTS` | A phase or a generator, and its rating. A design needn't have any. |
| `lamp NAME watts=W [color=ffd9a0] [warm=40] [cool=120]` | A kind of bulb, with the times that its filament takes to go 63% of the way to hot and to cold. |
| `drum NAME [frame=250] [diameter=150] [brush=3] [pitch=15] [feed=NAME] [steady=track]` | A drum: a frame's time, its size, the length of a brush's contact, and the spacing of its tracks. `feed=` ties all its circuits to that feed. With `steady=direct`, its always-lit circuits are wired straight to the supply, and have no tracks. |
| `panel NAME drum=DRUM [at=0,0] [feed=NAME]` | Starts a panel. The statements below belong to the latest one. `feed=` ties every circuit that has one of its bulbs to that feed. |
| `bulbs PART LAMP X,Y ...` | Bulbs at these points. Statements in a row with the same PART make one part. |
| `line PART LAMP COUNT X,Y X,Y ...` | Bulbs spaced evenly along straight lines. |
| `curve PART LAMP COUNT X,Y PULL_X,PULL_Y X,Y ...` | The same along curves, which bend toward every second point. |
| `arc PART LAMP COUNT X,Y RADIUS FROM TO` | The same around a center, in degrees counterclockwise from the right. |
| `frame ...` | The next frame, and what's lit in it: a whole part `rays`, one bulb `rays:3`, a range `rays:3-9`, or every second bulb, `rays:3-9/2` or `rays:3/2`. |

A frame lights only bulbs that are placed above it. Bulbs may come between two frames, but a design
that places any below its panel's last frame is refused.

A drum's turn has as many steps as the least common multiple of its panels' frame counts. Bulbs with
the same timing over a turn form a group, even across panels, and each group is packed into circuits.

If all of a drum's circuits are direct, it has no tracks, and nobody has to build it. It still counts
as a drum: `plan` gives its gears, its diameter has to suit its steps, and its turn can set a film's
length.

## The film

`preview` and `frames` take each picture, of both bulbs and drums, at the middle of the time that it
stands for. At `--rate 4`, that's after 125 ms, 375 ms, 625 ms and so on, which gives one still of
each frame of 250 ms. A rate below one picture a frame misses frames.

## The supply

`power` prints three loads. *Connected* is all the bulbs. *Peak* is the most that they can draw at
once: drums drift apart, even with equal frame times, so it adds up each drum's busiest step.
*Average* adds up each drum's mean over its steps, rounded to 0.001 W with halves up.

A circuit is *tied* to a feed that its drum names, or that the panel of any of its bulbs names, even
if it's direct or never lit. Otherwise it's *free*. A panel's feed changes no circuit's bulbs or name,
so other panels' bulbs may come along. If a circuit is tied to two different feeds, by two
panels or by a panel and its drum, the design is refused. Naming a feed doesn't keep free circuits
off it.

With feeds, each circuit is put on one, and `power` gives each feed's peak, rating and circuits. A
feed's fullness is its peak divided by its rating, and the sharing makes the greatest fullness small.
- With at most four feeds and twelve free circuits, the sharing is the best possible: the fullest
  feed is as little full as it can be, then the second fullest, and so on through all the feeds.
  Among equals, the first circuit takes the earliest feed that it can, then the second, and so on.
- Otherwise it places the tied circuits, and then the free ones, heaviest first, each on the feed
  that would be least full with it. Ties go to the earlier circuit and feed. Then it relieves the
  fullest feed by moving and swapping free circuits, for a fixed amount of work. The example entrance
  gets at most 867.5 W on each of three equal feeds.

`plan`, the wiring list and the tracks' labels name each circuit's feed. Every command and run gives
a design the same sharing.

A peak may equal its rating. If the best sharing found exceeds one, every command exits with 1,
writes nothing, and names the fullest feed.

Limits and ratings are steady watts. The surge of a cold filament isn't counted, so leave room for it.

## What's proved, checked and tested

The proofs start from a design that has been read, and end at its plan (src/plan.stet). Reading the
text, and all that's printed or drawn from the plan, are only tested. So is whether a design gets a
plan at all.

**Checked on every run,** before anything is written. It's proved that the checks mean just what's
said here, and that no plan can be made without passing them.

The three rules of wiring (src/audit.stet):
- Every bulb is on exactly one circuit.
- Its circuit has power in exactly the steps in which the artist drew it lit.
- No circuit is over the load limit.

If the design has feeds (src/supply.stet):
- Every circuit is on exactly one feed, which is its drum's if that names one.
- Every bulb of a panel that names a feed is on a circuit of that feed.
- No feed draws more than its rating, wherever each drum is in its turn. The sharing that was found
  is refused for its load only if it really would overload a feed. Another one might still fit.

**Proved** of every plan:
- Panels that share a drum return to their first frames together at the end of each turn, and none
  skips a frame (src/turn.stet).
- Each drum gets a lower bound: no wiring of its panels that keeps the three rules has fewer circuits
  (src/*_proof.stet). `plan` says "the fewest possible" when it meets that bound, and otherwise how
  many circuits could be saved at most.
- Splitting a group by load neither loses nor repeats a bulb, and keeps the group's timing.
- A track's strips are in order within the turn, with a dark step between each and the next. The
  first and last may meet at the seam, where the turn begins (src/strips.stet).
- A circuit goes without a track just when its drum has `steady=direct` and the artist drew its bulbs
  lit in every frame.
- The peak of the whole show, or of one feed, is never exceeded in steady watts, wherever each drum
  is in its turn. Some position of the drums reaches it (src/power.stet).
- A circuit is tied just when its drum, or the panel of one of its bulbs, names a feed. It's refused
  for its ties just when they name different feeds (src/supply.stet).

**Only tested:**
- That a design which can be built is accepted, and that a turn has no more steps than it needs.
- Finding the groups, which is compared with a plain version.
- That the packing meets its lower bound. It's compared with exact answers on groups of up to 200
  bulbs, and with the bound on groups of thousands, of up to six everyday wattages. Packing mixed
  wattages is NP-hard, so a group can still miss its bound: rarely and by one circuit with such
  bulbs. It can miss by more if it has dozens of finely graded wattages, or even a few, as with
  0.072 W bulbs among floodlights under a limit of 5,000 W. The bound is still true then, but the
  saving that `plan` mentions may be out of reach.
- How good the sharing is, and that it treats every untied circuit as free. It's compared with trying
  every sharing, and with placing the heaviest first, and tried on shows that only just fit four
  feeds. Beyond four feeds or twelve free circuits, a design may be refused though some sharing would
  fit.
- That every bulb has a frame below it, and that line endings make no difference. Both are tried on
  random designs.
- The connected and average loads, and which feed or circuit a refusal names.
- That a panel's feed changes no circuit's bulbs or name.
- That planning ends soon. test/in_time.py tries groups of up to 4,000 wattages, 10,000 circuits on
  up to 1,000 feeds, and the best sharing of twelve on four.
- The gears (within 0.1% of the frame time), the copper's measurements, the glow, when each picture
  is taken, and that an output never replaces the design.

Three scripts read the built program's files as their users would. test/as_built.py rebuilds 100,000
bulbs from the wiring list and from where the copper lies on the templates, and test/as_filmed.py
plays the films of three drums. Both compare what they see with the artist's frames.
test/as_powered.py works out random shows' loads from their frames, at every position of the drums.

On four cores, a million bulbs in 240 frames are planned in one to three seconds, and filmed at 10
to 30 pictures a second. A group that's hard to pack adds up to a second, or 15 s if it has
thousands of wattages. Sharing 10,000 circuits among feeds adds about a second at most, or 3 s if a
turn has 15,000 steps.
