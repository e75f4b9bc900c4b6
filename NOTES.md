# Notes

## Open questions
- The spec gives no file formats. A design is a text file, the wiring list is CSV, the templates are
  SVG and the preview is GIF.
- May one circuit feed bulbs on two panels? Here it may, if they share a drum, since that takes
  fewer circuits. It does mean a wire from one panel to the other.
- Is the load limit about steady power? Here it's the sum of the bulbs' rated watts. The surge of a
  cold filament isn't counted, so the limit has to leave room for it.
- Should bulbs that are always lit need a drum at all? Here they get a track of their own drum, and
  the fewest circuits are counted a drum at a time. Wired straight to the supply, they would need no
  track, and those of different drums could share a circuit.
- Should the wiring list guard its names against a spreadsheet? Here it only marks those that could
  run as formulas. So Excel may show a part named 1-2 as a date, or circuit 1:5 of a drum named 1 as
  a time. Marking those too would put a visible ' before them.

## Rules that must always hold
1. Every bulb is on exactly one circuit.
2. A bulb is powered in exactly the frames in which the artist drew it lit.
3. No circuit draws more than the load limit.
4. Panels that share a drum return to their first frames together, and none skips a frame to do so.
5. There are as few circuits as the animation and the limit allow, or else the plan says how many
   might still be saved.

## Other rules
- Every circuit has a track, even one that's always lit (a full ring) or never lit (bare wood).
- A drum is as long as its tracks need. Nothing limits that, and `plan` prints it.
- A strip is shorter than its steps by half a brush at each end, since a brush conducts as soon as
  its edge touches. Copper covers 60% of a track's pitch.
- A design is refused if a bulb is over the limit by itself, if a drum has no panel, if a panel has
  no bulb or no frame, or if a step is shorter than the brush plus 1 mm.
- Watts run from 0.001 to 1,000,000, times from 1 to 60,000 ms, a drum's sizes from 1 to 10,000 mm,
  and the motor from 1 to 10,000 rpm. A shape has up to a million bulbs, and a coordinate is within
  a billion of 0.
- Case counts in a name, but whether a letter was typed as one character or as two doesn't.
- A frame lights only bulbs that were placed above it in the file.
- A closed line or curve, or a full circle, has one bulb where its ends meet.
- Gears have 12 to 96 teeth. If they can't give the frame time exactly, `plan` and the preview use
  the time that they do give. Panels on different drums aren't kept in step.
- A film starts with every drum at its first step, and its bulbs as warm as after many turns. It
  lasts for one turn of the slowest drum unless it's given a length, so another drum may jump when
  it loops.
- `-o` replaces a file, but never the design. `frames` refuses a folder that has anything in it.
