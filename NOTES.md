# Notes

## Rules that must always hold
1. Every bulb is on exactly one circuit. A circuit may span one drum's panels, but never two drums,
   even if it's direct.
2. A bulb, direct or not, is powered in exactly the frames in which the artist drew it lit.
3. No circuit draws more than the load limit.
4. Panels that share a drum return to their first frames together, and none skips a frame to do so.
5. There are as few circuits as the animation and the limit allow, or else the plan says how many
   might still be saved.
6. With feeds, every circuit is on exactly one. If its drum or the panel of any of its bulbs names a
   feed, the circuit is tied, and is on that one.
7. Wherever each drum is in its turn, no printed peak is exceeded, and no feed draws more than its
   rating. Some position of the drums reaches each peak.
8. Every command and run gives a design the same sharing. With at most four feeds and twelve circuits
   that aren't tied, no other sharing is better, so a show that fits is never refused for its load.
   Beyond those limits, the fullest feed is no fuller than by placing the heaviest circuit first.
   README.md describes both the best sharing and that placing.
9. Every bulb of an accepted design has a frame of its panel below it.
10. A design gives the same outputs and messages whichever line endings it has.

## Other rules
Reading a design:
- Watts run from 0.001 to 1,000,000, times from 1 to 60,000 ms, a drum's sizes from 1 to 10,000 mm,
  and the motor from 1 to 10,000 rpm. A shape has up to a million bulbs, and a coordinate is within
  a billion of 0.
- Case counts in a name, but whether a letter was typed as one character or as two doesn't.
- A closed line or curve, or a full circle, has one bulb where its ends meet.

Refusing a design:
- A design is refused if a bulb is over the limit by itself, if a drum has no panel, if a panel has
  no bulb or no frame, or if a step is shorter than the brush plus 1 mm.
- Bulbs with no frame below them are reported once their panel has been read. So a mistake within
  any of its lines comes first, such as a misspelled `frame`, or a part that's taken up again after
  another.
- If several circuits are each tied to two feeds, the refusal names the first. It comes before any
  refusal for a feed's load.

Circuits and drums:
- Every circuit that isn't direct has a track, even one that's always lit (a full ring) or never lit
  (bare wood). A track keeps its circuit's name, so a template's numbers skip the direct circuits.
- A never-lit circuit is on a feed too. Its watts count as connected, and toward no peak.
- A strip is shorter than its steps by half a brush at each end, since a brush conducts as soon as
  its edge touches. Copper covers 60% of a track's pitch.
- Gears have 12 to 96 teeth. If they can't give the frame time exactly, `plan` and the preview use
  the time that they do give.

Outputs:
- `-o` replaces a file, but never the design. `frames` refuses a folder that has anything in it.
- The wiring list marks only those names that a spreadsheet could run as formulas.
- A film starts with every drum at its first step, and its bulbs as warm as after many turns. It
  lasts for one turn of the slowest drum unless it's given a length, so another drum may jump when
  it loops.
- In a film, the drums that have tracks share the band below the panels. If none has, it's empty.
