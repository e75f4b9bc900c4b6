# Notes

## Open questions
- The spec gives no file formats. A design is a text file, the wiring list is CSV, the templates are
  SVG and the preview is GIF.
- May one circuit feed bulbs on two panels? Here it may, if they share a drum, since that takes
  fewer circuits. It does mean a wire from one panel to the other.
- Is the load limit about steady power? Here it's the sum of the bulbs' rated watts. The surge of a
  cold filament isn't counted, so the limit has to leave room for it.

## Rules that must always hold
1. Every bulb is on exactly one circuit.
2. A bulb is powered in exactly the frames in which the artist drew it lit.
3. No circuit draws more than the load limit.
4. Panels that share a drum return to their first frames together, and none skips a frame to do so.
5. There are as few circuits as the animation and the limit allow, or else the plan says how many
   might still be saved.
