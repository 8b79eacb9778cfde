# Notes

## Open questions
- **Should edits survive a closed terminal?** They don't, which falls short of rule 7. They're
  printed on the way out, but a closed window or a dropped connection leaves nowhere to print them.
  A recovery file would keep them. It would need leave to write somewhere besides the palette, either
  beside it or in the user's home, and a rule for when it's offered and removed.
- **Can someone check the simulations against the paper?** The matrices, and the published values in
  the tests, haven't been compared with their sources. A wrong entry would shift the warnings.
- **Should x keep the pair when no warning is selected?** It doesn't. From red it chooses the
  background, which is then shown beside the foreground, so a second x chooses that and not red.
  The alternative is to keep red beside the background until another color is chosen.
- **Should total color blindness be simulated?** It isn't. It's very rare, and it makes every two
  equally bright hues look alike. Warnings have to reflect every simulation, so adding it would break
  the spec's rule about equally bright hues.
- **Is a color that resembles its own bright version a problem?** Many palettes mean it. Such pairs
  are still listed, but after all the others, so that they can't bury a red that looks like green.

## Rules that must always hold
1. If any simulated reader would struggle with a pair, I'm warned, whichever simulation is showing.
2. Two clearly different hues aren't called confusable just because they're equally bright.
3. Previewing a simulation never changes the colors that I save.
4. The numbers describe my real colors as they are now, even if my terminal can't show them.
5. Undo gives me back exactly what I had, and a nudge changes only the color that I chose.
6. What I save opens again as the same colors, and saving never damages my file.
7. My edits aren't thrown away without my being told.

## Other rules
- Warnings are ranked by how far their worst score is from passing, as a share of the way from
  identical colors to the threshold. That puts contrast and ΔE on one scale.
- The pairs that come last, dimmed, are a color and its bright version, and the black or white that
  usually matches the background or the foreground. In a dark palette, black matches the background
  and the two whites match the foreground, and in a light one it's the other way round. A match with
  the background doesn't come last if it has more contrast than the opposite one, black or white.
- Scores are rounded down, so a pair that fails never shows a passing number.
- The contrast under a swatch is always the real color's. Its ! means that some vision has trouble.
- A coarse step is 5° of hue, 5% of saturation or 2% of lightness. A fine one is 1°, 1% or 0.5%.
- A color keeps its hue and saturation on the way through gray, black or white, until you quit.
- Undo has no limit, reaches back past a save, and chooses the color that it changes.
- A selected pair stays side by side until Esc or another warning, even once it's been mended.
- A short screen cuts off the panels from the bottom, and keeps the message. The warnings need 18 rows.
- A file with an unknown name, a repeated name or a color that isn't #rrggbb is refused with its line
  number, and exit code 1.
- If something else has changed the file, saving asks first. Overwriting drops all of that change,
  and leaves the editor open, even if the save was asked for on the way out.
- Quitting doesn't look at the file. So colors that were saved, and then overwritten by something
  else, don't count as unsaved.
- Saving follows a symbolic link, but other hard links keep the old colors. It makes no folders, so
  a missing one is only reported at the first save.
- A save waits up to 3 seconds for another editor's save of the same file, and then fails.
- A save that fails may still have replaced the file. So the colors that it would have changed count
  as unsaved, even if they're undone, until a save succeeds.
- With unsaved edits, q and Ctrl-C ask first, and a second Ctrl-C quits. Edits that are given up, or
  cut short by a signal, are printed as lines of a palette file. Closing the terminal loses them.
