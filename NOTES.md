# Notes

## Open questions
- **Should total color blindness be simulated?** It isn't. It's very rare, and it makes every two
  equally bright hues look alike. Warnings have to reflect every simulation, so adding it would break
  the spec's rule about equally bright hues.
- **Is a color that resembles its own bright version a problem?** Many palettes mean it. Such pairs
  are still listed, but after all the others, so that they can't bury a red that looks like green.

## Rules that must always hold
1. If any simulated reader would struggle with a pair, I'm warned, whichever simulation is showing.
2. Two clearly different hues aren't called confusable just because they're equally bright.
3. Previewing a simulation never changes the colors that I save.
4. The numbers describe my real colors as they are now, even if my terminal can't show them.
5. Undo gives me back exactly what I had, and a nudge changes only the color that I chose.
6. What I save opens again as the same colors, and saving never damages my file.
7. My edits aren't thrown away without my being told.
