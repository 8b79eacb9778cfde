# Notes

## Open questions
None.

## Rules that must always hold
1. If any simulated reader would struggle with a pair, I'm warned, whichever simulation is showing.
2. Two clearly different hues aren't called confusable just because they're equally bright.
3. Previewing a simulation never changes the colors that I save.
4. The numbers describe my real colors as they are now, even if my terminal can't show them.
5. Undo gives me back exactly what I had, and a nudge changes only the color that I chose.
6. What I save opens again as the same colors, and saving never damages my file.
7. My edits aren't thrown away without my being told.
8. If the terminal closes, my latest colors are in the palette or in a rescue copy, whenever its
   folder can be written. If I haven't saved and nothing is unsaved, there's no copy.
9. A rescue copy never replaces a file, and my palette changes only when I save.
10. A mend that I take does just what its offer said, for every vision, and changes no other color.
11. `M` never harms a pair, and one undo takes all of it back exactly.
12. Looking at offers changes nothing, and neither the preview nor my terminal changes which mends I
    get.
13. An exported theme has exactly the 18 colors that I had when I pressed `e`, each under kitty's name
    for it.
14. Kitty never finds half a theme, even if an export fails or is cut short.
15. An export never replaces anything but a plain theme.
16. Once a save has found that the file lacks my colors, the editor doesn't quit without asking.
17. `n` and `p` never pass over a listed warning.

## Other rules
- Total color blindness isn't simulated. It makes equally bright hues look alike, against rule 2.
- Warnings are ranked by how far their worst score is from passing, as a share of the way from
  identical colors to the threshold. That puts contrast and ΔE on one scale. Warnings that tie are in
  the order of the swatches.
- The pairs that come last, dimmed, are a color and its bright version, and the black or white that
  usually matches the background or the foreground. In a dark palette, black matches the background
  and the two whites match the foreground, and in a light one it's the other way round. A match with
  the background doesn't come last if it has more contrast than the opposite one, black or white.
- Scores are rounded down, so a pair that fails never shows a passing number.
- The contrast under a swatch is always the real color's. Its ! means that some vision has trouble.
- A coarse step is 5° of hue, 5% of saturation or 2% of lightness. A fine one is 1°, 1% or 0.5%.
- A color keeps its hue and saturation on the way through gray, black or white, until you quit.
- Undo has no limit, reaches back past a save, and chooses the color that it changes. Undoing or
  redoing an `M` chooses none, even if it changed only one.
- A mend's steps start from the sliders, and stop at their ends as nudges do. If several ways lead to
  the same #rrggbb, the sliders take the one with the fewest steps.
- An offer names the pairs that it harms in the order of the swatches.
- An edit's price gives both counts, even if one is 0. Those counts, and `M`'s, include dimmed pairs.
- Ctrl-L and Ctrl-Z redraw and suspend, and leave the offers or a question open.
- At the offers or the help, Ctrl-C ends the editor if nothing is unsaved, and otherwise closes them.
- The line of keys has two spaces between its entries. It leaves out undo under 88 columns, and has
  only save, help and quit under 80.
- A selected pair stays side by side until Esc or another warning, even once it's been mended.
- `n` and `p` go on from where the selected warning is now. If it's no longer listed, they go on from
  the place that it would have, with the score and dimming that it had when I selected it.
- With no warning selected, x keeps the pair on show, and switches between its colors. That lasts
  until an arrow, a warning, or an undo or redo that chooses a third color. Otherwise the chosen
  color is beside the background, and the background is beside the foreground.
- A short screen cuts off the panels from the bottom, and keeps the message. The list of warnings needs
  18 rows. Under that, the file's name is cut short to make room for their count, and then the preview's
  is. "Often intended." then comes right after the pair in the message, whose end may be cut off.
- A file with an unknown name, a repeated name or a color that isn't #rrggbb is refused with its line
  number, and exit code 1.
- If something else has changed the file, saving asks first. Overwriting drops all of that change.
  A save that was asked for on the way out then quits, unless it fails or you go back.
- Quitting doesn't look at the file. So it doesn't ask about colors that were saved, and then
  overwritten by something else, unless a save has found that out. If the editor is cut short, those
  colors are rescued.
- Saving follows a symbolic link, but other hard links keep the old colors.
- The editor makes no folders. A palette whose folder is missing, even at the far end of a link, is
  refused before the screen opens, with an error that names the folder, and exit code 1.
- A save or an export waits up to 3 seconds for another editor's write of that file, and then fails.
- A save that fails may still have replaced the file. So the colors that it would have changed count
  as unsaved, even if they're undone, until a save succeeds. The header says "(edited)" meanwhile.
- When a save fails or asks to overwrite, the same goes for each color that the file wouldn't then
  open with. The quit question counts those as edited, and they're printed with the edits.
- For that rule and for rescue copies, a file that's missing or can't be opened has none of my colors,
  even those that are the starter's. Nor has a pipe or a device.
- With unsaved edits, q and Ctrl-C ask first, and a second Ctrl-C quits. Edits that are given up or
  cut short are printed as lines of a palette file, after a comment that names the rescue copy or
  says why there's none.
- A rescue copy is named after the name that you gave, so it's beside a link and not its target. It
  has a new file's permissions. Names such as .unsaved1 and .unsaved07 aren't taken for copies.
- SIGKILL and the signals of a crash, such as SIGABRT, leave no copy. If the terminal has stopped
  taking output, other signals end the editor, and leave the copy, once it catches up or closes.
- An export isn't a save. Whether it succeeds or fails, the same colors count as unsaved.
- Only a name's first character can be a leading dot, so ..dusk gives ..conf.
- An export's message names the theme without its folder, and names a link and not its target.
- In a plain theme, a blank line may have spaces and tabs, and a name may be repeated. A byte order
  mark, a tab after a name, or a space before a name or after a color makes a file not plain.
- If what has the theme's name can't be read, as with a folder, a pipe or a device, the message gives
  that reason in place of "isn't a plain theme".
- An export that fails may still have replaced the theme, with a whole one. Other hard links to a
  theme keep the old text, even if one of them is an empty palette.
- An export leaves a theme untouched if it already has the very same text.
- A theme can't take the place of a palette that's yet to be saved, either. While neither file exists,
  names that differ only in ASCII case count as one, as on a Mac. So save a new dusk.CONF first.
