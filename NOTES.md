# Notes

## Open questions
None.

## Rules that must always hold
1. If any simulated reader would struggle with a pair, I'm warned, whichever simulation is showing.
2. Two clearly different hues aren't called confusable just because they're equally bright.
3. The numbers describe my real colors as they are now. Neither the preview nor my terminal changes
   them, the mends that I'm offered or the colors that I save.
4. `n` and `p` never pass over a listed warning.
5. A nudge changes only the color that I chose, and one undo takes any edit back exactly, even an `M`.
6. Looking at offers changes nothing. A mend that I take does just what its offer said, for every
   vision, and changes no other color.
7. `M` never harms a pair.
8. My palette changes only when I save. Saving never damages it, and it opens again as the same colors.
9. My edits aren't thrown away without my being told. The editor doesn't quit without asking while a
   color is unsaved, as it is once a save has found that the file lacks it.
10. If the terminal closes, my latest colors are in the palette or in a rescue copy, whenever its
    folder can be written. If I haven't saved and nothing is unsaved, there's no copy.
11. A rescue copy never replaces a file, and an export never replaces anything but a plain theme.
12. An exported theme has exactly the 18 colors that I had when I pressed `e`, each under kitty's name
    for it. Kitty never finds half a theme, even if an export fails or is cut short.

## Other rules
These are the ones that neither SPEC.md nor README.md gives.

### Warnings
- Total color blindness isn't simulated. It makes equally bright hues look alike, against rule 2.
- Scores are rounded down, so a pair that fails never shows a passing number. The ! under a swatch
  means that some vision has trouble, though the number beside it is the real color's contrast.
- Warnings are ranked by how far their worst score is from passing, as a share of the way from
  identical colors to the threshold. Ties, like an offer's harms, are in the order of the swatches.
- The pairs that come last, dimmed, are a color and its bright version, and the black or white that
  usually matches the background or the foreground. In a dark palette, black matches the background
  and the two whites match the foreground, and in a light one it's the other way round. A match with
  the background doesn't come last if it has more contrast than the opposite one, black or white.
- `n` and `p` go on from where the selected warning is now. If it's no longer listed, they go on from
  the place that it would have, with the score and dimming that it had when I selected it.
- The pair on show is the selected warning's, until Esc or another warning, even once it's been mended.
  With none selected, x keeps the pair until an arrow, a warning, or an undo or redo that chooses a
  third color. Otherwise the chosen color is beside the background, and the background is beside the
  foreground.

### Edits
- A coarse step is 5° of hue, 5% of saturation or 2% of lightness. A fine one is 1°, 1% or 0.5%.
- A color keeps its hue and saturation on the way through gray, black or white, until I quit.
- Undo has no limit, reaches back past a save, and chooses the color that it changes. Undoing or
  redoing an `M` chooses none, even if it changed only one.
- A mend's steps start from the sliders, and stop at their ends as nudges do. If several ways lead to
  the same #rrggbb, the sliders take the one with the fewest steps.
- An edit's message counts both the cleared and the new warnings, even if one count is 0. Those counts,
  and `M`'s, include dimmed pairs.

### The screen
- Tab does what `n` does, `N` and Shift-Tab what `p` does, `U` what `r` does, and Ctrl-S what `w` does.
- Ctrl-L and Ctrl-Z redraw and suspend, and leave the offers or a question open.
- The line of keys has two spaces between its entries. It leaves out undo under 88 columns, and has
  only save, help and quit under 80.
- A short screen cuts off the panels from the bottom, and keeps the message. Under 18 rows, the file's
  name is cut short to make room for the count of warnings, and then the preview's is. "Often
  intended." then comes right after the pair in the message, whose end may be cut off.

### Opening and saving
- The editor makes no folders. Before the screen opens, it refuses a palette whose folder is missing,
  even at the far end of a link, and names that folder. It refuses a file with an unknown name, a
  repeated name or a color that isn't #rrggbb, and gives the line's number. The exit code is 1.
- If something else has changed the file, saving asks first, and overwriting drops all of that change.
- A save or an export waits up to 3 seconds for another editor's write of that file, and then fails.
  One that fails may still have replaced the whole file.
- A save follows a symbolic link. After a save or an export, other hard links keep the old text.

### Unsaved colors
- A color is unsaved if it differs from what this editor last opened or saved. When a save fails or
  asks to overwrite, each color that the file then lacks becomes unsaved too. Those, and the edits of
  a save that failed, stay unsaved until a save succeeds, even if they're undone. The header says
  "(edited)" meanwhile, and the quit question counts them all as edited.
- The file lacks a color if it wouldn't open with it. One that's missing or can't be opened lacks them
  all, even the starter's, and so does a pipe or a device.
- With unsaved colors, q and Ctrl-C ask first, and a second Ctrl-C quits. At the offers or the help,
  Ctrl-C then only closes them. With nothing unsaved, it ends the editor from anywhere. Its exit code
  is 130.
- "Save and quit" quits even if it had to ask to overwrite, unless the save fails or I go back.
- Unsaved colors that are given up or cut short are printed as lines of a palette file, after a comment
  that names the rescue copy or says why there's none. The saved colors that a copy rescues are printed
  only if none is unsaved.

### Rescue copies and themes
- A copy is named after the name that I gave, so it's beside a link and not its target. It has a new
  file's permissions. Names such as .unsaved1 and .unsaved07 aren't taken for copies.
- SIGKILL and the signals of a crash, such as SIGABRT, leave no copy. If the terminal has stopped
  taking output, other signals end the editor, and leave the copy, once it catches up or closes.
- In a theme's name, only the first character can be a leading dot, so ..dusk gives ..conf. The message
  names the theme without its folder, and names a link and not its target.
- In a plain theme, a blank line may have spaces and tabs, and a name may be repeated. A byte order
  mark, a tab after a name, or a space before a name or after a color makes a file not plain.
- If what has the theme's name can't be read, as with a folder, a pipe or a device, the message gives
  that reason in place of "isn't a plain theme".
- An export leaves a theme untouched if it already has the very same text.
- A theme can't take the place of a palette that's yet to be saved. While neither file exists, names
  that differ only in ASCII case count as one, as on a Mac. So a new dusk.CONF has to be saved first.
