# Reviews

## 2027-01-07, at 0d81aac
One bug was found. Everything here was tried on the built program, in a real terminal.

### Bug: saved colors aren't rescued if they're the ones that the editor opened with
1. dusk.txt holds `red = #cc3333`. Open it and press `lw`, which saves #c43131.
2. Press `uw`, which saves #cc3333 again. The message is "Saved."
3. From outside, overwrite dusk.txt with `red = #123456`.
4. Close the terminal, or send SIGHUP.

**The right answer** is a dusk.txt.unsaved with `red = #cc3333`. NOTES.md says of colors "that were
saved, and then overwritten by something else" that "if the editor is cut short, those colors are
rescued", and rule 8 puts my latest colors in the palette or in a copy. Without step 2, there is a copy.

**The program** wrote no copy and printed nothing, so #cc3333 is in no file. The same happens after
`Mwuw` or `lwLw`, and if step 3 deletes the file. Two editors are enough: A presses `lw`, B opens the
file, A presses `uw`, B presses `lwy`, and A's terminal closes.

### For the owner to decide
These look deliberate, but each could hurt a user.
- **`e` replaces files that aren't themes.** With kitty.txt open, it replaced a kitty.conf that held
  `font_size 12`. With dusk.txt open, it replaced another palette called dusk.conf. It only said
  "Exported". Should it ask if the old file doesn't look like a theme?
- **dusk.dark and dusk.light share dusk.conf,** as the ticket's naming requires, so each one's export
  replaces the other's.
- **`q` doesn't notice that saved colors were overwritten.** Press `lw`, overwrite the file from
  outside, and press `q`. It exits with 0, and asks, prints and rescues nothing.
- **Colors that I didn't edit aren't rescued.** Press `lw`, change green from outside, and hang up.
  There's no copy, so the green that was on my screen is gone. A test expects that, but rule 8 makes no
  such exception.
- **Another program's change can be lost during a save,** as README.md says. Of 1,200 replacements
  that were aimed within 6 ms of a `w`, 10 were lost with no question.
- **A palette with a 250-byte name saves, but gets no rescue copy,** since the copy's name is too long.
  The edits are printed, which doesn't help once the terminal has closed. Rule 8 promises a copy.
- **A screen of 14 rows has no sign of the warnings** between two colors of text, not even their count.

### Tried, and found right
- 24 palettes (Solarized, VGA, grays, all one color, random), with previews and fewer terminal colors,
  against a separate model in Python with the same matrices: every warning and score, `M`'s harms, 25
  taken offers, undo to the start, and the saved and exported colors. `M` took at most 2 seconds.
- Exports under about 30 odd names, through chains of links, dangling links, loops and hard links, and
  onto a folder, a named pipe and the palette itself.
- Three editors exporting at once while being killed or hung up. A reader never saw half a theme.
- Files with CR LF, a byte order mark, Latin-1, colors in comments, a repeat or a line cut short. One
  of 10 MB opens and saves in a second, and then takes 0.1 s a key.
- Pasted text, 4,000 keys at once, pipes, small screens, and Ctrl-Z followed by `fg`, `bg`, `kill` or a
  closed terminal.

Not tried: kitty itself, a Mac, and refused permissions, since the review ran as root.
