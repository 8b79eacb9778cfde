# Reviews
Both bugs below have since been fixed. README.md and NOTES.md say what holds today.

## 2027-01-07, at 0d81aac
One bug was found. Everything here was tried on the built program, in a real terminal.

### Bug: saved colors aren't rescued if they're the ones that the editor opened with
1. dusk.txt holds `red = #cc3333`. Open it and press `lw`, which saves #c43131.
2. Press `uw`, which saves #cc3333 again. The message is "Saved."
3. From outside, overwrite dusk.txt with `red = #123456`.
4. Close the terminal, or send SIGHUP.

**The right answer** is a dusk.txt.unsaved with `red = #cc3333`. NOTES.md says of colors "that were
saved, and then overwritten by something else" that "if the editor is cut short, those colors are
rescued", and rule 8 puts my latest colors in the palette or in a copy. Without step 2, there is a copy.

**The program** wrote no copy and printed nothing, so #cc3333 is in no file. The same happens after
`Mwuw` or `lwLw`, and if step 3 deletes the file. Two editors are enough: A presses `lw`, B opens the
file, A presses `uw`, B presses `lwy`, and A's terminal closes.

### For the owner to decide
These look deliberate, but each could hurt a user.
- **`e` replaces files that aren't themes.** With kitty.txt open, it replaced a kitty.conf that held
  `font_size 12`. With dusk.txt open, it replaced another palette called dusk.conf. It only said
  "Exported". Should it ask if the old file doesn't look like a theme?
- **dusk.dark and dusk.light share dusk.conf,** as the ticket's naming requires, so each one's export
  replaces the other's.
- **`q` doesn't notice that saved colors were overwritten.** Press `lw`, overwrite the file from
  outside, and press `q`. It exits with 0, and asks, prints and rescues nothing.
- **Colors that I didn't edit aren't rescued.** Press `lw`, change green from outside, and hang up.
  There's no copy, so the green that was on my screen is gone. A test expects that, but rule 8 makes no
  such exception.
- **Another program's change can be lost during a save,** as README.md says. Of 1,200 replacements
  that were aimed within 6 ms of a `w`, 10 were lost with no question.
- **A palette with a 250-byte name saves, but gets no rescue copy,** since the copy's name is too long.
  The edits are printed, which doesn't help once the terminal has closed. Rule 8 promises a copy.
- **A screen of 14 rows has no sign of the warnings** between two colors of text, not even their count.

### Tried, and found right
- 24 palettes (Solarized, VGA, grays, all one color, random), with previews and fewer terminal colors,
  against a separate model in Python with the same matrices: every warning and score, `M`'s harms, 25
  taken offers, undo to the start, and the saved and exported colors. `M` took at most 2 seconds.
- Exports under about 30 odd names, through chains of links, dangling links, loops and hard links, and
  onto a folder, a named pipe and the palette itself.
- Three editors exporting at once while being killed or hung up. A reader never saw half a theme.
- Files with CR LF, a byte order mark, Latin-1, colors in comments, a repeat or a line cut short. One
  of 10 MB opens and saves in a second, and then takes 0.1 s a key.
- Pasted text, 4,000 keys at once, pipes, small screens, and Ctrl-Z followed by `fg`, `bg`, `kill` or a
  closed terminal.

Not tried: kitty itself, a Mac, and refused permissions, since the review ran as root.

## 2027-01-07, second review, at e1583f3
One more bug was found. The code is as it was for the review above, so that one's bug is still open.
Everything here was tried on the built program, in a real terminal.

### Bug: a failed save leaves nothing unsaved if those colors were saved before, so `q` drops them
1. themes/dusk.txt holds `red = #cc3333`. Open it and press `lw`, which saves #c43131.
2. From outside, remove the folder themes, as when a drive is unplugged.
3. Press `w`. The message is "Not saved: no such file or folder".
4. Press `q`.

**The right answer** is "(edited)" in the header after step 3, and the quit question at step 4, where
`y` prints `red = #c43131`. NOTES.md says of a save that fails that "the colors that it would have
changed count as unsaved", until one succeeds. README.md calls a color unsaved "if a save of it has
failed since" it was last saved. This isn't the case above of `q` not looking at the file, since here
the editor has looked, and has failed to save.

**The program** showed no "(edited)", and exited with 0. It asked nothing and printed nothing, so
#c43131 is in no file. Ctrl-C also ends it at once. The same happens if step 2 overwrites the file with
`red = #123456`, and `wy` then fails at a limit on file size, or `w` fails since the file is read-only.

### For the owner to decide
- **`n` can skip a warning after a mend.** On the starter, `nnnnm1` mends white/br.cyan, and clears a
  warning above it too. `n` then selects yellow/br.green (ΔE 5.0), and passes over blue/magenta (4.0),
  which was next and is still listed. After `nnnnnm1`, `n` goes back to white/br.cyan instead.
- **`q` doesn't ask even once the editor has seen the file overwritten.** Press `lw`, overwrite the
  file, press `w`, and go back from the question. There's no "(edited)", and `q` exits in silence.
- **Renaming the palette's folder loses the rescue copy.** Open themes/dusk.txt, rename themes, press
  `l` and close the terminal. There's no copy anywhere, though the renamed folder can be written.
  Should a copy have a second place to go?
- **The end of the help can't be read on 20 rows.** It shows a scroll bar, but the down arrow closes it.
  The offers are cut off in the same way on 10 rows.

### Tried, and found right
- Saving, exporting, rescuing and the notice of a copy under 48 names: `..` and `.` in the path, linked
  folders, other scripts, Latin-1, control characters and spaces. Only a name of 247 bytes failed, at
  its second copy, which is the limit on length above.
- Refused permissions, as root without its power to ignore them: a read-only file, theme or folder, an
  unreadable file, and a folder that can't be listed. Also failing syncs and locks, a limit on file
  size, and a disk that lacks a rename that refuses to replace. Each failure was reported.
- A closed terminal at each question, during `M`, with SIGHUP ignored, and under a shell in tmux.
  Real-time signals, and a saved file that was then emptied or cut short. All left a copy.
- 400 random files with tabs, form feeds, stray carriage returns and Unicode spaces. Each was refused
  with its line number, or kept its text through a save, but for the edited digits.
- Six screens at 663 sizes from 0 by 0 to 300 by 100, with no panic. 14 settings of TERM, COLORTERM
  and the like, where the title always matched the colors that were sent. 37 keys and terminal replies,
  of which none was mistaken for another key, except that Alt and a letter is Esc and that letter.
- 96 pairs of equally bright hues, 60° apart. Only two were warned for every vision: two dark greens,
  and a pale lavender with a pale pink.
- After 40,000 edits, a key takes 6 ms. A signal does wait for keys that came in one burst: 74 seconds
  for 30 `M`s on a palette of one gray. After holding `M` for a second, the wait was about a second.

Not tried: kitty itself, a Mac, and a real network or FAT disk.
