# Readable Palette Editor

This editor helps you to tune a terminal's 18 colors so that everyone can read them. It tells you if
your error red and success green look alike to a color-blind reader, or if a color is too faint on the
background, and it offers small changes that mend those problems. It fills the terminal, and you work
it with single keys.

## A first session
Build the editor, and open a file that doesn't exist yet:

    stet build -o tmp/palette
    tmp/palette tmp/dusk.txt

1. **Look at the starter palette.** The screen has a swatch for each color, some sample text and a
   list of 21 warnings, with the worst first. The message near the bottom says:

       This is a new file, so it begins with the starter palette. w saves it.

2. **Press `n` twice** to select the second warning. It says that red and green are almost the same to
   a green-blind reader. Beside the list, you see the two colors as each kind of vision does.

       red/green             ΔE 1.2 green-blind

3. **Press `m`** to ask for mends. The editor has three offers, and this is the first:

       1  red #ec8185  size 9.6  clears 2 warnings
          harms red/br.red

4. **Press `1`** to take it. Red and green now pass for every vision, and the header says "(edited)".
   The message tells you what that cost, which is that red is now too close to bright red. If you'd
   rather not have that, `u` undoes it.

       2 warnings cleared, 1 new: red/br.red

5. **Press `w`** to save. The message is "Saved.", and tmp/dusk.txt has the line `red = #ec8185`.
6. **Press `e`** to export a theme for the kitty terminal. The message is "Exported dusk.conf.", and
   tmp/dusk.conf has the line `color1 #ec8185`.
7. **Press `q`** to quit.

If you give no name, the file is palette.txt. A new file's folder has to exist. The editor is best on a
terminal of at least 80 by 24 with 24-bit color (`COLORTERM=truecolor`). With fewer colors the swatches
are approximate, but the numbers still describe the real colors.

## The keys
| Key | What it does |
|-|-|
| arrows | Choose a color |
| `h` `s` `l`, `H` `S` `L` | Lower or raise its hue, saturation or lightness |
| `f` | Switch between coarse and fine steps |
| `v`, `V` | Preview the next or previous kind of vision |
| `n`, `p` | Select the next or previous warning, and see its colors side by side |
| `x`, Esc | Choose the pair's other color, or deselect the warning |
| `m` | Offer mends for the pair on show. An offer's digit takes it |
| `M` | Take the small mends that harm no pair, as one edit |
| `u`, `r` | Undo, redo |
| `e` | Export a theme for kitty |
| `w`, `q`, `?` | Save, quit, help |

At the offers, the help or a question, an ordinary key that isn't one of the answers only goes back.

## The warnings
- A color is **hard to read** if its WCAG 2 contrast against the background is under 4.5:1.
- Two colors of text are **easy to confuse** if their CIEDE2000 difference (ΔE) is under 10. That
  counts hue as well as lightness.

Each pair is checked for typical, green-weak, green-blind, red-weak, red-blind and blue-blind vision,
whichever is being previewed. `red/green ΔE 1.2 green-blind +2` would mean that the green-blind do
worst, and that two more kinds have trouble. The simulations are those of Machado, Oliveira and
Fernandes (2009). They're approximate, the blue-blind one most of all.

Pairs that are often alike on purpose, such as a color and its bright version, are dimmed and come last.

Under 18 rows there's no room for the list. The header then counts the warnings, and the message after
`n` or `p` begins with the pair, its score and who does worst.

## Mends
A **mend** changes one color of a warned pair, never the background, so that the pair passes for
every vision. It stays within 3 coarse steps of that color's hue, 4 of its saturation and 10 of its
lightness. Its **size** is the ΔE from the old color to the new. It **harms** a pair that ends up
warned with a lower worst score than before, and it may not harm the color's pair with the background.

`m` offers each color's mend that harms the fewest pairs, and its smallest. Taking one chooses its
color, and leaves the pair on show.

`M` goes once through the warnings that aren't dimmed, and takes each one's first offer that harms
nothing, has a size of 12.0 or less, and is for a color that it hasn't yet changed. It keeps the chosen
color and the pair on show. If it takes none, there's nothing to undo.

When a nudge, a taken offer, an undo or a redo changes which pairs are warned, the message counts the
warnings that were cleared, and names the new ones.

## The file
A palette is a text file with a line for each color, and any comments that you like:

    # Dusk
    background = #1b1e24
    foreground = #d8dbe0
    red = #e0605a  # errors
    bright_red = #ff8a80

The other names are black, green, yellow, blue, magenta, cyan and white, each also with `bright_`.
A color that's left out is taken from the starter, and added when you save. Saving keeps your
comments and layout.

## A theme for kitty
`e` exports your present colors, saved or not, beside the palette. The theme has .conf in place of
the palette's extension, so dusk.txt gives dusk.conf. Its 18 lines are background, foreground and
color0 to color15:

    background #1b1e24
    foreground #d8dbe0
    color0 #2e333d
    color1 #e0605a

A file of that name is replaced, without a question, only if it's a **plain theme**: each line is
blank, or has one of those 18 names, spaces and a #rrggbb. Any other file is left as it was, even if
it only adds a comment, and so is the palette itself. If the theme is a symbolic link, as into kitty's
own folder, the link is followed and kept. Whether or not it succeeds, an export doesn't save the
palette or count as an edit.

## If the terminal closes
If a closed terminal or a signal ends the editor with unsaved colors, it writes a rescue copy beside
the palette: dusk.txt.unsaved, or else the number after the highest, as in dusk.txt.unsaved2. The
copy holds just what `w` would have written, so you can open it or rename it over the palette. Once
you've saved, there's also a copy if the file no longer opens as your present colors, edited or not.

Opening the palette names its highest-numbered copy. The editor never loads or removes one by
itself, and writes none for edits that you give up at the quit question.

## Limits
- Palettes whose names differ only in their extension, such as dusk.dark and dusk.light, share a
  theme. Each one's export replaces the other's.
- There can be no rescue copy if the palette's folder is renamed while it's open, or if its name is so
  long that the copy's wouldn't be allowed. The edits are still printed, if there's a terminal to see.
- A short screen cuts off the help and the offers, which can't be scrolled.
- `q` doesn't look at the file by itself, so it doesn't notice that saved colors have been overwritten.
- If another program changes a palette or a theme in the instant before the editor replaces it, that
  change can be lost.

## What's proved
`stet prove` shows that these rules hold for every palette and every sequence of actions.
`stet prove --list-claims` lists the claims behind them.

- **No warning is missed.** Every pair that scores under its threshold for any vision is listed with
  its worst score, whichever vision is previewed. The worst come first, apart from the dimmed pairs.
  The search for the next or the previous warning passes over none.
- **Edits do just what they say.** Only a nudge, a mend, an undo or a redo changes a color, and a nudge
  changes only the chosen one. Undo and redo are exact. A mend that you take makes its pair pass, with
  just the size and the harms that were offered, and `M` harms no pair.
- **The preview leaves your colors alone.** It makes no difference to an edit, an offer, a save or
  an export.
- **Edits aren't dropped in silence.** Colors count as saved only after a save succeeds, and one that
  doesn't leaves unsaved any color that it finds the file lacking. Quitting with unsaved colors asks
  first. If the screen closes without your quitting, the editor tries to write them to a rescue copy.
- **Other people's work is kept.** A save that finds someone else's change overwrites it only after a
  yes. An export replaces only a file that passes the check for a plain theme, and a rescue copy
  replaces nothing. The editor writes no other files.

The proofs don't cover a call that fails one of the checks made at run time, which are on arithmetic,
indexes and the range of each score. They rely on Stet's library to replace a file in one step, and to
refuse a copy's name if it's taken.

## What's only tested
`stet test --scripts` tries the rest, on examples, on random palettes and sessions, and on a real
terminal.

- **The color formulas.** Contrast and ΔE match published values, and the simulations match a separate
  program that has the same matrices. None of them has been checked against a copy of the papers.
  Different hues of equal brightness are tried from dark to pale, and all 16 million colors survive the
  trip through hue, saturation and lightness.
- **The screen and the keys.** This covers all that's drawn, which key does what, the size of a nudge,
  which pairs are dimmed, and that `n` and `p` select what the search finds. It also covers that the
  palette is saved only when you ask.
- **The choice of mends.** The offers, and the mends that `M` takes, match a plain search of every color
  within reach. On the starter, `m` answers for red/green in a quarter of a second, and `M` in two.
- **What's in the files.** This covers reading and writing a palette, finding which colors a file lacks,
  the check for a plain theme, the theme's text, the names of themes and copies, and that a theme never
  replaces the palette. No test runs kitty itself.
- **Accidents.** A full or failing disk, a power cut or several editors at once leave each file whole.
  A closed terminal leads to a rescue copy and a printed list of the edits, and so does each signal
  that Stet can catch and that would end the editor.
