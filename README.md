# Readable Palette Editor

Tune a terminal's 18 colors, and find out whether your error red and success green look alike to
some of your readers. The screen shows swatches, sample text, each color's contrast, and a ranking of
the most troublesome pairs under five simulations of color blindness.

    stet build -o tmp/palette
    tmp/palette dusk.txt

A file that doesn't exist yet begins with a starter palette, but its folder has to exist. With no
name, it's palette.txt. The editor is best on a terminal of at least 80 by 24 with 24-bit color
(`COLORTERM=truecolor`). With fewer colors the swatches are approximate, but the numbers still
describe the real colors.

| Key | What it does |
|-|-|
| arrows | Choose a color |
| `h` `s` `l`, `H` `S` `L` | Lower or raise its hue, saturation or lightness |
| `f` | Switch between coarse and fine steps |
| `v`, `V` | Preview the next or previous kind of vision |
| `n`, `p` | Select the next or previous warning, and see its colors side by side |
| `x`, Esc | Choose the pair's other color, or deselect the warning |
| `m` | Offer mends for the pair on show. An offer's digit takes it |
| `M` | Take the small mends that harm no pair, as one edit |
| `u`, `r` | Undo, redo |
| `e` | Export a theme for kitty |
| `w`, `q`, `?` | Save, quit, help |

## The file

    # Dusk
    background = #1b1e24
    foreground = #d8dbe0
    red = #e0605a  # errors
    bright_red = #ff8a80

The other names are black, green, yellow, blue, magenta, cyan and white, each also with `bright_`.
A color that's left out is taken from the starter, and added when you save. Saving keeps your
comments and layout.

## A theme for kitty
`e` exports your present colors, saved or not, beside the palette. The theme has .conf in place of
the palette's extension, so dusk.txt gives dusk.conf. Its 18 lines are background, foreground and
color0 to color15:

    background #1b1e24
    foreground #d8dbe0
    color0 #2e333d
    color1 #e0605a

A file of that name is replaced, without a question, only if it's a **plain theme**: each line is
blank, or has one of those 18 names, spaces and a #rrggbb. Any other file is left as it was, even if
it only adds a comment, and so is the palette itself. If the theme is a symbolic link, as into kitty's
own folder, the link is followed and kept. Exporting doesn't save the palette, and undo and redo are
as they were.

## If the terminal closes
If a closed terminal or a signal ends the editor with unsaved colors, it writes a rescue copy beside
the palette: dusk.txt.unsaved, or else the number after the highest, as in dusk.txt.unsaved2. The
copy holds just what `w` would have written, so you can open it or rename it over the palette. Once
you've saved, there's also a copy if the file no longer opens as your present colors, edited or not.

Opening the palette names its highest-numbered copy. The editor never loads or removes one by
itself, and writes none for edits that you give up at the quit question.

## The warnings
- A color is **hard to read** if its WCAG 2 contrast against the background is under 4.5:1.
- Two colors of text are **easy to confuse** if their CIEDE2000 difference (ΔE) is under 10. That
  counts hue as well as lightness.

Each pair is checked for typical, green-weak, green-blind, red-weak, red-blind and blue-blind vision,
whichever is being previewed. `red/green ΔE 1.2 green-blind +2` would mean that the green-blind do
worst, and that two more kinds have trouble. The simulations are those of Machado, Oliveira and
Fernandes (2009). They're approximate, the blue-blind one most of all.

Under 18 rows there's no room for the list. The header then counts the warnings, and the message after
`n` or `p` begins with the pair, its score and who does worst.

## Mends
A **mend** changes one color of a warned pair, never the background, so that the pair passes for
every vision. It stays within 3 coarse steps of that color's hue, 4 of its saturation and 10 of its
lightness. Its **size** is the ΔE from the old color to the new. It **harms** a pair that ends up
warned with a lower worst score than before, and it may not harm the color's pair with the background.

`m` offers each color's mend that harms the fewest pairs, and its smallest. `M` goes once through the
warnings that aren't dimmed, and takes each one's first offer that harms nothing, has a size of 12.0
or less, and is for a color that it hasn't yet changed.

When a nudge, a taken offer, an undo or a redo changes which pairs are warned, the message counts the
warnings that were cleared, and names the new ones.

## Limits
- Palettes whose names differ only in their extension, such as dusk.dark and dusk.light, share a
  theme. Each one's export replaces the other's.
- There can be no rescue copy if the palette's folder is renamed while it's open, or if its name is so
  long that the copy's wouldn't be allowed. The edits are still printed, if there's a terminal to see.
- A short screen cuts off the help and the offers, which can't be scrolled.
- `q` doesn't look at the file by itself, so it doesn't notice that saved colors have been overwritten.

## What's proved
The proofs cover what the editor does with each action, and what it asks to have written. Two gaps
apply to all of the rules below:
- What's drawn is only tested, and so is which key does what. Of the keys, it's proved that only y
  says yes, and that all but Ctrl-L and Ctrl-Z are given an action.
- The palette should be saved only when you ask, and never by another action such as a nudge or `e`.
  That's only tested.

A color is **unsaved** if it differs from what this editor last opened or saved, or did when a save
failed. It's also unsaved if the file lacked it when a save failed or asked to overwrite. After such
a save, it stays unsaved until one succeeds. Reading which colors the file has is only tested.

- **Warnings.** Every pair that scores under its threshold for any vision is in the list, whichever
  vision is previewed. Each warning gives its pair's worst score, which is under the threshold. Two
  colors of text are judged by ΔE alone, and never by their contrast with each other. The formulas
  for contrast, ΔE and the simulations are only tested.
- **Their order.** The worst comes first, except that the dimmed pairs come last. Those are pairs
  that are often alike on purpose, such as a color and its bright version. Which pairs are dimmed is
  only tested.
- **The next warning.** What's found as the next or the previous warning is listed, and no listed
  warning lies between it and the selected one, even in a tie. If that's been cleared, it counts as
  being where its old score and dimming would put it. That `n` and `p` select what's found, and where
  they begin with none selected, are only tested.
- **Edits.** Only a nudge, a mend, an undo or a redo changes a color, and a nudge changes only the
  chosen one. Undo takes a nudge or a mend back exactly, and redo takes an undo back exactly. A
  color's hue, saturation and lightness always match its #rrggbb. The conversion between them, and
  the sizes of the steps, are only tested.
- **Offers.** Taking an offer sets its color to the offered #rrggbb and chooses it. No other color
  changes, and the pair stays on show. That pair then passes for every vision, the size and the harms
  are just as offered, and no pair with the background is harmed. Opening or closing the offers
  changes neither the colors, the chosen color nor what can be undone. The preview makes no
  difference to the offers. The search is only tested: that it finds a mend if there is one, stays
  within reach, offers the right ones in order, and counts each cleared warning once.
- **`M`.** It harms no pair, and changes neither the background, the chosen color nor the pair on
  show. One undo takes all of it back exactly, and if no color changed, it isn't an edit. Which mends
  it takes is only tested.
- **The pair on show.** With no warning selected, x keeps the pair and chooses its other color. That
  pair stays until you press an arrow, select a warning, or undo or redo a third color's edit.
- **Saving.** A save that you ask for is tried, with your real colors. The preview makes no
  difference to them, or to any edit. If the save fails, it either asks to overwrite or leaves the
  edits unsaved. Either way it looks at the file, and leaves each color that it lacks unsaved.
  Turning the colors into text, and reading that back, are only tested.
- **Other people's changes.** If a save finds that something else has changed the file, and that
  change would be lost, it goes ahead only after a yes. A change that another program makes in the
  instant before the file is replaced can still be lost.
- **Exporting.** `e` tries to export your real colors as they are then. At the offers, the help or a
  question, it closes that instead. Even if it fails, an export changes neither the colors, the chosen
  color, what can be undone nor what's unsaved. The theme is written whole, by a library call that
  replaces a file in one step, and only if there's no file or it passes the check for a plain theme.
  A change that another program makes in the instant before that can still be lost. The check itself,
  the theme's text and name, the message, and that it never replaces the palette are only tested.
- **Quitting.** With unsaved colors, q asks first, and the editor ends only after a yes, a Ctrl-C or a
  save that succeeded. Nothing but a successful save marks colors as saved. "Save and quit" quits once
  the save succeeds, even if it had to ask to overwrite, and a plain save never quits. Ctrl-C ends the
  editor just when no color is unsaved, or at the quit question. Quitting doesn't look at the file,
  so you aren't asked about saved colors that something else has overwritten, unless a save has found
  that out.
- **Rescue copies.** If the screen closes with unsaved colors, and you didn't quit, the editor tries
  to write a copy, with the text that a save would have written. With nothing unsaved, it tries one
  just if you've saved and it then finds that the file lacks any of your colors. It tries none if you
  quit. A copy is written by a library call that refuses a name that's taken, and the editor writes no
  files but saves, themes and copies. That a hangup or a signal closes the screen, the copy's name and
  the printing of edits are only tested.

## What's only tested
- Contrast and ΔE match published values. All 16 million colors survive the trip through hue,
  saturation and lightness.
- The simulations match a separate program's totals over 4,096 colors. That has the same matrices,
  so it guards them against a later slip. Neither they nor the published values have been checked
  against a copy of the papers.
- Ten pairs of hues, from dark to pale, get no warning when they're equally bright. Typical vision
  tells any two of the six main hues apart at equal brightness.
- With random palettes, the screen's warnings and scores match a plain model, and a preview changes
  each color that's drawn and none of the numbers. The numbers, and the colors that are saved, are
  the same on terminals with fewer colors.
- The offers match a plain search of every color within reach, for the starter and for random
  palettes, and so do `M`'s mends for three palettes. The offers are the same on terminals with fewer
  colors. On the starter, `m` answers for red/green within a quarter of a second, and `M` within two.
- The message's count of cleared and new warnings, and their names, match a plain model.
- After random edits, `n` and `p` select the same warnings as a plain model.
- What's saved opens as the same colors, and keeps the rest of the file. A failing disk or a power
  cut leaves the old file or the new one, and two editors don't overwrite each other unasked. A
  save that failed isn't taken for someone else's change, and one that's kept waiting gives up after
  3 seconds. A new palette opens just where it could be saved.
- A theme has the 18 colors under kitty's names, for random palettes and in random sessions. A failing
  disk, a kill, a power cut, a closed terminal or several editors at once leave the old theme or a
  whole new one. A theme never replaces the palette, even through a link. No test runs kitty itself.
- Random plain themes are replaced. A file with one line of another kind, or a stray byte, isn't, and
  nor is one that can't be read or that another editor saves meanwhile.
- The message stays on a screen of 2 to 48 rows, and each ! on one of 40 to 87 columns. Under 18
  rows, the header's count and the pair in the message match a plain model.
- In random sessions, with a disk that fills and someone else editing the file, each edit is saved
  or is printed on the way out. If the session is cut short, the latest colors open from the palette
  or a copy, unless the disk is full. The other person may recolor, damage or remove the file.
- Each signal that Stet can catch, and would end the editor, leaves a copy. So does closing a real
  terminal, and SIGTERM on one that has stalled. Editors that close together each get their own
  copy, and a power cut leaves a whole copy or none.

Arithmetic and indexes that the compiler can't prove safe are checked at run time, and so is that
each score is in its range. The proofs don't cover a call that fails such a check.
