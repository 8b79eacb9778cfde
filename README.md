# Readable Palette Editor

Tune a terminal's 18 colors, and find out whether your error red and success green look alike to
some of your readers. The screen shows swatches, sample text, each color's contrast, and a ranking of
the most troublesome pairs under five simulations of color blindness.

    stet build -o tmp/palette
    tmp/palette dusk.txt

A file that doesn't exist yet begins with a starter palette. With no name, it's palette.txt. The
editor is best on a terminal of at least 80 by 24 with 24-bit color (`COLORTERM=truecolor`). With
fewer colors the swatches are approximate, but the numbers still describe the real colors.

| Key | What it does |
|-|-|
| arrows | Choose a color |
| `h` `s` `l`, `H` `S` `L` | Lower or raise its hue, saturation or lightness |
| `f` | Switch between coarse and fine steps |
| `v`, `V` | Preview the next or previous kind of vision |
| `n`, `p` | Select the next or previous warning, and see its colors side by side |
| `x`, Esc | Choose the pair's other color, or deselect the warning |
| `u`, `r` | Undo, redo |
| `w`, `q`, `?` | Save, quit, help |

## The file

    # Dusk
    background = #1b1e24
    foreground = #d8dbe0
    red = #e0605a  # errors
    bright_red = #ff8a80

The other names are black, green, yellow, blue, magenta, cyan and white, each also with `bright_`.
A color that's left out is taken from the starter, and added when you save. Saving keeps your
comments and layout.

## The warnings
- A color is **hard to read** if its WCAG 2 contrast against the background is under 4.5:1.
- Two colors of text are **easy to confuse** if their CIEDE2000 difference (ΔE) is under 10. That
  counts hue as well as lightness.

Each pair is checked for typical, green-weak, green-blind, red-weak, red-blind and blue-blind vision,
whichever is being previewed. `red/green ΔE 1.2 green-blind +2` would mean that the green-blind do
worst, and that two more kinds have trouble. The simulations are those of Machado, Oliveira and
Fernandes (2009). They're approximate, the blue-blind one most of all.

## What's proved
- Every pair that scores under its threshold for any vision gets a warning, and each warning gives a
  true score that's under the threshold. The scores' own formulas are only tested.
- The colors that the editor hands over to be saved are the real ones. The preview makes no
  difference to them, or to what any action does to the palette.
- Only a nudge, an undo or a redo changes a color, and a nudge changes only one. Undo takes a nudge
  back exactly, and redo takes an undo back exactly.
- The quit action ends the editor only if the colors are those last opened or saved, or after a yes.
  A save is only allowed to overwrite someone else's changes after a yes. Noticing those changes,
  and saving before a quit, are only tested.

## What's only tested
- Contrast and ΔE match published values, the simulations match known colors, and equally bright
  blues and oranges get no warning. All 16 million colors survive the trip through hue, saturation
  and lightness.
- The order of the warnings, the keys and the screen, including that the numbers are the same on
  terminals with fewer colors.
- Reading and writing files: what's saved opens as the same colors, a failing disk or a power cut
  leaves the old file or the new one, and two editors don't overwrite each other unasked.

Arithmetic and indexes that the compiler can't prove safe are checked at run time.
