// What a preview does to the colors on the screen.
import extra/tui
import ./palette { Slot }
import ./panels/paint
import ./rgb { Rgb }
import ./samples { colorful_palette }
import ./screens { cells, frame_after, locate, right }
import ./vision { Vision }

// This has room for the large side-by-side view, and for the colors beside each warning.
const large_screen = (120, 48)

fn seen_by(vision: Vision, color: tui.Color) -> tui.Color {
  :rgb(red, green, blue) = color else return color
  paint.terminal_color(vision.sees(Rgb { red, green, blue }))
}

test "a preview changes every color on the screen, and none of the text" (seed: u32, presses: u8) {
  set_time_limit(120s)
  start = colorful_palette(seed)
  typed = "n".repeat(presses % 4) + right.repeat(presses / 4 % 9) + "H"
  real = frame_after(typed, large_screen, start)
  real_cells = cells(real)

  // These rows always show one vision each.
  (strips_left, strips_top) = locate(real, "│typical")
  for turns in 1..Vision.all.size {
    vision = Vision.all[turns]
    previewed = cells(frame_after("v".repeat(turns) + typed, large_screen, start))

    // The top row names the preview.
    for row in 1..real_cells.size {
      for column, before in real_cells[row] {
        is_strip = column > strips_left and row >= strips_top
        viewer: Vision = if is_strip { :typical } else { vision }
        after = previewed[row][column]
        expect after.char == before.char
        expect after.style.background == seen_by(viewer, before.style.background)

        // A slider's knob is black or white, whichever shows up.
        if before.char is not ' ' | '●' {
          expect after.style.color == seen_by(viewer, before.style.color)
        }
      }
    }
  }
}

test "the large view has the pair's colors touching, as the preview sees them" {
  vision = each(Vision.all)
  (typed, title, first, second) = each(
    ("nn", "red | green", Slot.red, Slot.green),
    (right, "background | green", Slot.background, Slot.green),
  )

  frame = frame_after("v".repeat(Int(vision)) + typed, large_screen)
  (_, title_row) = locate(frame, title)
  (border, _) = locate(frame, "│typical")
  drawn = cells(frame)[title_row + 1][border + 1..large_screen.0 - 1]
  (left, other) = (vision.sees(Rgb(first.starter)), vision.sees(Rgb(second.starter)))
  for column, cell in drawn {
    expect cell.style.background
      == paint.terminal_color(if column < drawn.size / 2 { left } else { other })
  }

  if first is :background {
    (column, row) = locate(frame, "Text")
    expect cells(frame)[row][column].style == paint.style(other, left)
  }
}
