// What m shows, and what taking an offer does.
import ./app { App }
import ./palette { Palette, Slot }
import ./panels/paint
import ./plain_mends
import ./rgb { Rgb }
import ./samples { colorful_palette }
import ./screens { app_after, cells, down, frame_after, left, locate, message_after, right }
import ./vision { Vision }

// Returns each offer's two lines of words.
fn offers_after(typed: Str) -> List<Text> {
  frame = frame_after(typed)
  (border, end) = locate(frame, "│ An offer's digit")
  (_, title) = locate(frame, "Mends for")
  lines = cells(frame)[title + 1..end].map(row => {
    inside = row[border + 1..].map(cell => "{cell.char}").join("")
    inside.cut_text("│").0.words().list().join(" ")
  })

  lines.chunks(3).map(offer => "{offer[0]}; {offer[1]}")
}

test "m makes the same offers under any preview, and with fine steps" {
  expect offers_after(each("nnm", "vvfnnm")) == [
    "1 red #ec8185 size 9.6 clears 2 warnings; harms red/br.red",
    "2 green #88a682 size 11.3 clears 2 warnings; harms green/br.red",
    "3 green #7cbf35 size 10.1 clears 1 warning; harms green/yellow, green/br.red, green/br.green",
  ]
}

test "the background is never offered, even if it's chosen" {
  expect offers_after(each("m", "xm")) == [
    "1 red #e27363 size 4.8 clears 1 warning; harms red/br.red",
    "2 red #f16e67 size 4.7 clears 1 warning; harms red/yellow, red/br.red",
  ]
}

test "four offers fit 80 by 24, and a tie goes by the order of the swatches" {
  expect offers_after("n".repeat(8) + "m") == [
    "1 bright_red #f39696 size 5.5 clears 1 warning; harms nothing",
    "2 bright_green #98e85e size 5.5 clears 1 warning; harms nothing",
    "3 bright_green #a9e56b size 4.3 clears 1 warning; harms br.green/br.yellow",
    "4 bright_red #f07a7b size 5.2 clears 2 warnings; harms red/br.red, green/br.red",
  ]
}

test "an offer's harms that don't fit are counted" {
  expect frame_after("nnm", (52, 24))
    .text()
    .contains("harms green/yellow, green/br.red, and 1 more")
  expect frame_after("nnm", (40, 24)).text().contains("harms green/yellow, and 2 more")
  expect frame_after("nnm", (30, 24)).text().contains("harms 3 pairs")
}

test "each offer has the old and the new color beside the other, as the preview sees them" {
  vision = each(Vision.all)
  frame = frame_after("v".repeat(Int(vision)) + "nnm")
  (red, green) = (Rgb(0xe0605a), Rgb(0x6fa04a))
  (column, top) = locate(frame, "old ")
  for at, mended in [[Rgb(0xec8185), green], [red, Rgb(0x88a682)], [red, Rgb(0x7cbf35)]] {
    var drawn = cells(frame)[top + 3 * at][column..76].map(cell => cell.style.background)
    drawn.retain(color => color is :rgb(_, _, _))
    drawn.dedup()
    expect drawn
      == [red, green, mended[0], mended[1]].map(color => paint.terminal_color(vision.sees(color)))
  }
}

test "any key but an offer's digit closes the offers, and changes nothing" {
  set_time_limit(120s)
  key = each("\x1b", "4", "0", "9", "m", "M", "l", "u", "r", "n", "x", "v", "w", "q", "y", right)
  expect app_after("lunnm" + key) == app_after("lunnz")
}

test "a digit does nothing once the offers have closed" {
  expect app_after("nnmz1") == app_after("nnz")
}

test "a digit takes its offer as one edit, and tells its price" {
  screen = frame_after("nnm1").text()
  expect screen.contains("red #ec8185") and screen.contains("worst first (20)")
  expect screen.contains("(edited)")
  expect message_after("nnm1") == "2 warnings cleared, 1 new: red/br.red"
  expect message_after("nnm1m") == "red/green passes already."
  expect app_after("nnm1u").palette() == Palette.starter()
  expect message_after("nnm1u") == "1 warning cleared, 2 new: red/green, red on bg"
  expect app_after("nnm1ur") == app_after("nnm1")
}

test "a mended color is nudged just as if nudges had made it" {
  expect app_after("nnm1").draft.tuning(:red) == app_after("hSLLLLL").draft.tuning(:red)
  expect app_after("nnm1Hslllll").palette() == Palette.starter()
}

test "a mend's price doesn't call a harmed pair new if it was warned before" {
  screen = frame_after("nnm3").text()
  expect screen.contains("green #7cbf35") and screen.contains("red | green")
  expect screen.contains("worst first (22)")
  expect message_after("nnm3") == "1 warning cleared, 2 new: green/br.red, green/br.green"
}

test "taking an offer chooses its color, and the pair stays, however it came to be on show" {
  (typed, chosen) =
    each(("", Slot.red), ("x", Slot.red), ("nn", Slot.green), ("nn{down}", Slot.green))
  app = app_after(typed + "m2")
  expect app.chosen == chosen and app.compared() == app_after(typed).compared()
}

test "m says if there's no mend" {
  expect message_after("m\x1b{left}m") == "black on bg has no mend within reach."
}

test "an offer does just what it said, to any palette" (seed: u32, row: u8, choice: u8) {
  set_time_limit(120s)
  before = colorful_palette(seed)
  var app = App.new(before, "dusk.txt")
  for _ in 0..row % 32 { _ = app.apply(:next_warning) }
  _ = app.apply(:offer_mends)
  some(:offers(offers)) = copy app.dialog else return

  mend = offers[choice % offers.size]
  _ = app.apply(:take_offer(u8(choice % offers.size + 1)))
  after = app.palette()
  expect app.unsaved() == [mend.slot] and not plain_mends.is_warned(after, app.compared())

  done = plain_mends.describe(before, after, mend.slot, plain_mends.every_pair())
  expect (done.hex, done.size, done.cleared) == (mend.color.hex(), mend.size, mend.cleared)
  expect done.harms == mend.harms
}
