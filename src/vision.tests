test "each row adds up to 1, which a mistyped digit would spoil" {
  for matrix in [green_weak, green_blind, red_weak, red_blind, blue_blind] {
    for row in matrix { expect (row[0] + row[1] + row[2]).is_near(1.0, 0.0000015) }
  }
}

test "everyone sees the same grays" {
  for level in 0..=255 {
    gray = Rgb { red: u8(level), green: u8(level), blue: u8(level) }
    for vision in Vision.all { expect vision.sees(gray) == gray }
  }
}

test "red and green both turn to shades of yellow for the red-blind and the green-blind" {
  expect Vision.protanopia.sees(Rgb(0xff0000)) == Rgb(0x6d5f00)
  expect Vision.protanopia.sees(Rgb(0x00ff00)) == Rgb(0xffe500)
  expect Vision.deuteranopia.sees(Rgb(0xff0000)) == Rgb(0xa39000)
  expect Vision.deuteranopia.sees(Rgb(0x00ff00)) == Rgb(0xefd63a)
}

test "green and blue both turn to shades of teal for the blue-blind" {
  expect Vision.tritanopia.sees(Rgb(0x00ff00)) == Rgb(0x00f7d9)
  expect Vision.tritanopia.sees(Rgb(0x0000ff)) == Rgb(0x006b96)
}

test "the weak kinds keep more of a red than the blind kinds do" {
  red = Rgb(0xff0000)
  expect Vision.deuteranopia.sees(red).red < Vision.deuteranomaly.sees(red).red < 255
  expect Vision.protanopia.sees(red).red < Vision.protanomaly.sees(red).red < 255
}

expect Vision.typical.turned(-1) == :tritanopia and Vision.tritanopia.turned(1) == :typical
