test "each row of each matrix adds up to 1, which a mistyped digit would spoil" {
  for matrix in [green_weak, green_blind, red_weak, red_blind, blue_blind] {
    for row in matrix { expect (row[0] + row[1] + row[2]).is_near(1.0, 0.0000015) }
  }
}

// With one kind of cone gone, all colors fall on a plane. The paper's blue-blind isn't quite flat.
test "the red-blind and the green-blind see colors in only two dimensions" {
  [a, b, c] = each(red_blind, green_blind)
  volume = a[0] * (b[1] * c[2] - b[2] * c[1])
    - a[1] * (b[0] * c[2] - b[2] * c[0])
    + a[2] * (b[0] * c[1] - b[1] * c[0])

  expect volume.is_near(0.0, 0.000002)
}

// Adds up each channel of what a vision makes of the 4,096 colors from #000 to #fff.
fn channel_totals(vision: Vision) -> (Int, Int, Int) {
  seen = List.filled_by(4096, at => vision.sees(Rgb {
    red: u8(at / 256 * 17),
    green: u8(at / 16 % 16 * 17),
    blue: u8(at % 16 * 17),
  }))

  (
    seen.sum(color => Int(color.red)),
    seen.sum(color => Int(color.green)),
    seen.sum(color => Int(color.blue)),
  )
}

// A separate program worked these out from the matrices and the sRGB curve. Moving as little as
// 0.001 between two entries of a row changes them, where a few sample colors would round it away.
test channel_totals {
  :typical       => (522_240, 522_240, 522_240)
  :deuteranomaly => (552_476, 574_012, 531_173)
  :deuteranopia  => (540_186, 580_476, 534_709)
  :protanomaly   => (550_301, 567_185, 511_288)
  :protanopia    => (517_947, 573_228, 506_156)
  :tritanopia    => (479_861, 538_921, 574_443)
}

test "everyone sees the same grays" {
  for level in 0..=255 {
    gray = Rgb { red: u8(level), green: u8(level), blue: u8(level) }
    for vision in Vision.all { expect vision.sees(gray) == gray }
  }
}

test "red and green both turn to shades of yellow for the red-blind and the green-blind" {
  expect Vision.protanopia.sees(Rgb(0xff0000)) == Rgb(0x6d5f00)
  expect Vision.protanopia.sees(Rgb(0x00ff00)) == Rgb(0xffe500)
  expect Vision.deuteranopia.sees(Rgb(0xff0000)) == Rgb(0xa39000)
  expect Vision.deuteranopia.sees(Rgb(0x00ff00)) == Rgb(0xefd63a)
}

test "green and blue both turn to shades of teal for the blue-blind" {
  expect Vision.tritanopia.sees(Rgb(0x00ff00)) == Rgb(0x00f7d9)
  expect Vision.tritanopia.sees(Rgb(0x0000ff)) == Rgb(0x006b96)
}

test "the weak kinds keep more of a red than the blind kinds do" {
  red = Rgb(0xff0000)
  expect Vision.deuteranomaly.sees(red) == Rgb(0xbb7d00)
  expect Vision.protanomaly.sees(red) == Rgb(0xa75900)
  expect Vision.deuteranopia.sees(red).red < Vision.deuteranomaly.sees(red).red < 255
  expect Vision.protanopia.sees(red).red < Vision.protanomaly.sees(red).red < 255
}

expect Vision.typical.turned(-1) == :tritanopia and Vision.tritanopia.turned(1) == :typical
