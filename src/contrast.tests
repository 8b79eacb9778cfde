const white = Rgb(0xffffff)

test "well-known ratios" {
  expect ratio(Rgb(0x000000), white) == 2100
  expect ratio(Rgb(0xff0000), white) == 399
  expect ratio(Rgb(0x0000ff), white) == 859
  expect ratio(Rgb(0x00ff00), white) == 137
}

test "#767676 is the lightest gray that's readable on white" {
  expect ratio(Rgb(0x767676), white) == 454 and grade(454) == "AA"
  expect ratio(Rgb(0x777777), white) == 447 and grade(447) == "too low"
}

test "the order doesn't matter, and a color has no contrast with itself" (first: Rgb, second: Rgb) {
  expect ratio(first, second) == ratio(second, first)
  expect ratio(first, first) == 100
}

expect grade(readable - 1) == "too low" and grade(readable) == "AA" and grade(700) == "AAA"
expect text(405) == "4.05" and text(2100) == "21.00"
expect is_dark(Rgb(0x0000ff)) and not is_dark(Rgb(0xffff00))
