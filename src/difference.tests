import ./contrast

fn lab(lightness: F64, a: F64, b: F64) -> Lab { Lab { lightness, a, b } }

fn has_distance(first: Lab, second: Lab, expected: F64) -> Bool {
  ciede2000(first, second).is_near(expected, 0.0001)
    and ciede2000(second, first).is_near(expected, 0.0001)
}

test "pairs from Sharma, Wu and Dalal's test data" {
  expect has_distance(lab(50.0, 2.6772, -79.7751), lab(50.0, 0.0, -82.7485), 2.0425)
  expect has_distance(lab(50.0, 0.0, 0.0), lab(50.0, -1.0, 2.0), 2.3669)
  expect has_distance(lab(50.0, 2.49, -0.001), lab(50.0, -2.49, 0.0009), 7.1792)
  expect has_distance(lab(50.0, 2.49, -0.001), lab(50.0, -2.49, 0.0011), 7.2195)
  expect has_distance(lab(50.0, 2.5, 0.0), lab(73.0, 25.0, -18.0), 27.1492)
  expect has_distance(lab(50.0, 2.5, 0.0), lab(61.0, -5.0, 29.0), 22.8977)
  expect has_distance(lab(50.0, 2.5, 0.0), lab(56.0, -27.0, -3.0), 31.9030)
  expect has_distance(lab(50.0, 2.5, 0.0), lab(58.0, 24.0, 15.0), 19.4535)
  expect has_distance(lab(60.2574, -34.0099, 36.2677), lab(60.4626, -34.1751, 39.4387), 1.2644)
  expect has_distance(lab(2.0776, 0.0795, -1.135), lab(0.9033, -0.0636, -0.5514), 0.9082)
}

fn is_near(actual: Lab, expected: Lab) -> Bool {
  actual.lightness.is_near(expected.lightness, 0.05)
    and actual.a.is_near(expected.a, 0.05)
    and actual.b.is_near(expected.b, 0.05)
}

test "the primaries have their well-known places in CIELAB" {
  expect is_near(to_lab(Rgb(0xff0000)), lab(53.24, 80.09, 67.20))
  expect is_near(to_lab(Rgb(0x00ff00)), lab(87.73, -86.18, 83.18))
  expect is_near(to_lab(Rgb(0x0000ff)), lab(32.30, 79.19, -107.86))
  expect is_near(to_lab(Rgb(0x101010)), lab(4.68, 0.0, 0.0))
}

test "the order doesn't matter, and a color doesn't differ from itself" (first: Rgb, second: Rgb) {
  expect ciede2000(to_lab(first), to_lab(second))
    .is_near(ciede2000(to_lab(second), to_lab(first)), 1e-9)
  expect between(first, first) == 0
}

test "a red and a green that are equally bright are far apart" {
  expect contrast.ratio(Rgb(0xff0000), Rgb(0x009400)) == 100
  expect between(Rgb(0xff0000), Rgb(0x009400)) > 6 * distinct
}

expect between(Rgb(0x000000), Rgb(0xffffff)) == 1000 and text(97) == "9.7"
