import colors

test "well-known colors have their usual hue, saturation and lightness" {
  expect Hsl.from_rgb(Rgb(0xff0000)) == Hsl { hue: 0, saturation: 10_000, lightness: 5000 }
  expect Hsl.from_rgb(Rgb(0x663399)) == Hsl { hue: 27_000, saturation: 5000, lightness: 4000 }
  expect Hsl.from_rgb(Rgb(0xffffff)) == Hsl { hue: 0, saturation: 0, lightness: 10_000 }
}

test "every one of the 16 million colors comes back from its Hsl" {
  set_time_limit(120s)
  for number in 0..=0xffffff {
    color = Rgb(u32(number))
    expect Hsl.from_rgb(color).to_rgb() == color
  }
}

// The library works in floats, so it may round a tie the other way.
test "an Hsl's color agrees with the standard library's CSS colors" (color: Hsl) {
  (hue, saturation, lightness) = (F64(color.hue), F64(color.saturation), F64(color.lightness))
  css = "hsl({hue / 100.0} {saturation / 100.0}% {lightness / 100.0}%)"
  expected = colors.parse(css) else panic("{css} is valid")
  actual = color.to_rgb()
  expect (Int(actual.red) - expected.red()).abs() <= 1
  expect (Int(actual.green) - expected.green()).abs() <= 1
  expect (Int(actual.blue) - expected.blue()).abs() <= 1
}

test "the hue wraps, and saturation and lightness stop at their ends" {
  color = Hsl { hue: 200, saturation: 200, lightness: 9900 }
  expect color.nudged(:hue, -500).hue == 35_700
  expect color.nudged(:saturation, -500).saturation == 0
  expect color.nudged(:lightness, 200).lightness == 10_000
}
