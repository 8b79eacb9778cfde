import ./contrast
import ./difference
import ./hsl { Hsl }
import ./rgb { Rgb }
import ./samples { starter_with }

const red_and_green = Pair { first: :red, second: :green }

fn warning_for(palette: Palette, pair: Pair) -> Warning? {
  rank(palette).first_where(warning => warning.pair == pair)
}

test "a red and a green that only some readers confuse" {
  warning = warning_for(Palette.starter(), red_and_green) else panic("there's no warning")
  expect warning.vision == :deuteranopia
  expect not red_and_green.troubles(Palette.starter(), :typical)
}

test "a red that only goes dark for the red-blind and the red-weak" {
  palette = starter_with([(:background, 0x000000), (:red, 0xff0000)])
  warning = warning_for(palette, Pair { first: :background, second: :red }) else panic("no warning")
  expect palette.contrast(:red) == 525
  expect warning.vision == :protanopia and warning.troubled == 2
}

test "a blue and a green that only the blue-blind confuse" {
  palette = starter_with([(:blue, 0x4aa0e0), (:green, 0x40b070)])
  warning = warning_for(palette, Pair { first: :green, second: :blue }) else panic("no warning")
  expect warning.vision == :tritanopia and warning.troubled == 1
}

test "a blue and an orange that are equally bright aren't confusable, at any brightness" {
  for level in 60..=255 {
    blue = Rgb { red: 0, green: u8(level / 2), blue: u8(level) }
    oranges = range_of_oranges().filter(orange => contrast.ratio(orange, blue) == 100)
    expect not oranges.is_empty()
    for orange in oranges {
      palette = Palette.starter().with_color(:blue, blue).with_color(:yellow, orange)
      expect check(palette, Pair { first: :yellow, second: :blue }) is none
    }
  }
}

fn range_of_oranges() -> List<Rgb> {
  List.filled_by(256, level => Rgb { red: u8(level), green: u8(level / 2), blue: 0 })
}

table Family | degrees: Int {
  red        | 0
  orange     | 30
  yellow     | 60
  green      | 120
  cyan       | 180
  azure      | 210
  blue       | 240
  purple     | 270
  magenta    | 300
}

// Returns the darkest color of this family that's as bright as this gray.
fn Family.as_bright_as(self, gray: u8, saturation: hsl.Amount) -> Rgb {
  wanted = contrast.luminance(Rgb { red: gray, green: gray, blue: gray })
  shades = List.filled_by(1001, step => {
    Hsl { hue: 100 * @degrees, saturation, lightness: 10 * step }.to_rgb()
  })

  shades[shades.partition_point(shade => contrast.luminance(shade) < wanted)]
}

// Returns palettes, from dark to pale and from muted to vivid, whose slots take turns between two
// equally bright colors.
fn equally_bright(one: Family, other: Family) -> List<Palette> {
  var palettes = List<Palette>()
  for saturation in [7000, 10_000] {
    for gray in 64..=208 by 24 {
      both = [one, other].map(family => family.as_bright_as(u8(gray), saturation))
      expect contrast.ratio(both[0], both[1]) <= 101
      var palette = Palette.starter()
      for at in 0..slot_count { palette.colors[at] = both[at % 2] }
      palettes.push(palette)
    }
  }

  palettes
}

test "equally bright hues that every vision tells apart aren't confusable, in any slots" {
  (one, other) = each(
    (Family.red, Family.azure),
    (Family.red, Family.blue),
    (Family.orange, Family.cyan),
    (Family.orange, Family.azure),
    (Family.yellow, Family.cyan),
    (Family.yellow, Family.blue),
    (Family.yellow, Family.magenta),
    (Family.green, Family.blue),
    (Family.green, Family.purple),
    (Family.green, Family.magenta),
  )

  for palette in equally_bright(one, other) {
    for Warning { pair, .. } in rank(palette) {
      expect pair.first is :background or palette.get(pair.first) == palette.get(pair.second)
    }
  }
}

test "typical vision tells any two of the six main hues apart, though they're equally bright" {
  families: List<Family> = [:red, :yellow, :green, :cyan, :blue, :magenta]
  for at, one in families {
    for other in families[at + 1..] {
      for palette in equally_bright(one, other) {
        expect not red_and_green.troubles(palette, :typical)
      }
    }
  }
}

test "an equally bright red and green are confusable for the green-blind, but not the blue-blind" {
  palettes = equally_bright(:red, :green)
  expect palettes.any(palette => red_and_green.troubles(palette, :deuteranopia))
  expect not palettes.any(palette => red_and_green.troubles(palette, :tritanopia))
}

test "a contrast of 4.5 is the line" {
  pair = Pair { first: :background, second: :foreground }
  expect warning_for(starter_with([(:background, 0xffffff), (:foreground, 0x767676)]), pair) is none
  expect warning_for(starter_with([(:background, 0xffffff), (:foreground, 0x777777)]), pair)?.score
    == 447
}

test "if every color is the same, every pair troubles everyone" (color: Rgb) {
  warnings = rank(Palette { colors: [color; slot_count] })
  expect warnings.size == 153
  expect warnings.all(warning => warning.troubled == 6 and warning.vision == :typical)
}

test "the worst comes first, whichever its measure, and pairs that are often meant come last" {
  palette = starter_with([(:cyan, 0x1b1e24), (:bright_blue, 0x5a8fe0)])
  warnings = rank(palette)
  expect warnings[0].pair == Pair { first: :background, second: :cyan }
  meant = warnings.find_where(warning => warning.is_often_meant) else panic("none is meant")
  expect warnings[meant].pair == Pair { first: :blue, second: :bright_blue }
  expect warnings[meant..].all(warning => warning.is_often_meant)
  expect warnings[..meant].map(warning => warning.clarity()).is_sorted()
}

test "a contrast and a ΔE that are as far from passing rank the same" {
  (contrast_score, difference_score) = each((100, 0), (135, 10), (275, 50), (415, 90))
  faint = Warning {
    pair: Pair { first: :background, second: :red },
    vision: :typical,
    score: contrast_score,
    troubled: 1,
    is_often_meant: false,
  }

  alike = Warning { ..faint, pair: red_and_green, score: difference_score }
  expect faint.clarity() == alike.clarity()
}

test "only a color and its bright version, and the usual black or white, are put last" {
  (background, black_and_white) = each(
    (0x1b1e24, "background/black white/foreground foreground/bright_white"),
    (0xffffff, "background/white background/bright_white black/foreground"),
  )

  palette = starter_with([(:background, u32(background))])
  for pair in all_pairs() {
    is_bright_version = pair.second.name == "bright_{pair.first.name}"
    is_listed = black_and_white.words().has("{pair.first.name}/{pair.second.name}")
    expect pair.is_often_meant(palette) == (is_bright_version or is_listed)
  }
}

test "which black or white is meant to match depends on the background" {
  (dark, light) = (Palette.starter(), starter_with([(:background, 0xffffff)]))
  black = Pair { first: :background, second: :black }
  white = Pair { first: :background, second: :white }
  expect black.is_often_meant(dark) and not black.is_often_meant(light)
  expect white.is_often_meant(light) and not white.is_often_meant(dark)
  expect not Pair { first: :background, second: :foreground }.is_often_meant(dark)
}

// Some light palettes are a dark one turned over, so that their white is a color for text.
test "a white that's meant to be read isn't put last, where black is what matches the background" {
  palette = starter_with([(:background, 0xfbf1c7), (:black, 0xfbf1c7), (:white, 0x7c6f64)])
  expect warning_for(palette, Pair { first: :background, second: :white })?.is_often_meant == false
}

test "a faint color is put last only if the opposite one, black or white, is no fainter" (
  palette: Palette,
) {
  for warning in rank(palette) {
    Pair { first, second } = warning.pair
    if first is :background and warning.is_often_meant {
      opposite: Slot = if second is :black { :white } else { :black }
      expect palette.contrast(opposite) >= palette.contrast(second)
    }
  }
}

test "the warnings match a plain search, and none is repeated" (palette: Palette) {
  warnings = rank(palette)
  for at, first in Slot.all {
    for second in Slot.all[at + 1..] {
      troubled = Vision.all.count(vision => {
        (one, other) = (vision.sees(palette.get(first)), vision.sees(palette.get(second)))
        if at == 0 {
          contrast.ratio(one, other) < 450
        } else {
          difference.between(one, other) < 100
        }
      })

      found = warnings.filter(warning => warning.pair == Pair { first, second })
      expect found.size == min(troubled, 1) and found.all(warning => warning.troubled == troubled)
    }
  }
}
