import ./plain_mends { Offer }
import ./samples { clear_palette, colorful_palette }

fn Mend.offer(self) -> Offer {
  Offer { slot: @slot, hex: @color.hex(), size: @size, cleared: @cleared, harms: @harms }
}

fn starter_offers(first: Slot, second: Slot) -> List<Text> {
  offers(Draft.new(Palette.starter()), Pair { first, second }).map(mend => {
    harms = mend.harms.map(pair => pair.label()).join(" ")
    "{mend.slot.name} {mend.color.hex()} {mend.size} {mend.cleared} {harms}"
  })
}

test "the starter's offers" {
  expect starter_offers(:red, :green) == [
    "red #ec8185 96 2 red/br.red",
    "green #88a682 113 2 green/br.red",
    "green #7cbf35 101 1 green/yellow green/br.red green/br.green",
  ]

  expect starter_offers(:background, :red)
    == ["red #e27363 48 1 red/br.red", "red #f16e67 47 1 red/yellow red/br.red"]

  expect starter_offers(:background, :black).is_empty()
  expect starter_offers(:background, :green).is_empty()
}

fn check_offers(draft: Draft, pair: Pair) {
  offered = offers(draft, pair)
  tunings = Slot.all.map(slot => draft.tuning(slot))
  expect offered.map(mend => mend.offer()) == plain_mends.offers(draft.palette, tunings, pair)
}

test "the offers for each of the starter's warnings match the plain model" {
  set_time_limit(120s)
  for warning in warnings.rank(Palette.starter()) {
    check_offers(Draft.new(Palette.starter()), warning.pair)
  }
}

test "the offers for any palette match the plain model" (seed: u32, choice: u8) {
  set_time_limit(120s)
  draft = Draft.new(colorful_palette(seed))
  ranked = warnings.rank(draft.palette)
  if not ranked.is_empty() { check_offers(draft, ranked[choice % ranked.size].pair) }
}

test "the offers for identical colors, which tie, match the plain model even at the sliders' ends" {
  set_time_limit(120s)
  color = Rgb(u32(each(0x000000, 0xffffff, 0x808080, 0xff0000, 0x0000ff)))
  twins = Palette.starter()
    .with_color(:background, Rgb(u32(each(0x000000, 0xffffff))))
    .with_color(:white, color)
    .with_color(:foreground, color)

  check_offers(Draft.new(twins), Pair { first: :white, second: :foreground })
}

test "a mend starts from the sliders, which remember a gray's hue" {
  var draft = Draft.new(Palette.starter().with_color(:white, Rgb(0x9d9d9d)))
  _ = draft.nudge(:blue, :saturation, -10_000)
  pair = Pair { first: :blue, second: :white }
  check_offers(draft, pair)
  expect offers(draft, pair).map(mend => mend.color)
    != offers(Draft.new(draft.palette), pair).map(mend => mend.color)
}

test "of several ways to one color, a mend takes the fewest steps" {
  // Only white is far enough from this gray, and it's white whatever its hue.
  draft = Draft.new(
    Palette.starter()
      .with_color(:background, Rgb(0x767676))
      .with_color(:bright_white, Rgb(0xfafafa))
  )

  expect offers(draft, Pair { first: :background, second: :bright_white }).map(mend => mend.tuning)
    == [Hsl { hue: 0, saturation: 0, lightness: 10_000 }]
}

test "M takes a mend of size 12.0, but not one of 12.1" {
  set_time_limit(120s)
  var sizes = Set<Int>()
  for shade in 0..200 {
    faint = Rgb { red: 0x4a, green: u8(0x54 + shade / 10), blue: u8(0x60 + shade % 10) }
    var draft = Draft.new(clear_palette().with_color(:bright_black, faint))
    if warnings.rank(draft.palette).size != 1 { continue }

    offered = offers(draft, Pair { first: :background, second: :bright_black })
    mend = offered.first_where(offer => offer.harms.is_empty()) else continue
    expect (take_harmless(edit draft) == 1) == (mend.size <= 120)
    sizes.add(mend.size)
  }

  expect sizes.keys().filter(size => 120 <= size <= 121).sorted() == [120, 121]
}

// The model takes seconds for a palette, so it gets only a few.
test "the harmless mends are those that the plain model takes" {
  set_time_limit(120s)
  var draft = Draft.new(each(Palette.starter(), colorful_palette(1), colorful_palette(2)))
  _ = draft.nudge(:yellow, :saturation, -10_000)
  listed = warnings.rank(draft.palette).filter(warning => not warning.is_often_meant)
  tunings = Slot.all.map(slot => draft.tuning(slot))
  expected = plain_mends.after_harmless(draft.palette, tunings, listed.map(warning => warning.pair))
  expect take_harmless(edit draft) > 0
  expect draft.palette == expected
}
