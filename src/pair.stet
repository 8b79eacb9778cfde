// Two colors that a reader has to tell apart, and how well each vision can.
import ./contrast
import ./difference
import ./palette { Palette, Slot }
import ./rgb { Rgb }
import ./vision { Vision }

// The background is the earliest slot, so it can only be `first`.
pub data Pair { first: Slot, second: Slot } where Int(first) < Int(second)

// A color has to be readable on the background, which takes contrast. Two colors of text only have
// to look different, which hue alone can do. `lowest` is the score of two identical colors.
pub table Measure | lowest: Int | passing: Int {
  contrast        | 100         | contrast.readable
  difference      | 0           | difference.distinct
}

pub fn Measure.text(self, score: Int) -> Text {
  match self {
    :contrast => "{contrast.text(score)}:1"
    :difference => "ΔE {difference.text(score)}"
  }
}

fn Measure.score(self, one: Rgb, other: Rgb, vision: Vision) -> Int {
  match self {
    :contrast => contrast.ratio(vision.sees(one), vision.sees(other))
    :difference => difference.between(vision.sees(one), vision.sees(other))
  }
}

// It's never none, but only a call with an optional result always has a value in a proof.
fn Measure.worst(self, one: Rgb, other: Rgb) -> Int? {
  Vision.all.map(vision => @score(one, other, vision)).min()
}

// Pairs a color with the background. The background has no contrast of its own, so it's paired with
// the foreground.
pub fn Pair.with_background(slot: Slot) -> Pair {
  Pair { first: :background, second: if slot is :background { :foreground } else { slot } }
}

pub fn Pair.has(self, slot: Slot) -> Bool { slot == @first or slot == @second }

pub fn Pair.label(self) -> Text {
  if @first is :background { "{@second.label} on bg" } else { "{@first.label}/{@second.label}" }
}

pub fn Pair.measure(self) -> Measure {
  if @first is :background { :contrast } else { :difference }
}

pub fn Pair.score(self, palette: Palette, vision: Vision) -> Int {
  // Both colors are taken as this vision sees them. Two colors of text are scored by their ΔE
  // alone, so their contrast with each other plays no part.
  claim {
    (one, other) = (vision.sees(palette.get(@first)), vision.sees(palette.get(@second)))
    if @first is :background {
      result == contrast.ratio(one, other)
    } else {
      result == difference.between(one, other)
    }
  }

  @measure().score(palette.get(@first), palette.get(@second), vision)
}

pub fn Pair.troubles(self, palette: Palette, vision: Vision) -> Bool {
  // The thresholds are the ones that users are told: a contrast of 4.5:1, and a ΔE of 10.
  claim result == (@score(palette, vision) < if @first is :background { 450 } else { 100 })

  @score(palette, vision) < @measure().passing
}

// Returns the worst score of a pair that's warned, or else the score that just passes. So an edit
// harms a pair just when this falls.
pub fn Pair.standing(self, palette: Palette) -> Int {
  claim result <= @measure().passing and every vision: Vision { result <= @score(palette, vision) }
  claim result == @measure().passing or any vision: Vision { result == @score(palette, vision) }
  claim result == min(@worst(palette), @measure().passing)
  claim @is_warned(palette) == any vision: Vision { @troubles(palette, vision) }

  worst = @measure().worst(palette.get(@first), palette.get(@second))
  min(worst else panic("there's more than one vision"), @measure().passing)
}

// Returns whether the pair needs no warning, since no vision has trouble with it.
pub fn Pair.passes(self, palette: Palette) -> Bool {
  claim result == not @is_warned(palette)
  claim result == not any vision: Vision { @troubles(palette, vision) }

  @standing(palette) == @measure().passing
}

pub spec fn Pair.worst(self, palette: Palette) -> Int {
  @measure().worst(palette.get(@first), palette.get(@second)) else 0
}

pub spec fn Pair.is_warned(self, palette: Palette) -> Bool { @worst(palette) < @measure().passing }

// Returns whether palettes commonly make these two alike on purpose. That's so of a color and its
// bright version, and of the black or white that usually matches the background or the foreground.
pub fn Pair.is_often_meant(self, palette: Palette) -> Bool {
  is_dark = contrast.is_dark(palette.get(:background))
  match (@first, @second) {
    // Some palettes swap black and white, so the name isn't enough.
    (:background, :black) => is_dark and palette.contrast(:black) <= palette.contrast(:white)
    (:background, :white | :bright_white) =>
      not is_dark and palette.contrast(@second) <= palette.contrast(:black)
    (:background, _) => false
    (:white, :foreground) | (:foreground, :bright_white) => is_dark
    (:black, :foreground) => not is_dark
    else => @first.column() == @second.column()
  }
}
