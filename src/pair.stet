// Two colors that a reader has to tell apart, and how well each vision can.
import ./contrast
import ./difference
import ./palette { Palette, Slot }
import ./vision { Vision }

// The background is the earliest slot, so it can only be `first`.
pub data Pair { first: Slot, second: Slot } where Int(first) < Int(second)

// A color has to be readable on the background, which takes contrast. Two colors of text only have
// to look different, which hue alone can do. `lowest` is the score of two identical colors.
pub table Measure | lowest: Int | passing: Int {
  contrast        | 100         | contrast.readable
  difference      | 0           | difference.distinct
}

pub fn Measure.text(self, score: Int) -> Text {
  match self {
    :contrast => "{contrast.text(score)}:1"
    :difference => "ΔE {difference.text(score)}"
  }
}

pub fn Pair.has(self, slot: Slot) -> Bool { slot == @first or slot == @second }

pub fn Pair.label(self) -> Text {
  if @first is :background { "{@second.label} on bg" } else { "{@first.label}/{@second.label}" }
}

pub fn Pair.measure(self) -> Measure {
  if @first is :background { :contrast } else { :difference }
}

pub fn Pair.score(self, palette: Palette, vision: Vision) -> Int {
  // Both colors are taken as this vision sees them. Two colors of text are scored by their ΔE
  // alone, so their contrast with each other plays no part.
  claim {
    (one, other) = (vision.sees(palette.get(@first)), vision.sees(palette.get(@second)))
    if @first is :background {
      result == contrast.ratio(one, other)
    } else {
      result == difference.between(one, other)
    }
  }

  (first, second) = (vision.sees(palette.get(@first)), vision.sees(palette.get(@second)))
  match @measure() {
    :contrast => contrast.ratio(first, second)
    :difference => difference.between(first, second)
  }
}

pub fn Pair.troubles(self, palette: Palette, vision: Vision) -> Bool {
  // The thresholds are the ones that users are told: a contrast of 4.5:1, and a ΔE of 10.
  claim result == (@score(palette, vision) < if @first is :background { 450 } else { 100 })

  @score(palette, vision) < @measure().passing
}

// Returns whether palettes commonly make these two alike on purpose. That's so of a color and its
// bright version, and of the black or white that usually matches the background or the foreground.
pub fn Pair.is_often_meant(self, palette: Palette) -> Bool {
  is_dark = contrast.is_dark(palette.get(:background))
  match (@first, @second) {
    // Some palettes swap black and white, so the name isn't enough.
    (:background, :black) => is_dark and palette.contrast(:black) <= palette.contrast(:white)
    (:background, :white | :bright_white) =>
      not is_dark and palette.contrast(@second) <= palette.contrast(:black)
    (:background, _) => false
    (:white, :foreground) | (:foreground, :bright_white) => is_dark
    (:black, :foreground) => not is_dark
    else => @first.column() == @second.column()
  }
}
