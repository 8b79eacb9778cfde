// A plain model of the warnings, which shares only the color formulas and `is_often_meant` with the
// editor.
import ./contrast
import ./difference
import ./pair { Pair }
import ./palette { Palette, Slot }
import ./vision { Vision }

// Has a score for each vision, in order.
pub data Scores { first: Slot, second: Slot, values: List<Int> }

pub fn Scores.new(colors: Palette, first: Slot, second: Slot) -> Scores {
  values = Vision.all.map(vision => {
    (one, other) = (vision.sees(colors.get(first)), vision.sees(colors.get(second)))
    if first is :background {
      Int(contrast.ratio(one, other))
    } else {
      difference.between(one, other)
    }
  })

  Scores { first, second, values }
}

pub fn Scores.fails_at(self, score: Int) -> Bool {
  score < if @first is :background { 450 } else { 100 }
}

pub fn Scores.troubled(self) -> Int { @values.count(score => @fails_at(score)) }
fn Scores.worst(self) -> Int { @values.min() else panic("there are six") }

pub fn Scores.text(self, score: Int) -> Text {
  if @first is :background {
    "{(F64(score) / 100.0).to_fixed(2)}:1"
  } else {
    "ΔE {(F64(score) / 10.0).to_fixed(1)}"
  }
}

pub fn Scores.share_of_passing(self) -> F64 {
  if @first is :background { F64(@worst() - 100) / 350.0 } else { F64(@worst()) / 100.0 }
}

pub fn Scores.is_meant(self, colors: Palette) -> Bool { @pair().is_often_meant(colors) }

pub fn Scores.names(self) -> Text {
  if @first is :background { "{@second.label} on bg" } else { "{@first.label}/{@second.label}" }
}

pub fn Scores.warning_line(self) -> Text {
  problem = if @first is :background { "too faint" } else { "look alike" }
  "{@names()} {problem} {@verdict()}"
}

// Returns the worst score, and who has it.
pub fn Scores.verdict(self) -> Text {
  worst = Vision.all[@values.find(@worst()) else panic("it's one of them")].label
  readers = match @troubled() {
    1 => "{worst}"
    6 => "everyone"
    else => "{worst} +{@troubled() - 1}"
  }

  "{@text(@worst())} {readers}"
}

pub fn Scores.pair(self) -> Pair { Pair { first: @first, second: @second } }

pub fn plain_ranking(colors: Palette) -> List<Scores> {
  var found = List<Scores>()
  for at, first in Slot.all {
    for second in Slot.all[at + 1..] { found.push(Scores(colors, first, second)) }
  }

  found.retain(scores => scores.troubled() > 0)
  found.sorted_by(scores => (scores.is_meant(colors), scores.share_of_passing()))
}
