// Finds and ranks the pairs that some reader might struggle with. It's given the palette and
// nothing else, so neither the preview nor the terminal can affect it.
import ./pair { Pair }
import ./palette { Palette, Slot, slot_count }
import ./vision { Vision }

pub data Warning {
  pair: Pair,
  // The vision that does worst, and its score.
  vision: Vision,
  score: Int,
  // How many of the visions have trouble.
  troubled: Int,
  is_often_meant: Bool,
}

// Returns none if every vision can tell the pair apart.
fn check(palette: Palette, pair: Pair) -> Warning? {
  claim (result is not none) == any vision: Vision { pair.troubles(palette, vision) }
  claim if result is some(warning) {
    warning.pair == pair
      and warning.score == pair.score(palette, warning.vision)
      and every vision: Vision { warning.score <= pair.score(palette, vision) }
  }

  scores = Vision.all.map(vision => pair.score(palette, vision))
  worst = scores.find_min_by(score => score) else panic("there's more than one vision")
  passing = pair.measure().passing
  if scores[worst] >= passing { return none }

  Warning {
    pair,
    vision: Vision.all[worst],
    score: scores[worst],
    troubled: scores.count(score => score < passing),
    is_often_meant: pair.is_often_meant(palette),
  }
}

// Puts both measures on one scale, from 0 for identical colors to 1000 for a pair that just passes.
fn Warning.clarity(self) -> Int {
  measure = @pair.measure()
  1000 * (@score - measure.lowest) / (measure.passing - measure.lowest)
}

// The list is in the order of these. Warnings that tie are in the order of the swatches.
fn Warning.place(self) -> (Bool, Int, Int, Int) {
  (@is_often_meant, @clarity(), Int(@pair.first), Int(@pair.second))
}

// No two pairs share a place, so going on to a later place can't skip a tie.
pub proof fn places_differ(one: Warning, other: Warning) {
  claim if one.place() == other.place() { one.pair == other.pair }
}

// The same scale with no rounding, for claims. A contrast passes 350 hundredths above that of
// identical colors, and a ΔE passes 100 tenths above, so 35,000 just passes in either.
spec fn exact_clarity(warning: Warning) -> Int {
  if warning.pair.first is :background { (warning.score - 100) * 100 } else { warning.score * 350 }
}

spec fn may_precede(earlier: Warning, later: Warning) -> Bool {
  if earlier.is_often_meant == later.is_often_meant {
    exact_clarity(earlier) <= exact_clarity(later)
  } else {
    later.is_often_meant
  }
}

// Rounding never makes two warnings tie if one of them is worse.
proof fn clarity_keeps_order(one: Warning, other: Warning) {
  require 0 <= one.score < 450, 0 <= other.score < 450

  claim if one.clarity() <= other.clarity() { exact_clarity(one) <= exact_clarity(other) }
}

pub fn all_pairs() -> List<Pair> {
  claim every pair: Pair { result.has(pair) }

  var pairs = List<Pair>()
  for first in 0..slot_count {
    for second in first + 1..slot_count {
      pairs.push(Pair { first: Slot.all[first], second: Slot.all[second] })
    }
  }

  pairs
}

// Returns the warnings, with the most troublesome first.
pub fn rank(palette: Palette) -> List<Warning> {
  // No pair that troubles any vision is left out.
  claim every pair: Pair {
    every vision: Vision {
      if pair.troubles(palette, vision) { result.any(warning => warning.pair == pair) }
    }
  }

  // Every warning is true of the vision that it names.
  claim every warning in result {
    warning.pair.troubles(palette, warning.vision)
      and warning.score == warning.pair.score(palette, warning.vision)
  }

  // No vision does worse than that one.
  claim every warning in result {
    every vision: Vision { warning.score <= warning.pair.score(palette, vision) }
  }

  // The worst comes first, except that pairs which are often meant come after all the others.
  claim every at in 1..result.size { may_precede(result[at - 1], result[at]) }
  claim every later in 0..result.size {
    every earlier in 0..later { result[earlier].place() <= result[later].place() }
  }

  var warnings = all_pairs().filter_map(pair => check(palette, pair))
  warnings.sort_by(warning => warning.place())
  prove every at in 1..warnings.size { may_precede(warnings[at - 1], warnings[at]) } by {
    clarity_keeps_order(warnings[at - 1], warnings[at])
  }

  warnings
}

// Whether going down the list from `start` to `end`, and round from the last to the first, passes
// over `other`.
spec fn passes_over(start: Warning, end: Warning, other: Warning) -> Bool {
  if start.place() < end.place() {
    start.place() < other.place() and other.place() < end.place()
  } else {
    start.place() < other.place() or other.place() < end.place()
  }
}

// Returns the warning after or before the selected one, wrapping around, or none if the list is
// empty. If the selected pair is no longer warned, it goes from the place that `selected` would
// have.
pub fn neighbor(palette: Palette, selected: Warning?, is_forward: Bool) -> Warning? {
  claim if result is some(found) { rank(palette).has(found) } else { rank(palette).is_empty() }

  // No listed warning is passed over.
  claim if (selected, result) is (some(earlier), some(found)) {
    from = check(palette, earlier.pair) else earlier
    every other in rank(palette) {
      not if is_forward { passes_over(from, found, other) } else { passes_over(found, from, other) }
    }
  }

  ranked = rank(palette)
  end = if is_forward { ranked.first() } else { ranked.last() }
  earlier = selected else return end
  from = (check(palette, earlier.pair) else earlier).place()
  if is_forward {
    ranked.first_where(warning => warning.place() > from) else end
  } else {
    ranked.last_where(warning => warning.place() < from) else end
  }
}
