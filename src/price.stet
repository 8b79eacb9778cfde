// What an edit did to the warnings.
import ./pair { Pair }
import ./palette { Palette }
import ./warnings

// `raised` has the pairs that are newly warned, in the order of the list.
pub data Price { cleared: Int, raised: List<Pair> }

// Returns none if the same pairs are warned in both.
pub fn Price.between(before: Palette, after: Palette) -> Price? {
  (earlier, later) = (warned_pairs(before), warned_pairs(after))
  cleared = earlier.count(pair => not later.has(pair))
  raised = later.filter(pair => not earlier.has(pair))
  if cleared == 0 and raised.is_empty() { return none }
  Price { cleared, raised }
}

fn warned_pairs(palette: Palette) -> List<Pair> {
  warnings.rank(palette).map(warning => warning.pair)
}
