// Finds changes to one color that make a warned pair pass. It's given the colors and nothing else,
// so neither the preview nor the terminal can affect it.
import ./difference { Difference }
import ./draft { Draft }
import ./hsl { Channel, Hsl }
import ./pair { Pair }
import ./palette { Palette, Slot }
import ./rgb { Rgb }
import ./warnings

pub data Mend {
  slot: Slot,
  tuning: Hsl,
  // How far the color moves, for typical vision.
  size: Difference,
  // How many warnings it clears.
  cleared: Int,
  harms: List<Pair>,
}

pub fn Mend.color(self) -> Rgb { @tuning.to_rgb() }

// Returns each color's gentlest mend and its smallest, in the order that they're numbered. There
// are none for a pair that passes. Mends that are larger than `max_size` are ignored.
pub fn offers(draft: Draft, pair: Pair, max_size: Difference = Int.max_value()) -> List<Mend> {
  var offered =
    [pair.first, pair.second].flat_map(slot => best_of(search(draft, pair, slot, max_size)))
  offered.sort_by(mend => (mend.harms.size, mend.size, Int(mend.slot)))
  offered
}

// The largest mend that's taken without being looked at.
pub const max_harmless_size = 120

// Goes once through the warnings that aren't dimmed, and takes a small, harmless mend for each that
// has one. It's all one edit, or none. Returns how many colors changed.
pub fn take_harmless(edit draft: Draft) -> Int {
  var mended = copy draft
  for warning in warnings.rank(draft.palette) {
    if warning.is_often_meant { continue }

    // A color's smallest harmless mend is always offered, so the limit hides only those above it.
    offered = offers(mended, warning.pair, max_harmless_size)
    mend = offered.first_where(offer => {
      offer.harms.is_empty() and mended.palette.get(offer.slot) == draft.palette.get(offer.slot)
    }) else continue

    mended.tune(mend.slot, mend.tuning)
  }

  changed = Slot.all.count(slot => mended.palette.get(slot) != draft.palette.get(slot))
  if changed > 0 { draft.adopt(mended) }
  changed
}

fn best_of(mends: [Mend]) -> List<Mend> {
  gentlest =
    mends.min_by(mend => (mend.harms.size, mend.size, mend.color().number())) else return []
  smallest =
    mends.min_by(mend => (mend.size, mend.harms.size, mend.color().number())) else return []
  if gentlest.color() == smallest.color() { [gentlest] } else { [gentlest, smallest] }
}

// Returns the tunings that a mend may have. Those with the fewest steps come first, so that they
// win over others that give the same color.
fn within_reach(start: Hsl) -> List<Hsl> {
  var moves = List<(Int, Int, Int)>()
  for hue in -3..=3 {
    for saturation in -4..=4 {
      for lightness in -10..=10 { moves.push((hue, saturation, lightness)) }
    }
  }

  moves.sort_by(((hue, saturation, lightness)) => hue.abs() + saturation.abs() + lightness.abs())
  moves.map(((hue, saturation, lightness)) => {
    start
      .nudged(:hue, hue * Channel.hue.coarse_step)
      .nudged(:saturation, saturation * Channel.saturation.coarse_step)
      .nudged(:lightness, lightness * Channel.lightness.coarse_step)
  })
}

// Returns one color's mends for the pair. It leaves out those that are larger than a harmless one,
// since they're never offered, and assessing them is slow.
fn search(draft: Draft, pair: Pair, slot: Slot, max_size: Difference) -> List<Mend> {
  palette = draft.palette
  if slot is :background or not is_warned(palette, pair) { return [] }

  before = standings(palette, slot)
  candidates = within_reach(draft.tuning(slot))
    .map(tuning => (tuning, difference.between(palette.get(slot), tuning.to_rgb())))
    .sorted_by(((_, size)) => size)

  var found = List<Mend>(), limit = max_size
  for (tuning, size) in candidates {
    if size > limit { break }
    if is_warned(palette.with_color(slot, tuning.to_rgb()), pair) { continue }

    mend = assess(palette, slot, tuning, before)
    if mend.harms.is_empty() { limit = size }
    if not mend.harms.has(Pair { first: :background, second: slot }) { found.push(mend) }
  }

  found
}

fn assess(palette: Palette, slot: Slot, tuning: Hsl, before: [Standing]) -> Mend {
  after = palette.with_color(slot, tuning.to_rgb())
  Mend {
    slot,
    tuning,
    size: difference.between(palette.get(slot), tuning.to_rgb()),
    cleared: before.count(was => was.is_warned() and not is_warned(after, was.pair)),
    harms: before.filter(was => standing(after, was.pair).score < was.score).map(was => was.pair),
  }
}

// A warned pair's worst score, or else the score that just passes. So a pair is harmed just when
// this falls.
type Standing { pair: Pair, score: Int }

fn Standing.is_warned(self) -> Bool { @score < @pair.measure().passing }

fn standing(palette: Palette, pair: Pair) -> Standing {
  Standing { pair, score: warnings.check(palette, pair)?.score else pair.measure().passing }
}

fn standings(palette: Palette, slot: Slot) -> List<Standing> {
  warnings.all_pairs().filter(pair => pair.has(slot)).map(pair => standing(palette, pair))
}

fn is_warned(palette: Palette, pair: Pair) -> Bool { standing(palette, pair).is_warned() }
