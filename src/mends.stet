// Finds changes to one color that make a warned pair pass. It's given the colors and nothing else,
// so neither the preview nor the terminal can affect it.
import ./difference { Difference }
import ./draft { Draft }
import ./hsl { Channel, Hsl }
import ./pair { Pair }
import ./palette { Palette, Slot }
import ./rgb { Rgb }
import ./warnings

pub data Mend {
  slot: Slot,
  tuning: Hsl,
  color: Rgb,
  // How far the color moves, for typical vision.
  size: Difference,
  // How many warnings it clears.
  cleared: Int,
  harms: List<Pair>,
}

// The pair ends up warned, with a lower worst score than before.
pub spec fn is_harmed(pair: Pair, before: Palette, after: Palette) -> Bool {
  pair.is_warned(after) and pair.worst(after) < pair.worst(before)
}

pub spec fn count_cleared(pairs: [Pair], before: Palette, after: Palette) -> Int {
  pairs.count(pair => pair.is_warned(before) and not pair.is_warned(after))
}

// It's a mend for this pair, and all that it says of itself is true.
pub spec fn is_honest(mend: Mend, before: Palette, pair: Pair) -> Bool {
  opaque
  after = before.with_color(mend.slot, mend.color)
  pair.has(mend.slot)
    and mend.slot is not :background
    and mend.color == mend.tuning.to_rgb()
    and pair.is_warned(before)
    and not pair.is_warned(after)
    and mend.size == difference.between(before.get(mend.slot), mend.color)
    and mend.cleared == count_cleared(pairs_with(mend.slot), before, after)
    and every other: Pair { mend.harms.has(other) == is_harmed(other, before, after) }
    and every harmed in mend.harms { harmed.first is not :background }
}

// Returns each color's gentlest mend and its smallest, in the order that they're numbered. There
// are none for a pair that passes. Mends that are larger than `max_size` are ignored.
pub fn offers(draft: Draft, pair: Pair, max_size: Difference = Int.max_value()) -> List<Mend> {
  claim every mend in result { is_honest(mend, draft.palette, pair) }

  var offered = best_of(search(draft, pair, pair.first, max_size))
    + best_of(search(draft, pair, pair.second, max_size))

  offered.sort_by(mend => (mend.harms.size, mend.size, Int(mend.slot)))
  offered
}

// The largest mend that's taken without being looked at. It's in tenths, so this is ΔE 12.0.
pub const max_harmless_size: Difference = 120

// Goes once through the warnings that aren't dimmed, and takes a small, harmless mend for each that
// has one. It's all one edit, or none. Returns how many colors changed.
pub fn take_harmless(edit draft: Draft) -> Int {
  claim every pair: Pair { not is_harmed(pair, (old draft).palette, draft.palette) }
  claim draft.palette.get(:background) == (old draft).palette.get(:background)
  claim result == Slot.all.count(slot => draft.palette.get(slot) != (old draft).palette.get(slot))
  claim result > 0 or draft == old draft

  var mended = copy draft
  for warning in warnings.rank(draft.palette) {
    invariant every pair: Pair { not is_harmed(pair, draft.palette, mended.palette) }
    invariant mended.palette.get(:background) == draft.palette.get(:background)

    if warning.is_often_meant { continue }

    // A color's only harmless offer is its smallest harmless mend. So these have the same harmless
    // ones as m's, up to that size.
    offered = offers(mended, warning.pair, max_harmless_size)
    mend = offered.first_where(offer => {
      offer.harms.is_empty() and mended.palette.get(offer.slot) == draft.palette.get(offer.slot)
    }) else continue

    proof no_harm_is_hidden(mend, mended.palette, warning.pair)
    mended.tune(mend.slot, mend.tuning)
  }

  changed = Slot.all.count(slot => mended.palette.get(slot) != draft.palette.get(slot))
  if changed > 0 { draft.adopt(mended) }
  changed
}

proof fn no_harm_is_hidden(mend: Mend, before: Palette, pair: Pair) {
  require is_honest(mend, before, pair), mend.harms.is_empty()

  claim mend.slot is not :background and mend.color == mend.tuning.to_rgb()
  claim every other: Pair {
    not is_harmed(other, before, before.with_color(mend.slot, mend.color))
  }
}

fn best_of(mends: [Mend]) -> List<Mend> {
  claim every mend in result {
    any other in mends { identical(mend, other) }
  }

  gentlest = mends.min_by(mend => (mend.harms.size, mend.size, mend.color.number())) else return []
  smallest = mends.min_by(mend => (mend.size, mend.harms.size, mend.color.number())) else return []
  if gentlest.color == smallest.color { [gentlest] } else { [gentlest, smallest] }
}

// How many coarse steps a mend may move each channel, either way.
const max_hue_steps = 3
const max_saturation_steps = 4
const max_lightness_steps = 10

// Returns the tunings that a mend may have. Those with the fewest steps come first, so that they
// win over others that give the same color.
fn within_reach(start: Hsl) -> List<Hsl> {
  var moves = List<(Int, Int, Int)>()
  for hue in -max_hue_steps..=max_hue_steps {
    for saturation in -max_saturation_steps..=max_saturation_steps {
      for lightness in -max_lightness_steps..=max_lightness_steps {
        moves.push((hue, saturation, lightness))
      }
    }
  }

  moves.sort_by(((hue, saturation, lightness)) => hue.abs() + saturation.abs() + lightness.abs())
  moves.map(((hue, saturation, lightness)) => {
    start
      .nudged(:hue, hue * Channel.hue.coarse_step)
      .nudged(:saturation, saturation * Channel.saturation.coarse_step)
      .nudged(:lightness, lightness * Channel.lightness.coarse_step)
  })
}

// Returns one color's mends for the pair. It leaves out those that are larger than a harmless one,
// since they're never offered, and assessing them is slow.
fn search(draft: Draft, pair: Pair, slot: Slot, max_size: Difference) -> List<Mend> {
  claim every mend in result { is_honest(mend, draft.palette, pair) }

  palette = draft.palette
  if slot is :background or pair.passes(palette) { return [] }

  pairs = pairs_with(slot)
  standings = pairs.map(other => other.standing(palette))
  candidates = within_reach(draft.tuning(slot))
    .map(tuning => (tuning, difference.between(palette.get(slot), tuning.to_rgb())))
    .sorted_by(((_, size)) => size)

  var found = List<Mend>(), limit = max_size
  for (tuning, size) in candidates {
    invariant every mend in found { is_honest(mend, palette, pair) }

    if size > limit { break }
    if not pair.passes(palette.with_color(slot, tuning.to_rgb())) { continue }

    mend = assess(palette, slot, tuning, pairs, standings)

    // Only this color's pairs were assessed, but no other pair can be harmed.
    spec after = palette.with_color(slot, mend.color)
    prove every other: Pair { mend.harms.has(other) == is_harmed(other, palette, after) }
    prove every other in mend.harms { mend.harms.has(other) and other.has(slot) }

    if mend.harms.is_empty() { limit = size }
    if not mend.harms.has(Pair.with_background(slot)) {
      prove is_honest(mend, palette, pair)
      found.push(mend)
    }
  }

  found
}

// `standings` has the present one of each of the slot's `pairs`.
fn assess(palette: Palette, slot: Slot, tuning: Hsl, pairs: [Pair], standings: [Int]) -> Mend {
  proved require standings.size == pairs.size
  proved require every at, pair in pairs {
    standings[at] == min(pair.worst(palette), pair.measure().passing)
  }

  claim result.slot == slot and result.tuning == tuning and result.color == tuning.to_rgb()
  claim result.size == difference.between(palette.get(slot), result.color)
  claim result.cleared == count_cleared(pairs, palette, palette.with_color(slot, result.color))
  claim every pair: Pair {
    result.harms.has(pair)
      == (pairs.has(pair) and is_harmed(pair, palette, palette.with_color(slot, result.color)))
  }

  color = tuning.to_rgb()
  after = palette.with_color(slot, color)
  var cleared = 0, harms = List<Pair>()
  for at, pair in pairs {
    invariant cleared == count_cleared(pairs[..at], palette, after)
    invariant every other: Pair {
      harms.has(other) == (pairs[..at].has(other) and is_harmed(other, palette, after))
    }

    now = pair.standing(after)
    if now < standings[at] { harms.push(pair) }
    if standings[at] < now and now == pair.measure().passing { cleared += 1 }
  }

  Mend { slot, tuning, color, size: difference.between(palette.get(slot), color), cleared, harms }
}

fn pairs_with(slot: Slot) -> List<Pair> {
  claim every pair: Pair { result.has(pair) == pair.has(slot) }

  warnings.all_pairs().filter(pair => pair.has(slot))
}

pub fn undo_reverses_the_harmless_mends(before: Draft) -> Bool {
  claim result

  var draft = copy before
  changed = take_harmless(edit draft)
  changed == 0 or draft.undoes_to(before, :whole_palette)
}
