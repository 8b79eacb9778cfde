// A slow, plain model of mends, from the owner's words. It shares only the color formulas and the
// nudge with the editor, so it even sets a color without `Palette.with_color`.
import ./contrast
import ./difference
import ./hsl { Channel, Hsl }
import ./pair { Pair }
import ./palette { Palette, Slot }
import ./rgb { Rgb }
import ./vision { Vision }

pub data Offer { slot: Slot, hex: Text, size: Int, cleared: Int, harms: List<Pair> }

pub fn every_pair() -> List<Pair> {
  Slot.all.flat_map(first => Slot.all[Int(first) + 1..].map(second => Pair { first, second }))
}

pub fn worst(colors: Palette, pair: Pair) -> Int {
  scores = Vision.all.map(vision => {
    (one, other) = (vision.sees(colors.get(pair.first)), vision.sees(colors.get(pair.second)))
    if pair.first is :background {
      Int(contrast.ratio(one, other))
    } else {
      difference.between(one, other)
    }
  })

  scores.min() else panic("there are six")
}

fn is_failing(pair: Pair, score: Int) -> Bool {
  score < if pair.first is :background { 450 } else { 100 }
}

pub fn is_warned(colors: Palette, pair: Pair) -> Bool { is_failing(pair, worst(colors, pair)) }

pub fn harmed(before: Palette, after: Palette, pairs: [Pair]) -> List<Pair> {
  pairs.filter(pair => is_warned(after, pair) and worst(after, pair) < worst(before, pair))
}

// Describes a change to one color, by what it does to these pairs.
pub fn describe(before: Palette, after: Palette, slot: Slot, pairs: [Pair]) -> Offer {
  Offer {
    slot,
    hex: after.get(slot).hex(),
    size: difference.between(before.get(slot), after.get(slot)),
    cleared: pairs.count(pair => is_warned(before, pair) and not is_warned(after, pair)),
    harms: harmed(before, after, pairs),
  }
}

// Returns wherever up to this many presses of one of the channel's keys would lead.
fn walk(start: Hsl, channel: Channel, step: Int, presses: Int) -> List<Hsl> {
  var places: List<Hsl> = [start], up = start, down = start
  for _ in 0..presses {
    (up, down) = (up.nudged(channel, step), down.nudged(channel, -step))
    places += [up, down]
  }

  places
}

fn mends(before: Palette, pair: Pair, slot: Slot, start: Hsl) -> List<Offer> {
  tunings = walk(start, :hue, 500, 3)
    .flat_map(tuning => walk(tuning, :saturation, 500, 4))
    .flat_map(tuning => walk(tuning, :lightness, 200, 10))

  its_pairs = every_pair().filter(other => other.has(slot))
  var found = List<Offer>()
  for tuning in tunings {
    var after = copy before
    after.colors[Int(slot)] = tuning.to_rgb()
    if not is_warned(after, pair) { found.push(describe(before, after, slot, its_pairs)) }
  }

  found.filter(offer => offer.harms.all(other => other.first is not :background))
}

// `tunings` has one for each slot.
pub fn offers(colors: Palette, tunings: [Hsl], pair: Pair) -> List<Offer> {
  var listed = List<Offer>()
  for slot in Slot.all[1..] {
    if not pair.has(slot) or not is_warned(colors, pair) { continue }

    // The sorts are stable, so the last one decides, and the earlier ones break its ties.
    found = mends(colors, pair, slot, tunings[Int(slot)]).sorted_by(offer => offer.hex[..])
    if found.is_empty() { continue }
    listed.push(found.sorted_by(offer => offer.size).sorted_by(offer => offer.harms.size)[0])
    listed.push_unique(found.sorted_by(offer => offer.harms.size).sorted_by(offer => offer.size)[0])
  }

  listed.sorted_by(offer => offer.size).sorted_by(offer => offer.harms.size)
}

// Returns the colors after M, given the warnings that aren't dimmed.
pub fn after_harmless(start: Palette, tunings: [Hsl], listed: [Pair]) -> Palette {
  var colors = copy start, changed = List<Slot>()
  for pair in listed {
    // A changed color's tuning is out of date here, but its offers are never taken.
    for offer in offers(colors, tunings, pair) {
      if offer.harms.is_empty() and offer.size <= 120 and not changed.has(offer.slot) {
        colors.colors[Int(offer.slot)] = Rgb.from_hex(offer.hex) else panic("it's a color's code")
        changed.push(offer.slot)
        break
      }
    }
  }

  colors
}
