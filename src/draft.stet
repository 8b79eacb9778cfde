// The palette that's being edited, and its history.
import ./hsl { Channel, Hsl }
import ./palette { Palette, Slot, slot_count }
import ./rgb { Rgb }

// `tunings` has each color's hue, saturation and lightness. Working them out again after each nudge
// would let rounding build up, and a color would lose its hue on the way through gray or black.
pub type Draft {
  pub readonly palette: Palette,
  tunings: [Hsl; slot_count],
  past: List<Edit> = [],
  future: List<Edit> = [],
}
  // The hue, saturation and lightness on show are always those of the real color.
  claim every at in 0..slot_count { describes(@tunings[at], @palette.colors[at]) }

// A color that was opened has its tuning worked out, and a nudged one is made from its tuning.
spec fn describes(tuning: Hsl, color: Rgb) -> Bool {
  tuning == Hsl.from_rgb(color) or color == tuning.to_rgb()
}

// What to put in a slot. The history holds these and not whole palettes, to keep it small.
type Edit { slot: Slot, color: Rgb, tuning: Hsl }
  claim describes(@tuning, @color)

pub fn Draft.new(palette: Palette) -> Draft {
  claim result.palette == palette

  var tunings = [Hsl { hue: 0, saturation: 0, lightness: 0 }; slot_count]
  for at, color in palette.colors { tunings[at] = Hsl.from_rgb(color) }
  Draft { palette, tunings }
}

pub fn Draft.tuning(self, slot: Slot) -> Hsl { @tunings[Int(slot)] }

// Returns false if the channel is already at its end, and then there's nothing to undo.
pub fn Draft.nudge(edit self, slot: Slot, channel: Channel, step: Int) -> Bool {
  claim every other: Slot {
    other == slot or @palette.get(other) == (old @palette).get(other)
  }

  claim result or self == old self

  // The chosen color does move, unless the channel is at its end.
  claim @tuning(slot) == (old self).tuning(slot).nudged(channel, step)
  claim if result { @palette.get(slot) == @tuning(slot).to_rgb() }

  tuning = @tuning(slot).nudged(channel, step)
  if tuning == @tuning(slot) { return false }

  @tune(slot, tuning)
  true
}

pub fn Draft.tune(edit self, slot: Slot, tuning: Hsl) {
  opposite = @apply(Edit { slot, color: tuning.to_rgb(), tuning })
  @past.push(opposite)
  @future.clear()
}

// Returns the slot that changed, or none if there's nothing to undo.
pub fn Draft.undo(edit self) -> Slot? {
  opposite = @apply(try @past.pop())
  @future.push(opposite)
  opposite.slot
}

// Returns the slot that changed, or none if there's nothing to redo.
pub fn Draft.redo(edit self) -> Slot? {
  opposite = @apply(try @future.pop())
  @past.push(opposite)
  opposite.slot
}

// Returns the edit that reverses this one.
fn Draft.apply(edit self, change: Edit) -> Edit {
  Edit {
    slot: change.slot,
    color: replace(edit @palette.colors[Int(change.slot)], change.color),
    tuning: replace(edit @tunings[Int(change.slot)], change.tuning),
  }
}

// Undo takes a nudge back exactly. It restores the earlier history too, so further undos go on to
// take back the nudges before it.
pub fn undo_reverses_a_nudge(before: Draft, slot: Slot, channel: Channel, step: Int) -> Bool {
  claim result

  var draft = copy before
  if not draft.nudge(slot, channel, step) { return draft == before }
  draft.undo() == slot and draft == Draft { ..before, future: draft.future }
}

// Whenever there's something to undo, redo takes that undo back exactly.
pub fn redo_reverses_an_undo(before: Draft) -> Bool {
  claim result

  var draft = copy before
  slot = draft.undo() else return before.past.is_empty() and draft == before
  draft.redo() == slot and draft == before
}
