// The palette that's being edited, and its history.
import ./hsl { Channel, Hsl }
import ./palette { Palette, Slot, slot_count }
import ./rgb { Rgb }

// `tunings` has each color's hue, saturation and lightness. Working them out again after each nudge
// would let rounding build up, and a color would lose its hue on the way through gray or black.
pub type Draft {
  pub readonly palette: Palette,
  tunings: [Hsl; slot_count],
  past: List<Edit> = [],
  future: List<Edit> = [],
}
  // The hue, saturation and lightness on show are always those of the real color.
  claim every at in 0..slot_count { describes(@tunings[at], @palette.colors[at]) }

// A color that was opened has its tuning worked out, and a nudged one is made from its tuning.
spec fn describes(tuning: Hsl, color: Rgb) -> Bool {
  tuning == Hsl.from_rgb(color) or color == tuning.to_rgb()
}

// One step of the history. Most hold one color and not a whole palette, to keep it small.
type Edit = one(Change) | all(Box<Snapshot>)

// What to put in a slot.
type Change { slot: Slot, color: Rgb, tuning: Hsl }
  claim describes(@tuning, @color)

type Snapshot { palette: Palette, tunings: [Hsl; slot_count] }
  claim every at in 0..slot_count { describes(@tunings[at], @palette.colors[at]) }

// What an edit was made to.
pub type Scope = color(Slot) | whole_palette

fn Edit.scope(self) -> Scope {
  match self {
    :one(change) => :color(change.slot)
    :all(_) => :whole_palette
  }
}

pub fn Draft.new(palette: Palette) -> Draft {
  claim result.palette == palette

  var tunings = [Hsl { hue: 0, saturation: 0, lightness: 0 }; slot_count]
  for at, color in palette.colors { tunings[at] = Hsl.from_rgb(color) }
  Draft { palette, tunings }
}

pub fn Draft.tuning(self, slot: Slot) -> Hsl { @tunings[Int(slot)] }

// Returns false if the channel is already at its end, and then there's nothing to undo.
pub fn Draft.nudge(edit self, slot: Slot, channel: Channel, step: Int) -> Bool {
  claim every other: Slot {
    other == slot or @palette.get(other) == (old @palette).get(other)
  }

  claim result or self == old self

  // The chosen color does move, unless the channel is at its end.
  claim @tuning(slot) == (old self).tuning(slot).nudged(channel, step)
  claim if result { @palette.get(slot) == @tuning(slot).to_rgb() }

  tuning = @tuning(slot).nudged(channel, step)
  if tuning == @tuning(slot) { return false }

  @tune(slot, tuning)
  true
}

pub fn Draft.tune(edit self, slot: Slot, tuning: Hsl) {
  claim @palette == (old @palette).with_color(slot, tuning.to_rgb()) and @tuning(slot) == tuning

  @record(:one(Change { slot, color: tuning.to_rgb(), tuning }))
}

// Takes all of another draft's colors, as one edit.
pub fn Draft.adopt(edit self, other: Draft) {
  claim @palette == other.palette and every slot: Slot { @tuning(slot) == other.tuning(slot) }

  @record(:all(Box.of(Snapshot { palette: other.palette, tunings: other.tunings })))
}

fn Draft.record(edit self, step: Edit) {
  opposite = @apply(step)
  @past.push(opposite)
  @future.clear()
}

// Returns none if there's nothing to undo.
pub fn Draft.undo(edit self) -> Scope? {
  step = try @past.pop()
  opposite = @apply(step)
  @future.push(opposite)
  step.scope()
}

// Returns none if there's nothing to redo.
pub fn Draft.redo(edit self) -> Scope? {
  step = try @future.pop()
  opposite = @apply(step)
  @past.push(opposite)
  step.scope()
}

// Returns the edit that reverses this one.
fn Draft.apply(edit self, step: Edit) -> Edit {
  match step {
    :one(change) => :one(Change {
      slot: change.slot,
      color: replace(edit @palette.colors[Int(change.slot)], change.color),
      tuning: replace(edit @tunings[Int(change.slot)], change.tuning),
    })
    :all(snapshot) => :all(Box.of(Snapshot {
      palette: replace(edit @palette, snapshot.palette),
      tunings: replace(edit @tunings, snapshot.tunings),
    }))
  }
}

// Returns whether one undo gives back exactly the earlier draft's colors, sliders and history.
pub fn Draft.undoes_to(self, earlier: Draft, scope: Scope) -> Bool {
  var draft = copy self
  draft.undo() == scope and draft == Draft { ..earlier, future: draft.future }
}

// Undo takes a nudge back exactly. It restores the earlier history too, so further undos go on to
// take back the nudges before it.
pub fn undo_reverses_a_nudge(before: Draft, slot: Slot, channel: Channel, step: Int) -> Bool {
  claim result

  var draft = copy before
  if not draft.nudge(slot, channel, step) { return draft == before }
  draft.undoes_to(before, :color(slot))
}

pub fn undo_reverses_a_mend(before: Draft, slot: Slot, tuning: Hsl) -> Bool {
  claim result

  var draft = copy before
  draft.tune(slot, tuning)
  draft.undoes_to(before, :color(slot))
}

// Whenever there's something to undo, redo takes that undo back exactly.
pub fn redo_reverses_an_undo(before: Draft) -> Bool {
  claim result

  var draft = copy before
  scope = draft.undo() else return before.past.is_empty() and draft == before
  draft.redo() == scope and draft == before
}
