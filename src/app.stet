// The editor's state, and what the user can do to it. This module knows nothing about the screen.
import ./difference
import ./draft { Draft, Scope }
import ./hsl { Channel }
import ./mends { Mend }
import ./pair { Pair }
import ./palette { Direction, Palette, Slot }
import ./price { Price }
import ./rgb { Rgb }
import ./vision { Vision }
import ./warnings { Warning }

pub type App {
  pub readonly draft: Draft,
  pub readonly file_name: Text,
  // The colors as they were last opened or saved.
  pub readonly saved: Palette,
  // The file may not have `saved`'s colors here. A save that failed may still have replaced them,
  // or may have found that the file lacks them.
  pub readonly in_doubt: List<Slot> = [],
  pub readonly dialog: Dialog? = none,
  pub readonly chosen: Slot = :red,
  pub readonly has_fine_steps: Bool = false,
  // Only the drawing of colors depends on this.
  pub readonly preview: Vision = :typical,
  // The warning as it was when it was selected. The selection follows its pair as nudges reorder
  // the list, and stays on show once it's been mended.
  selection: Warning? = none,
  // The pair that x was pressed on, with no warning selected.
  kept_pair: Pair? = none,
  // What there is to say about the last action.
  pub readonly message: Message? = none,
}
  claim if @kept_pair is some(pair) { @selection is none and pair.has(@chosen) }
  // The offers that are open are true of the colors as they are now.
  claim if @dialog is some(:offers(offers)) {
    pair = pair_on_show(@selection, @kept_pair, @chosen)
    every mend in offers { mends.is_honest(mend, @draft.palette, pair) }
  }
  // Only an action touches the colors or their history, so undo reaches back past a save.
  claim every pub method except [apply] { @draft == old @draft }
  // Nothing but a finished save makes edits count as saved.
  claim every pub method except [mark_saved] {
    @saved == old @saved and every slot in old @in_doubt { @in_doubt.has(slot) }
  }

pub type Action =
  | move(Direction)
  | raise(Channel)
  | lower(Channel)
  | toggle_fine_steps
  | next_preview
  | previous_preview
  | next_warning
  | previous_warning
  | switch_sides
  | deselect
  | offer_mends
  // Offers are numbered from 1.
  | take_offer(number: u8)
  | take_harmless_mends
  | undo
  | redo
  | save
  | export
  | quit
  | interrupt
  | help
  | confirm
  // A key that has no job, apart from closing a dialog.
  | other

pub type Dialog = help | offers(List<Mend>) | quit | overwrite(then_quits: Bool)

pub type Message =
  | text(Text)
  // An edit has changed which pairs are warned, and has nothing else to say.
  | price(Price)
  // This warning has just been selected.
  | selected(Warning)

// What the app asks of the world outside it.
pub type Request = save(Save) | export(Palette) | quit | interrupt
pub data Save { palette: Palette, overwrites: Bool = false, then_quits: Bool = false }

pub fn App.new(palette: Palette, file_name: Str) -> App {
  App { draft: Draft.new(palette), file_name, saved: palette }
}

pub fn App.palette(self) -> Palette { @draft.palette }

// Returns the slots whose colors differ from the file's, or may.
pub fn App.unsaved(self) -> List<Slot> {
  claim every slot: Slot {
    result.has(slot) == (@draft.palette.get(slot) != @saved.get(slot) or @in_doubt.has(slot))
  }

  Slot.all.filter(slot => @palette().get(slot) != @saved.get(slot) or @in_doubt.has(slot))
}

spec fn App.has_nothing_unsaved(self) -> Bool { @draft.palette == @saved and @in_doubt.is_empty() }

pub fn App.mark_saved(edit self, palette: Palette) {
  claim @saved == palette

  @saved = palette
  @in_doubt.clear()
}

// After a save that didn't succeed, the colors that the file lacks stay unsaved until one does,
// even if they're undone. So do the edits, if the save may have written them all the same.
pub fn App.mark_not_saved(edit self, lacking: [Slot], may_have_written: Bool) {
  claim every slot: Slot {
    is_edited = @draft.palette.get(slot) != @saved.get(slot)
    @in_doubt.has(slot)
      == ((old @in_doubt).has(slot) or lacking.has(slot) or (may_have_written and is_edited))
  }

  kept = if may_have_written { @unsaved() } else { @in_doubt }
  @in_doubt = Slot.all.filter(slot => kept.has(slot) or lacking.has(slot))
}

// Returns the color to draw for this slot.
pub fn App.shown(self, slot: Slot) -> Rgb { @preview.sees(@palette().get(slot)) }

// These are worked out each time, so they can't be stale.
pub fn App.warnings(self) -> List<Warning> {
  // The list is the whole ranking of the colors as they are now, whatever is previewed or selected.
  claim result == warnings.rank(@draft.palette)

  // So no reader's trouble goes without a warning.
  claim every pair: Pair, vision: Vision {
    if pair.troubles(@draft.palette, vision) { result.any(warning => warning.pair == pair) }
  }

  warnings.rank(@palette())
}

pub fn App.selected_row(self, ranked: [Warning]) -> Size? {
  pair = try @selection?.pair
  ranked.find_where(warning => warning.pair == pair)
}

// Returns the pair to show side by side. Unless one is selected or kept, it's the chosen color and
// the background.
pub fn App.compared(self) -> Pair { pair_on_show(@selection, @kept_pair, @chosen) }

fn pair_on_show(selection: Warning?, kept_pair: Pair?, chosen: Slot) -> Pair {
  if selection is some(selected) { return selected.pair }
  if kept_pair is some(pair) { return pair }
  Pair.with_background(chosen)
}

// This compares all but the dialog, the message and the file's name.
pub spec fn App.is_unchanged_from(self, before: App) -> Bool {
  @draft == before.draft
    and (@saved, @in_doubt) == (before.saved, before.in_doubt)
    and (@chosen, @selection, @kept_pair) == (before.chosen, before.selection, before.kept_pair)
    and (@has_fine_steps, @preview) == (before.has_fine_steps, before.preview)
}

pub fn App.apply(edit self, action: Action) -> Request? {
  // Only a nudge, a mend, an undo or a redo changes a color.
  claim action is :raise(_) | :lower(_) | :take_offer(_) | :take_harmless_mends | :undo | :redo
    or @draft == old @draft

  // A nudge changes only the color that was chosen.
  claim if action is :raise(_) | :lower(_) {
    every slot: Slot {
      slot == old @chosen or @draft.palette.get(slot) == (old @draft).palette.get(slot)
    }
  }

  // An offer's digit gives its color the code that was offered, and chooses it. Opening the offers,
  // or closing them by any other key, changes nothing.
  claim if (old @dialog) is some(:offers(offers)) {
    if action is :take_offer(number) and 1 <= number <= offers.size {
      mend = offers[number - 1]
      @draft.palette == (old @draft).palette.with_color(mend.slot, mend.color)
        and @chosen == mend.slot
    } else {
      @is_unchanged_from(old self)
    }
  }

  claim if action is :offer_mends { @is_unchanged_from(old self) }
  claim if action is :take_harmless_mends { @chosen == old @chosen }

  // The pair that's side by side stays until the user turns to something else.
  claim @compared() == (old self).compared() or match action {
    :move(_) => @selection is none
    :next_warning | :previous_warning => @selection is not none
    :deselect => (old @selection) is not none
    :undo | :redo => @selection is none and @chosen != old @chosen
    else => false
  }

  claim if action is :switch_sides and (old @dialog) is none {
    @chosen != old @chosen
      and @compared().has(@chosen)
      and (@selection is not none or @kept_pair == @compared())
  }

  // Once x has kept a pair, it takes an arrow, a warning or a third color to end that.
  claim if (old @kept_pair) is some(pair) {
    if (action is :move(_) and (old @dialog) is none)
        or @selection is not none
        or not pair.has(@chosen) {
      @kept_pair is none
    } else {
      @kept_pair == pair and @compared() == pair
    }
  }

  claim if action is :save and (old @dialog) is none {
    result is some(:save(save)) and not save.then_quits
  }

  // A save is of the real colors, and overwrites someone else's changes only after a yes.
  claim if result is some(:save(save)) {
    save.palette == old @draft.palette
      and (not save.overwrites or ((old @dialog) is some(:overwrite(_)) and action is :confirm))
  }

  // An export is of the real colors as they are now. It isn't an edit or a save, and at a dialog
  // it only goes back.
  claim (result is some(:export(_))) == (action is :export and (old @dialog) is none)
  claim if result is some(:export(exported)) { exported == old @draft.palette }
  claim if action is :export { @is_unchanged_from(old self) }

  // It quits only if everything is saved, or after a yes.
  claim if result is some(:quit) {
    @has_nothing_unsaved() or (old @dialog == :quit and action is :confirm)
  }

  // Ctrl-C asks once if there are edits, and otherwise ends the editor.
  claim (result == :interrupt)
    == (action is :interrupt and (old @dialog == :quit or @has_nothing_unsaved()))

  // Nor can it refuse to quit: it does so or asks, and an answer does what the question offered.
  claim if action is :quit and (old @dialog) is none { result is some(:quit) or @dialog == :quit }
  claim match (old @dialog, action) {
    (some(:quit), :confirm) => result is some(:quit)
    (some(:quit), :save) => result is some(:save(save)) and save.then_quits
    (some(:overwrite(then_quits)), :confirm) =>
      result is some(:save(save)) and save.overwrites and save.then_quits == then_quits
    else => true
  }

  // A question is only ever open for the next action, so a later yes can't answer it.
  claim if @dialog is some(dialog) {
    (old @dialog) is none
      and (dialog, action) is (:quit, :quit | :interrupt)
        | (:help, :help)
        | (:offers(_), :offer_mends)
  }

  @message = none
  asked = @dialog.take()
  if action is :interrupt and (asked == :quit or @unsaved().is_empty()) { return :interrupt }

  before = @palette()
  request = if asked is some(dialog) { @answer(dialog, action) } else { @perform(action) }
  if @message is none and @palette() != before { @message = price_message(before, @palette()) }
  request
}

fn price_message(before: Palette, after: Palette) -> Message? {
  :price(try Price.between(before, after))
}

fn App.perform(edit self, action: Action) -> Request? {
  proved require @dialog is none

  match action {
    :move(direction) => {
      @chosen = @chosen.neighbor(direction)
      @kept_pair = none
    }
    :raise(channel) => @nudge(channel, @step(channel))
    :lower(channel) => @nudge(channel, -@step(channel))
    :toggle_fine_steps => @has_fine_steps = not @has_fine_steps
    :next_preview => @preview = @preview.turned(1)
    :previous_preview => @preview = @preview.turned(-1)
    :next_warning => @select_warning(is_forward: true)
    :previous_warning => @select_warning(is_forward: false)
    :switch_sides => @switch_sides()
    :deselect => @selection = none
    :offer_mends => @offer_mends()
    :take_harmless_mends => @take_harmless_mends()
    :undo => if @draft.undo() is some(scope) { @turn_to(scope) } else { @tell("Nothing to undo.") }
    :redo => if @draft.redo() is some(scope) { @turn_to(scope) } else { @tell("Nothing to redo.") }
    :save => return :save(Save { palette: @palette() })
    :export => return :export(@palette())
    :quit => if @unsaved().is_empty() { return :quit } else { @dialog = :quit }
    :interrupt => @dialog = :quit
    :help => @dialog = :help
    :take_offer(_) | :confirm | :other => {}
  }

  none
}

fn App.answer(edit self, dialog: Dialog, action: Action) -> Request? {
  proved require @dialog is none

  match (dialog, action) {
    (:quit, :confirm) => :quit
    (:quit, :save) => :save(Save { palette: @palette(), then_quits: true })
    (:overwrite(then_quits), :confirm) =>
      :save(Save { palette: @palette(), overwrites: true, then_quits })
    (:offers(offers), :take_offer(number)) => {
      if offers.get(Int(number) - 1) is some(mend) {
        @draft.tune(mend.slot, mend.tuning)
        @choose(mend.slot)
      }

      none
    }
    else => none
  }
}

pub fn App.ask_to_overwrite(edit self, then_quits: Bool) {
  claim @dialog == :overwrite(then_quits)

  @dialog = :overwrite(then_quits)
}

// Shows a message, and changes nothing else.
pub fn App.tell(edit self, text: Str) {
  claim @message is some(:text(shown)) and shown == text

  @message = :text(text)
}

fn App.choose(edit self, slot: Slot) {
  proved require @dialog is none

  if @kept_pair is some(pair) and not pair.has(slot) { @kept_pair = none }
  @chosen = slot
}

fn App.turn_to(edit self, scope: Scope) {
  proved require @dialog is none

  if scope is :color(slot) { @choose(slot) }
}

fn App.nudge(edit self, channel: Channel, step: Int) {
  proved require @dialog is none

  if not @draft.nudge(@chosen, channel, step) {
    @tell("The {channel.name} can't go any {if step > 0 { "higher" } else { "lower" }}.")
  } else if channel is not :lightness and @draft.tuning(@chosen).lightness is 0 | hsl.full_amount {
    @tell("Black and white have no {channel.name} to see. Change the lightness first.")
  } else if channel is :hue and @draft.tuning(@chosen).saturation == 0 {
    @tell("Gray has no hue to see. Raise the saturation with S.")
  }
}

fn App.offer_mends(edit self) {
  pair = @compared()
  offers = mends.offers(@draft, pair)
  if not offers.is_empty() {
    @dialog = :offers(offers)
  } else if pair.passes(@palette()) {
    @tell("{pair.label()} passes already.")
  } else {
    @tell("{pair.label()} has no mend within reach.")
  }
}

fn App.take_harmless_mends(edit self) {
  proved require @dialog is none

  before = @warnings().size.with_noun("warning", "warnings")
  changed = mends.take_harmless(edit @draft)
  if changed == 0 {
    limit = difference.text(mends.max_harmless_size)
    @tell("Nothing changed: found no harmless mend of size {limit} or less.")
  } else {
    after = @warnings().size
    @tell("{changed.with_noun("color", "colors")} changed, and {before} became {after}.")
  }
}

fn App.select_warning(edit self, is_forward: Bool) {
  proved require @dialog is none

  warning = warnings.neighbor(@palette(), @selection, is_forward)
    else return @tell("There are no warnings.")

  pair = warning.pair
  @kept_pair = none
  @selection = warning
  @message = :selected(warning)
  if pair.first is :background {
    @chosen = pair.second
  } else if not pair.has(@chosen) {
    @chosen = pair.first
  }
}

fn App.switch_sides(edit self) {
  proved require @dialog is none

  pair = @compared()
  if @selection is none { @kept_pair = pair }
  @chosen = if @chosen == pair.first { pair.second } else { pair.first }
}

fn App.step(self, channel: Channel) -> Int {
  if @has_fine_steps { channel.fine_step } else { channel.coarse_step }
}

// Whichever simulation is being previewed, an action asks for the same save, and has the same
// effect on everything but the preview.
pub fn preview_is_ignored(app: App, other_preview: Vision, action: Action) -> Bool {
  claim result

  var first = copy app, second = App { ..app, preview: other_preview }
  first.apply(action) == second.apply(action) and second == App { ..first, preview: second.preview }
}

// An edit, an undo or a redo is exactly one of the draft's, so what's proved of those holds of the
// actions too. A key that answers a dialog edits nothing, unless it takes an offer.
pub fn an_action_is_one_edit(before: App, action: Action) -> Bool {
  claim result

  var app = copy before, draft = copy before.draft
  _ = app.apply(action)
  if before.dialog is none {
    match action {
      :raise(channel) => _ = draft.nudge(before.chosen, channel, before.step(channel))
      :lower(channel) => _ = draft.nudge(before.chosen, channel, -before.step(channel))
      :take_harmless_mends => _ = mends.take_harmless(edit draft)
      :undo => _ = draft.undo()
      :redo => _ = draft.redo()
      else => {}
    }
  } else if (before.dialog, action) is (some(:offers(offers)), :take_offer(number))
      and 1 <= number <= offers.size {
    draft.tune(offers[number - 1].slot, offers[number - 1].tuning)
  }

  app.draft == draft
}
