// The editor's state, and what the user can do to it. This module knows nothing about the screen.
import ./draft { Draft }
import ./hsl { Channel }
import ./palette { Direction, Palette, Slot }
import ./rgb { Rgb }
import ./vision { Vision }

pub type App {
  pub readonly draft: Draft,
  pub readonly chosen: Slot = :red,
  pub readonly has_fine_steps: Bool = false,
  // Only the drawing of colors depends on this.
  pub readonly preview: Vision = :typical,
  // What there is to say about the last action.
  pub readonly message: Text = "",
}

pub type Action =
  | move(Direction)
  | raise(Channel)
  | lower(Channel)
  | toggle_fine_steps
  | next_preview
  | previous_preview
  | undo
  | redo

pub fn App.new(palette: Palette) -> App { App { draft: Draft.new(palette) } }

pub fn App.palette(self) -> Palette { @draft.palette }

// Returns the color to draw for this slot.
pub fn App.shown(self, slot: Slot) -> Rgb { @preview.sees(@palette().get(slot)) }

pub fn App.apply(edit self, action: Action) {
  // Only a nudge, an undo or a redo changes a color.
  claim action is :raise(_) | :lower(_) | :undo | :redo or @draft == old @draft

  @message.clear()
  match action {
    :move(direction) => @chosen = @chosen.neighbor(direction)
    :raise(channel) => @nudge(channel, @step(channel))
    :lower(channel) => @nudge(channel, -@step(channel))
    :toggle_fine_steps => @has_fine_steps = not @has_fine_steps
    :next_preview => @preview = @preview.turned(1)
    :previous_preview => @preview = @preview.turned(-1)
    :undo => if @draft.undo() is some(slot) {
      @chosen = slot
    } else {
      @message = "Nothing to undo."
    }
    :redo => if @draft.redo() is some(slot) {
      @chosen = slot
    } else {
      @message = "Nothing to redo."
    }
  }
}

fn App.nudge(edit self, channel: Channel, step: Int) {
  if not @draft.nudge(@chosen, channel, step) {
    @message = "The {channel.name} can't go any {if step > 0 { "higher" } else { "lower" }}."
  } else if channel is not :lightness and @draft.tuning(@chosen).lightness is 0 | hsl.full_amount {
    @message = "Black and white have no {channel.name} to see. Change the lightness first."
  } else if channel is :hue and @draft.tuning(@chosen).saturation == 0 {
    @message = "Gray has no hue to see. Raise the saturation with S."
  }
}

fn App.step(self, channel: Channel) -> Int {
  if @has_fine_steps { channel.fine_step } else { channel.coarse_step }
}

// An action has the same effect on the colors, whichever simulation is being previewed.
pub fn preview_is_ignored(app: App, other_preview: Vision, action: Action) -> Bool {
  claim result

  var first = copy app, second = App { ..app, preview: other_preview }
  first.apply(action)
  second.apply(action)
  first.draft == second.draft and first.chosen == second.chosen
}
