// The editor's state, and what the user can do to it. This module knows nothing about the screen.
import ./draft { Draft }
import ./hsl { Channel }
import ./palette { Direction, Palette, Slot }

pub type App {
  pub readonly draft: Draft,
  pub readonly chosen: Slot = :red,
  pub readonly has_fine_steps: Bool = false,
  // What there is to say about the last action.
  pub readonly message: Text = "",
}

pub type Action =
  | move(Direction)
  | raise(Channel)
  | lower(Channel)
  | toggle_fine_steps
  | undo
  | redo

pub fn App.new(palette: Palette) -> App { App { draft: Draft.new(palette) } }

pub fn App.palette(self) -> Palette { @draft.palette }

pub fn App.apply(edit self, action: Action) {
  @message.clear()
  match action {
    :move(direction) => @chosen = @chosen.neighbor(direction)
    :raise(channel) => @nudge(channel, @step(channel))
    :lower(channel) => @nudge(channel, -@step(channel))
    :toggle_fine_steps => @has_fine_steps = not @has_fine_steps
    :undo => if @draft.undo() is some(slot) {
      @chosen = slot
    } else {
      @message = "Nothing to undo."
    }
    :redo => if @draft.redo() is some(slot) {
      @chosen = slot
    } else {
      @message = "Nothing to redo."
    }
  }
}

fn App.nudge(edit self, channel: Channel, step: Int) {
  if not @draft.nudge(@chosen, channel, step) {
    @message = "The {channel.name} can't go any {if step > 0 { "higher" } else { "lower" }}."
  } else if channel is not :lightness and @draft.tuning(@chosen).lightness is 0 | hsl.full_amount {
    @message = "Black and white have no {channel.name} to see. Change the lightness first."
  } else if channel is :hue and @draft.tuning(@chosen).saturation == 0 {
    @message = "Gray has no hue to see. Raise the saturation with S."
  }
}

fn App.step(self, channel: Channel) -> Int {
  if @has_fine_steps { channel.fine_step } else { channel.coarse_step }
}
