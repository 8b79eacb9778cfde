// The editor's state, and what the user can do to it. This module knows nothing about the screen.
import ./draft { Draft }
import ./hsl { Channel }
import ./palette { Direction, Palette, Slot }

pub type App {
  pub readonly draft: Draft,
  pub readonly chosen: Slot = :red,
  pub readonly has_fine_steps: Bool = false,
}

pub type Action = move(Direction) | raise(Channel) | lower(Channel) | toggle_fine_steps

pub fn App.new(palette: Palette) -> App { App { draft: Draft.new(palette) } }

pub fn App.palette(self) -> Palette { @draft.palette }

pub fn App.apply(edit self, action: Action) {
  match action {
    :move(direction) => @chosen = @chosen.neighbor(direction)
    :raise(channel) => @draft.nudge(@chosen, channel, @step(channel))
    :lower(channel) => @draft.nudge(@chosen, channel, -@step(channel))
    :toggle_fine_steps => @has_fine_steps = not @has_fine_steps
  }
}

fn App.step(self, channel: Channel) -> Int {
  if @has_fine_steps { channel.fine_step } else { channel.coarse_step }
}
