// The editor's state, and what the user can do to it. This module knows nothing about the screen.
import ./palette { Direction, Palette, Slot }

pub type App { pub readonly palette: Palette, pub readonly chosen: Slot = :red }

pub type Action = move(Direction)

pub fn App.new(palette: Palette) -> App { App { palette } }

pub fn App.apply(edit self, action: Action) {
  match action {
    :move(direction) => @chosen = @chosen.neighbor(direction)
  }
}
