// What each key does.
import extra/tui
import ./app { Action }

pub table action_for(key: tui.Key, mods: tui.Mods) -> Action? {
  :left  | :plain => :move(:left)
  :right | :plain => :move(:right)
  :up    | :plain => :move(:up)
  :down  | :plain => :move(:down)
  _      | _      => none
}
