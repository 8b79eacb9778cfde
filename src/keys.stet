// What each key does.
import extra/tui
import ./app { Action }

// Returns none for the keys that the terminal library handles, such as Ctrl-Z.
pub table action_for(key: tui.Key, mods: tui.Mods) -> Action? {
  :left                    | :plain => :move(:left)
  :right                   | :plain => :move(:right)
  :up                      | :plain => :move(:up)
  :down                    | :plain => :move(:down)
  :char('h')               | :plain => :lower(:hue)
  :char('H')               | :plain => :raise(:hue)
  :char('s')               | :plain => :lower(:saturation)
  :char('S')               | :plain => :raise(:saturation)
  :char('l')               | :plain => :lower(:lightness)
  :char('L')               | :plain => :raise(:lightness)
  :char('f')               | :plain => :toggle_fine_steps
  :char('v')               | :plain => :next_preview
  :char('V')               | :plain => :previous_preview
  :char('n') or :tab       | :plain => :next_warning
  :char('p') or :char('N') | :plain => :previous_warning
  :tab                     | :shift => :previous_warning
  :char('x')               | :plain => :switch_sides
  :escape                  | :plain => :deselect
  :char('m')               | :plain => :offer_mends
  :char('1')               | :plain => :take_offer(1)
  :char('2')               | :plain => :take_offer(2)
  :char('3')               | :plain => :take_offer(3)
  :char('4')               | :plain => :take_offer(4)
  :char('M')               | :plain => :take_harmless_mends
  :char('u')               | :plain => :undo
  :char('U') or :char('r') | :plain => :redo
  :char('w')               | :plain => :save
  :char('s')               | :ctrl  => :save
  :char('e')               | :plain => :export
  :char('q')               | :plain => :quit
  :char('c')               | :ctrl  => :interrupt
  :char('?')               | :plain => :help
  :char('y')               | :plain => :confirm
  :char('l' | 'z')         | :ctrl  => none
  _                        | _      => :other
}

// Only y says yes and only Ctrl-C interrupts, so no slip of another key gives up edits or
// overwrites a file.
claim every key: tui.Key, mods: tui.Mods {
  (action_for(key, mods) == :confirm) == (key is :char('y') and mods is :plain)
    and (action_for(key, mods) == :interrupt) == (key is :char('c') and mods is :ctrl)
}

// Every key reaches the app, and so closes a question, but for redraw and suspend.
claim every key: tui.Key, mods: tui.Mods {
  (action_for(key, mods) is none) == (mods is :ctrl and key is :char('l' | 'z'))
}
