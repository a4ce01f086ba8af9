// The keyboard.
import widgets/shortcuts { Command, Keys }
import ../rules/grid { Wind }
import ../state/cues
import ../state/game
import ./aiming

pub type Order = blow(Wind) | aim(Wind) | stop_aiming | undo | start_over | hint

pub const commands: List<Command<Order>> = [
  command(:blow(:north), "Blow north", "up"),
  command(:blow(:east), "Blow east", "right"),
  command(:blow(:south), "Blow south", "down"),
  command(:blow(:west), "Blow west", "left"),
  command(:aim(:north), "Foresee north", "shift+up"),
  command(:aim(:east), "Foresee east", "shift+right"),
  command(:aim(:south), "Foresee south", "shift+down"),
  command(:aim(:west), "Foresee west", "shift+left"),
  command(:stop_aiming, "Stop foreseeing", "escape"),
  command(:undo, "Undo", "z"),
  command(:start_over, "Start over", "r"),
  command(:hint, "Hint", "h"),
]

fn command(id: Order, label: Text, keys: Keys) -> Command<Order> { Command { id, label, keys } }

var listener = shortcuts.Listener()

pub fn hear(event: KeyEvent) {
  // After any key, such as Tab, a wind that gets the focus has been chosen by the player.
  aiming.let_next_focus_aim()
  order = @listener.press(event, commands) else return

  // A key that's held down would empty the bag.
  if event.repeat { return }
  match order {
    :blow(wind) => game.release(wind)
    :aim(wind) => cues.aim(wind)
    :stop_aiming => aiming.cancel()
    :undo => game.take_back()
    :start_over => game.start_over()
    :hint => game.ask_hoopoe()
  }
}
