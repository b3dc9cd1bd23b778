import widgets/shortcuts { Command }
import ../rules/die { Face }
import ./hand
import ./session
import ./volume

type Order = pick_up(Face) | aim(step: Int) | put_down | mute

var listener = shortcuts.Listener()

// The arrows are taken only while there's a die to aim, so that they can scroll the page otherwise.
fn commands() -> List<Command<Order>> {
  var all: List<Command<Order>> = [Command { id: :mute, label: "Mute", keys: "m" }]
  if hand.open_turn is none { return all }
  for face in session.current.roll() {
    all.push(Command { id: :pick_up(face), label: "Pick up the {face}", keys: "{face}" })
  }

  if hand.held is none { return all }
  all.push(Command { id: :aim(-1), label: "Try the buoy above", keys: "up" })
  all.push(Command { id: :aim(1), label: "Try the buoy below", keys: "down" })
  all.push(Command { id: :put_down, label: "Put the die down", keys: "escape" })
  all
}

pub fn press(event: KeyEvent) {
  order = @listener.press(event, commands()) else return
  match order {
    :pick_up(face) => hand.pick_up(face)
    // The lane is a button, so once it has the focus, Enter places the die.
    :aim(step) => if hand.aim_along(step) is some(buoy) { Window.focus("lane-{buoy.name}") }
    :put_down => hand.put_down()
    :mute => volume.toggle()
  }
}
