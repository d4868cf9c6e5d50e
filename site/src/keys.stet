// Everything can be done from the keyboard.
import widgets/shortcuts { Command }
import ./bench
import ./vector { Vector }

const nudge = 12.0

pub type Order =
  | left
  | right
  | up
  | down
  | tend
  | faucet
  | tap
  | eye
  | slow
  | strobe
  | pause
  | count

pub const commands: List<Command<Order>> = [
  Command { id: :left, label: "Comb left", keys: "left" },
  Command { id: :right, label: "Comb right", keys: "right" },
  Command { id: :up, label: "Comb up", keys: "up" },
  Command { id: :down, label: "Comb down", keys: "down" },
  Command { id: :tend, label: "Rub or dry the comb", keys: "r" },
  Command { id: :faucet, label: "Open or shut the faucet", keys: "f" },
  Command { id: :tap, label: "Tap the faucet", keys: "t" },
  Command { id: :eye, label: "Naked eye", keys: "1" },
  Command { id: :slow, label: "Slow motion", keys: "2" },
  Command { id: :strobe, label: "Strobe", keys: "3" },
  Command { id: :pause, label: "Pause or play", keys: "p" },
  Command { id: :count, label: "Count afresh", keys: "c" },
]

var listener = shortcuts.Listener()

pub fn press(event: KeyEvent) {
  order = @listener.press(event, commands) else return

  // A held arrow keeps the comb moving, but any other key counts once.
  if event.repeat and order is not (:left | :right | :up | :down) { return }
  match order {
    :left => bench.nudge_comb(Vector { x: -nudge })
    :right => bench.nudge_comb(Vector { x: nudge })
    :up => bench.nudge_comb(Vector { y: -nudge })
    :down => bench.nudge_comb(Vector { y: nudge })
    :tend => bench.tend_comb()
    :faucet => bench.toggle_faucet()
    :tap => bench.tap(event.time_stamp)
    :eye => bench.look_with(:eye)
    :slow => bench.look_with(:slow)
    :strobe => bench.look_with(:strobe)
    :pause => bench.toggle_pause()
    :count => bench.count_afresh()
  }
}

// A slider that has the focus keeps the arrow keys for itself.
pub fn keep_arrows(event: KeyEvent) {
  if event.key.starts_with("Arrow") { event.stop_propagation() }
}
