// The keyboard shortcuts that work anywhere on the page.
import widgets/shortcuts { Command }
import ../state/lens
import ../state/tilt

type Action = tilt | next | previous | zoom_in | zoom_out | show_all

const commands: List<Command<Action>> = [
  Command { id: Action.tilt, label: "Tilt, or level again", keys: "t" },
  Command { id: Action.next, label: "Next pileup", keys: "n" },
  Command { id: Action.previous, label: "Previous pileup", keys: "p" },
  Command { id: Action.zoom_in, label: "Zoom in", keys: "i" },
  Command { id: Action.zoom_out, label: "Zoom out", keys: "o" },
  Command { id: Action.show_all, label: "Show all", keys: "a" },
]

var listener = shortcuts.Listener()

pub fn press(event: KeyEvent) {
  chosen = @listener.press(event, commands) else return
  match chosen {
    :tilt => tilt.toggle()
    :next => lens.show_pileup(lens.next_pileup else return)
    :previous => lens.show_pileup(lens.previous_pileup else return)
    :zoom_in => lens.zoom(2.0, lens.mark)
    :zoom_out => lens.zoom(0.5, lens.mark)
    :show_all => lens.show_all()
  }
}

pub view CommandList() {
  <shortcuts.Sheet commands={commands}/>
}
