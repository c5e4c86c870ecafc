// The keyboard's shortcuts, and the dialog that explains the world and lists them.
import widgets/dialog
import widgets/shortcuts { Command }
import ../world/hand { Tool }
import ./colors
import ./finder
import ./game
import ./surveyor
import ./tools
import ./viewport

type Shortcut =
  | tool(Tool)
  | colors
  | find
  | survey
  | result
  | let_go
  | zoom(F64)
  | look(right: F64, down: F64)
  | show_all
  | help

const commands: List<Command<Shortcut>> = [
  Command { id: :tool(:connect), label: "Request a connection", keys: "1" },
  Command { id: :tool(:fiber), label: "Lay a fiber", keys: "2" },
  Command { id: :tool(:converter), label: "Place a converter", keys: "3" },
  Command { id: :tool(:remove), label: "Remove something", keys: "4" },
  Command { id: :colors, label: "Choose your connections' color", keys: "c" },
  Command { id: :find, label: "Find a beam, or a fiber to remove", keys: "f" },
  Command { id: :survey, label: "Start a survey, or stop it", keys: "v" },
  Command { id: :result, label: "Close the survey's result, or open it", keys: "r" },
  Command { id: :let_go, label: "Let go, and close the report", keys: "escape" },
  Command { id: :zoom(1.25), label: "Zoom in", keys: "plus" },
  Command { id: :zoom(0.8), label: "Zoom out", keys: "-" },
  Command { id: :look(0.0, -1.0), label: "Look up", keys: "w" },
  Command { id: :look(-1.0, 0.0), label: "Look left", keys: "a" },
  Command { id: :look(0.0, 1.0), label: "Look down", keys: "s" },
  Command { id: :look(1.0, 0.0), label: "Look right", keys: "d" },
  Command { id: :show_all, label: "Show the whole map", keys: "0" },
  Command { id: :help, label: "Show this help", keys: "?" },
]

// Many keyboards need Shift for a plus, which isn't worth a line of the help.
const shifted_plus = Command { id: Shortcut.zoom(1.25), label: "Zoom in", keys: "shift+plus" }

var listener = shortcuts.Listener()
var is_helping = false

pub fn press(event: KeyEvent) {
  shortcut = @listener.press(event, commands + [shifted_plus]) else return
  match shortcut {
    :tool(tool) => tools.choose(tool)
    :colors => if not event.repeat { colors.open() }
    :find => finder.open()
    :survey => if not event.repeat { surveyor.start_or_stop() }
    :result => if not event.repeat { surveyor.open_or_close() }
    :let_go => {
      tools.let_go()
      game.dismiss()
    }
    :zoom(scale) => viewport.zoom(scale)
    :look(right, down) => viewport.look(right, down)
    :show_all => viewport.show_all()
    :help => open_help()
  }
}

pub fn open_help() { @is_helping = true }

pub view Help() {
  if @is_helping {
    <dialog.Dialog class="help" aria-label="How it works" on.close={@is_helping = false}>
      // With the focus on its button, a short window would open this scrolled to the end.
      <h2 tabindex="-1" autofocus>"How it works"</h2>
      <p>
        "A fiber carries seven colors, and each can serve one connection. A beam has to keep its color all the way, unless it passes through a converter."
      </p>
      <p>
        "If no color is free along any route, other beams are retuned to make room. If that fails too, the request is refused, and the map shows the gaps that it couldn't join."
      </p>
      <p>
        "Choose a color beside Connect, and your request goes in it from end to end, over the fewest fibers on which it's free. If it's free on no route, you may get another, and the card says so. Once lit, the beam can be retuned like any other. With Any, the color is picked for you. In the list, press a first letter to choose."
      </p>
      <p>
        "Calls earn glass for new fibers. Scroll or pinch to zoom, and drag the sea to look around."
      </p>
      <p>
        "A survey plays 5,000 calls out of sight, with retuning and without, and changes nothing. It marks each fiber, in a red box, with the calls that found it full, and each city, in yellow, with those that a converter there would have let through. Build where the marks are highest, and survey again to see whether it helped."
      </p>
      <p>
        "The marks, the lists and the comparison follow the Retuning switch. A result is out of date, and its marks go, while your fibers, converters, lasting beams, lit cities or pace differ from those that it ran on."
      </p>
      <shortcuts.Sheet commands={commands}/>
      <footer><button class="primary" on.click={@is_helping = false}>"Got it"</button></footer>
    </dialog.Dialog>
  }
}
