// The keyboard's shortcuts, and the sheet that lists them.
import widgets/dialog { Dialog }
import widgets/shortcuts { Command, Listener, Sheet }
import ../carry
import ../desk
import ./export_dialog

type Action =
  | next
  | previous
  | parent
  | next_doubt
  | confirm
  | lift_out
  | let_go
  | undo
  | redo
  | export_topics
  | help

const commands: List<Command<Action>> = [
  Command { id: :next, label: "Next post", keys: "j" },
  Command { id: :previous, label: "Previous post", keys: "k" },
  Command { id: :parent, label: "Go to the post that it answers", keys: "p" },
  Command { id: :next_doubt, label: "Next doubtful link", keys: "n" },
  Command { id: :confirm, label: "Keep this link", keys: "y" },
  Command { id: :lift_out, label: "Lift out as a new topic", keys: "t" },
  Command { id: :let_go, label: "Cancel a drag, or deselect", keys: "escape" },
  Command { id: :undo, label: "Undo", keys: "mod+z" },
  Command { id: :redo, label: "Redo", keys: "mod+shift+z" },
  Command { id: :export_topics, label: "Export", keys: "e" },
  Command { id: :help, label: "Show these shortcuts", keys: "?" },
]

var listener = Listener()
var shows_help = false

pub fn show_help() { @shows_help = true }

pub fn press(event: KeyEvent) {
  if event.in_text_field and carry.held is none { return }
  wanted = @listener.press(event, commands) else return
  match wanted {
    :next => step(1)
    :previous => step(-1)
    :parent => if desk.selected is some(at) and desk.board.parent(at) is some(parent) {
      visit(parent)
    }
    :next_doubt => desk.go_to_next_doubt()
    :confirm => if desk.selected is some(at) { desk.confirm(at) }
    :lift_out => if desk.selected is some(at) { desk.lift_out(at) }
    :let_go => if carry.held is none { desk.deselect() } else { carry.cancel() }
    :undo => desk.undo()
    :redo => desk.redo()
    :export_topics => export_dialog.open()
    :help => show_help()
  }
}

fn step(distance: Int) {
  place = if desk.rows.find_where(row => row.at == desk.selected) is some(now) {
    now + distance
  } else {
    0
  }

  if desk.rows.get(place) is some(row) { visit(row.at) }
}

fn visit(at: Size) {
  Window.focus("select-{at}")
  desk.go_to(at)
}

pub view KeysDialog() {
  if @shows_help {
    <Dialog aria-label="Keyboard shortcuts" on.close={@shows_help = false}>
      <h2>"Keyboard shortcuts"</h2>
      <Sheet commands={commands}/>
      <footer><button on.click={@shows_help = false}>"Done"</button></footer>
    </Dialog>
  }
}
