import icons { Icon }
import ../desk
import ./export_dialog
import ./keys
import ./paste_dialog

pub view Toolbar() {
  <header>
    <h1><Icon name={icons.split}/>"Untangle"</h1>
    <p>"Turn a long thread into readable topics"</p>
    <button
      class="icon ghost wide-only"
      aria-label="Keyboard shortcuts"
      data-tip="Keyboard shortcuts"
      on.click={keys.show_help()}
    >
      <Icon name={icons.keyboard}/>
    </button>
    <button
      class="icon ghost"
      aria-label="Undo"
      data-tip="Undo"
      disabled={not desk.can_undo}
      on.click={desk.undo()}
    >
      <Icon name={icons.undo_2}/>
    </button>
    <button
      class="icon ghost"
      aria-label="Redo"
      data-tip="Redo"
      disabled={not desk.can_redo}
      on.click={desk.redo()}
    >
      <Icon name={icons.redo_2}/>
    </button>
    <button aria-label="Paste a thread" on.click={paste_dialog.open()}>
      <Icon name={icons.clipboard_paste}/>
      <span class="wide-only">"Paste a thread"</span>
    </button>
    <button class="primary" on.click={export_dialog.open()}>"Export"</button>
  </header>
}
