import widgets/toasts { ToastList }
import widgets/tooltips { Tooltips }
import ./carry
import ./desk
import ./views/carried { Carried }
import ./views/colors { color_of }
import ./views/export_dialog { ExportDialog }
import ./views/inspector { Inspector }
import ./views/keys { KeysDialog }
import ./views/overview { Overview }
import ./views/paste_dialog { PasteDialog }
import ./views/thread_map { ThreadMap }
import ./views/toolbar { Toolbar }
import ./views/topic_list { TopicList }
import ./views/topic_view { TopicView }

view Page() {
  <div
    class="page"
    class.carrying={carry.held is not none}
    on.keydown={keys.press(event)}
    on.paste={
      if event.in_text_field { return }
      event.prevent_default()
      paste_dialog.open_with(event.text)
    }
    on.touchmove={if carry.held is not none { event.prevent_default() }}
  >
    <Toolbar/>
    if desk.has_save_failed {
      <p class="alert warning" role="alert">
        "This browser couldn't save your changes. Export them before you leave."
      </p>
    }
    <ThreadMap/>
    <div class="workspace">
      <nav aria-label="Topics"><TopicList/></nav>
      <main id="reader" class="topic-{color_of(desk.topic)}"><TopicView/></main>
      <aside id="details" aria-label="Details" class.has-selection={desk.selected is not none}>
        if desk.selected is some(at) { <Inspector key={at} at={at}/> } else { <Overview/> }
      </aside>
    </div>
    <PasteDialog/>
    <ExportDialog/>
    <KeysDialog/>
    <Carried/>
    <ToastList/>
    <Tooltips/>
  </div>
}
