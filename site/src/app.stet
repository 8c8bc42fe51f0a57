import widgets/toasts { ToastList }
import widgets/tooltips { Tooltips }
import ./desk
import ./views/inspector { Inspector }
import ./views/outline_view { Outline }
import ./views/overview { Overview }
import ./views/toolbar { Toolbar }

view Page() {
  <div class="page">
    <Toolbar/>
    <div class="workspace">
      <main class="topic-0">
        <h2>{desk.board.titles[desk.topic]}</h2>
        <Outline/>
      </main>
      <aside aria-label="Details" class.has-selection={desk.selected is not none}>
        if desk.selected is some(at) { <Inspector key={at} at={at}/> } else { <Overview/> }
      </aside>
    </div>
    <ToastList/>
    <Tooltips/>
  </div>
}
