import widgets/toasts { ToastList }
import widgets/tooltips { Tooltips }
import ./desk
import ./views/colors { color_of }
import ./views/inspector { Inspector }
import ./views/overview { Overview }
import ./views/toolbar { Toolbar }
import ./views/topic_list { TopicList }
import ./views/topic_view { TopicView }

view Page() {
  <div class="page">
    <Toolbar/>
    <div class="workspace">
      <nav aria-label="Topics"><TopicList/></nav>
      <main id="reader" class="topic-{color_of(desk.topic)}"><TopicView/></main>
      <aside aria-label="Details" class.has-selection={desk.selected is not none}>
        if desk.selected is some(at) { <Inspector key={at} at={at}/> } else { <Overview/> }
      </aside>
    </div>
    <ToastList/>
    <Tooltips/>
  </div>
}
