// The open topic: its title, and its outline.
import icons { Icon }
import widgets/tabs { Panel }
import ../desk
import ../rules/board { main_topic }
import ./outline_view { Outline }

pub view TopicView() {
  var is_brief = false

  <Panel id="topics" class="reader">
    <header>
      // A half-typed title is dropped if another tab replaces the thread.
      <Title key={(desk.topic, desk.board.post(0))} topic={desk.topic}/>
      if desk.topic != main_topic {
        <button
          class="small ghost"
          on.click={if event.click_count < 2 { desk.merge_back(desk.topic) }}
        >
          <Icon name={icons.merge}/>
          "Merge back"
        </button>
      }
      <button class="small ghost" aria-pressed={@is_brief} on.click={@is_brief = not @is_brief}>
        <Icon name={icons.list_tree}/>
        "One line each"
      </button>
      if not desk.doubts.is_empty() {
        <button class="small doubt narrow-only" on.click={desk.go_to_next_doubt()}>
          "Review {desk.doubts.size.with_noun("doubt", "doubts")}"
        </button>
      }
    </header>
    <Outline is_brief={@is_brief}/>
  </Panel>
}

view Title(topic: Size) {
  // What has been typed and not yet entered.
  var draft: Text? = none

  fn finish() {
    if @draft.take() is some(title) { desk.rename(topic, title) }
  }

  <label>
    <input
      aria-label="Topic title"
      value={@draft else desk.board.titles[topic]}
      on.input={@draft = value}
      on.blur={finish()}
      on.keydown.enter={finish()}
      on.keydown.escape={@draft = none}
    />
    <Icon name={icons.pencil}/>
  </label>
}
