// The topics, and the tangents that could become topics.
import icons { Icon }
import widgets/tabs { Tabs }
import ../carry
import ../desk
import ../rules/drop { Target }
import ../rules/tangent { Tangent, find_tangents }
import ./colors { color_of }

pub view TopicList() {
  live tangents = find_tangents(desk.board)

  <div class="panel">
    <section>
      <h3>"Topics"</h3>
      <Tabs
        id="topics"
        class="topics"
        aria-label="Topics"
        is_vertical
        items={desk.topics}
        selected={desk.topic}
        on.select={desk.open_topic(value)}
      >
        view label(topic) { <TopicLabel topic={topic}/> }
      </Tabs>
      <p
        class="new-topic"
        class.ready={carry.held is not none}
        class.aimed={carry.would_take(:new_topic)}
        data-drop={Target.new_topic.code()}
      >
        <Icon name={icons.split}/>
        "Drag a post here to start a new topic"
      </p>
    </section>
    if not @tangents.is_empty() {
      <section class="suggestions">
        <h3>"Likely tangents"</h3>
        for tangent in @tangents { <Suggestion tangent={tangent}/> }
      </section>
    }
  </div>
}

view TopicLabel(topic: Size) {
  <span
    class="topic topic-{color_of(topic)}"
    class.open={topic == desk.topic}
    class.aimed={carry.would_take(:topic(topic))}
    data-drop={Target.topic(topic).code()}
  >
    <strong>{desk.board.titles[topic]}</strong>
    <small>{desk.board.count_in(topic).with_noun("post", "posts")}</small>
  </span>
}

view Suggestion(tangent: Tangent) {
  <div class="suggestion">
    <button class="plain" data-tip="Show where it starts" on.click={desk.go_to(tangent.root)}>
      <strong>{tangent.title}</strong>
      <small>"{tangent.size} posts, from #{desk.board.post(tangent.root).mark()}"</small>
    </button>
    // The next suggestion takes this one's place, so a double click mustn't count twice.
    <button
      class="small"
      aria-label="Lift out {tangent.title}"
      on.click={if event.click_count < 2 { desk.lift_out(tangent.root) }}
    >
      "Lift out"
    </button>
  </div>
}
