// The whole thread at a glance. Its dots can be clicked, dragged and dropped on, as posts can.
import ../carry
import ../desk
import ../rules/chart { Line, Point, chart_of }
import ../rules/drop { Target }
import ./colors { color_of }

pub view ThreadMap() {
  live chart = chart_of(desk.board)

  <section class="map" aria-label="Map of the thread">
    <div class="key">
      <h2>"The thread, in order of time"</h2>
      <ul>
        <li class="sure">"Reply"</li>
        <li class="doubtful">"Doubtful guess"</li>
        <li class="aside">"Also answers"</li>
      </ul>
    </div>
    <div class="scroller">
      <div
        class="plot"
        class.has-selection={desk.selected is not none}
        style.height="{@chart.height}px"
        style.--posts="{desk.board.size()}"
      >
        for lane in @chart.lanes {
          <div class="lane topic-{color_of(lane.topic)}" style.top="{lane.y}px"></div>
        }
        <svg viewBox="0 0 100 {@chart.height}" preserveAspectRatio="none" aria-hidden="true">
          for line in @chart.lines key (line.source, line.reply) { <Curve line={line}/> }
        </svg>
        for at, point in @chart.dots key at { <Dot at={at} point={point}/> }
      </div>
    </div>
  </section>
}

view Curve(line: Line) {
  <path
    class="{line.stroke.name} topic-{color_of(desk.board.homes[line.reply])}"
    class.lit={desk.selected == line.reply or desk.selected == line.source}
    data-link="{line.reply} {line.source}"
    d={line.path}
  />
}

// The outline has a button for each post, so Tab needn't stop at these as well.
view Dot(at: Size, point: Point) {
  live reading = desk.board.thread.readings[at]

  <button
    id="dot-{at}"
    class="plain dot topic-{color_of(desk.board.homes[at])}"
    class.selected={desk.selected == at}
    class.in-doubt={desk.board.is_doubtful(at)}
    class.too-late={carry.is_too_late(at)}
    class.aimed={carry.would_take(:post(at)) or carry.is_carried(at)}
    style.left="{point.x}%"
    style.top="{point.y}px"
    tabindex="-1"
    aria-label="Show {@reading.post.label()}"
    data-tip={
      if carry.held is none { some("{@reading.post.label()}: {@reading.gist()}") } else { none }
    }
    data-drop={Target.post(at).code()}
    on.pointerdown={carry.press(at, event)}
    on.click={desk.go_to(at)}
  >
    {@reading.post.mark()}
  </button>
}
