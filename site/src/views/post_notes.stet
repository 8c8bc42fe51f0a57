// What the page adds around a post's words: its pointers, and what else it answers.
import icons { Icon }
import ../desk
import ../rules/pointer { Pointer, answered_by, topics_answered }
import ./colors { color_of }

pub view Pointers(pointers: [Pointer]) {
  for pointer in pointers {
    home = desk.board.homes[pointer.to]
    reading = desk.board.thread.readings[pointer.to]
    <button
      class="plain pointer topic-{color_of(home)}"
      on.click={
        event.stop_propagation()
        desk.go_to(pointer.to)
      }
    >
      <Icon
        name={
          if pointer.direction is :back { icons.corner_left_up } else { icons.corner_down_right }
        }
      />
      <span>
        "{pointer.direction.words} {reading.post.label()} in "
        <strong>{desk.board.titles[home]}</strong>
        ": "
        <q>{reading.gist()}</q>
      </span>
    </button>
  }
}

// A second source in the post's own topic needs no pointer, but the outline alone wouldn't show it.
pub view OtherSources(at: Size) {
  live topics = topics_answered(desk.board, at).size
  live nearby = answered_by(desk.board, at).filter(
    source => source != desk.board.parent(at) and desk.board.homes[source] == desk.board.homes[at]
  )

  if @topics >= 2 or not @nearby.is_empty() {
    <p class="notes">
      if @topics >= 2 {
        <span class="bridge"><Icon name={icons.git_merge}/>"Answers {@topics} topics"</span>
      }
      if not @nearby.is_empty() {
        <span>
          "Also answers {@nearby.map(source => desk.board.post(source).label()).join(", ")}"
        </span>
      }
    </p>
  }
}
