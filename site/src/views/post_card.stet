// One post in the outline.
import avatar { Avatar }
import icons { Icon }
import ../carry
import ../desk
import ../rules/drop { Target }
import ../rules/link { link_of }
import ../rules/passage { Passage }
import ../rules/pointer { pointers_of }
import ./post_notes { OtherSources, Pointers }

pub view PostCard(at: Size, is_brief: Bool) {
  // A click anywhere selects the post. The byline has a button for the keyboard.
  <div
    role="presentation"
    id="post-{at}"
    class="post"
    class.brief={is_brief}
    class.selected={desk.selected == at}
    class.in-hand={carry.is_carried(at)}
    class.too-late={carry.is_too_late(at)}
    class.aimed={carry.would_take(:post(at))}
    data-drop={Target.post(at).code()}
    on.click={desk.select(at)}
  >
    <Byline at={at} is_brief={is_brief}/>
    if not is_brief { <Contents at={at}/> }
  </div>
}

// A post is dragged by this line, which leaves its words free to be selected.
view Byline(at: Size, is_brief: Bool) {
  live post = desk.board.post(at)

  <header on.pointerdown={carry.press(at, event)}>
    <span
      class="grip"
      on.pointerdown={
        event.stop_propagation()
        carry.press(at, event, is_on_grip: true)
      }
    >
      <Icon name={icons.grip_vertical}/>
    </span>
    <Avatar name={@post.author} aria-hidden="true"/>
    <h3>
      // The card hears this button's click.
      <button
        id="select-{at}"
        class="plain"
        aria-pressed={desk.selected == at}
        aria-label="Select {@post.label()}"
      >
        <span class="post-number">"#{@post.mark()} "</span>
        {@post.author}
      </button>
    </h3>
    if is_brief {
      <span class="gist">{desk.board.thread.readings[at].gist()}</span>
    } else {
      <small class="stamp">{@post.time_shown()}</small>
    }
    if not is_brief or desk.board.is_doubtful(at) { <LinkBadge at={at}/> }
  </header>
}

view Contents(at: Size) {
  live pointers = pointers_of(desk.board, at)

  <Pointers pointers={@pointers.filter(it => it.direction is :back)}/>
  <Words passages={desk.board.thread.readings[at].as_written}/>
  <OtherSources at={at}/>
  <Pointers pointers={@pointers.filter(it => it.direction is :onward)}/>
}

view LinkBadge(at: Size) {
  live link = link_of(desk.board, at)
  live is_doubtful = desk.board.is_doubtful(at)

  <span class="reply-link" class.doubtful={@is_doubtful} class.chosen={@link is :chosen}>
    if desk.board.parent(at) is some(parent) {
      <Icon
        name={
          if @is_doubtful {
            icons.circle_question_mark
          } else if @link is :chosen {
            icons.pin
          } else {
            icons.reply
          }
        }
      />
      "{if @is_doubtful { "maybe " } else { "" }}to #{desk.board.post(parent).mark()} · {@link.words}"
    } else {
      {@link.words}
    }
  </span>
}

view Words(passages: [Passage]) {
  <div class="words">
    for place, passage in passages key place {
      match passage {
        :own(text) => <p>{text}</p>
        :quoted(credit, text) => <blockquote>
          if not credit.is_empty() { <cite>{credit}</cite> }
          <p>{text}</p>
        </blockquote>
      }
    }
  </div>
}
