// Shows why the selected post is where it is, and lets the moderator correct that.
import icons { Icon }
import widgets/combobox { Combobox }
import widgets/menus { Menu, MenuItem }
import ../desk
import ../rules/highlight { highlight }
import ../rules/link { explain, link_from, other_candidates, search_earlier }
import ./time_correction { TimeCorrection }

const most_matches = 50

pub view Inspector(at: Size) {
  <div class="panel inspector" tabindex="-1">
    <header>
      <h2>{desk.board.post(at).label()}</h2>
      if desk.doubts.any(other => other != at) {
        <button class="small ghost" on.click={desk.go_to_next_doubt()}>
          "Next doubt"
          <Icon name={icons.arrow_right}/>
        </button>
      }
      <button class="icon small ghost" aria-label="Close" on.click={desk.deselect()}>
        <Icon name={icons.x}/>
      </button>
    </header>
    // A half-typed time is dropped if Undo or a paste changes the post.
    <TimeCorrection key={desk.board.post(at)} at={at}/>
    <Parent at={at}/>
    if at > 0 {
      <OtherParents at={at}/>
      <Moves at={at}/>
    }
  </div>
}

view Parent(at: Size) {
  live is_doubtful = desk.board.is_doubtful(at)

  <section class="parent" class.doubtful={@is_doubtful}>
    <h3>
      if @is_doubtful { "Does it answer this?" } else { "What it answers" }
    </h3>
    if desk.board.parent(at) is some(parent) {
      <button class="plain source" on.click={desk.go_to(parent)}>
        <strong>{desk.board.post(parent).label()}</strong>
        <Extract source={parent} reply={at}/>
      </button>
    }
    <p class="reason">{explain(desk.board, at)}</p>
    if @is_doubtful {
      <button class="small confirm" on.click={desk.confirm(at)}>
        <Icon name={icons.check}/>
        "Yes, keep this link"
      </button>
    } else if desk.board.choices[at] is not :inferred {
      // It's at the far side, so that a double click on the button that it replaces won't hit it.
      <button class="small ghost take-back" on.click={desk.reparent(at, :inferred)}>
        "Reset to the guess"
      </button>
    }
  </section>
}

view OtherParents(at: Size) {
  live candidates = other_candidates(desk.board, at)

  <section>
    <h3>"Put it under another post"</h3>
    for clue in @candidates key clue.source {
      label = desk.board.post(clue.source).label()
      <button
        class="plain source candidate"
        aria-label="Put it under {label}"
        on.click={desk.reparent(at, :beneath(clue.source))}
      >
        <strong>{label}<small>" · {link_from(clue).words}"</small></strong>
        <span class="extract">{desk.board.thread.readings[clue.source].gist()}</span>
      </button>
    }
    <ParentSearch at={at}/>
    if desk.board.parent(at) is not none {
      <button class="small ghost" on.click={desk.reparent(at, :unattached)}>
        <Icon name={icons.unlink}/>
        "It isn't a reply"
      </button>
    }
  </section>
}

view Moves(at: Size) {
  live replies = desk.board.branch_size(at) - 1
  live others = desk.topics.filter(topic => topic != desk.board.homes[at])

  <section class="moves">
    <h3>
      if @replies == 0 {
        "Move this post"
      } else {
        "Move it and its {@replies.with_noun("reply", "replies")}"
      }
    </h3>
    <div class="row">
      if desk.board.refusal_to_lift(at) is none {
        <button class="small" on.click={desk.lift_out(at)}>
          <Icon name={icons.split}/>"To a new topic"
        </button>
      }
      if not @others.is_empty() {
        <Menu class="small">
          view label() { "To another topic" <Icon name={icons.chevron_down}/> }
          for topic in @others {
            <MenuItem on.click={desk.move_branch(at, topic)}>{desk.board.titles[topic]}</MenuItem>
          }
        </Menu>
      }
    </div>
  </section>
}

view ParentSearch(at: Size) {
  var query = ""
  live matches: List<Size> = search_earlier(desk.board, at, @query).first_items(most_matches)

  fn pick(parent: Size) {
    @query = ""
    desk.reparent(at, :beneath(parent))
  }

  <Combobox
    aria-label="Find an earlier post"
    placeholder="Find by number, name or words"
    mode={:auto_highlight}
    no_options="No earlier post matches"
    popup_class="parent-matches"
    text={@query}
    options={@matches}
    on.input={@query = value}
    on.pick={pick(value)}
  >
    view row(match_at) {
      <span class="option">
        <strong>{desk.board.post(match_at).label()}</strong>
        <small>{desk.board.thread.readings[match_at].gist()}</small>
      </span>
    }
  </Combobox>
}

view Extract(source: Size, reply: Size) {
  live spans = highlight(desk.board.thread.readings[source], desk.board.thread.readings[reply])

  <span class="extract">
    for place, span in @spans key place {
      if span.is_marked { <mark>{span.text}</mark> } else { {span.text} }
    }
  </span>
}
