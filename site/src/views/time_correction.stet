// Lets the moderator correct the selected post's time.
import icons { Icon }
import ../desk
import ../rules/board { Clash }
import ../rules/typed_time { BadTime, in_full }

pub view TimeCorrection(at: Size) {
  var is_open = false

  fn close() {
    @is_open = false
    Window.focus("correct-time")
  }

  if @is_open {
    <TimeForm at={at} on.close={close()}/>
  } else {
    <div class="time">
      <small class="muted">{desk.board.post(at).time_shown()}</small>
      <button id="correct-time" class="small ghost" on.click={@is_open = true}>
        <Icon name={icons.clock}/>
        "Correct its time"
      </button>
    </div>
  }
}

view TimeForm(at: Size, on.close) {
  var text = in_full(desk.board.post(at).moment)
  var problem: Text? = none

  fn submit() {
    desk.correct_time(at, @text) catch refusal {
      @problem = match refusal {
        BadTime(reason) => reason.words
        Clash(clash) => reason_for(clash)
      }

      return
    }

    on.close()
  }

  <form
    on.submit={submit()}
    on.keydown.escape={
      event.stop_propagation()
      on.close()
    }
  >
    <label>
      "Date and time"
      <input
        autofocus
        autocomplete="off"
        spellcheck="false"
        aria-describedby="time-hint"
        aria-invalid={@problem is not none}
        value={edit @text}
        on.input={@problem = none}
      />
    </label>
    <small id="time-hint" class="muted">"Such as Nov 1, 2026 2:10 am"</small>
    if @problem is some(problem) { <p class="alert warning" role="alert">{problem}</p> }
    <div class="row">
      <button class="small primary">"Correct it"</button>
      <button type="button" class="small" on.click={on.close()}>"Cancel"</button>
    </div>
  </form>
}

fn reason_for(clash: Clash) -> Text {
  match clash {
    :before_parent(reply, parent) => "That would put {label(reply)} before {label(parent)}, which you chose as its parent. Change that link first."
    :opens_thread(opening) => "That would make {label(opening)} the opening post, which stays in the main topic. Move it there first."
  }
}

fn label(at: Size) -> Text { desk.board.post(at).label() }
