// What's left to do, which shows while no post is selected.
import icons { Icon }
import ../desk
import ./paste_dialog

const listed_at_first = 6

pub view Overview() {
  <div class="panel">
    if desk.is_sample { <Welcome/> }
    <section class="doubts">
      if desk.doubts.is_empty() {
        <h2>"No doubtful links"</h2>
        <p class="muted">"Select any post to see why it's where it is."</p>
      } else {
        <h2>"{desk.doubts.size.with_noun("doubtful link", "doubtful links")}"</h2>
        <p class="muted">"The page had to guess whom these posts answer. Pick one to settle it."</p>
        <PostList posts={desk.doubts} icon={icons.circle_question_mark}/>
      }
    </section>
    if not desk.bridges.is_empty() {
      <section class="bridges">
        <h2>"{desk.bridges.size.with_noun("post spans", "posts span")} topics"</h2>
        <p class="muted">"Each stays in one topic, and has pointers to and from the others."</p>
        <PostList posts={desk.bridges} icon={icons.git_merge}/>
      </section>
    }
  </div>
}

view Welcome() {
  <section class="welcome">
    <p>
      <strong>"This is a sample."</strong>
      " Truckers began with a mountain pass and wandered off. Drag a tangent out, or drop a post on the one that it really answers."
    </p>
    <button class="link" on.click={paste_dialog.open()}>"Use your own thread"</button>
  </section>
}

view PostList(posts: [Size], icon: icons.Drawing) {
  var shows_all = false
  live shown = if @shows_all { posts.size } else { min(posts.size, listed_at_first) }

  for at in posts[..@shown] { <PostButton at={at} icon={icon}/> }
  if @shown < posts.size {
    <button class="small ghost" on.click={@shows_all = true}>
      "Show {posts.size - @shown} more"
    </button>
  }
}

view PostButton(at: Size, icon: icons.Drawing) {
  <button class="plain post-button" on.click={desk.go_to(at)}>
    <Icon name={icon}/>
    <strong>{desk.board.post(at).label()}</strong>
    <span>{desk.board.thread.readings[at].gist()}</span>
  </button>
}
