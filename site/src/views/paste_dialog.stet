// Takes in a thread, or more posts for this one, and shows what was found before it's used.
import icons { Icon }
import uploads { DropZone, FileButton }
import widgets/dialog { Dialog }
import ../desk
import ../rules/edits { Edit }
import ../rules/paste { Paste, read_paste }
import ../rules/sample { sample_text }
import ../rules/words { excerpt }

type Purpose = replace | extend

const placeholder = """
  Is Kettle Pass open?

  Rita — Jan 6, 1:42 pm
  How bad is the grade?

  Hank — Jan 6, 1:51 pm
  > How bad is the grade?
  Seven percent for six miles.
  """

// The text outlasts the dialog, so that a stray click outside it loses nothing. Cancel empties it.
var text = ""
var purpose = Purpose.replace
var file_problem = ""

// The time on the moderator's own clock when the dialog was opened, or none if it's closed.
var opened_at: Moment? = none

pub fn open() {
  @opened_at = Clock.now() + 1m * Window.utc_offset_minutes()
  @file_problem = ""
}

pub fn open_with(pasted: Str) {
  if pasted.is_blank() { return }
  add_text(pasted)
  open()
}

// A file, or text that's pasted on the page itself, is added to any text that's waiting here.
fn add_text(more: Str) {
  if @text.contains(more) { return }
  @text = if @text.is_blank() { more } else { "{@text}\n\n{more}" }
}

fn close() { @opened_at = none }

fn cancel() {
  read_file.stop()
  @text = ""
  close()
}

action read_file(file: File) {
  queue if running

  match await Files.read_text(file) {
    some(contents) => add_text(contents)
    none => @file_problem = "{Files.name(file)} isn't a text file."
  }
}

fn read_files(files: [File]) {
  @file_problem = ""
  for file in files { read_file(file) }
}

pub view PasteDialog() {
  if @opened_at is some(now) {
    <Dialog class="wide-dialog" aria-label="Paste a thread" on.close={close()}>
      <PasteForm now={now}/>
    </Dialog>
  }
}

view PasteForm(now: Moment) {
  var are_all_new = false
  var is_plain = false
  live known = if @purpose is :extend { desk.board.thread.posts() } else { [] }
  live sifted = read_paste(@text, now, known: @known)
  live found = if @is_plain {
    read_paste(@text, now, known: @known, is_plain: true)
  } else {
    @sifted
  }

  live paste = if @are_all_new {
    read_paste(@text, now, known: @known, are_all_new: true, is_plain: @is_plain)
  } else {
    @found
  }

  live problem = @paste.problem()

  // The moderator's word was about the text that was there.
  task untick {
    restart on @text

    @are_all_new = false
    @is_plain = false
  }

  fn submit() {
    if @problem is not none { return }
    if @purpose is :extend { desk.add_paste(@paste) } else { desk.start_thread(@paste) }
    @text = ""
    @purpose = :replace
    close()
  }

  <form on.submit={submit()}>
    <header>
      <h2>"Paste a thread"</h2>
      <div class="segmented" role="group" aria-label="What the posts are for">
        <button type="button" aria-pressed={@purpose is :replace} on.click={@purpose = :replace}>
          "Start a new thread"
        </button>
        <button type="button" aria-pressed={@purpose is :extend} on.click={@purpose = :extend}>
          "Add to this one"
        </button>
      </div>
    </header>
    <div class="halves">
      <DropZone class="entry" on.files={read_files(value)}>
        <textarea
          aria-label="Posts"
          autofocus
          spellcheck="false"
          placeholder={placeholder}
          value={edit @text}
        ></textarea>
      </DropZone>
      <div class="preview">
        if not @file_problem.is_empty() {
          <p class="alert warning" role="alert">{@file_problem}</p>
        }
        if @problem is some(problem) and not @text.is_blank() {
          <p class="alert warning" role="alert">{problem.words}</p>
        }
        if @found.repeats > 0 or @found.edits.size > 0 {
          <label>
            <input type="checkbox" checked={edit @are_all_new}/>"These are all new posts"
          </label>
        }
        if not @sifted.set_aside.is_empty() {
          <label><input type="checkbox" checked={edit @is_plain}/>"Read it as plain text"</label>
        }
        if not @paste.set_aside.is_empty() {
          <details>
            <summary>"{@paste.set_aside.size.with_noun("line", "lines")} set aside"</summary>
            <pre>{@paste.set_aside.join("\n")}</pre>
          </details>
        }
        if @paste.posts.is_empty() and @paste.edits.is_empty() {
          <Layouts/>
        } else {
          <Preview paste={@paste}/>
        }
      </div>
    </div>
    <footer>
      <FileButton
        class="ghost"
        accept=".txt,.md,text/plain"
        multiple={false}
        on.files={read_files(value)}
      >
        <Icon name={icons.file_text}/>
        "Open a file"
      </FileButton>
      if @text.is_blank() {
        <button type="button" class="ghost" on.click={@text = sample_text}>"Use the sample"</button>
      }
      <small>
        if @purpose is :replace {
          "This replaces the thread that's open."
        } else {
          "Your topics and choices are kept."
        }
      </small>
      <button type="button" on.click={cancel()}>"Cancel"</button>
      <button class="primary" disabled={@problem is not none}>
        if @purpose is :replace { "Untangle it" } else { "Add the posts" }
      </button>
    </footer>
  </form>
}

view Preview(paste: Paste) {
  authors = Set.of(paste.posts.map(post => post.author)).size
  thread = paste.merged().posts

  <h3 role="status">
    if paste.posts.size > 0 {
      "{paste.posts.size.with_noun("post", "posts")} by {authors.with_noun("person", "people")}"
      if paste.edits.size > 0 { " and " }
    }
    if paste.edits.size > 0 { {paste.edits.size.with_noun("edit", "edits")} }
    if paste.repeats > 0 { ", not counting {paste.repeats} that the thread has" }
  </h3>
  if not paste.title.is_empty() {
    <p class="title">
      "{if @purpose is :replace { "Title" } else { "Left out as a title" }}: {paste.title}"
    </p>
  }
  <ol>
    for change in paste.edits { <Edited change={change}/> }
    for at, post in paste.posts key post.mark() {
      place = paste.slots[at] + at
      <li>
        <strong>{post.label()}</strong>
        <small>{post.stamp}</small>
        if paste.slots[at] < paste.known.size {
          <small class="badge primary">
            if place == 0 { "opens the thread" } else { "goes after #{thread[place - 1].mark()}" }
          </small>
        }
        <span>{excerpt(post.body, 90)}</span>
      </li>
    }
  </ol>
}

// The words are shown whole, since an edit is often at their end.
view Edited(change: Edit) {
  <li>
    <strong>{change.post.label()}</strong>
    <small>"{change.post.time_shown()} · edited"</small>
    <dl>
      <dt>"Was"</dt>
      <dd class="was">{change.post.body}</dd>
      <dt>"Now"</dt>
      <dd>{change.new_words}</dd>
    </dl>
  </li>
}

view Layouts() {
  <h3>"Begin each post with its author and time"</h3>
  <p>"Any one of these layouts will do, with dates in most English forms."</p>
  <ul>
    <li><code>"Rita — Jan 6, 2027 1:42 pm"</code></li>
    <li><code>"Post by Rita » Wed Jan 06, 2027 13:42"</code></li>
    <li><code>"Rita\nYesterday at 1:42 PM"</code></li>
    <li><code>"Rita\nRoad Train Member\nJan 6, 2027\n#12"</code></li>
    <li><code>"[13:42] Rita: Is it open?"</code></li>
    <li><code>"Rita: With no times, posts keep their order."</code></li>
  </ul>
  <p>"A page that's copied straight from the forum has its profiles and buttons set aside."</p>
  <p>
    "Quotations can use "
    <code>">"</code> ", "
    <code>"[quote]"</code>
    ", “quotation marks” or a line such as "
    <code>"Rita said:"</code> "."
  </p>
  <p>"Nothing that you paste leaves this browser."</p>
}
