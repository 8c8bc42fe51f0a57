// What the moderator is working on. The views read this, and change it only by these functions.
import storage
import unicode
import extra/undo
import widgets/toasts
import ./rules/as_pasted { as_pasted }
import ./rules/board { Board, Choice, Refusal, main_topic }
import ./rules/drop { Target }
import ./rules/outline { outline_of }
import ./rules/paste { Paste }
import ./rules/pointer { is_bridge }
import ./rules/sample { sample_board, sample_opening }
import ./rules/saved { Saved }
import ./rules/tangent { title_for }
import ./rules/typed_time { read_typed_time }

live store =
  storage.slot("untangle", Saved {}, shows_notice: false, on.outside_change: take_outside_change())

pub var board = saved_board()
pub var selected: Size? = none
var history = undo.History<Board>.new(200)
var opened_topic = main_topic

// The topic that's shown. One that has lost all its posts gives way to the main one.
pub live topic = if @board.homes.has(@opened_topic) { @opened_topic } else { main_topic }
pub live topics = @board.topics()
pub live bridges = @board.positions().filter(at => is_bridge(@board, at))
pub live rows = outline_of(@board, @topic)
pub live doubts = @board.positions().filter(at => @board.is_doubtful(at))
pub live is_sample = as_pasted(@board.thread.posts())[0] == sample_opening
pub live has_save_failed = @store.has_failed
pub live can_undo = @history.can_undo()
pub live can_redo = @history.can_redo()

pub fn select(at: Size) {
  if @selected != at { Window.scroll("details", 0, 0) }
  @selected = at
}

pub fn deselect() { @selected = none }

// Selects a post that may be out of sight.
pub fn go_to(at: Size) {
  select(at)
  @opened_topic = @board.homes[at]
  Window.scroll_into_view("dot-{at}")
  Window.reveal_row("outline", "{at}")
  Window.scroll_into_view("post-{at}")
}

pub fn open_topic(wanted: Size) {
  @opened_topic = wanted
  deselect()

  // On a phone it's the whole page that scrolls.
  for id in ["reader", "html"] { Window.scroll(id, 0, 0) }
}

pub fn go_to_next_doubt() {
  after = @selected else 0
  if @doubts.first_where(at => at > after) is some(next) { return go_to(next) }
  if @doubts.first() is some(first) { go_to(first) }
}

pub fn start_thread(paste: Paste) {
  var fresh = Board(if paste.title.is_empty() { "Untitled thread" } else { paste.title })
  fresh.add_all(paste.posts) catch _ { panic("a paste is in order of time") }
  open_topic(main_topic)
  change(board => board = copy fresh)
}

pub fn add_paste(paste: Paste) {
  first = paste.slots.first() else paste.edits[0].at
  merged = paste.merged()
  change(board => {
    board.revise(merged.posts, merged.places) catch _ { panic("a paste keeps the thread's order") }
  })

  go_to(first)
}

// It fails, and changes nothing, if the post can't be given that time.
pub fn correct_time(at: Size, typed: Str) {
  text = unicode.trim(typed)
  var corrected = copy @board
  place = corrected.correct_time(at, text, read_typed_time(text, @board.thread.posts()))
  change(board => board = copy corrected)
  go_to(place)
}

pub fn confirm(at: Size) {
  parent = @board.parent(at) else return
  change(board => board.choose(at, :beneath(parent)))
}

pub fn reparent(at: Size, choice: Choice) {
  change(board => board.reparent(at, choice))
  go_to(at)
}

pub fn lift_out(at: Size) {
  title = title_for(@board, at)
  if change(board => _ = board.lift_out(at, title)) { report_move(at) }
}

pub fn move_branch(at: Size, destination: Size) {
  if change(board => board.move_branch(at, destination)) { report_move(at) }
}

pub fn drop(at: Size, target: Target) {
  match target {
    :post(parent) => if change(board => board.place_beneath(at, parent)) { go_to(at) }
    :topic(destination) => move_branch(at, destination)
    :new_topic => lift_out(at)
  }
}

// The moderator stays in the topic that she's tidying, so she's told where the posts went.
fn report_move(at: Size) {
  posts = @board.branch_size(at).with_noun("post", "posts")
  toasts.show("Moved {posts} to “{@board.titles[@board.homes[at]]}”.", kind: :success, duration: 3s)
  deselect()
}

// A tangent goes back to the topic that has its first post's parent.
pub fn merge_back(tangent: Size) {
  first = @board.homes.find(tangent) else return
  origin = if @board.parent(first) is some(parent) { @board.homes[parent] } else { main_topic }
  if change(board => board.merge(tangent, origin)) { go_to(first) }
}

pub fn rename(renamed: Size, title: Str) { change(board => board.rename(renamed, title)) }

pub fn undo() {
  mark = selected_mark()
  if @history.undo(edit @board) { after_undo(mark) }
}

pub fn redo() {
  mark = selected_mark()
  if @history.redo(edit @board) { after_undo(mark) }
}

// A paste or a correction may have moved the selected post to another position.
fn selected_mark() -> Text? { @board.post(try @selected).mark() }

fn after_undo(mark: Text?) {
  save()
  found = @board.positions().first_where(at => @board.post(at).mark() == mark)
  if found is some(at) { go_to(at) } else { deselect() }
}

// Makes one step that can be undone, or says why it can't be made.
fn change(make_change: fn(edit Board) fails Refusal) -> ignorable Bool {
  // A new topic may get the number of one that was open when it was undone.
  @opened_topic = copy @topic
  @history.change(edit @board, board => make_change(edit board)) catch refusal {
    toasts.show(reason_for(refusal), kind: :warning)
    return false
  }

  save()
  true
}

pub table reason_for(refusal: Refusal) -> Str {
  :not_earlier  => "A reply can't go beneath a later post."
  :opening_post => "The opening post stays in the main topic."
  :whole_topic  => "That's a whole topic already."
}

fn save() { @store.set(Saved.of_board(@board)) }
fn saved_board() -> Board { @store.value.board() else sample_board() }

// Undo would otherwise erase the other tab's work.
fn take_outside_change() {
  deselect()
  @history.clear()
  @board = saved_board()
}

task report_unreadable_save {
  if @store.is_unreadable {
    toasts.show(
      "Your saved thread couldn't be read, so this is the sample.",
      kind: :warning,
      duration: 0s,
    )
  }
}
