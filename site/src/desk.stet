// What the moderator is working on. The views read this, and change it only by these functions.
import extra/undo
import widgets/toasts
import ./rules/board { Board, Choice, Refusal, main_topic }
import ./rules/outline { outline_of }
import ./rules/sample { sample_board }

pub var board = sample_board()
pub var selected: Size? = none
var history = undo.History<Board>.new(200)

pub live topic = main_topic
pub live rows = outline_of(@board, @topic)
pub live doubts = @board.positions().filter(at => @board.is_doubtful(at))
pub live can_undo = @history.can_undo()
pub live can_redo = @history.can_redo()

pub fn select(at: Size) { @selected = at }
pub fn deselect() { @selected = none }

// Selects a post that may be out of sight.
pub fn go_to(at: Size) {
  select(at)
  Window.scroll_into_view("post-{at}")
}

pub fn go_to_next_doubt() {
  after = @selected else 0
  if @doubts.first_where(at => at > after) is some(next) { return go_to(next) }
  if @doubts.first() is some(first) { go_to(first) }
}

pub fn confirm(at: Size) {
  parent = @board.parent(at) else return
  change(board => board.choose(at, :beneath(parent)))
}

pub fn reparent(at: Size, choice: Choice) {
  change(board => board.reparent(at, choice))
  go_to(at)
}

pub fn undo() { @history.undo(edit @board) }
pub fn redo() { @history.redo(edit @board) }

// Makes one step that can be undone, or says why it can't be made.
fn change(make_change: fn(edit Board) fails Refusal) {
  @history.change(edit @board, board => make_change(edit board)) catch refusal {
    toasts.show(reason_for(refusal), kind: :warning)
  }
}

pub table reason_for(refusal: Refusal) -> Str {
  :not_earlier  => "A reply can't go beneath a later post."
  :opening_post => "The opening post stays in the main topic."
  :whole_topic  => "That's a whole topic already."
}
