// What's kept in the browser: the posts, and what the moderator has done. Clues are found afresh.
import json { Json }
import ./board { Board, Choice, fits }
import ./post { Post }
import ./thread { Thread, posts_decide_guesses }

// With no posts, nothing has been saved yet.
pub data Saved {
  posts: List<Post> = [],
  choices: List<Choice> = [],
  homes: List<Size> = [],
  titles: List<Text> = [""],
} where fits(posts.size, choices, homes, titles.size) and posts.is_sorted_by(post => post.moment)

Saved is Json

pub fn Saved.of_board(board: Board) -> Saved {
  claim never panics
  claim is_save_of(result, board)

  Saved {
    posts: board.thread.posts(),
    choices: board.choices,
    homes: board.homes,
    titles: board.titles,
  }
}

pub fn Saved.board(self) -> Board? {
  claim never panics
  claim (result is none) == @posts.is_empty()
  claim if result is some(board) { is_save_of(self, board) }

  if @posts.is_empty() { return none }
  Board.restore(Thread.of_posts(@posts), @choices, @homes, @titles)
}

spec fn is_save_of(saved: Saved, board: Board) -> Bool {
  saved.posts == board.thread.posts()
    and saved.choices == board.choices
    and saved.homes == board.homes
    and saved.titles == board.titles
}

// The browser's storage holds it as JSON.
pub proof fn reads_back(saved: Saved) { claim json.try_decode<Saved>(json.encode(saved)) == saved }

// A board that's saved and opened again has the same posts, topics, titles and choices, and each
// post has the same parent, whether that was chosen or guessed.
pub proof fn opens_as_it_was_saved(board: Board) {
  require board.size() > 0
  claim if Saved.of_board(board) returns saved and saved.board() returns opened {
    opened is some(again) and is_same_work(again, board)
  }

  if Saved.of_board(board) returns saved and saved.board() returns some(again) {
    posts_decide_guesses(again.thread, board.thread, board.size())
  }
}

spec fn is_same_work(first: Board, second: Board) -> Bool {
  first.thread.posts() == second.thread.posts()
    and first.homes == second.homes
    and first.titles == second.titles
    and first.choices == second.choices
    and every at in 0..first.size() { first.parent(at) == second.parent(at) }
}
