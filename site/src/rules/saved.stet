// What's kept in the browser: the posts, and what the moderator has done. Clues are found afresh.
import json { Json }
import ./board { Board, Choice, fits }
import ./post { Post }
import ./thread { Thread }

// With no posts, nothing has been saved yet.
pub data Saved {
  posts: List<Post> = [],
  choices: List<Choice> = [],
  homes: List<Size> = [],
  titles: List<Text> = [""],
} where fits(posts.size, choices, homes, titles.size) and posts.is_sorted_by(post => post.moment)

Saved is Json

pub fn Saved.of_board(board: Board) -> Saved {
  Saved {
    posts: board.thread.posts(),
    choices: board.choices,
    homes: board.homes,
    titles: board.titles,
  }
}

pub fn Saved.board(self) -> Board? {
  if @posts.is_empty() { return none }
  var thread = Thread()
  for post in @posts {
    thread.add(post) catch _ { panic("saved posts are in order of time") }
  }

  Board.restore(thread, @choices, @homes, @titles)
}
