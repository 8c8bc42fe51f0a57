// The thread that a first visit opens with.
import ./board { Board }
import ./paste { read_paste }

pub const sample_text: Str = embed "sample.txt"

pub fn sample_board() -> Board {
  // Each of the sample's dates is written in full, so it doesn't matter what time it is now.
  paste = read_paste(sample_text, Moment.from_ms(0))
  var board = Board(paste.title)
  board.add_all(paste.posts) catch _ { panic("a paste is in order of time") }
  board
}
