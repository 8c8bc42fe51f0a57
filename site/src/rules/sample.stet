// The thread that a first visit opens with.
import ./board { Board }
import ./paste { read_paste }

pub const sample_text: Str = embed "sample.txt"

// Each of the sample's dates is written in full, so it doesn't matter what time it is now.
const pasted = read_paste(sample_text, Moment.from_ms(0))

pub const sample_opening = pasted.posts[0]

pub fn sample_board() -> Board {
  var board = Board(pasted.title)
  board.add_all(pasted.posts) catch _ { panic("a paste is in order of time") }
  board
}
