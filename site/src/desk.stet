// What the moderator is working on. The views read this, and change it only by these functions.
import ./rules/board { Board, main_topic }
import ./rules/outline { outline_of }
import ./rules/sample { sample_board }

pub var board = sample_board()

pub live topic = main_topic
pub live rows = outline_of(@board, @topic)
