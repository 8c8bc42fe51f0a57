import ./board { Board, Clash }
import ./helpers { post_of }

test "corrections leave the thread as it was pasted, even among posts of one time" (
  is_later: List<Bool>,
  corrections: List<(u8, u8)>,
) {
  var board = Board("Main"), step = 0
  for at, it in [false] + is_later.first_items(7) {
    step += if it { 1 } else { 0 }
    board.add(Post { ..post_of("Ann: word{at}", step), number: at + 1 })
  }

  pasted = board.thread.posts()
  for (at, steps) in corrections.first_items(12) {
    _ = board.correct_time(at % board.size(), "then", Moment.from_ms(0) + 5m * Int(steps % 12))
    expect as_pasted(board.thread.posts()) == pasted
  }
}
