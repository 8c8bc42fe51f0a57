import ./helpers { Step, board_after }

test "a board that's saved comes back the same" (steps: List<Step>) {
  board = board_after(steps)
  expect json.decode<Saved>(json.encode(Saved.of_board(board))).board() == board
}

test "a saved board with a corrected time comes back the same" {
  var board = board_after([:place(3, 2), :lift(4)])
  _ = board.correct_time(1, "then", Moment.from_ms(0) + 1h)
  expect json.decode<Saved>(json.encode(Saved.of_board(board))).board() == board
}

test "a save that puts a reply beneath a later post, or a post in no topic, isn't read" {
  text = json.encode(Saved.of_board(board_after([:place(3, 2)])))
  (good, bad) = each((`"beneath":2`, `"beneath":4`), (`"homes":[0,0,`, `"homes":[0,1,`))
  expect text.contains(good) and json.try_decode<Saved>(text.replace(good, bad)) is none
}
