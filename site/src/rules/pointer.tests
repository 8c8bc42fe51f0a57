import ./helpers { Step, board_after, board_of, post_of }

fn arrows(board: Board, at: Size) -> Text {
  pointers_of(board, at).map(it => "{it.direction.name} {it.to}").join(", ")
}

test "a tangent and the post that it left point at each other" {
  var board = board_of([0, 1, 2])
  expect arrows(board, 2) == ""
  _ = board.lift_out(2, "Pie")
  expect [0, 1, 2, 3].map(at => arrows(board, Size(at))) == ["", "onward 2", "back 1", ""]
  expect not is_bridge(board, 2)
}

test "a post that quotes two topics is a bridge, and stays in one of them" {
  var board = board_of([0, 0])
  board.add(post_of("Bob: > word1\nYes.\n> word2\nNo.", 3))
  expect answered_by(board, 3) == [1, 2] and not is_bridge(board, 3)
  _ = board.lift_out(2, "Pie")
  expect is_bridge(board, 3) and topics_answered(board, 3) == [0, 1] and board.homes[3] == 0
  expect arrows(board, 3) == "back 2" and arrows(board, 2) == "back 0, onward 3"
}

test "an overruled guess leaves no pointer, but an exact quotation does" {
  var board = board_of([0, 0])
  board.add(post_of("Bob: Thanks, Ann.", 3))
  board.add(post_of("Bob: > word2\nYes.", 4))
  _ = board.lift_out(2, "Pie")
  board.place_beneath(3, 1)
  board.place_beneath(4, 1)
  expect arrows(board, 3) == "" and arrows(board, 4) == "back 2"
}

test "the list of what a post answers agrees with the pointers' rule" (steps: List<Step>) {
  board = board_after(steps)
  for reply in 0..board.size() {
    sources = answered_by(board, reply)
    for source in 0..board.size() {
      expect sources.has(source) == is_answer(board, reply, source)
    }
  }
}
