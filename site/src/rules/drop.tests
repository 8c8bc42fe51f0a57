import ./helpers { Step, board_after }

test "a target reads back from its code" (target: Target) {
  expect Target.from_code(target.code()) == target
}

fn refusal_of(take board: Board, held: Size, target: Target) -> Refusal? {
  match target {
    :post(parent) => board.place_beneath(held, parent) catch refusal { return refusal }
    :topic(topic) => board.move_branch(held, topic) catch refusal { return refusal }
    :new_topic => _ = board.lift_out(held, "New") catch refusal { return refusal }
  }

  none
}

test "what a drag promises is what the board does" (steps: List<Step>, pick: u8, other: u8) {
  board = board_after(steps)
  (held, place) = (pick % board.size(), other % board.size())
  target = each(Target.post(place), :topic(board.homes[place]), :new_topic)
  match outcome_of(board, held, target) {
    :allowed => expect refusal_of(board, held, target) is none
    :refused(refusal) => expect refusal_of(board, held, target) == refusal
    :nothing => expect target == :post(held) or target == :topic(board.homes[held])
  }
}
