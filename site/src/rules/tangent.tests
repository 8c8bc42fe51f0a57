import ./helpers { Step, try_step }
import ./sample { sample_board }

fn suggestions(board: Board) -> List<Text> {
  find_tangents(board).map(it => "#{it.root + 1} {it.title}, {it.size}")
}

test "the sample's three tangents are found, and nothing more once they're lifted out" {
  var board = sample_board()
  expect suggestions(board) == ["#4 Tire chains, 6", "#7 Diner and pie, 9", "#13 Parking, 5"]
  _ = board.lift_out(3, "Chains")
  _ = board.lift_out(6, "Diner")
  expect suggestions(board) == ["#13 Parking, 5"]
  _ = board.lift_out(12, "Parking")
  expect suggestions(board).is_empty()
}

test "a branch with no word of its own is named for its first post" {
  expect title_for(sample_board(), 22) == "From #23 Old Hank"
}

test "whatever is suggested can be lifted out, and has the size that's given" (steps: List<Step>) {
  var board = sample_board()
  for step in steps { try_step(edit board, step) }
  for tangent in find_tangents(board) {
    expect board.refusal_to_lift(tangent.root) is none
    expect board.branch_size(tangent.root) == tangent.size
  }
}
