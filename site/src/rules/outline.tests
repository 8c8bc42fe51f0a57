import ./helpers { Step, board_after, board_of }

fn shape(rows: [Row]) -> Text { rows.map(row => "{"-".repeat(row.depth)}{row.at}").join(" ") }

test "each post is followed by its replies, oldest first" {
  var board = board_of([0, 1, 0, 1, 2])
  expect shape(outline_of(board, 0)) == "0 -1 --2 ---5 --4 -3"
  _ = board.lift_out(2, "Pie")
  board.move_branch(3, 1)
  expect shape(outline_of(board, 0)) == "0 -1 --4"
  expect shape(outline_of(board, 1)) == "2 -5 3"
}

// The plain way to do it, by recursion.
fn descend(board: Board, topic: Size, above: Size?, depth: Size) -> List<Row> {
  var rows = List<Row>()
  for at in 0..board.size() {
    if board.homes[at] == topic and board.above(at) == above {
      rows.push(Row { at, depth })
      rows.append(descend(board, topic, at, depth + 1))
    }
  }

  rows
}

test "the outline is what a plain recursion gives" (steps: List<Step>) {
  board = board_after(steps)
  for topic in board.topics() {
    expect outline_of(board, topic) == descend(board, topic, none, 0)
  }
}
