// Puts a topic's posts in reading order: each is followed by its replies, oldest first.
import ./board { Board }

// `at` is the post's position in the thread.
pub data Row { key at: Size, depth: Size }

pub fn outline_of(board: Board, topic: Size) -> List<Row> {
  // It has each of the topic's posts once, and no others.
  claim every row in result { row.at < board.size() }
  claim every at in 0..board.size() {
    result.count(row => row.at == at) == if board.homes[at] == topic { 1 } else { 0 }
  }

  claim is_nested(board, result)
  claim is_never_beneath_later(result)
  claim is_oldest_first(board, result)
  claim never panics

  var rows = List<Row>()
  for at in 0..board.size() {
    invariant every row in rows { row.at < at }
    invariant every other in 0..board.size() {
      rows.count(row => row.at == other)
        == if other < at and board.homes[other] == topic { 1 } else { 0 }
    }

    invariant is_nested(board, rows)
    invariant is_never_beneath_later(rows)
    invariant is_oldest_first(board, rows)
    invariant every row in rows { row.depth <= row.at }

    if board.homes[at] != topic { continue }
    parent = board.above(at) else {
      rows.push(Row { at, depth: 0 })
      continue
    }

    place =
      rows.find_where(row => row.at == parent) else panic("a parent is placed before its replies")
    rows.insert(end_of_branch(rows, place), Row { at, depth: rows[place].depth + 1 })
  }

  rows
}

// The first place after this one whose row isn't beneath it.
pub fn end_of_branch(rows: [Row], place: Size) -> Size {
  require place < rows.size
  claim place < result <= rows.size
  claim every between in place + 1..result { rows[between].depth > rows[place].depth }
  claim result == rows.size or rows[result].depth <= rows[place].depth

  for end in place + 1..rows.size {
    if rows[end].depth <= rows[place].depth { return end }
  }

  rows.size
}

// Whether a reader sees the row at `lower` as being somewhere beneath the one at `upper`.
spec fn is_beneath(rows: [Row], upper: Int, lower: Int) -> Bool {
  upper < lower and every between in upper + 1..=lower { rows[between].depth > rows[upper].depth }
}

// A reply is one step further in than its parent, and within its parent's branch.
spec fn is_nested(board: Board, rows: [Row]) -> Bool {
  every lower in 0..rows.size {
    (rows[lower].depth == 0) == (board.above(rows[lower].at) is none)
      and every upper in 0..rows.size {
        if board.above(rows[lower].at) == rows[upper].at {
          is_beneath(rows, upper, lower) and rows[lower].depth == rows[upper].depth + 1
        }
      }
  }
}

// A thread's positions are in order of time, so this says that nothing is beneath a later post.
spec fn is_never_beneath_later(rows: [Row]) -> Bool {
  every lower in 0..rows.size {
    every upper in 0..lower {
      if is_beneath(rows, upper, lower) { rows[upper].at < rows[lower].at }
    }
  }
}

// Replies to one post are in order of time, and so are the posts that head a topic's branches.
spec fn is_oldest_first(board: Board, rows: [Row]) -> Bool {
  every lower in 0..rows.size {
    every upper in 0..lower {
      if board.above(rows[upper].at) == board.above(rows[lower].at) {
        rows[upper].at < rows[lower].at
      }
    }
  }
}
