import ./helpers { Step, post_of, try_step }
import ./highlight { highlight }
import ./sample { sample_board }

fn suggestions(board: Board) -> List<Text> {
  find_tangents(board).map(it => "#{it.root + 1} {it.title}, {it.size}")
}

test "the sample's three tangents are found, and nothing more once they're lifted out" {
  var board = sample_board()
  expect suggestions(board) == ["#4 Tire chains, 6", "#7 Diner and pie, 9", "#13 Parking, 5"]
  _ = board.lift_out(3, "Chains")
  _ = board.lift_out(6, "Diner")
  expect suggestions(board) == ["#13 Parking, 5"]
  _ = board.lift_out(12, "Parking")
  expect suggestions(board).is_empty()
}

test "a branch with no word of its own is named for its first post" {
  expect title_for(sample_board(), 22) == "From #23 Old Hank"
}

test "whatever is suggested can be lifted out, and has the size that's given" (steps: List<Step>) {
  var board = sample_board()
  for step in steps { try_step(edit board, step) }
  for tangent in find_tangents(board) {
    expect board.refusal_to_lift(tangent.root) is none
    expect board.branch_size(tangent.root) == tangent.size
  }
}

type Subject = pie | chains | parking | click | expanding

// The ways in which a forum's line can end a quotation. The words go in place of the "_".
table Ending | around: Str {
  screen     | "Al said:\n_\nClick to expand...\n"
  spaced     | "Al said: ↑\n\n_\n\nClick to expand…\n\n"
  bare       | "Originally Posted by Al\n_\nClick to expand\n"
  same_line  | "Al said:\n_\nClick to expand... "
  marked     | "> _\nClick to expand...\n"
  tagged     | "[quote]_[/quote]\nClick to expand...\n"
}

// A post may quote an earlier one, or else a bulletin. The number is wrapped to fit.
data Remark { subjects: (Subject, Subject), quotation: (u8, Ending)? }
type Remarks = List<Remark> where 1 <= it.size <= 10

fn board_of_remarks(remarks: [Remark], has_endings: Bool) -> Board {
  var board = Board("Main"), said: List<Text> = ["Snow closes the summit."]
  for at, remark in remarks {
    var body = ""
    if remark.quotation is some((pick, ending)) {
      body =
        (if has_endings { ending.around } else { "> _\n" }).replace("_", said[pick % said.size])
    }

    said.push("Some {remark.subjects.0.name} at {at}, and {remark.subjects.1.name}.")
    board.add(post_of("Driver{at % 3}: {body}{said[at + 1]}", at))
  }

  board
}

test "titles, tangents, extracts and guesses are the same as with “>” marks and no forum's line" (
  remarks: Remarks,
) {
  (board, plain) = (board_of_remarks(remarks, true), board_of_remarks(remarks, false))
  expect find_tangents(board) == find_tangents(plain)
    and board.thread.evidence == plain.thread.evidence
  (readings, expected) = (board.thread.readings, plain.thread.readings)
  for at in board.positions() {
    expect title_for(board, at) == title_for(plain, at)
      and readings[at].gist() == expected[at].gist()
    for source in 0..at {
      expect highlight(readings[source], readings[at]) == highlight(expected[source], expected[at])
    }
  }
}
