// The lines that join an outline's replies to their parents.
import ./outline { Row }

// A reply that's deeper than this is indented no further, so that there's room left for its words.
pub const deepest_indent = 8

// A row has one of these for each step that it's indented. An elbow and a tee both lead to the
// row, and a tee goes on to a later reply to the same parent.
pub type Rail = gap | through | elbow | tee

pub fn rails_of(rows: [Row]) -> List<List<Rail>> {
  claim result.size == rows.size

  // Working upward, this says for each depth whether a row below is waiting for a line.
  var is_awaited = [false; deepest_indent + 1]
  var rails = List<List<Rail>>()
  for row in reverse rows {
    steps = min(row.depth, deepest_indent)
    rails.push(List.filled_by(steps, step => rail(step + 1 == row.depth, is_awaited[step + 1])))
    for depth in row.depth..=deepest_indent { is_awaited[depth] = depth == row.depth }
  }

  rails.reverse()
  rails
}

table rail(leads_to_row: Bool, goes_on: Bool) -> Rail {
  true  | true  => :tee
  true  | false => :elbow
  false | true  => :through
  false | false => :gap
}

test "a line runs down from a post to its last reply" {
  rows = [0, 1, 2, 2, 1, 2, 0].map(depth => Row { at: 0, depth })
  expect rails_of(rows).map(rails => rails.map(it => it.name).join(" "))
    == ["", "tee", "through tee", "through elbow", "elbow", "gap elbow", ""]
}
