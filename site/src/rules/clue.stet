// A clue is a reason to think that a post answers an earlier one.

// The kinds of clue, from the strongest to the weakest.
pub type Basis =
  | exact   // It quotes, word for word, what only one earlier post says.
  | shared  // It quotes what several earlier posts say.
  | loose   // It quotes an earlier post, but not word for word.
  | named   // It names an earlier post's author.
  | timing  // It came soon after.

// `source` is the earlier post's position. `words` has the quotation or the name.
pub data Clue { source: Size, basis: Basis, words: Text = "", is_doubtful: Bool }

// Of equally strong clues the first wins, since people begin with what they're mainly answering.
pub fn strongest(clues: [Clue]) -> Clue? {
  claim (result is none) == clues.is_empty()
  claim if result is some(best) {
    clues.has(best) and every clue in clues { Int(best.basis) <= Int(clue.basis) }
  }

  clues.min_by(clue => Int(clue.basis))
}
