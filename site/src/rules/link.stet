// How the page describes a post's link to its parent.
import ./board { Board }
import ./clue { Clue }

pub table Link | words: Str {
  opening      | "opens the thread"
  unattached   | "not a reply"
  chosen       | "your choice"
  exact        | "quotes it"
  shared       | "quotes shared words"
  loose        | "loosely quotes it"
  named        | "names the author"
  timing       | "by timing"
}

pub fn link_of(board: Board, at: Size) -> Link {
  if board.choices[at] is :beneath(_) { return :chosen }
  guess = board.thread.evidence[at].guess else return :opening
  if board.choices[at] is :unattached { :unattached } else { link_from(guess) }
}

pub fn link_from(clue: Clue) -> Link {
  match clue.basis {
    :exact => :exact
    :shared => :shared
    :loose => :loose
    :named => :named
    :timing => :timing
  }
}
