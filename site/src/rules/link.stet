// How the page describes a post's link to its parent, and the other parents that it offers.
import ./board { Board }
import ./clue { Clue }
import ./words { phrase_of }

pub table Link | words: Str {
  opening      | "opens the thread"
  unattached   | "not a reply"
  chosen       | "your choice"
  exact        | "quotes it"
  shared       | "quotes shared words"
  loose        | "loosely quotes it"
  named        | "names the author"
  timing       | "by timing"
}

pub fn link_of(board: Board, at: Size) -> Link {
  if board.choices[at] is :beneath(_) { return :chosen }
  guess = board.thread.evidence[at].guess else return :opening
  if board.choices[at] is :unattached { :unattached } else { link_from(guess) }
}

pub fn link_from(clue: Clue) -> Link {
  match clue.basis {
    :exact => :exact
    :shared => :shared
    :loose => :loose
    :named => :named
    :timing => :timing
  }
}

// Says why a post has the parent that it has.
pub fn explain(board: Board, at: Size) -> Text {
  guess = board.thread.evidence[at].guess else return "This post opens the thread."
  match board.choices[at] {
    :unattached => "You said that this post isn't a reply."
    :beneath(_) => "You chose this parent, and it stays chosen."
    :inferred => explain_clue(guess)
  }
}

fn explain_clue(clue: Clue) -> Text {
  match (clue.basis, clue.is_doubtful) {
    (:exact, _) => "It quotes this post word for word, and no other post fits."
    (:shared, false) => "Several posts have the words that it quotes, but it credits this author."
    (:shared, true) => "Several posts have the words that it quotes. This is the latest that fits."
    (:loose, _) => "What it quotes is close to this post, but isn't word for word."
    (:named, false) => "It names “{clue.words}”, and this is the post of theirs that fits."
    (:named, true) => "It names “{clue.words}”, who has written several posts. This is a guess."
    (:timing, false) => "There's no other post that it could answer."
    (:timing, true) =>
      "It quotes and names nobody here, so this is a guess from timing and wording."
  }
}

// The other posts that have a clue in their favor, with the strongest clue for each.
pub fn other_candidates(board: Board, at: Size) -> List<Clue> {
  var candidates = List<Clue>()
  for clue in board.thread.evidence[at].clues.sorted_by(clue => Int(clue.basis)) {
    is_listed = board.parent(at) == clue.source or candidates.any(it => it.source == clue.source)
    if not is_listed { candidates.push(clue) }
  }

  candidates
}

// The posts before this one that have the query in their number, author or words, latest first.
pub fn search_earlier(board: Board, at: Size, query: Str) -> List<Size> {
  require at < board.size()
  claim every found in result { found < at }

  // So any earlier post can be chosen without dragging.
  claim every earlier in 0..at {
    if board.thread.readings[earlier].post.mark().lower_ascii()
        == phrase_of(query).trim_end().trim() {
      result.has(earlier)
    }
  }

  wanted = phrase_of(query).trim_end()
  var by_label = List<Size>(), by_words = List<Size>()
  for earlier in reverse 0..at {
    reading = board.thread.readings[earlier]
    if reading.post.mark().lower_ascii() == wanted.trim() {
      by_label.insert(0, earlier)
    } else if phrase_of(reading.post.author).contains(wanted.trim()) {
      by_label.push(earlier)
    } else if reading.phrase.contains(wanted) {
      by_words.push(earlier)
    }
  }

  by_label + by_words
}
