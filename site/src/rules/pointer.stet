// Where a post and its answer are in different topics, each gets a pointer to the other. Pointers
// are worked out from the board, and are never part of a post's words.
import ./board { Board }
import ./clue { Clue }

// `back` leads to a post that this one answers, and `onward` to one that answers it.
pub table Direction | words: Str {
  back              | "Answers"
  onward            | "Answered by"
}

pub data Pointer { direction: Direction, key to: Size }

// A post answers its parent, and any other post that it quotes or names.
pub fn is_answer(board: Board, reply: Size, source: Size) -> Bool {
  require reply < board.size()
  claim if result { source < reply }

  board.parent(reply) == source
    or board.thread.evidence[reply].clues.any(
      clue => clue.source == source and still_counts(board, reply, clue)
    )
}

// A guess that the moderator has overruled no longer counts. An exact quotation isn't a guess.
fn still_counts(board: Board, reply: Size, clue: Clue) -> Bool {
  match clue.basis {
    :exact => true
    :timing => false
    else =>
      board.choices[reply] is :inferred or board.thread.evidence[reply].guess?.source != clue.source
  }
}

// The posts that this one answers, with its parent first.
pub fn answered_by(board: Board, reply: Size) -> List<Size> {
  var sources = List<Size>()
  if board.parent(reply) is some(parent) { sources.push(parent) }
  for clue in board.thread.evidence[reply].clues {
    if still_counts(board, reply, clue) { _ = sources.push_unique(clue.source) }
  }

  sources
}

// The topics of the posts that this one answers. With two or more, it's a bridge between them.
pub fn topics_answered(board: Board, reply: Size) -> List<Size> {
  var topics = List<Size>()
  for source in answered_by(board, reply) { _ = topics.push_unique(board.homes[source]) }
  topics
}

pub fn is_bridge(board: Board, reply: Size) -> Bool { topics_answered(board, reply).size >= 2 }

// They're in order of time, so those that lead back come first.
pub fn pointers_of(board: Board, at: Size) -> List<Pointer> {
  require at < board.size()
  claim every pointer in result {
    pointer.to < board.size() and pointer_to(board, at, pointer.to) == pointer
  }

  claim every other in 0..board.size() {
    if pointer_to(board, at, other) is some(pointer) { result.has(pointer) }
  }

  var pointers = List<Pointer>()
  for other in 0..board.size() {
    if pointer_to(board, at, other) is some(pointer) { pointers.push(pointer) }
  }

  pointers
}

fn pointer_to(board: Board, at: Size, other: Size) -> Pointer? {
  require at < board.size(), other < board.size()
  claim never panics

  if board.homes[other] == board.homes[at] { return none }
  if other < at and is_answer(board, at, other) { return Pointer { direction: :back, to: other } }
  if other > at and is_answer(board, other, at) { return Pointer { direction: :onward, to: other } }
  none
}

// Whoever reads a reply can find its parent and the posts that it quotes exactly, and whoever reads
// those can find the reply. Either they're in one topic, or each has a pointer to the other.
pub proof fn context_is_never_lost(board: Board, reply: Size, source: Size) {
  require reply < board.size(), source < board.size()
  require board.parent(reply) == source or any clue in board.thread.evidence[reply].clues {
    clue.basis is :exact and clue.source == source
  }

  claim board.homes[reply] == board.homes[source]
    or (pointers_of(board, reply).has(Pointer { direction: :back, to: source })
      and pointers_of(board, source).has(Pointer { direction: :onward, to: reply }))
}
