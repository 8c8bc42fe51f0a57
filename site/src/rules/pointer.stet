// Where a post and its answer are in different topics, each gets a pointer to the other. Pointers
// are worked out from the board, and are never part of a post's words.
import ./board { Board }
import ./clue { Clue }

// `back` leads to a post that this one answers, and `onward` to one that answers it.
pub table Direction | words: Str {
  back              | "Answers"
  onward            | "Answered by"
}

pub data Pointer { direction: Direction, key to: Size }

// A post answers its parent, and any other post that it quotes or names.
pub fn is_answer(board: Board, reply: Size, source: Size) -> Bool {
  require reply < board.size()
  claim if result { source < reply }
  claim if board.parent(reply) == source { result }

  // Timing alone never makes a post the answer to any but its parent.
  claim if result and board.parent(reply) != source {
    any clue in board.thread.evidence[reply].clues {
      clue.source == source and clue.basis is not :timing
    }
  }

  // A name or a quotation counts until the moderator overrules it, and an exact one even then.
  claim every clue in board.thread.evidence[reply].clues {
    if clue.source == source and clue.basis is not :timing {
      result or (clue.basis is not :exact and is_overruled(board, reply, source))
    }
  }

  board.parent(reply) == source
    or board.thread.evidence[reply].clues.any(
      clue => clue.source == source and still_counts(board, reply, clue)
    )
}

spec fn is_overruled(board: Board, reply: Size, source: Size) -> Bool {
  board.choices[reply] is not :inferred and board.thread.evidence[reply].guess?.source == source
}

// A guess that the moderator has overruled no longer counts. An exact quotation isn't a guess.
fn still_counts(board: Board, reply: Size, clue: Clue) -> Bool {
  match clue.basis {
    :exact => true
    :timing => false
    else =>
      board.choices[reply] is :inferred or board.thread.evidence[reply].guess?.source != clue.source
  }
}

// The posts that this one answers, with its parent first.
pub fn answered_by(board: Board, reply: Size) -> List<Size> {
  require reply < board.size()
  claim every source: Size { result.has(source) == is_answer(board, reply, source) }

  var sources = List<Size>()
  if board.parent(reply) is some(parent) { sources.push(parent) }
  clues = board.thread.evidence[reply].clues
  for done, clue in clues {
    invariant every source: Size {
      sources.has(source)
        == (board.parent(reply) == source
          or clues[..done].any(it => it.source == source and still_counts(board, reply, it)))
    }

    if still_counts(board, reply, clue) { _ = sources.push_unique(clue.source) }
  }

  sources
}

// The topics of the posts that this one answers. With two or more, it's a bridge between them.
pub fn topics_answered(board: Board, reply: Size) -> List<Size> {
  require reply < board.size()
  claim every topic: Size {
    result.has(topic) == any source in 0..reply {
      is_answer(board, reply, source) and board.homes[source] == topic
    }
  }

  claim every later in 0..result.size { not result[..later].has(result[later]) }

  var topics = List<Size>()
  sources = answered_by(board, reply)
  for done, source in sources {
    invariant every topic: Size {
      topics.has(topic) == sources[..done].any(it => board.homes[it] == topic)
    }

    _ = topics.push_unique(board.homes[source])
  }

  topics
}

pub fn is_bridge(board: Board, reply: Size) -> Bool {
  require reply < board.size()
  claim result == any first in 0..reply {
    any second in 0..reply {
      is_answer(board, reply, first)
        and is_answer(board, reply, second)
        and board.homes[first] != board.homes[second]
    }
  }

  topics_answered(board, reply).size >= 2
}

// They're in order of time, so those that lead back come first.
pub fn pointers_of(board: Board, at: Size) -> List<Pointer> {
  require at < board.size()
  claim every pointer in result {
    pointer.to < board.size() and pointer_to(board, at, pointer.to) == pointer
  }

  claim every other in 0..board.size() {
    if pointer_to(board, at, other) is some(pointer) { result.has(pointer) }
  }

  claim every later in 1..result.size { result[later - 1].to < result[later].to }
  claim never panics

  var pointers = List<Pointer>()
  for other in 0..board.size() {
    if pointer_to(board, at, other) is some(pointer) { pointers.push(pointer) }
  }

  pointers
}

fn pointer_to(board: Board, at: Size, other: Size) -> Pointer? {
  require at < board.size(), other < board.size()
  claim never panics
  claim (result is not none)
    == (board.homes[other] != board.homes[at]
      and (is_answer(board, at, other) or is_answer(board, other, at)))
  claim if result is some(pointer) {
    pointer.to == other and (pointer.direction is :back) == (other < at)
  }

  if board.homes[other] == board.homes[at] { return none }
  if other < at and is_answer(board, at, other) { return Pointer { direction: :back, to: other } }
  if other > at and is_answer(board, other, at) { return Pointer { direction: :onward, to: other } }
  none
}

// Whoever reads a reply can find its parent and the posts that it quotes exactly, and whoever reads
// those can find the reply. Either they're in one topic, or each has a pointer to the other.
pub proof fn context_is_never_lost(board: Board, reply: Size, source: Size) {
  require reply < board.size(), source < board.size()
  require board.parent(reply) == source or any clue in board.thread.evidence[reply].clues {
    clue.basis is :exact and clue.source == source
  }

  claim board.homes[reply] == board.homes[source]
    or (pointers_of(board, reply).has(Pointer { direction: :back, to: source })
      and pointers_of(board, source).has(Pointer { direction: :onward, to: reply }))
}
