// Gives new posts their numbers. A thread that has the forum's numbers never gets one that's made
// up, since a pointer would then cite another post, and a later post might need it.
import ./post { Post }

// The first `inserted` posts go before the thread's last.
pub fn renumber(edit posts: List<Post>, known: [Post], inserted: Size) {
  // Only a save that was edited by hand has numbers large enough to overflow.
  claim never panics except [renumber]
  claim terminates
  claim posts.size == old posts.size
  claim every at in 0..posts.size {
    posts[at]
      == Post { ..(old posts)[at], number: posts[at].number, numbering: posts[at].numbering }
  }

  claim every at in 0..posts.size {
    posts[at].numbering is not :forum or posts[at] == (old posts)[at]
  }

  claim are_labeled_apart(posts, known)
  claim every at in 0..posts.size {
    (posts[at].numbering is :forum) == has_free_number(old posts, at, known)
  }

  claim every at in 0..posts.size { at >= inserted or posts[at].numbering is not :counted }
  claim if known.any(it => it.numbering is :forum) or posts.any(it => it.numbering is :forum) {
    every post in posts { post.numbering is not :counted }
  }

  var last_number = highest(known, false), last_letter = highest(known, true)
  var taken = Set.of(known.filter(it => not it.is_lettered()).map(it => it.number))
  is_by_forum =
    has_forum_numbers(known) or posts.any(it => it.numbering is :forum and not taken.has(it.number))
  for at, edit post in posts {
    invariant every it in known {
      it.number <= if it.is_lettered() { last_letter } else { last_number }
    }

    invariant every it in posts[..at] {
      (if it.is_lettered() { it.number <= last_letter })
        and (if it.numbering is :counted { not is_by_forum and it.number <= last_number })
        and (if it.numbering is :forum { is_by_forum and taken.has(it.number) })
    }

    invariant every number: Int {
      taken.has(number)
        == (known.any(it => not it.is_lettered() and it.number == number) or any before in 0..at {
          (old posts)[before].numbering is :forum and (old posts)[before].number == number
        })
    }

    invariant are_labeled_apart(posts[..at], known)
    invariant every before in 0..at {
      (posts[before].numbering is :forum) == has_free_number(old posts, before, known)
    }

    if post.numbering is :forum and not taken.has(post.number) {
      taken.add(post.number)
    } else if is_by_forum or at < inserted {
      last_letter += 1
      post = Post { ..post, number: last_letter, numbering: :lettered }
    } else {
      last_number = max(last_number, 0) + 1
      post = Post { ..post, number: last_number, numbering: :counted }
    }
  }
}

pub fn has_forum_numbers(posts: [Post]) -> Bool {
  posts.any(it => it.numbering is :forum) or is_older_save(posts)
}

// In an older save, only the numbers themselves show that they're the forum's.
fn is_older_save(posts: [Post]) -> Bool {
  counted = posts.count(it => it.numbering is :counted)
  posts.any(it => it.numbering is :counted and it.number > counted)
}

pub spec fn are_labeled_apart(posts: [Post], known: [Post]) -> Bool {
  every at in 0..posts.size {
    (every other in known { not is_labeled_alike(other, posts[at]) })
      and every before in 0..at { not is_labeled_alike(posts[before], posts[at]) }
  }
}

spec fn is_labeled_alike(first: Post, second: Post) -> Bool {
  first.is_lettered() == second.is_lettered() and first.number == second.number
}

// The post has the forum's number, and neither the thread nor an earlier new post has that.
spec fn has_free_number(pasted: [Post], at: Int, known: [Post]) -> Bool {
  pasted[at].numbering is :forum
    and (every other in known { not is_labeled_alike(other, pasted[at]) })
    and every before in 0..at {
      pasted[before].numbering is not :forum or pasted[before].number != pasted[at].number
    }
}

// No new post is called what any other post is.
pub proof fn labels_are_unique(posts: [Post], known: [Post], at: Size, other: Post) {
  require are_labeled_apart(posts, known),
    at < posts.size,
    known.has(other) or posts[..at].has(other)
  claim posts[at].mark() != other.mark()
}

fn highest(posts: [Post], is_lettered: Bool) -> Int {
  claim every post in posts { post.is_lettered() != is_lettered or post.number <= result }
  claim result == -1
    or any post in posts { post.is_lettered() == is_lettered and post.number == result }

  posts.filter(post => post.is_lettered() == is_lettered).map(post => post.number).max() else -1
}

// Each post's number on the forum, if that's known.
pub fn forum_numbers(posts: [Post]) -> List<Int?> {
  claim result.size == posts.size
  claim every at in 0..posts.size {
    if result[at] is some(number) {
      number == posts[at].number and not posts[at].is_lettered() and has_forum_numbers(posts)
    } else {
      posts[at].numbering is not :forum
    }
  }

  is_older = is_older_save(posts)
  posts.map(it => if it.numbering is :forum or (is_older and not it.is_lettered()) {
    it.number
  } else {
    none
  })
}
