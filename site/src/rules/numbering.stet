// Gives new posts their numbers. A thread that has the forum's numbers never gets one that's made
// up, since a pointer would then cite another post, and a later post might need it.
import ./post { Post }

pub fn renumber(edit posts: List<Post>, known: [Post]) {
  // Only a save that was edited by hand has numbers large enough to overflow.
  claim never panics except [renumber]
  claim terminates
  claim posts.size == old posts.size
  claim every at in 0..posts.size {
    posts[at]
      == Post { ..(old posts)[at], number: posts[at].number, numbering: posts[at].numbering }
  }

  claim every at in 0..posts.size {
    posts[at].numbering is not :forum or posts[at] == (old posts)[at]
  }

  claim numbers_rise(posts, known)
  claim keeps_forum_numbers(posts, old posts, known)
  claim if known.any(it => it.numbering is :forum) or posts.any(it => it.numbering is :forum) {
    every post in posts { post.numbering is not :counted }
  }

  var last_number = highest(known, false), last_letter = highest(known, true)

  // In an older save, only the numbers themselves show that they're the forum's.
  is_by_forum = known.any(post => post.numbering is not :counted)
    or last_number > known.size
    or (forum_numbers_rise(posts)
      and posts.any(it => it.numbering is :forum and it.number > last_number))
  for at, edit post in posts {
    invariant every it in known {
      it.number <= if it.is_lettered() { last_letter } else { last_number }
    }

    invariant every it in posts[..at] {
      it.number <= if it.is_lettered() { last_letter } else { last_number }
    }

    invariant every it in posts[..at] { (it.numbering is :counted) == not is_by_forum }
    invariant if is_by_forum {
      last_number == highest(known, false) or any before in 0..at {
        (old posts)[before].numbering is :forum and (old posts)[before].number == last_number
      }
    }

    if not is_by_forum {
      last_number = max(last_number, 0) + 1
      post = Post { ..post, number: last_number, numbering: :counted }
    } else if post.numbering is :forum and post.number > last_number {
      last_number = post.number
    } else {
      last_letter += 1
      post = Post { ..post, number: last_letter, numbering: :lettered }
    }
  }
}

// The numbers rise, and so do the letters.
pub spec fn numbers_rise(posts: [Post], known: [Post]) -> Bool {
  every at in 0..posts.size {
    (every earlier in known { comes_before(earlier, posts[at]) })
      and every before in 0..at { comes_before(posts[before], posts[at]) }
  }
}

spec fn comes_before(first: Post, second: Post) -> Bool {
  first.is_lettered() != second.is_lettered() or first.number < second.number
}

// If the forum's numbers rise, each is kept, unless the thread is past it already.
spec fn keeps_forum_numbers(posts: [Post], pasted: [Post], known: [Post]) -> Bool {
  posts.size == pasted.size
    and if forum_numbers_rise(pasted) {
      every at in 0..posts.size {
        if pasted[at].numbering is :forum
            and pasted[at].number >= 0
            and every earlier in known { comes_before(earlier, pasted[at]) } {
          posts[at] == pasted[at]
        }
      }
    }
}

// No new post is called what any other post is.
pub proof fn labels_are_unique(posts: [Post], known: [Post], at: Size, other: Post) {
  require numbers_rise(posts, known), at < posts.size, known.has(other) or posts[..at].has(other)
  claim posts[at].mark() != other.mark()
}

fn forum_numbers_rise(posts: [Post]) -> Bool {
  claim result == every later in 0..posts.size {
    every earlier in 0..later {
      if posts[earlier].numbering is :forum and posts[later].numbering is :forum {
        posts[earlier].number < posts[later].number
      }
    }
  }

  var last: Int? = none
  for at, post in posts {
    invariant if last is some(number) {
      any it in posts[..at] { it.numbering is :forum and it.number == number }
    }

    if post.numbering is not :forum { continue }
    if last is some(number) and post.number <= number { return false }
    last = post.number
  }

  true
}

fn highest(posts: [Post], is_lettered: Bool) -> Int {
  claim every post in posts { post.is_lettered() != is_lettered or post.number <= result }
  claim result == -1
    or any post in posts { post.is_lettered() == is_lettered and post.number == result }

  posts.filter(post => post.is_lettered() == is_lettered).map(post => post.number).max() else -1
}
