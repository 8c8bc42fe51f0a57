// The forum knows nothing of corrections, so its pages are compared with the thread as it was
// pasted: with the forum's times, and in the order that they gave it. But a correction may be to
// the forum's own time, so a post is known by that too.
//
// Between pastes, each post keeps its share of that thread in `Post.pasted`. In the files that read
// a paste, `known` is the thread that's shown now, `original` is the one as pasted, and code that
// serves for either says `thread`.
import ./days_first { redated }
import ./lineup { Placement }
import ./post { Pasted, Post, are_noted, is_retimed }
import ./stamp { read_stamp }
import ./timeline { Calendar }

// `corrected` has the moderator's times, and `positions` has where each post is in the thread now.
// Both go by a post's position in `posts`.
pub type AsPasted {
  pub readonly posts: List<Post>,
  pub readonly corrected: Map<Int, Moment>,
  pub readonly positions: List<Size>,
}
  claim is_order(@positions, @posts.size)

// Its dates are read as a paste's are, since they're to be compared. So is what was typed.
pub fn AsPasted.new(known: [Post], calendar: Calendar) -> AsPasted {
  claim never panics
  claim terminates
  claim result.is_of(known)
  claim if as_pasted(known) returns uncorrected and redated(uncorrected, calendar) returns posts {
    result.posts == posts
  }

  positions = pasted_order(known)
  var corrected = Map<Int, Moment>()
  for place, at in positions {
    if known[at].correction is some(typed) and read_stamp(typed) is some(stamp) {
      corrected[place] = calendar.moment_of(stamp, known[at].moment)
    }
  }

  posts = redated(positions.map(at => known[at].uncorrected()), calendar)
  AsPasted { posts, corrected, positions }
}

// Each of its posts is the thread's post at that position, without its correction.
pub spec fn AsPasted.is_of(self, known: [Post]) -> Bool {
  @posts.size == known.size
    and every place, at in @positions { is_retimed(@posts[place], known[at].uncorrected()) }
}

// `placement` is a paste's in the thread as it is now, and `twin` is its placement in this one.
// Each post keeps its time and position in the twin, so that the next paste finds this thread grown
// too.
pub fn AsPasted.noted(self, take placement: Placement, twin: Placement) -> Placement {
  proved require placement.thread.size == @posts.size, twin.thread.size == @posts.size
  claim never panics
  claim terminates
  claim are_noted(result.thread, placement.thread) and are_noted(result.posts, placement.posts)
  claim result.slots == placement.slots

  var thread = placement.thread, posts = placement.posts, by_turn = Map<Int, Pasted>()
  for place, at in @positions {
    inserted = twin.slots.partition_point(slot => slot <= place)
    thread[at].pasted = twin.thread[place].pasted_at(place + inserted)
  }

  for at, post in twin.posts {
    by_turn[twin.turns[at]] = post.pasted_at(twin.slots[at] + at)
  }

  for at, turn in placement.turns { posts[at].pasted = by_turn.get(turn) }
  Placement { ..placement, thread, posts }
}

// Just the posts, with their dates as they've been read so far.
pub fn as_pasted(posts: [Post]) -> List<Post> {
  claim never panics
  claim if posts.all(it => it.correction is none and it.pasted is none) { result == posts }

  pasted_order(posts).map(at => posts[at].uncorrected())
}

// The posts' positions, in the order that they'd have if no time had been corrected.
fn pasted_order(posts: [Post]) -> List<Size> {
  claim never panics
  claim is_order(result, posts.size)
  claim if posts.all(it => it.pasted is none) {
    every at in 0..posts.size { result[at] == at }
  }

  turns = posts.sorted_indexes(
    (first, second) => (first.pasted?.place else -1) < (second.pasted?.place else -1)
  )

  // Only a save that was edited by hand has a place that's past the end.
  var order = List<Size>()
  for done, at in turns {
    invariant order.size == done
    invariant every it: Size { order.has(it) == turns[..done].has(it) }
    invariant every later in 0..done {
      every earlier in 0..later { order[earlier] != order[later] }
    }

    order.insert(min(posts[at].pasted?.place else done, done), at)
  }

  order
}

// It has each position once.
pub spec fn is_order(order: [Size], size: Int) -> Bool {
  order.size == size and (every at in 0..size { order.has(at) }) and every at in 0..size {
    order[at] < size and every other in 0..at { order[other] != order[at] }
  }
}

// The post at this position, with the time that the moderator typed as `text`.
pub fn corrected(posts: [Post], at: Size, text: Str, moment: Moment) -> Post {
  require at < posts.size
  claim never panics
  claim result == Post { ..posts[at], moment, correction: text, pasted: result.pasted }
  claim result.uncorrected() == posts[at].uncorrected()

  place = pasted_order(posts).find(at) else panic("each post has a place")
  Post { ..posts[at], moment, correction: text, pasted: posts[at].uncorrected().pasted_at(place) }
}
