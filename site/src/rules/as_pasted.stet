// The forum knows nothing of corrections, so its pages are compared with the thread as it was
// pasted: with the forum's times, and in the order that they gave it.
import ./merging { Landmarks, Merged }
import ./overlap { Overlap, is_sound }
import ./post { Correction, Post, are_reread, is_reread, keep_corrections }

pub fn as_pasted(posts: [Post]) -> List<Post> {
  claim never panics
  claim if posts.all(it => it.correction is none) { result == posts }

  pasted_order(posts).map(at => posts[at].uncorrected())
}

// The posts' positions, in the order that they'd have if no time had been corrected.
pub fn pasted_order(posts: [Post]) -> List<Size> {
  claim never panics
  claim is_order(result, posts.size)
  claim if posts.all(it => it.correction is none) {
    every at in 0..posts.size { result[at] == at }
  }

  turns = posts.sorted_indexes(
    (first, second) => (first.correction?.pasted_place else -1)
      < (second.correction?.pasted_place else -1)
  )

  // Only a save that was edited by hand has a place that's past the end.
  var order = List<Size>()
  for done, at in turns {
    invariant order.size == done
    invariant every it: Size { order.has(it) == turns[..done].has(it) }
    invariant every later in 0..done {
      every earlier in 0..later { order[earlier] != order[later] }
    }

    order.insert(min(posts[at].correction?.pasted_place else done, done), at)
  }

  order
}

// It has each position once.
pub spec fn is_order(order: [Size], size: Int) -> Bool {
  order.size == size and (every at in 0..size { order.has(at) }) and every at in 0..size {
    order[at] < size and every other in 0..at { order[other] != order[at] }
  }
}

// The post at this position, with the time that the moderator typed as `text`.
pub fn corrected(posts: [Post], at: Size, text: Str, moment: Moment) -> Post {
  require at < posts.size
  claim never panics
  claim result == Post { ..posts[at], moment, correction: result.correction }
  claim result.correction?.text == text and result.uncorrected() == posts[at].uncorrected()

  pasted_place = pasted_order(posts).find(at) else panic("each post has a place")
  pasted_moment = posts[at].uncorrected().moment
  Post { ..posts[at], moment, correction: Correction { text, pasted_moment, pasted_place } }
}

// Turns positions in the thread as it was pasted into those in the thread as it is.
pub fn overlap_now(overlap: Overlap, order: [Size]) -> Overlap {
  require if overlap.unsigned_place is some(at) { at < order.size }
  require every place in overlap.places {
    if place is some(at) { at < order.size }
  }

  Overlap {
    places: overlap.places.map(place => order[try place]),
    unsigned_place: overlap.unsigned_place.map(place => order[place]),
  }
}

pub proof fn stays_sound(
  overlap: Overlap,
  pasted: [Post],
  unsigned: Str,
  original: [Post],
  order: [Size],
  posts: [Post],
) {
  require is_sound(overlap, pasted, unsigned, original),
    is_order(order, posts.size),
    original.size <= posts.size
  require every at in 0..original.size { is_reread(original[at], posts[order[at]]) }
  claim overlap_now(overlap, order) returns _
  claim if overlap_now(overlap, order) returns now { is_sound(now, pasted, unsigned, posts) }
}

pub fn landmarks_now(landmarks: Landmarks, order: [Size], posts: [Post]) -> Landmarks {
  proved require is_order(order, posts.size), landmarks.numbers.size == posts.size
  claim never panics
  claim result.numbers.size == posts.size

  Landmarks {
    numbers: marks_now(landmarks.numbers, order, posts),
    turns: marks_now(landmarks.turns, order, posts),
  }
}

// A corrected post that has gone past another with a mark keeps its own only if the marks then
// rise. Otherwise its mark says nothing of where it is, and would draw new posts out of place.
fn marks_now(marks: [Int?], order: [Size], posts: [Post]) -> List<Int?> {
  proved require is_order(order, posts.size), marks.size == posts.size
  claim never panics
  claim result.size == posts.size
  claim every place, at in order {
    result[at] == marks[place] or (result[at] is none and posts[at].correction is not none)
  }

  var now: List<Int?> = List.filled(order.size, none), movers = List<Size>()
  for place, at in order {
    invariant every later in place..order.size { now[order[later]] is none }
    invariant every mover in movers {
      mover < order.size and posts[order[mover]].correction is not none
    }

    has_passed = posts[at].correction is not none and any other in 0..order.size {
      marks[other] is not none and (other < place) != (order[other] < at)
    }

    if has_passed { movers.push(place) } else { now[at] = marks[place] }
  }

  for mover in movers {
    now[order[mover]] = marks[mover]
    if not now.filter_map(it => it).is_sorted_by(it => it) { now[order[mover]] = none }
  }

  now
}

// `merged` is what a paste would have made of the thread as it was pasted. Each corrected post
// notes its time and its place in that, for the next paste.
pub fn noting_places(posts: [Post], order: [Size], merged: Merged) -> List<Post> {
  proved require is_order(order, posts.size), merged.places.size == posts.size
  proved require every place in merged.places { place < merged.posts.size }
  claim never panics
  claim are_reread(result, posts) and keep_corrections(result, posts)
  claim every at in 0..posts.size { result[at].moment == posts[at].moment }

  List.filled_by(posts.size, at => {
    Correction { text, .. } = posts[at].correction else return posts[at]
    pasted_place = merged.places[order.find(at) else panic("each post has a place")]
    Post { moment, first_read, .. } = merged.posts[pasted_place]
    Post {
      ..posts[at],
      first_read,
      correction: Correction { text, pasted_moment: moment, pasted_place },
    }
  })
}
