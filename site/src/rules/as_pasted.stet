// The forum knows nothing of corrections, so its pages are compared with the thread as it was
// pasted: with the forum's times, and in the order that they gave it.
import ./merging { Landmarks, Merged }
import ./overlap { Overlap }
import ./post { Correction, Post, keep_corrections }

pub fn as_pasted(posts: [Post]) -> List<Post> {
  claim never panics
  claim result == pasted_order(posts).map(at => posts[at].uncorrected())

  pasted_order(posts).map(at => posts[at].uncorrected())
}

// The posts' positions, in the order that they'd have if no time had been corrected.
pub fn pasted_order(posts: [Post]) -> List<Size> {
  claim never panics
  claim is_order(result, posts.size)

  var order = List<Size>(), corrected = List<(Size, Size)>()
  for at, post in posts {
    if post.correction is some(it) { corrected.push((it.pasted_place, at)) } else { order.push(at) }
  }

  // Only a save that was edited by hand has a place that's past the end.
  for (place, at) in corrected.sorted() { order.insert(min(place, order.size), at) }
  order
}

// It has each position once.
pub spec fn is_order(order: [Size], size: Int) -> Bool {
  order.size == size and (every at in 0..size { order.has(at) }) and every at in 0..size {
    order[at] < size and every other in 0..at { order[other] != order[at] }
  }
}

// The post at this position, with the time that the moderator typed as `text`.
pub fn corrected(posts: [Post], at: Size, text: Str, moment: Moment) -> Post {
  require at < posts.size
  claim never panics
  claim result.uncorrected() == posts[at].uncorrected()
  claim result.moment == moment and result.correction?.text == text

  pasted_place = pasted_order(posts).find(at) else panic("each post has a place")
  pasted_moment = posts[at].uncorrected().moment
  Post { ..posts[at], moment, correction: Correction { text, pasted_moment, pasted_place } }
}

// Turns positions in the thread as it was pasted into those in the thread as it is.
pub fn overlap_now(overlap: Overlap, order: [Size]) -> Overlap {
  Overlap {
    places: overlap.places.map(place => order[try place]),
    unsigned_place: overlap.unsigned_place.map(place => order[place]),
  }
}

pub fn landmarks_now(landmarks: Landmarks, order: [Size], posts: [Post]) -> Landmarks {
  Landmarks {
    numbers: marks_now(landmarks.numbers, order, posts),
    turns: marks_now(landmarks.turns, order, posts),
  }
}

// A corrected post that has gone past another with a mark keeps its own only if the marks then
// rise. Otherwise its mark says nothing of where it is, and would draw new posts out of place.
fn marks_now(marks: [Int?], order: [Size], posts: [Post]) -> List<Int?> {
  var now: List<Int?> = List.filled(order.size, none), movers = List<(Size, Int?)>()
  for place, at in order {
    has_passed = posts[at].correction is not none and any other in 0..order.size {
      marks[other] is not none and (other < place) != (order[other] < at)
    }

    if has_passed { movers.push((at, marks[place])) } else { now[at] = marks[place] }
  }

  for (at, mark) in movers {
    now[at] = mark
    if not now.filter_map(it => it).is_sorted_by(it => it) { now[at] = none }
  }

  now
}

// `merged` is what a paste would have made of the thread as it was pasted. Each corrected post
// notes its time and its place in that, for the next paste.
pub fn noting_places(posts: [Post], order: [Size], merged: Merged) -> List<Post> {
  claim keep_corrections(result, posts)

  List.filled_by(posts.size, at => {
    Correction { text, .. } = posts[at].correction else return posts[at]
    pasted_place = merged.places[order.find(at) else panic("each post has a place")]
    Post { moment, first_read, .. } = merged.posts[pasted_place]
    Post {
      ..posts[at],
      first_read,
      correction: Correction { text, pasted_moment: moment, pasted_place },
    }
  })
}
